// Explains the page, and lists its keys.
import widgets/dialog
import widgets/shortcuts
import ../commands
import ../screens

pub view HelpDialog() {
  <dialog.Dialog class="help" aria-label="How it works" on.close={screens.show_help(false)}>
    <h2>"How it works"</h2>
    <p>
      "Two volunteers have each sorted the same camera sightings into cats, under their own nicknames. "
      "You're the ranger, and you settle their differences."
    </p>
    <ul>
      <li>
        <b>"Where they agree, the page takes their word. "</b>
        "Where just one of them joined two groups, it asks you. You can overrule them both with Compare."
      </li>
      <li>
        <b>"The count is a range, "</b>
        "from the fewest cats to the most that the open questions could lead to. "
        "Where it says “about”, the groups are too tangled to search fully, and its lower end may be too low. "
        "No answer to one of those questions ever widens it."
      </li>
      <li>
        <b>"A cat can't be in two places at once. "</b>
        "Sightings that are too far apart for the time between them are different cats."
      </li>
      <li>
        <b>"Different stays different. "</b>
        "An answer that would join two different cats, even through others, is refused, and you're shown the chain."
      </li>
    </ul>
    <p class="muted">
      "The pictures are sketches from the noted markings, and the sample survey is made up. Your work is saved in this browser."
    </p>
    <shortcuts.Sheet commands={commands.all_commands()}/>
    <footer><button class="primary" on.click={screens.show_help(false)}>"Got it"</button></footer>
  </dialog.Dialog>
}
