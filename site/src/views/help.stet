// Explains the page, and lists its keys.
import widgets/dialog
import widgets/shortcuts
import ../commands
import ../screens

pub view HelpDialog() {
  <dialog.Dialog class="help" aria-label="How it works" on.close={screens.show_help(false)}>
    <h2 tabindex="-1" autofocus>"How it works"</h2>
    <p>
      "Two volunteers have each sorted the same camera sightings into cats, under their own nicknames. "
      "You're the ranger, and you settle their differences."
    </p>
    <ul>
      <li>
        <b>"Where they agree, the page takes their word. "</b>
        "Where just one of them joined two groups, it asks you. You can overrule them both with Compare."
      </li>
      <li>
        <b>"The count is a range, "</b>
        "from the fewest cats to the most that the open questions could lead to. "
        "Where it says “about”, the groups are too tangled to search fully, and its lower end may be too low. "
        "No answer to one of those questions ever widens it."
      </li>
      <li>
        <b>"A cat can't be in two places at once. "</b>
        "Sightings that are too far apart for the time between them are different cats."
      </li>
      <li>
        <b>"A camera's clock can be corrected, "</b>
        "beside the top speed on Volunteers. Say how many minutes it was behind or ahead, up to a day. "
        "Behind makes all its sightings later, and ahead makes them earlier. "
        "A camera has one correction for the whole survey, counted from the sheet's times. A new one replaces it, and 0 removes it. "
        "The page and its downloads then go by the corrected times, and Sightings has the sheet's too. "
        "Your answers, doubts and names stay with their sightings, so a correction that would contradict an answer is refused."
      </li>
      <li>
        <b>"Different stays different. "</b>
        "An answer that would join two different cats, even through others, is refused, and you're shown the chain."
      </li>
      <li>
        <b>"Strays are checked against their lookalikes. "</b>
        "A stray is a cat seen on just one or two dates, and may have been misnamed. "
        "A stray and another cat are lookalikes if they share a marking, neither has an open question, and no answer or journey keeps them apart. "
        "They don't change the range, but both are “To check”, and the count is only agreed once no question and no lookalikes are left. "
        "Calling them the same overrules both volunteers. Cats with no marking in common, or with no stray among them, aren't offered."
      </li>
      <li>
        <b>"A lineup shows one cat beside all that could be it: "</b>
        "the cats that it has a question with, or else its lookalikes, with the most shared markings first and then the nearest. "
        "Mark each Same or Different, or leave it. “The rest” marks just those that you've left. "
        "Marks change nothing until you save them, and go if the review changes or you pick another lineup."
      </li>
      <li>
        <b>"A lineup saves every mark or none. "</b>
        "Each becomes an answer that you can reverse or take back alone, and one Undo takes back the whole save. "
        "If the marks contradict anything, you're shown the chain. Correct them, or break another link to save them all."
      </li>
    </ul>
    <p class="muted">
      "The pictures are sketches from the noted markings, and the sample survey is made up. Your work is saved in this browser."
    </p>
    <shortcuts.Sheet commands={commands.all_commands()}/>
    <footer><button class="primary" on.click={screens.show_help(false)}>"Got it"</button></footer>
  </dialog.Dialog>
}
