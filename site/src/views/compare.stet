// Lets the ranger answer for any two sightings, whether or not the page has asked about them.
import text_search
import widgets/combobox
import widgets/dialog
import ../casebook { Answer }
import ../desk
import ./choices { Choices }
import ./clues { MarkingBars }
import ./pair { Opinions, SideBySide, SightingLine }

const most_offered = 60

pub view CompareDialog(a: Size, b: Size) {
  <dialog.Dialog
    class="compare"
    aria-label="Compare two sightings"
    on.close={desk.stop_comparing()}
  >
    <header>
      <hgroup>
        <h2>"Compare two sightings"</h2>
        <Opinions a={a} b={b}/>
      </hgroup>
      <button class="small" autofocus on.click={desk.stop_comparing()}>"Close"</button>
    </header>
    <div class="pickers">
      // Picking the one that's already on the other side swaps them.
      <Picker label="Left sighting" on.pick={desk.compare(value, if value == b { a } else { b })}/>
      <Picker label="Right sighting" on.pick={desk.compare(if value == a { b } else { a }, value)}/>
    </div>
    <SideBySide a={a} b={b} key={(a, b)}/>
    <p class="standing">{standing_of(a, b)}</p>
    <Choices on.choose={desk.answer(Answer { a, b, verdict: value })}/>
    <MarkingBars a={a} b={b}/>
  </dialog.Dialog>
}

view Picker(label: Str, on.pick: Size) {
  var typed = ""
  live found = matching(@typed)

  <div>
    <combobox.Combobox
      aria-label={label}
      placeholder="Find a sighting"
      mode={:auto_highlight}
      text={@typed}
      options={@found[..min(most_offered, @found.size)]}
      on.input={@typed = value}
      on.pick={
        @typed = ""
        on.pick(value)
      }
    >
      view row(position) { <SightingLine position={position}/> }
    </combobox.Combobox>
  </div>
}

// The sighting with just that number comes first, so that "S1" doesn't pick S10.
fn matching(typed: Str) -> List<Size> {
  sightings = desk.survey.sightings
  var found = List<Size>()
  for position in desk.time_order {
    it = sightings[position]
    words = [it.id, it.camera.name, it.nicknames.first, it.nicknames.second] + it.markings
    if text_search.contains(words.join(" "), typed.trim()) { found.push(position) }
  }

  found.sorted_by(position => not sightings[position].id.equals_no_case_ascii(typed.trim()))
}

fn standing_of(a: Size, b: Size) -> Str {
  grouping = desk.review.grouping
  if grouping.are_together(a, b) { return "As things stand, they're one cat." }
  if grouping.are_apart(a, b) { return "As things stand, they can't be one cat." }
  "Nothing has joined them, and nothing rules it out."
}
