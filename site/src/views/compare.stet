// Lets the ranger answer for any two sightings, whether or not the page has asked about them.
import text_search
import widgets/combobox
import widgets/dialog
import ../casebook { Answer }
import ../changes
import ../comparison
import ../desk
import ../spacing { key_of, single_spaced }
import ./choices { Choices }
import ./clues { MarkingBars }
import ./pair { Opinions, SideBySide, SightingLine }

const most_offered = 60

pub view CompareDialog(a: Size, b: Size) {
  var left = ""
  var right = ""
  live obstacle = reason_to_wait(@left, @right)

  <dialog.Dialog class="compare" aria-label="Compare two sightings" on.close={comparison.close()}>
    <header>
      <hgroup>
        <h2>"Compare two sightings"</h2>
        <Opinions a={a} b={b}/>
      </hgroup>
      <button class="small" autofocus on.click={comparison.close()}>"Close"</button>
    </header>
    <div class="pickers">
      // Picking the one that's already on the other side swaps them.
      <Picker
        label="Left sighting"
        typed={edit @left}
        on.pick={comparison.show(value, if value == b { a } else { b })}
      />
      <Picker
        label="Right sighting"
        typed={edit @right}
        on.pick={comparison.show(if value == a { b } else { a }, value)}
      />
    </div>
    <SideBySide a={a} b={b} key={(a, b)}/>
    <p class="known" role="status">{@obstacle else what_is_known(a, b)}</p>
    <Choices
      is_held={@obstacle is not none}
      on.choose={if @obstacle is none { changes.answer(Answer { a, b, verdict: value }) }}
    />
    <MarkingBars a={a} b={b}/>
  </dialog.Dialog>
}

// A pick empties the box.
view Picker(label: Str, edit typed: Text, on.pick: Size) {
  live found = matching(@typed)

  fn pick(position: Size) {
    @typed = ""
    on.pick(position)
  }

  <div
    on.keydown={
      if event.key == "Tab" and @found.first() is some(first) and is_numbered(first, @typed) {
        pick(first)
      }
    }
  >
    <combobox.Combobox
      aria-label={label}
      placeholder="Find a sighting"
      mode={:auto_highlight}
      text={@typed}
      options={@found[..min(most_offered, @found.size)]}
      on.input={@typed = value}
      on.pick={pick(value)}
    >
      view row(position) { <SightingLine position={position}/> }
    </combobox.Combobox>
  </div>
}

// The sighting with just that number comes first, so that "S1" doesn't pick S10.
fn matching(typed: Str) -> List<Size> {
  (sightings, query) = (desk.corrected_survey.sightings, single_spaced(typed))
  var found = List<Size>()
  for position in desk.time_order {
    it = sightings[position]
    words = [it.id, it.camera.name, it.nicknames.first, it.nicknames.second] + it.markings
    if text_search.contains(single_spaced(words.join(" ")), query) { found.push(position) }
  }

  found.sorted_by(position => not is_numbered(position, typed))
}

fn is_numbered(position: Size, typed: Str) -> Bool {
  key_of(desk.corrected_survey.sightings[position].id) == key_of(typed)
}

// Text that's still in a box may name another sighting than the one in the picture.
fn reason_to_wait(left: Str, right: Str) -> Text? {
  (side, _) =
    try [("left", left), ("right", right)].first_where(it => not single_spaced(it.1).is_empty())
  "What's typed on the {side} hasn't picked a sighting. To answer, pick one from the list or empty the box."
}

fn what_is_known(a: Size, b: Size) -> Str {
  grouping = desk.review.grouping
  if grouping.are_together(a, b) { return "As things stand, they're one cat." }
  if grouping.are_apart(a, b) { return "As things stand, they can't be one cat." }
  "Nothing has joined them, and nothing rules it out."
}
