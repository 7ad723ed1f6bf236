// Where the ranger corrects a camera's clock, and the corrections that have been made.
import locale
import ../changes
import ../clocks { Direction, describe, max_minutes, read_minutes }
import ../desk

pub view Clocks() {
  live corrections = desk.casebook.corrections

  <section class="clocks" aria-labelledby="clocks-title" tabindex="-1">
    <h3 id="clocks-title">"Correct a camera's clock"</h3>
    <ClockForm/>
    for camera in by_name(@corrections.keys()) {
      correction = @corrections.get(camera) else continue
      <p class="correction">
        <span>{describe(camera, correction)}</span>
        <button
          class="small ghost"
          aria-label="Remove the correction for {camera}"
          on.click={_ = changes.correct_clock(camera, 0)}
        >
          "Remove"
        </button>
      </p>
    }
  </section>
}

view ClockForm() {
  var picked: Text? = none
  var typed = ""
  var direction = Direction.behind
  var problem: Text? = none

  live cameras = by_name(desk.corrected_survey.cameras().map(it => it.name))

  // Undo or another tab can bring up a survey that doesn't have the camera that was picked.
  live camera = @cameras.first_where(it => it == @picked) else @cameras.first()

  task forget_the_problem {
    restart on desk.casebook

    @problem = none
  }

  if @camera is some(camera) {
    <form on.submit={@problem = try_to_correct(camera, @typed, @direction)}>
      <label>
        "Camera"
        <select value={camera} on.change={@picked = value}>
          for name in @cameras { <option value={name}>{name}</option> }
        </select>
      </label>
      <label>"Minutes" <input inputmode="numeric" autocomplete="off" value={edit @typed}/></label>
      <label>
        "Behind or ahead"
        <select value={edit @direction}>
          for choice in Direction.all { <option value={choice.name}>{choice.name}</option> }
        </select>
      </label>
      <footer>
        <small class="muted">"A clock that was behind has its sightings moved later."</small>
        <button class="small">"Set the correction"</button>
      </footer>
    </form>
  }
  if @problem is some(message) { <p class="alert danger" role="alert">{message}</p> }
}

// Returns what's wrong with the ranger's entry, if anything.
fn try_to_correct(camera: Str, typed: Str, direction: Direction) -> Text? {
  minutes = read_minutes(typed)
    else return "The minutes have to be a whole number from 0 to {max_minutes.with_commas()}."
  if changes.correct_clock(camera, direction.correction(minutes)) { return none }
  "That would put a sighting at {camera} before 1970 or after 9999, which no sheet could."
}

fn by_name(take names: List<Text>) -> List<Text> {
  locale.sort_by(edit names, it => it)
  names
}
