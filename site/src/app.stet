// Reconciles two volunteers' groupings of camera sightings into one count of cats.
import icons { Icon }
import ./desk
import ./views/count { CountBanner }
import ./views/questions { Questions }

view Page() {
  <div class="page">
    <header class="masthead dark">
      <div class="top">
        <hgroup>
          <h1>"How many different cats?"</h1>
          <p><SurveyLine/></p>
        </hgroup>
        <div class="tools">
          <button class="ghost" disabled={not desk.can_undo} on.click={desk.undo_change()}>
            <Icon name={icons.undo_2}/><span>"Undo"</span>
          </button>
          <button class="ghost" disabled={not desk.can_redo} on.click={desk.redo_change()}>
            <Icon name={icons.redo_2}/><span>"Redo"</span>
          </button>
        </div>
      </div>
      <CountBanner/>
    </header>
    <main>
      if desk.is_unreadable {
        <p class="alert warning" role="alert">
          "The review that this browser had saved couldn't be read, so this is the sample survey."
        </p>
      }
      <Questions/>
    </main>
  </div>
}

view SurveyLine() {
  sightings = desk.survey.sightings.size.with_noun("sighting", "sightings")
  names = desk.survey.volunteers

  "{desk.survey.title}: {sightings}, sorted separately by {names.first} and {names.second}"
}
