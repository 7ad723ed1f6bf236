// Reconciles two volunteers' groupings of camera sightings into one count of cats.
import icons { Icon }
import extra/undo
import widgets/dialog
import widgets/shortcuts
import widgets/tabs
import widgets/toasts
import ./changes
import ./commands
import ./comparison
import ./desk
import ./saving
import ./screens { Screen }
import ./views/answers { Answers }
import ./views/cats { Cats }
import ./views/compare { CompareDialog }
import ./views/count { CountBanner }
import ./views/files { OpenDialog, SurveyMenu, UnreadableWarning }
import ./views/help { HelpDialog }
import ./views/lineups { Lineups }
import ./views/questions { Questions }
import ./views/refusal { RefusalDialog }
import ./views/sightings { Sightings }
import ./views/volunteers { Volunteers }

// The page only saves by way of `save`, whose argument can't have a contradiction. It saves a
// change that was accepted, or a step of Undo or Redo.
claim never uses Storage.set except [saving.save]

claim never uses saving.save except [
  changes.save_as_a_step,
  changes.undo_change,
  changes.redo_change,
]

// Only a change adds a step of Undo.
claim never uses undo.History.record except [changes.save_as_a_step]
claim never uses changes.save_as_a_step except [changes.propose, changes.open]

// Each of these changes claims what it keeps. A new kind has to be listed here, and should do the
// same.
claim never uses changes.propose except [
  changes.answer,
  changes.save_marks,
  changes.take_back,
  changes.set_top_speed,
  changes.correct_clock,
  changes.set_standing,
  changes.name_cat,
  changes.retry_without,
  changes.retry_doubting,
]

// Opening another review keeps nothing, so the ranger is asked first if there's work to lose.
claim never uses changes.open except [changes.replace_if_untouched, changes.replace]
claim before changes.replace(_) { dialog.confirm returned true }

view Page() {
  var listener = shortcuts.Listener()

  <div
    on.keydown={
      // A key that's held down would answer one question after another.
      if event.repeat { return }
      if @listener.press(event, commands.available) is some(command) { commands.run(command) }
    }
  >
    <Masthead/>
    <main>
      if saving.is_unreadable { <UnreadableWarning/> }
      <ScreenBar/>
      <tabs.Panel id="screens">
        match screens.showing {
          :questions => <Questions/>
          :lineups => <Lineups/>
          :volunteers => <Volunteers/>
          :catalog => <Cats/>
          :answers => <Answers/>
          :sightings => <Sightings/>
        }
      </tabs.Panel>
    </main>
    if comparison.pair is some((a, b)) { <CompareDialog a={a} b={b}/> }
    if changes.refusal is some(refusal) {
      // Each chain gets new buttons, since Stet only drops the rest of a double click on a new one.
      <RefusalDialog refusal={refusal} key={refusal.conflict}/>
    }
    if screens.is_help_open { <HelpDialog/> }
    <OpenDialog/>
    <dialog.ConfirmDialog/>
    <toasts.ToastList/>
  </div>
}

view Masthead() {
  <header class="masthead dark">
    <div class="top">
      <hgroup>
        <h1>"How many different cats?"</h1>
        <p><SurveyLine/></p>
      </hgroup>
      <div class="tools">
        <Tool
          label="Compare any two"
          icon={icons.columns_2}
          disabled={not comparison.is_possible}
          on.click={comparison.show_any_two()}
        />
        <Tool
          label="Undo"
          icon={icons.undo_2}
          disabled={not changes.can_undo}
          on.click={changes.undo_change()}
        />
        <Tool
          label="Redo"
          icon={icons.redo_2}
          disabled={not changes.can_redo}
          on.click={changes.redo_change()}
        />
        <Tool label="How it works" icon={icons.info} on.click={screens.show_help(true)}/>
        <SurveyMenu/>
      </div>
    </div>
    <CountBanner/>
  </header>
}

// A phone only has room for the icon.
view Tool(label: Str, icon: icons.Drawing, ...button) {
  <button class="ghost" aria-label={label} ...>
    <Icon name={icon}/><span class="wide-only">{label}</span>
  </button>
}

view SurveyLine() {
  sightings = desk.corrected_survey.sightings.size.with_noun("sighting", "sightings")
  names = desk.volunteers

  "{desk.corrected_survey.title}: {sightings}, sorted separately by {names.first} and {names.second}"
}

view ScreenBar() {
  <tabs.Tabs
    id="screens"
    class="screen-bar"
    aria-label="Screens"
    items={Screen.all}
    selected={screens.showing}
    on.select={screens.show(value)}
  >
    view label(screen) { {screen.title} }
  </tabs.Tabs>
}
