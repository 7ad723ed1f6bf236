// Steps and readings that the page's tests share.
import test_tabs { BrowserTab, css, open_tab, wait }

pub fn count_on(tab: BrowserTab) -> Text { tab.texts(css(".count")).join("") }

// The names of the two cats in the question.
pub fn asked(tab: BrowserTab) -> List<Text> { tab.texts(css("main .side strong")) }

// Answers the question, and waits until the page will take another answer.
pub fn say(tab: BrowserTab, verdict: Str) {
  tab.click(verdict)
  wait(1s)
}

pub fn compare(tab: BrowserTab, left: Str, right: Str) {
  tab.click("Compare any two")
  for (field, id) in [("Left sighting", left), ("Right sighting", right)] {
    tab.type(field, id)
    tab.press_in(field, "enter")
  }
}

// Gives an answer about any two sightings. The verdict is "same" or "different".
pub fn decide(tab: BrowserTab, left: Str, right: Str, verdict: Str) {
  compare(tab, left, right)
  tab.click(css(".compare .choice.{verdict}"))
  wait(1s)
}

// Answers every question. It says "same" if both cats have the commonest marking after the coat.
pub fn answer_by_markings(tab: BrowserTab) {
  while tab.is_visible("Are these the same cat?") {
    (left, right) = (tab.texts(css(".share.left")), tab.texts(css(".share.right")))
    is_alike = left.size > 1 and not left[1].starts_with("0") and not right[1].starts_with("0")
    say(tab, if is_alike { "Same cat" } else { "Different cats" })
  }
}

// Once no question is left, calls every lookalike different.
pub fn rule_out_lookalikes(tab: BrowserTab) {
  tab.click("Check them in Lineups")
  while tab.is_visible("The rest are different") {
    tab.click("The rest are different")
    say(tab, "Save these answers")
  }

  tab.click("Questions")
}

pub fn rename(tab: BrowserTab, cat: Str, name: Str) {
  tab.click("Catalog")
  tab.click("Rename {cat}")
  tab.type("New name", name)
  tab.click("Save")
}

// Each cat in the Catalog, with its sightings, as in "Tom / Rex: T1 T2 T3".
pub fn cats_on(tab: BrowserTab) -> List<Text> {
  tab.click("Catalog")
  (names, ids) = (tab.texts(css(".cat h3")), tab.texts(css(".cat .ids")))
  List.filled_by(names.size, i => "{names[i]}: {ids[i]}")
}

// The direction is "behind" or "ahead".
pub fn correct(tab: BrowserTab, camera: Str, minutes: Str, direction: Str) {
  tab.click("Volunteers")
  tab.type("Camera", camera)
  tab.type("Minutes", minutes)
  tab.type("Behind or ahead", direction)
  tab.click("Set the correction")
}

pub fn open_file(tab: BrowserTab, name: Str, contents: [u8]) {
  if not tab.is_visible("Open your own survey") {
    tab.click("Survey")
    tab.click("Open your own…")
  }

  tab.add_file(name, "text/plain", contents)
  tab.drop_files(css(".drop-zone"), [name])
  wait(1s)
}

pub const strays: Str = embed "fixtures/strays.csv"

pub fn on_a_sheet(text: Str) -> BrowserTab {
  tab = open_tab("/")
  open_file(tab, "survey.csv", text)
  tab
}
