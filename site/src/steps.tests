// What the page's tests share: ways to open it, steps that a ranger takes, and readings.
import json
import test_tabs { BrowserTab, css, open_tab, wait }
import ./casebook { Casebook }

// Opening a survey

pub const strays: Str = embed "fixtures/strays.csv"

pub fn on_a_sheet(text: Str) -> BrowserTab {
  tab = open_tab("/")
  open_file(tab, "survey.csv", text)
  tab
}

pub fn open_file(tab: BrowserTab, name: Str, contents: [u8]) {
  if not tab.is_visible("Open your own survey") { click_each(tab, ["Survey", "Open your own…"]) }
  tab.add_file(name, "text/plain", contents)
  tab.drop_files(css(".drop-zone"), [name])
  wait(1s)
}

// Steps

pub fn click_each(tab: BrowserTab, labels: [Str]) {
  for label in labels { tab.click(label) }
}

// Answers the question, and waits until the page will take another answer.
pub fn say(tab: BrowserTab, verdict: Str) {
  tab.click(verdict)
  wait(1s)
}

pub fn compare(tab: BrowserTab, left: Str, right: Str) {
  tab.click("Compare any two")
  pick_sighting(tab, "Left sighting", left)
  pick_sighting(tab, "Right sighting", right)
}

pub fn pick_sighting(tab: BrowserTab, box: Str, id: Str) {
  tab.type(box, id)
  tab.press_in(box, "enter")
}

// Answers about the pair in Compare. The verdict is "same" or "different".
pub fn choose(tab: BrowserTab, verdict: Str) { say(tab, css(".compare .choice.{verdict}")) }

// Gives an answer about any two sightings.
pub fn decide(tab: BrowserTab, left: Str, right: Str, verdict: Str) {
  compare(tab, left, right)
  choose(tab, verdict)
}

// Answers every question. It says "same" if both cats have the commonest marking after the coat.
pub fn answer_by_markings(tab: BrowserTab) {
  while tab.is_visible("Are these the same cat?") {
    (left, right) = (tab.texts(css(".share.left")), tab.texts(css(".share.right")))
    is_alike = left.size > 1 and not left[1].starts_with("0") and not right[1].starts_with("0")
    say(tab, if is_alike { "Same cat" } else { "Different cats" })
  }
}

pub fn pick_lineup(tab: BrowserTab, cat: Str) { tab.click(css(".index button", showing: cat)) }

// Once no question is left, calls every lookalike different.
pub fn rule_out_lookalikes(tab: BrowserTab) {
  tab.click("Check them in Lineups")
  while tab.is_visible("The rest are different") {
    tab.click("The rest are different")
    say(tab, "Save these answers")
  }

  tab.click("Questions")
}

pub fn rename(tab: BrowserTab, cat: Str, name: Str) {
  click_each(tab, ["Catalog", "Rename {cat}"])
  tab.type("New name", name)
  tab.click("Save")
}

// Chooses from a sighting's menu.
pub fn act_on(tab: BrowserTab, id: Str, item: Str) {
  click_each(tab, ["Sightings", "Actions for {id}", item])
}

pub const speed_field = "A cat's top speed between cameras"

pub fn set_speed(tab: BrowserTab, top_speed: Int) {
  tab.click("Volunteers")
  tab.type(speed_field, "{top_speed} km/h")
}

// The direction is "behind" or "ahead".
pub fn correct(tab: BrowserTab, camera: Str, minutes: Str, direction: Str) {
  tab.click("Volunteers")
  tab.type("Camera", camera)
  tab.type("Minutes", minutes)
  tab.type("Behind or ahead", direction)
  tab.click("Set the correction")
}

// Readings

pub fn count_on(tab: BrowserTab) -> Text { tab.texts(css(".count")).join("") }

// The sentences beside the count.
pub fn progress(tab: BrowserTab) -> Text { tab.texts(css(".progress")).join("") }

// The names of the two cats in the question.
pub fn asked(tab: BrowserTab) -> List<Text> { tab.texts(css("main .side strong")) }

// The two sightings in Compare.
pub fn pictured(tab: BrowserTab) -> List<Text> { tab.texts(css(".compare .stamp b")) }

// The sightings along a refusal's chain.
pub fn chain_on(tab: BrowserTab) -> List<Text> { tab.texts(css(".chain .stop b")) }

// Three texts for each answer on the Answers screen, as in "S03", "same" and "S46".
pub fn answers_on(tab: BrowserTab) -> List<Text> {
  tab.click("Answers")
  tab.texts(css(".given :is(b, .verdict)"))
}

// Each cat in the Catalog, with its sightings, as in "Tom / Rex: T1 T2 T3".
pub fn cats_on(tab: BrowserTab) -> List<Text> {
  tab.click("Catalog")
  (names, ids) = (tab.texts(css(".cat h3")), tab.texts(css(".cat .ids")))
  List.filled_by(names.size, i => "{names[i]}: {ids[i]}")
}

// Downloads and the browser's storage

pub fn last_download(tab: BrowserTab) -> Text {
  (tab.downloads().last() else panic("something was downloaded")).text()
}

// Returns the file's text.
pub fn save_as_a_file(tab: BrowserTab) -> Text {
  click_each(tab, ["Survey", "Save this review as a file"])
  last_download(tab)
}

// Rangers' work is already saved in this area under this key, so the tests don't take them from the
// page's code.
pub fn saved_text(tab: BrowserTab) -> Text? { tab.stored(:unsent, "casebook") }

pub fn saved_casebook(tab: BrowserTab) -> Casebook {
  json.decode<Casebook>(saved_text(tab) else panic("a change is saved"))
}

// The page takes this for another tab's save.
pub fn store_text(tab: BrowserTab, text: Str?, is_heard: Bool = true) {
  tab.store(:unsent, "casebook", text, is_heard: is_heard)
}

pub fn store_casebook(tab: BrowserTab, casebook: Casebook) {
  store_text(tab, json.encode(casebook))
}
