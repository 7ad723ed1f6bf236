// A review that has every part that's saved: answers, a floor, a correction and a merged name.
import test_tabs { BrowserTab, css, open_tab }
import ./steps { count_on, open_file, progress, save_as_a_file }

with test_tabs

// An earlier version of the page saved this, so leave it as it is.
const worked_review: Str = embed "fixtures/worked-review.json"

fn on_the_worked_review() -> BrowserTab {
  tab = open_tab("/")
  open_file(tab, "worked-review.json", worked_review)
  tab
}

fn sightings_of_smoky(tab: BrowserTab) -> List<Text> {
  tab.click("Catalog")
  tab.texts(css(".cat[aria-label='Smoky'] .ids"))
}

test "a worked review opens as it was left, and is saved as the very same text" {
  set_time_limit(120s)
  tab = on_the_worked_review()
  expect count_on(tab) == "about 5 to 79 cats"
  expect progress(tab).contains(" 251 open questions.")
  expect sightings_of_smoky(tab) == ["N1 N2 N3"]
  tab.click("Volunteers")
  expect tab.texts(css(".correction span")) == ["C1.4: 1 minute behind"]
  expect save_as_a_file(tab) == worked_review
}

test "removing its correction lets its floor lapse, until Undo, and renames no cat" {
  set_time_limit(120s)
  tab = on_the_worked_review()
  tab.click("Volunteers")
  tab.click("Remove the correction for C1.4")
  expect count_on(tab) == "about 4 to 79 cats" and sightings_of_smoky(tab) == ["N1 N2 N3"]
  tab.click("Undo")
  expect count_on(tab) == "about 5 to 79 cats"
}
