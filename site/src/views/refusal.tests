import test_tabs { BrowserTab, css, open_tab, wait }
import ../casebook { Answer, Casebook }
import ../helpers { casebook_of, different, same, seen }
import ../sample
import ../steps { chain_on, count_on, decide, saved_text, say, store_casebook }

with test_tabs

// Callum's Earl Grey is Aroha's Kohu (S10, S40, S53), Misty (S22, S36) and Pumice (S05, S13).
fn with_a_refusal() -> BrowserTab {
  tab = open_tab("/")
  decide(tab, "S05", "S53", "different")
  decide(tab, "S40", "S22", "same")
  expect count_on(tab) == "11 to 18 cats"
  decide(tab, "S36", "S05", "same")
  tab
}

test "an answer that would join two different cats is refused, with the chain" {
  tab = with_a_refusal()
  expect tab.is_visible("S36 and S05 can't be the same cat")
  expect tab.is_visible("Your answer 1 says that S05 and S53 are different cats.")
  expect chain_on(tab) == ["S05", "S36", "S22", "S40", "S53"]
  expect tab.texts(css(".chain .why")) == [
    "This answer would join these",
    "Both volunteers put these together",
    "Your answer 2 joined these",
    "Both volunteers put these together",
  ]

  tab.click("Leave it as it was")
  expect tab.is_visible("As things stand, they can't be one cat.")
  tab.reload()
  expect count_on(tab) == "11 to 18 cats"
}

test "taking back a link lets the answer through, and one Undo restores both" {
  tab = with_a_refusal()
  tab.click("Take back answer 1")
  expect tab.count(css("dialog")) == 0 and count_on(tab) == "10 to 17 cats"
  tab.click("Undo")
  expect count_on(tab) == "11 to 18 cats"
}

test "an answer that needs an impossible journey is refused, and that can't be taken back" {
  tab = open_tab("/")
  decide(tab, "S20", "S37", "same")
  expect tab.is_visible(
    "No cat could get from S15 to S16: 4.2 km in 17 minutes, or 14.1 km/h, where the top speed is 5 km/h."
  )
  expect chain_on(tab) == ["S15", "S20", "S37", "S16"]
  expect tab.count(css(".apart button")) == 0
}

test "a journey that's barely too fast isn't said to be at the top speed" {
  (meters, trip) = each(
    (10_090, "10.1 km in 2 hours, or just over 5 km/h"),
    (10_300, "10.3 km in 2 hours, or 5.1 km/h"),
  )
  tab = open_tab("/")
  casebook = casebook_of([seen("a/x"), seen("b/y", east: meters, minute: 120)])
  store_casebook(tab, casebook)
  decide(tab, "S0", "S1", "same")
  expect tab.texts(css(".apart p"))
    == ["No cat could get from S0 to S1: {trip}, where the top speed is 5 km/h."]
}

test "what both volunteers agreed on is only split once the ranger doubts it" {
  tab = open_tab("/")
  decide(tab, "S24", "S51", "different")
  expect tab.is_visible("S24 and S51 can't be different cats") and chain_on(tab) == ["S24", "S51"]
  tab.click("Doubt S51")

  // S51 is on its own now, and can't go back with S21 while that's with S24.
  expect count_on(tab) == "11 to 20 cats"
}

test "breaking one chain changes nothing while another still stands" {
  tab = open_tab("/")
  decide(tab, "S05", "S53", "different")
  decide(tab, "S13", "S10", "different")
  decide(tab, "S05", "S40", "same")
  before = saved_text(tab)
  tab.click("Take back answer 1")
  expect tab.is_visible("Your answer 2 says that S13 and S10 are different cats.")
  tab.press("escape")
  expect not tab.is_visible("Leave it as it was") and saved_text(tab) == before
}

test "a double click takes back one answer, though the next chain has its button in the same place" {
  tab = open_tab("/")
  decide(tab, "S05", "S53", "different")
  decide(tab, "S05", "S10", "different")
  decide(tab, "S05", "S40", "same")
  tab.double_click("Take back answer 1")
  expect count_on(tab) == "11 to 19 cats"
  expect tab.is_visible("Your answer 2 says that S05 and S10 are different cats.")
}

// Two answers, and one that they refuse by two chains of the same shape. The first is kept apart
// twice, and the second is joined twice.
const doubly_refused: List<(List<Answer>, Text, Text)> = [
  ([different(4, 52), different(4, 9)], "S05", "same"),
  ([same(16, 9), same(16, 52)], "S17", "different"),
]

test "two quick presses on any way out of a refusal do just what one does" {
  ((answers, id, verdict), is_by_key) = (each(doubly_refused), each(false, true))
  (once, twice) = (open_tab("/"), open_tab("/", browser: "other"))
  for tab in [once, twice] {
    store_casebook(tab, Casebook { ..Casebook(sample.survey()), answers })
    decide(tab, id, "S40", verdict)
  }

  way_out = each(once.texts(css(".ways-out button")))
  once.click(way_out)
  if is_by_key {
    twice.press_in(way_out, "enter")
    twice.press("enter")
  } else {
    twice.double_click(way_out)
  }

  wait(1s)
  expect saved_text(twice) == saved_text(once)
}

test "a refusal is dropped if another tab changes the review" {
  tab = with_a_refusal()
  say(open_tab("/"), "Same cat")
  expect tab.count(css("dialog")) == 0 and count_on(tab) == "11 to 17 cats"
}

test "Undo can't change the review under a refusal that's showing" {
  tab = open_tab("/")
  decide(tab, "S05", "S53", "different")
  decide(tab, "S13", "S10", "different")
  decide(tab, "S05", "S40", "same")
  before = saved_text(tab)
  tab.press("control+z")

  // The button that had the focus goes, as the other chain is drawn.
  tab.click("Take back answer 1")
  tab.press("control+z")
  expect saved_text(tab) == before
  expect tab.is_visible("Your answer 2 says that S13 and S10 are different cats.")
}
