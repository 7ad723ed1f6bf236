import random
import test_tabs { BrowserTab, css, open_tab, wait }
import ../steps { answers_on, chain_on, choose, compare, count_on, decide, pictured, saved_text }

with test_tabs

test "a sighting can't be compared with itself" {
  tab = open_tab("/")
  compare(tab, "S07", "S07")
  expect pictured(tab) == ["S02", "S07"]
}

test "an unassigned sighting joins a cat without changing the count" {
  tab = open_tab("/")
  compare(tab, "S47", "S03")
  expect tab.texts(css(".compare .side strong")) == ["Unassigned", "Tiger / Stripes"]
  expect tab.is_visible("Nothing has joined them, and nothing rules it out.")
  tab.click(css(".compare .choice.same"))
  expect count_on(tab) == "10 to 19 cats"
  compare(tab, "S47", "S33")
  expect tab.is_visible("As things stand, they're one cat.")
}

test "joining cats that neither volunteer joined can take the count below its range" {
  tab = open_tab("/")
  decide(tab, "S21", "S04", "same")
  expect count_on(tab) == "9 to 18 cats"
}

test "a double click in the dialog doesn't answer the question behind it" {
  tab = open_tab("/")
  compare(tab, "S05", "S53")
  tab.click(css(".compare .choice.different"))
  tab.click("Different cats")
  wait(1s)
  expect count_on(tab) == "11 to 19 cats"
}

test "a new answer about the very same two sightings replaces the old one, in either order" {
  tab = open_tab("/")
  tab.click("Answers")
  decide(tab, "S29", "S46", "different")
  decide(tab, "S29", "S46", "same")
  expect tab.texts(css(".given .verdict")) == ["same"] and count_on(tab) == "10 to 18 cats"
  decide(tab, "S46", "S29", "different")
  expect tab.texts(css(".given .verdict")) == ["different"] and count_on(tab) == "11 to 19 cats"
}

// Both volunteers put S28 with S29.
test "an answer about other sightings of the same two cats replaces nothing, and is refused" {
  tab = open_tab("/")
  decide(tab, "S29", "S46", "different")
  decide(tab, "S28", "S46", "same")
  expect chain_on(tab) == ["S29", "S28", "S46"]
  expect count_on(tab) == "11 to 19 cats"
}

test "a changed answer is refused if another contradicts it, and then the old one stands" {
  tab = open_tab("/")
  decide(tab, "S29", "S46", "different")
  decide(tab, "S28", "S48", "different")
  before = saved_text(tab)
  decide(tab, "S29", "S46", "same")
  expect tab.is_visible("Your answer 2 says that S28 and S48 are different cats.")
  tab.click("Leave it as it was")
  expect saved_text(tab) == before
}

fn on_compare() -> BrowserTab {
  tab = open_tab("/")
  tab.click("Compare any two")
  tab
}

test "Tab picks the sighting whose number has been typed in full" {
  tab = on_compare()
  tab.type("Left sighting", "S05")
  tab.press("tab")
  expect tab.is_focused("Right sighting")
  tab.type("Right sighting", "S22")
  tab.press("tab")
  expect pictured(tab) == ["S05", "S22"]
  choose(tab, "same")
  expect count_on(tab) == "10 to 18 cats" and answers_on(tab) == ["S05", "same", "S22"]
}

test "no answer is taken while a box has text that hasn't picked a sighting, and it says why" {
  tab = on_compare()
  tab.type("Left sighting", "S99")
  tab.press("tab")
  for verdict in ["same", "different"] { choose(tab, verdict) }
  expect saved_text(tab) is none and tab.is_disabled("Undo")
  expect tab.is_visible(
    "What's typed on the left hasn't picked a sighting. To answer, pick one from the list or empty the box."
  )
  tab.type("Left sighting", "")
  tab.press("tab")
  choose(tab, "different")
  expect answers_on(tab) == ["S01", "different", "S02"]
}

test "typing a number and going straight to an answer doesn't answer about the pictured pair" {
  tab = on_compare()
  tab.type(each("Left sighting", "Right sighting"), "S05")
  choose(tab, "same")
  expect saved_text(tab) is none and pictured(tab) == ["S01", "S02"]
}

// Each is what's typed in a box, and the sighting that it's the whole number of.
const entries: List<(Text, Text?)> = [
  ("S05", "S05"), ("s22", "S22"), (" S10\u{a0}", "S10"), ("S02", "S02"), ("S01", "S01"),
  ("S0", none), ("grey", none), ("S99", none), ("", none),
]

const boxes: List<Text> = ["Left sighting", "Right sighting"]

test "an answer is about the pictured pair, and is taken just when both boxes are empty" {
  set_time_limit(120s)
  var rng = random.new(each(0..12))
  tab = on_compare()
  for _ in 0..6 {
    (side, (typed, id)) = (rng.below(2), entries[rng.below(entries.size)])
    (key, before) = (["tab", "shift+tab", "enter", "left"][rng.below(4)], pictured(tab))
    tab.type(boxes[side], typed)
    tab.press(key)
    if id is some(number) and key != "left" {
      expect pictured(tab)[side] == number and tab.value(boxes[side]) == ""
    } else if key != "enter" {
      expect pictured(tab) == before and tab.value(boxes[side]) == typed
    }

    (pair, verdict) = (pictured(tab), ["same", "different"][rng.below(2)])
    is_clear = boxes.all(box => tab.value(box) == "")
    tab.press_in(css(".compare .choice.{verdict}"), "enter")
    wait(1s)
    expect tab.is_enabled("Undo") == is_clear
    if is_clear {
      expect answers_on(tab) == [pair[0], verdict, pair[1]]
      tab.click("Undo")
      tab.click("Compare any two")
    }
  }
}
