import test_tabs { BrowserTab, css, open_tab }
import ../steps {
  answers_on, asked, click_each, correct, count_on, decide, on_a_sheet, open_file, pick_sighting,
  progress, rename, save_as_a_file, saved_text, strays,
}

with test_tabs

fn listed(tab: BrowserTab) -> List<Text> { tab.texts(css(".correction span")) }

fn problems(tab: BrowserTab) -> List<Text> { tab.texts(css(".clocks .alert")) }

// The corrected time of a sighting, as Compare shows it.
fn time_of(tab: BrowserTab, id: Str) -> Text {
  tab.click("Compare any two")
  pick_sighting(tab, "Left sighting", id)
  time = tab.texts(css(".compare .stamp span"))[1]
  tab.click("Close")
  time
}

test "a clock that missed daylight saving is put right, and its journey is no longer too fast" {
  tab = open_tab("/")
  correct(tab, "Lighthouse", "60", "behind")
  expect listed(tab) == ["Lighthouse: 60 minutes behind"] and count_on(tab) == "9 to 17 cats"
  expect progress(tab) == "At least 9, and perhaps 8 more. 11 open questions."
  expect tab.texts(css(".journeys strong"))
    == ["S15 at Woolshed to S16 at Tītī Slope", "S31 at Woolshed to S32 at Penguin Beach"]
  expect tab.count(css(".land")) == 1
  tab.click("Catalog")
  expect tab.texts(css(".cat[aria-label='Magpie / Tux'] .ids")) == ["S38 S41 S42 S44 S50"]
}

test "a new correction replaces the old, the same one is no step of Undo, and 0 removes it" {
  tab = open_tab("/")
  correct(tab, "Lighthouse", "55", "behind")
  expect count_on(tab) == "10 to 19 cats"
  expect tab.texts(css(".journeys strong"))[0] == "S41 at Fence Line to S42 at Lighthouse"
  expect tab.texts(css(".journeys .trip"))[0] == "6.3 km in 74 minutes, or 5.1 km/h"
  for _ in 0..2 {
    correct(tab, "Lighthouse", "56", "behind")
    expect count_on(tab) == "9 to 17 cats" and time_of(tab, "S42") == "22 May 2026, 02:27"
    expect listed(tab) == ["Lighthouse: 56 minutes behind"]
  }

  tab.click("Undo")
  expect listed(tab) == ["Lighthouse: 55 minutes behind"]
  correct(tab, "Lighthouse", "0", "behind")
  expect listed(tab).is_empty() and time_of(tab, "S42") == "22 May 2026, 01:31"
}

test "corrections outlast a reload and are in a saved review, and starting over drops them" {
  both: List<Text> = ["Fence Line: 30 minutes ahead", "Lighthouse: 30 minutes behind"]
  tab = open_tab("/")
  correct(tab, "Fence Line", "30", "ahead")
  expect count_on(tab) == "10 to 19 cats"
  correct(tab, "Lighthouse", "30", "behind")
  expect count_on(tab) == "9 to 17 cats" and listed(tab) == both
  tab.reload()
  tab.click("Volunteers")
  expect count_on(tab) == "9 to 17 cats" and listed(tab) == both

  file = save_as_a_file(tab)
  click_each(tab, ["Survey", "Start this survey over", "Replace it", "Volunteers"])
  expect count_on(tab) == "10 to 19 cats" and listed(tab).is_empty()
  expect time_of(tab, "S41") == "22 May 2026, 01:12"

  open_file(tab, "review.json", file)
  tab.click("Volunteers")
  expect count_on(tab) == "9 to 17 cats" and listed(tab) == both
  tab.click("Remove the correction for Lighthouse")
  expect count_on(tab) == "10 to 19 cats" and listed(tab) == both[..1]
  expect tab.is_focused(css(".clocks")) and time_of(tab, "S41") == "22 May 2026, 00:42"
}

test "answers and names stay with their sightings when a correction changes their order" {
  tab = open_tab("/")
  decide(tab, "S03", "S46", "same")
  decide(tab, "S02", "S25", "different")
  expect count_on(tab) == "10 to 18 cats"
  rename(tab, "Hokey Pokey / Stripes", "Biscuit")
  tab.click("Lineups")
  expect tab.texts(css(".subject h2")) == ["Biscuit"]

  correct(tab, "Tītī Slope", "1,440", "behind")
  expect count_on(tab) == "9 to 18 cats"
  expect progress(tab).ends_with(" 12 open questions. Before your answers: 9 to 19.")
  tab.click("Sightings")
  expect tab.texts(css("tbody td:first-child"))[..5] == ["S01", "S02", "S04", "S05", "S03"]
  expect answers_on(tab) == ["S03", "same", "S46", "S02", "different", "S25"]
  tab.click("Catalog")
  expect tab.texts(css(".cat[aria-label='Biscuit'] .ids")) == ["S03 S30 S33 S46 S48"]
  tab.click("Lineups")
  expect tab.texts(css(".subject h2")) == ["Pumice / Earl Grey"]
}

test "a correction that takes a sighting past midnight can leave its cat no stray" {
  tab = on_a_sheet(strays.replace("2026-05-03 21:00", "2026-05-02 23:00"))
  decide(tab, "U1", "X1", "different")
  expect progress(tab).starts_with("2 pairs of lookalikes to check.")
  correct(tab, "Gate", "59", "behind")
  expect progress(tab).starts_with("2 pairs of lookalikes to check.")
  correct(tab, "Gate", "60", "behind")
  expect progress(tab).starts_with("1 pair of lookalikes to check.")
  expect time_of(tab, "T3") == "3 May 2026, 00:00"
}

test "minutes that aren't a whole number from 0 to 1,440 get a message, and change nothing" {
  tab = open_tab("/")
  correct(tab, "Lighthouse", each("1441", "-5", "1.5", ""), "behind")
  expect problems(tab) == ["The minutes have to be a whole number from 0 to 1,440."]
  expect tab.is_disabled("Undo") and listed(tab).is_empty()
  correct(tab, "Lighthouse", "0", "behind")
  expect problems(tab).is_empty() and tab.is_disabled("Undo")
}

test "a correction that gives a time no sheet could have gets a message, and changes nothing" {
  (id, was, time, direction, furthest) = each(
    ("T1", "2026-05-01 21:00", "1970-01-01 00:30", "ahead", "1 Jan 1970, 00:00"),
    ("G1", "2026-05-07 21:00", "9999-12-31 23:29", "behind", "31 Dec 9999, 23:59"),
  )
  tab = on_a_sheet(strays.replace(was, time))
  saved = saved_text(tab)
  correct(tab, "Gate", "31", direction)
  expect problems(tab)
    == ["That would put a sighting at Gate before 1970 or after 9999, which no sheet could."]
  expect saved_text(tab) == saved
  correct(tab, "Gate", "30", direction)
  expect problems(tab).is_empty() and time_of(tab, id) == furthest
}

test "a question that was put off stays put off through a correction" {
  tab = open_tab("/")
  tab.click("Ask me later")
  next = asked(tab)
  correct(tab, "Lighthouse", "1", "behind")
  tab.click("Questions")
  expect asked(tab) == next
}

test "two tabs share their corrections, and the form follows to another survey" {
  (one, other) = (open_tab("/"), open_tab("/"))
  correct(one, "Lighthouse", "30", "behind")
  correct(other, "Fence Line", "30", "ahead")
  expect listed(one).size == 2 and listed(other) == listed(one)
  open_file(other, "strays.csv", strays)
  other.click("Replace it")
  one.click("Set the correction")
  expect listed(one) == ["Gate: 30 minutes behind"]
}

test "typing a camera's first letter picks it, and isn't taken for a shortcut" {
  tab = on_a_sheet(strays.replace("Hut", "Creek").replace("Gate", "Bay"))
  tab.click("Volunteers")
  tab.press_in("Camera", "c")
  expect tab.count(css("dialog")) == 0 and tab.value("Camera") == "Creek"
}

test "a correction that contradicts an answer is refused, with the times that it would give" {
  tab = open_tab("/")
  correct(tab, "Woolshed", "120", "ahead")
  decide(tab, "S15", "S16", "same")
  saved = saved_text(tab)
  correct(tab, "Woolshed", "30", "behind")
  expect tab.is_visible(
    "No cat could get from S16 to S15: 4.2 km in 13 minutes, or 18.1 km/h, where the top speed is 5 km/h."
  )
  expect tab.texts(css(".chain .stop small"))
    == ["Tītī Slope, 9 May 2026, 22:58", "Woolshed, 9 May 2026, 23:11"]
  expect tab.has_text(
    css(".refusal footer"),
    "These are the times as that change would leave them.",
  )
  tab.click("Leave it as it was")
  expect saved_text(tab) == saved

  // Breaking a link goes ahead with the correction, in one step of Undo.
  tab.click("Set the correction")
  tab.click("Take back answer 1")
  expect listed(tab) == ["Woolshed: 30 minutes behind"]
  tab.click("Undo")
  expect saved_text(tab) == saved
}

test "a correction can't be removed while an answer depends on it" {
  tab = open_tab("/")
  correct(tab, "Woolshed", "120", "ahead")
  decide(tab, "S15", "S16", "same")
  tab.click("Remove the correction for Woolshed")
  expect tab.has_text(css(".apart"), "from S15 to S16: 4.2 km in 17 minutes, or 14.1 km/h,")
  tab.click("Leave it as it was")
  expect listed(tab) == ["Woolshed: 120 minutes ahead"]
}

test "a correction that would restore an agreement against an answer is refused too" {
  tab = open_tab("/")
  decide(tab, "S42", "S50", "different")
  correct(tab, "Lighthouse", "60", "behind")
  expect tab.is_visible("Your answer 1 says that S42 and S50 are different cats.")
  tab.click("Doubt S42")
  expect listed(tab) == ["Lighthouse: 60 minutes behind"]
  tab.click("Catalog")
  expect tab.texts(css(".cat .ids")).has("S38 S41 S44 S50")
}
