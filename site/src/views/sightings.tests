import test_tabs { BrowserTab, css, open_tab, wait }
import ../steps { act_on, correct, count_on, decide, pick_sighting, pictured }

with test_tabs

fn on_the_table() -> BrowserTab {
  tab = open_tab("/")
  tab.click("Sightings")
  tab
}

fn cat_in_row(tab: BrowserTab, number: Int) -> Text { tab.texts(css(".cat-cell"))[number - 1] }

test "a row has what was noted, both nicknames and the cat" {
  tab = on_the_table()
  expect tab.texts(css("tbody tr:first-child td"))[..7] == [
    "S01",
    "2026-05-02 19:24",
    "Woolshed",
    "ginger, ringed tail",
    "Gingernut",
    "Big Red",
    "Gingernut / Big Red",
  ]
  expect cat_in_row(tab, 17) == "Unassigned"
}

test "a corrected time has the sheet's beside it, and can be found by either" {
  tab = open_tab("/")
  correct(tab, "Tītī Slope", "1440", "behind")
  tab.click("Sightings")
  expect tab.texts(css(".time-cell"))[3..5]
    == ["2026-05-04 03:47", "2026-05-04 20:10 2026-05-03 20:10 on the sheet"]
  tab.type(css("input[type=search]"), each("05-04 20:10", "05-03 20:10"))
  wait(1s)
  expect tab.texts(css("tbody td:first-child")) == ["S03"]
  act_on(tab, "S03", "Leave it unassigned")
  expect cat_in_row(tab, 1) == "Unassigned"
}

test "leaving a sighting unassigned takes it out of the count, with the answer that joined it" {
  tab = on_the_table()
  decide(tab, "S14", "S12", "same")
  act_on(tab, "S14", "Leave it unassigned")
  expect cat_in_row(tab, 14) == "Unassigned" and count_on(tab) == "10 to 18 cats"
  expect tab.is_visible("That took back 1 answer that joined it to a cat.")
  act_on(tab, "S14", "Put it back as the volunteers had it")
  expect count_on(tab) == "10 to 19 cats"
}

test "a sighting that nobody named can be counted as a cat" {
  tab = on_the_table()
  act_on(tab, "S17", "Count it as a cat of its own")
  expect cat_in_row(tab, 17) == "Unnamed" and count_on(tab) == "11 to 20 cats"
}

test "a doubted sighting becomes a question, and can't go back against its answer" {
  tab = on_the_table()
  act_on(tab, "S21", "Doubt the volunteers on this one")
  expect cat_in_row(tab, 21) == "Jandal / Ghost (S21) Doubted" and count_on(tab) == "10 to 20 cats"
  decide(tab, "S21", "S51", "different")
  act_on(tab, "S21", "Put it back as the volunteers had it")
  expect tab.is_visible("Your answer 1 says that S21 and S51 are different cats.")
  expect count_on(tab) == "11 to 20 cats"
}

test "a sighting can be compared with another, though neither volunteer could place it" {
  tab = on_the_table()
  act_on(tab, "S17", "Compare with another")
  expect pictured(tab) == ["S17", "S01"]
  expect tab.texts(css(".compare .opinions")) == [
    "Aroha couldn't place S17, and called S01 Gingernut. Callum couldn't place S17, and called S01 Big Red.",
  ]

  pick_sighting(tab, "Right sighting", "S47")
  expect tab.texts(css(".compare .opinions"))
    == ["Aroha couldn't place either. Callum couldn't place either."]
}
