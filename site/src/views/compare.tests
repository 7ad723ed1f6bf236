import test_tabs { css, open_tab, wait }
import ../steps { compare, count_on, decide }

with test_tabs

test "a sighting can't be compared with itself" {
  tab = open_tab("/")
  compare(tab, "S07", "S07")
  expect tab.texts(css(".compare .stamp b")) == ["S02", "S07"]
}

test "an unassigned sighting joins a cat without changing the count" {
  tab = open_tab("/")
  compare(tab, "S47", "S03")
  expect tab.texts(css(".compare .side strong")) == ["Unassigned", "Tiger / Stripes"]
  expect tab.is_visible("Nothing has joined them, and nothing rules it out.")
  tab.click(css(".compare .choice.same"))
  expect count_on(tab) == "10 to 19 cats"
  compare(tab, "S47", "S33")
  expect tab.is_visible("As things stand, they're one cat.")
}

test "joining cats that neither volunteer joined can take the count below its range" {
  tab = open_tab("/")
  decide(tab, "S21", "S04", "same")
  expect count_on(tab) == "9 to 18 cats"
}

test "a double click in the dialog doesn't answer the question behind it" {
  tab = open_tab("/")
  compare(tab, "S05", "S53")
  tab.click(css(".compare .choice.different"))
  tab.click("Different cats")
  wait(1s)
  expect count_on(tab) == "11 to 19 cats"
}
