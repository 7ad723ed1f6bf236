import test_tabs { BrowserTab, css, open_tab, wait }
import ../steps { chain_on, count_on, decide, say }

with test_tabs

fn after_two_answers() -> BrowserTab {
  tab = open_tab("/")
  tab.click("Answers")
  expect tab.is_visible("You haven't answered anything yet.")
  decide(tab, "S05", "S53", "different")
  decide(tab, "S53", "S22", "same")
  tab
}

test "each answer is listed with the count that it left" {
  tab = after_two_answers()
  expect tab.texts(css(".given b")) == ["S05", "S53", "S53", "S22"]
  expect tab.texts(css(".given .verdict")) == ["different", "same"]
  expect tab.texts(css(".count-bar strong")) == ["10 to 19", "11 to 19", "11 to 18"]
  style = tab.attribute(css(".given li:last-of-type .scale span"), "style") else ""
  expect style.contains("margin-left: 10%") and style.contains("width: 80%")
}

test "reversing what other answers settled is refused, with the chain" {
  tab = after_two_answers()
  expect tab.texts(css(".implied .verdict")) == ["different"]
  tab.click("Reverse S05 and S22")
  expect chain_on(tab) == ["S05", "S22", "S53"]
}

test "an earlier answer can be reversed, and then comes last" {
  tab = after_two_answers()
  tab.click("Reverse answer 1")
  expect tab.texts(css(".given b")) == ["S53", "S22", "S05", "S53"]
  expect tab.texts(css(".count-bar strong")) == ["10 to 19", "10 to 18", "10 to 17"]
}

test "taking back an answer reopens what it settled, and a second click takes no more" {
  tab = after_two_answers()
  tab.click("Take back answer 1")
  tab.click("Take back answer 1")
  wait(1s)
  expect count_on(tab) == "10 to 18 cats" and not tab.is_visible("Settled without asking")
  expect tab.texts(css(".given .verdict")) == ["same"]
}

test "a sighting's other answers still hold after one is taken back, and after a reload" {
  tab = open_tab("/")
  decide(tab, "S05", "S53", "different")
  decide(tab, "S05", "S22", "different")
  tab.click("Answers")
  tab.click("Take back answer 1")
  tab.reload()
  decide(tab, "S13", "S36", "same")
  expect tab.is_visible("Your answer 1 says that S05 and S22 are different cats.")
}

test "taking back an answer lowers the count again, even after a reload" {
  tab = open_tab("/")
  say(tab, "Different cats")
  expect count_on(tab) == "11 to 19 cats"
  tab.reload()
  tab.click("Answers")
  tab.click("Take back answer 1")
  expect count_on(tab) == "10 to 19 cats"
}
