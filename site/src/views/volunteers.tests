import test_tabs { BrowserTab, css, open_tab }
import ../steps { asked, decide }

with test_tabs

test "every split in the sample is named, with who made it" {
  tab = open_tab("/")
  tab.click("Volunteers")
  splits = tab.texts(css(".findings li")).filter(it => it.contains(" split "))
  expect splits.sorted() == [
    "Aroha split Callum's Big Red into Gingernut and Jaffa.",
    "Aroha split Callum's Earl Grey into Kohu, Pumice and Misty.",
    "Aroha split Callum's Socks into Hokey Pokey and Tiger.",
    "Aroha split Callum's Sooty into Pango and Marmite.",
    "Aroha split Callum's Stripes into Hokey Pokey and Tiger.",
    "Callum split Aroha's Hokey Pokey into Socks and Stripes.",
    "Callum split Aroha's Marmite into Shadow and Sooty.",
    "Callum split Aroha's Pango into Vader and Sooty.",
    "Callum split Aroha's Tiger into Stripes and Socks.",
  ]

  expect tab.is_visible("Aroha couldn't place 1 of these.")
  expect tab.count(css(".strand")) == 51
  expect tab.texts(css(".cluster .badge")) == ["Settled: 2 cats", "Settled: 1 cat"]
}

test "a cluster's strands take one color as its groups are joined" {
  tab = open_tab("/")
  tab.click("Volunteers")
  greys = ".cluster:nth-of-type(4)"
  expect tab.texts(css("{greys} .names li")).sorted()
    == ["Earl Grey 7", "Kohu 3", "Misty 2", "Pumice 2"]
  expect tab.count(css("{greys} [data-color='0']")) == 3
  decide(tab, "S53", "S22", "same")
  expect tab.count(css("{greys} [data-color='0']")) == 5

  tab.click(css("{greys} button", text: "1 open question"))
  expect asked(tab) == ["Pumice / Earl Grey", "Kohu / Earl Grey"]
}

// On the left, Pavlova's box is 36 high, and the middle of the next is at 56. On the right, five
// strands are 9 apart in a box that begins at 12.5.
test "a strand runs from the box of one nickname to that of the other" {
  tab = open_tab("/")
  tab.click("Volunteers")
  torties = ".cluster:nth-of-type(5)"
  expect tab.texts(css("{torties} .names li")) == ["Pavlova 4", "Not placed 1", "Patchwork 5"]
  expect tab.attribute(css("{torties} [data-color='1']"), "d") == "M0 56C50 56 50 53 100 53"
}

// What's said in the row that has both nicknames.
fn findings_for(tab: BrowserTab, first: Str, second: Str) -> List<Text> {
  tab.texts(css(".cluster:has([title='{first}']):has([title='{second}']) .findings li"))
}

test "a row says when the volunteers agree, and when no one cat could be all of it" {
  tab = open_tab("/")
  tab.click("Volunteers")
  expect findings_for(tab, "Jandal", "Ghost") == ["They sorted these alike."]
  expect findings_for(tab, "Magpie", "Tux")
    == ["They sorted these alike.", "One cat would have to travel too fast to be all of these."]
}
