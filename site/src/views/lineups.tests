import test_tabs { BrowserTab, css, open_tab }
import ../steps { decide, on_a_sheet, pick_lineup, say, strays }

with test_tabs

fn subject(tab: BrowserTab) -> Text { tab.texts(css(".subject h2")).join("") }

// The four lines about each candidate.
fn candidates(tab: BrowserTab) -> List<Text> { tab.texts(css(".candidate .facts > *")) }

test "the screen comes after Questions, and opens on the sample's first lineup" {
  tab = open_tab("/")
  expect tab.texts(css(".screen-bar [role=tab]"))[..2] == ["Questions", "Lineups"]
  tab.click("Lineups")
  expect tab.is_visible("16 lineups") and not tab.screen().contains("to check")
  expect subject(tab) == "Tiger / Stripes"
  expect tab.texts(css(".subject p"))
    == ["2 sightings, 2 candidates in question", "tabby, ringed tail, notched ear"]
  expect candidates(tab) == [
    "Hokey Pokey / Stripes",
    "3 sightings, a camera in common",
    "3 shared markings: tabby, ringed tail, notched ear",
    "Judge by S03 and S46",
    "Tiger / Socks",
    "1 sighting, 4.2 km away",
    "1 shared marking: tabby",
    "Judge by S03 and S11",
  ]

  expect [".subject .rings", ".candidate .rings", ".candidate .socks"].map(it => tab.count(css(it)))
    == [1, 1, 1]
}

test "any lineup can be picked, until the review changes" {
  tab = open_tab("/")
  tab.click("Lineups")
  pick_lineup(tab, "Pumice / Earl Grey")
  expect subject(tab) == "Pumice / Earl Grey"
  expect tab.texts(css(".index [aria-current] span")) == ["Pumice / Earl Grey"]
  expect tab.texts(css(".candidate h3")) == ["Kohu / Earl Grey", "Misty / Earl Grey"]
  decide(tab, "S12", "S14", "same")
  expect subject(tab) == "Tiger / Stripes" and tab.is_visible("14 lineups")
}

test "with no question left, Questions leads to the lookalikes" {
  tab = on_a_sheet(strays)
  say(tab, "Different cats")
  tab.click("Check them in Lineups")
  expect tab.texts(css(".index span")) == ["Tom / Rex", "Una"] and subject(tab) == "Tom / Rex"
  expect candidates(tab) == [
    "Una",
    "1 sighting, 2.0 km away",
    "2 shared markings: tabby, white bib",
    "Judge by T2 and X1",
  ]

  decide(tab, "T2", "X1", "same")
  expect tab.has_text(css("main .empty"), "there are no lineups")
}

test "a lookalike with more shared markings comes first" {
  tab = on_a_sheet(strays.replace("2026-05-03 21:00", "2026-05-02 23:00"))
  say(tab, "Different cats")
  tab.click("Lineups")
  expect subject(tab) == "Tom / Rex" and tab.texts(css(".candidate h3")) == ["Una", "Una / Bo"]
  expect tab.texts(css(".index small"))
    == ["2 lookalikes to check", "1 lookalike to check", "1 lookalike to check"]
}
