// Which name a cat goes by, once two named cats have become one.
import test_tabs { BrowserTab, css, open_tab }
import ./steps { cats_on, correct, decide, on_a_sheet, rename, say }

// Ash was first seen on 6 May, and Smoky on 12 May. S05, of 4 May, is neither yet.
fn with_smoky_and_ash() -> BrowserTab {
  tab = open_tab("/")
  rename(tab, "Misty / Earl Grey", "Smoky")
  rename(tab, "Kohu / Earl Grey", "Ash")
  tab
}

fn greys(tab: BrowserTab) -> List<Text> {
  cats_on(tab).filter(cat => ["S05", "S10", "S22"].any(id => cat.contains(id)))
}

const all_greys = "S05 S10 S13 S22 S36 S40 S53"

test "two named cats go by the name of the one that the Catalog showed as seen first"
    with test_tabs {
  set_time_limit(120s)
  tab = with_smoky_and_ash()
  decide(tab, "S05", "S22", "same")
  decide(tab, "S05", "S10", "same")
  expect greys(tab) == ["Smoky: {all_greys}"]
  for sheet in ["cats", "sightings"] { tab.click("Download the {sheet}") }
  expect tab.downloads().map(it => it.text().lines().count(row => row.contains("Smoky"))) == [1, 7]
  expect not tab.downloads().any(it => it.text().contains("Ash"))
  tab.reload()
  expect greys(tab) == ["Smoky: {all_greys}"]

  tab.click("Answers")
  say(tab, "Take back answer 2")
  expect greys(tab) == ["Smoky: S05 S13 S22 S36", "Ash: S10 S40 S53"]
  tab.click("Answers")
  say(tab, "Take back answer 1")
  expect greys(tab) == ["Pumice / Earl Grey: S05 S13", "Ash: S10 S40 S53", "Smoky: S22 S36"]
}

test "the same answers in the other order leave the other name" with test_tabs {
  tab = with_smoky_and_ash()
  decide(tab, "S05", "S10", "same")
  decide(tab, "S05", "S22", "same")
  expect greys(tab) == ["Ash: {all_greys}"]
}

test "the name is the same whichever screen's answer joins the cats" with test_tabs {
  set_time_limit(120s)
  tab = with_smoky_and_ash()
  decide(tab, "S05", "S22", "same")
  match each("Questions", "Lineups", "Answers", "a refusal") {
    "Questions" => {
      tab.click("Questions")
      tab.click(css(".up-next button", showing: "Smoky"))
      say(tab, "Same cat")
    }
    "Lineups" => {
      tab.click("Lineups")
      tab.click(css(".index button", showing: "Ash"))
      tab.click("The rest are the same")
      say(tab, "Save these answers")
    }
    "Answers" => {
      decide(tab, "S05", "S10", "different")
      tab.click("Answers")
      say(tab, "Reverse answer 2")
    }
    else => {
      decide(tab, "S13", "S40", "different")
      decide(tab, "S05", "S10", "same")
      say(tab, "Take back answer 2")
    }
  }

  expect greys(tab) == ["Smoky: {all_greys}"]
}

// B and C are 6 km and an hour apart, so they begin as two cats.
const hurried = """
  Sighting,Camera,Easting,Northing,Time,Markings,Ana,Ben
  A,Gate,1500000,5000000,2026-05-01 21:00,grey,Una,Bo
  B,Gate,1500000,5000000,2026-05-02 21:00,grey,Tom,Rex
  C,Hut,1506000,5000000,2026-05-02 22:00,grey,Tom,Rex
  """

test "it's also the same if a speed, a clock or an end to a doubt joins them" with test_tabs {
  set_time_limit(120s)
  tab = on_a_sheet(hurried)
  rename(tab, "Tom / Rex (B)", "Ash")
  rename(tab, "Tom / Rex", "Smoky")
  decide(tab, "A", "C", "same")
  expect cats_on(tab) == ["Smoky: A C", "Ash: B"]
  way = each("speed", "clock", "doubt")
  if way == "doubt" { choose_for_b(tab, "Doubt the volunteers on this one") }
  if way == "clock" {
    correct(tab, "Hut", "60", "behind")
  } else {
    tab.click("Volunteers")
    tab.type("A cat's top speed between cameras", "6 km/h")
  }

  if way == "doubt" { choose_for_b(tab, "Put it back as the volunteers had it") }
  expect cats_on(tab) == ["Smoky: A B C"]
}

fn choose_for_b(tab: BrowserTab, choice: Str) {
  for label in ["Sightings", "Actions for B", choice] { tab.click(label) }
}
