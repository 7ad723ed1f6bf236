// Marking a lineup's candidates, and saving the marks.
import json
import test_tabs { BrowserTab, css, open_tab, wait }
import ./floors { floor_of }
import ./helpers { casebook_of, different, same, seen }
import ./steps {
  answers_on, chain_on, click_each, count_on, decide, on_a_sheet, pick_lineup, progress,
  saved_casebook, saved_text, say, store_casebook, strays,
}

with test_tabs

fn on_lineups() -> BrowserTab {
  tab = open_tab("/")
  tab.click("Lineups")
  tab
}

fn pressed(tab: BrowserTab) -> List<Text> { tab.texts(css(".mark[aria-pressed=true]")) }

// The floors that are saved under these answers.
fn floors_in(tab: BrowserTab, numbers: [Size]) -> List<Int> {
  saved = saved_casebook(tab)
  numbers.filter_map(number => floor_of(saved.up_to(number)))
}

test "marks change nothing until they're saved, and then are answers in one step of Undo" {
  set_time_limit(120s)
  tab = on_lineups()
  expect tab.is_disabled("Save these answers")
  tab.click("Mark S46 same")
  tab.click("The rest are different")
  expect pressed(tab) == ["Same", "Different"] and tab.is_visible("1 same, 1 different, 0 unmarked")
  expect count_on(tab) == "10 to 19 cats" and saved_text(tab) is none
  say(tab, "Save these answers")
  expect count_on(tab) == "11 to 18 cats" and progress(tab).contains(" 11 open questions.")
  expect pressed(tab).is_empty() and tab.is_disabled("Save these answers")
  expect answers_on(tab) == ["S03", "same", "S46", "S03", "different", "S11"]
  expect tab.texts(css(".given strong")) == ["10 to 18", "11 to 18"]

  tab.click("Undo")
  expect count_on(tab) == "10 to 19 cats" and answers_on(tab).is_empty() and tab.is_disabled("Undo")
  tab.click("Redo")
  tab.reload()
  tab.click("Answers")
  tab.click("Take back answer 2")
  expect count_on(tab) == "10 to 18 cats"
}

test "a candidate that's unmarked, or has had its mark taken off, gets no answer" {
  tab = on_lineups()
  click_each(tab, ["Mark S11 same", "Mark S46 different", "Mark S46 same", "Mark S11 same"])
  expect tab.is_visible("1 same, 0 different, 1 unmarked")
  say(tab, "Save these answers")
  expect count_on(tab) == "10 to 18 cats" and answers_on(tab) == ["S03", "same", "S46"]
}

test "answers are saved in the order shown, once, and then the first lineup shows" {
  tab = on_lineups()
  pick_lineup(tab, "Pumice / Earl Grey")
  tab.click("Mark S22 different")
  tab.click("The rest are the same")
  tab.double_click("Save these answers")
  wait(1s)
  expect tab.texts(css(".subject h2")) == ["Tiger / Stripes"] and pressed(tab).is_empty()
  expect answers_on(tab) == ["S05", "same", "S53", "S05", "different", "S22"]
  tab.click("Reverse answer 2")
  expect answers_on(tab) == ["S05", "same", "S53", "S05", "same", "S22"]
}

test "marks last while the ranger looks at other screens, and go when a question is answered" {
  tab = on_lineups()
  tab.click("Mark S46 same")
  tab.click("Catalog")
  tab.click("Lineups")
  expect pressed(tab) == ["Same"]
  tab.click("Questions")
  say(tab, "Different cats")
  tab.click("Lineups")
  expect pressed(tab).is_empty() and tab.is_disabled("Save these answers")

  // Going back to the same review doesn't bring them back.
  tab.click("Undo")
  expect pressed(tab).is_empty() and tab.is_disabled("Save these answers")
}

test "marks go when another lineup is picked, or another tab changes the review" {
  tab = on_lineups()
  tab.click("Mark S46 same")
  pick_lineup(tab, "Tiger / Stripes")
  expect pressed(tab) == ["Same"]
  pick_lineup(tab, "Pumice / Earl Grey")
  pick_lineup(tab, "Tiger / Stripes")
  expect pressed(tab).is_empty()
  tab.click("Mark S46 same")
  decide(open_tab("/"), "S12", "S14", "same")
  expect pressed(tab).is_empty() and tab.is_disabled("Save these answers")
}

test "marks that need an impossible journey are all refused, and stay to be corrected" {
  tab = on_lineups()
  tab.click(css(".index button", text: "Magpie / Tux (S38) 2 candidates in question"))
  expect tab.texts(css(".judge b")) == ["S38", "S41", "S38", "S42"]
  tab.click("The rest are the same")
  say(tab, "Save these answers")
  expect tab.is_visible("These marks can't all be right")
  expect tab.has_text(css(".apart"), "No cat could get from S41 to S42")
  expect chain_on(tab) == ["S41", "S38", "S42"]
  expect tab.texts(css(".chain .attempted .why")) == List.filled(2, "Your mark would join these")
  expect tab.count(css(".ways-out button")) == 0
  tab.click("Leave it as it was")
  expect saved_text(tab) is none and tab.is_disabled("Undo")
  expect pressed(tab) == ["Same", "Same"]

  tab.click("Mark S42 different")
  say(tab, "Save these answers")
  expect count_on(tab) == "10 to 18 cats"
    and progress(tab).contains(" 1 pair of lookalikes to check.")
  tab.click("Catalog")
  expect tab.texts(css(".cat", showing: "To check")).size == 2
  tab.click("Lineups")
  tab.scroll_by(css(".index ol"), 0.0, 2000.0)
  pick_lineup(tab, "Magpie / Tux (S42)")
  expect tab.texts(css(".candidate :is(h3, .shared)"))
    == ["Gingernut / Big Red", "1 shared marking: white bib"]
}

test "taking back a link of the chain saves every mark, in the same step of Undo" {
  tab = on_lineups()
  decide(tab, "S53", "S22", "different")
  expect count_on(tab) == "11 to 19 cats"
  pick_lineup(tab, "Pumice / Earl Grey")
  tab.click("The rest are the same")
  say(tab, "Save these answers")
  expect tab.is_visible("Your answer 1 says that S53 and S22 are different cats.")
  expect chain_on(tab) == ["S53", "S05", "S22"]
  expect tab.texts(css(".ways-out button")) == ["Take back answer 1"]
  say(tab, "Take back answer 1")
  expect count_on(tab) == "10 to 17 cats" and pressed(tab).is_empty()
  expect answers_on(tab) == ["S05", "same", "S53", "S05", "same", "S22"]
  expect floors_in(tab, [1, 2]) == [10, 10]
  tab.click("Undo")
  expect count_on(tab) == "11 to 19 cats" and answers_on(tab) == ["S53", "different", "S22"]
}

// S0 is asked about S1 and S2. S1 is with S3 by an answer, and so with S4, which isn't S2.
test "a chain tells marks from answers and agreements, and doubting one of those saves every mark" {
  sightings = ["a/x", "a/", "/x", "b/y", "b/y"].map(it => seen(it))
  casebook = casebook_of(sightings, [same(1, 3), different(4, 2)])
  tab = open_tab("/")
  store_casebook(tab, casebook)
  tab.click("Lineups")
  tab.click("The rest are the same")
  say(tab, "Save these answers")
  expect tab.texts(css(".chain .why")) == [
    "Both volunteers put these together",
    "Your answer 1 joined these",
    "Your mark would join these",
    "Your mark would join these",
  ]

  say(tab, "Doubt S4")
  expect tab.count(css("dialog")) == 0 and count_on(tab) == "2 cats"
  expect answers_on(tab)[6..] == ["S0", "same", "S1", "S0", "same", "S2"]
  expect floors_in(tab, [3, 4]) == [2, 2]
  tab.click("Undo")
  expect saved_text(tab) == json.encode(casebook)
}

test "either mark on the last lookalikes agrees the count, until it's taken back" {
  (verdict, count) = each(("same", "3 cats"), ("different", "4 cats"))
  tab = on_a_sheet(strays)
  say(tab, "Different cats")
  tab.click("Lineups")
  tab.click("Mark X1 {verdict}")
  say(tab, "Save these answers")
  expect count_on(tab) == count and progress(tab).starts_with("Agreed.")
  expect answers_on(tab) == ["U1", "different", "X1", "T2", verdict, "X1"]
  tab.click("Take back answer 2")
  expect count_on(tab) == "4 cats" and progress(tab).starts_with("1 pair of lookalikes to check.")
}
