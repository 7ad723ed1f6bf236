// The page, on a survey that's too tangled to search fully.
import json
import test_tabs { BrowserTab, css, open_tab, wait }
import ./casebook { Casebook, Floor }
import ./helpers { different }
import ./steps { count_on, open_file, progress, save_as_a_file, say }

with test_tabs

// An earlier version of the page saved this after 18 answers, so leave it as it is.
const saved_review: Str = embed "fixtures/tangled-review.json"
const sheet: Str = embed "fixtures/tangled.csv"

fn on_the_saved_review() -> BrowserTab {
  tab = open_tab("/")
  open_file(tab, "tangled-review.json", saved_review)
  expect count_on(tab) == "4 to 78 cats" and tab.texts(css(".stamp b")) == ["X69", "X33"]
  expect tab.texts(css(".choice small"))[1] == "leaves about 4 to 78"
  tab
}

// Shows the Answers screen, and reads the count in the row of that answer.
fn shown_in_row(tab: BrowserTab, number: Size) -> Text {
  tab.click("Answers")
  tab.scroll_by(css(".start"), 0.0, 20_000.0)
  wait(1s)
  row = tab.texts(css(".given .position")).find("{number}") else panic("that row is showing")
  tab.texts(css(".given strong"))[row]
}

test "an answer keeps the lower end, through Undo and Redo, a reload and a saved file" {
  set_time_limit(120s)
  tab = on_the_saved_review()
  say(tab, "Different cats")
  expect count_on(tab) == "about 4 to 78 cats"
  tab.click("Undo")
  expect count_on(tab) == "4 to 78 cats"
  tab.click("Redo")
  expect count_on(tab) == "about 4 to 78 cats"
  tab.reload()
  expect count_on(tab) == "about 4 to 78 cats"

  file = save_as_a_file(tab)
  other = open_tab("/", browser: "office")
  open_file(other, "review.json", file)
  expect count_on(other) == "about 4 to 78 cats" and shown_in_row(other, 19) == "about 4 to 78"
}

// These are the seals of the versions before lineups and before corrections, after "Different cats"
// on the saved review.
test "a floor that an earlier version sealed still holds the count" {
  var casebook = json.decode<Casebook>(saved_review)
  casebook.answer(different(69, 33))
  tab = open_tab("/")
  (fewest, count) = each((4, "about 4 to 78 cats"), (5, "about 3 to 78 cats"))
  casebook.floors[19] = Floor { fewest, seal: each(3_522_933_631, 3_258_468_263) }
  open_file(tab, "review.json", json.encode(casebook).replace(`,"corrections":{}`, ""))
  expect count_on(tab) == count
}

test "a lineup keeps the lower end, in the count and in each row, through a reload" {
  set_time_limit(120s)
  tab = on_the_saved_review()
  tab.click("Lineups")
  tab.click("The rest are different")
  say(tab, "Save these answers")
  (count, rows) = (count_on(tab), last_rows(tab, 16))
  lower_ends =
    rows.map(row => row.replace("about ", "").cut(' ').0.to_int() else panic("it's a number"))
  expect lower_ends[0] >= 4 and lower_ends.is_sorted() and rows.all(row => row.ends_with(" to 78"))
  expect count == "{rows[15]} cats" and tab.texts(css(".given .position")).last() == "34"
  tab.reload()
  expect count_on(tab) == count and last_rows(tab, 16) == rows
}

fn last_rows(tab: BrowserTab, count: Size) -> List<Text> {
  tab.resize(1280, 1400)
  tab.click("Answers")
  tab.scroll_by(css(".start"), 0.0, 20_000.0)
  wait(1s)
  tab.texts(css(".given strong")).last_items(count)
}

test "the count from before any answer says “about” in both its places" {
  tab = on_the_saved_review()
  expect progress(tab).contains("Before your answers: about 2 to 90.")
  tab.click("Answers")
  expect tab.texts(css(".start strong")) == ["about 2 to 90"]
}

// Y1 and Y2 are a part of their own, which is easily searched. It's another that's too tangled.
test "while the count says “about”, so do the buttons of a question that's simple in itself" {
  tab = open_tab("/")
  open_file(tab, "tangled.csv", sheet)
  expect count_on(tab) == "about 3 to 92 cats" and tab.texts(css(".stamp b")) == ["Y1", "Y2"]
  expect tab.texts(css(".choice small")) == ["leaves about 3 to 91", "leaves about 4 to 92"]
}
