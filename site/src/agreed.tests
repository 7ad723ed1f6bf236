// What the page says of the count, while there are lookalikes to check and once there are none.
import csv
import test_tabs { BrowserTab, css }
import ./steps { count_on, decide, last_download, on_a_sheet, progress, say, strays }

with test_tabs

// Each cat's name and status, from the cats' download.
fn statuses(tab: BrowserTab) -> List<Text> {
  tab.click("Catalog")
  tab.click("Download the cats")
  csv.rows(last_download(tab), ',')[1..].map(row => "{row[0]}: {row[1]}")
}

test "a misnamed stray keeps the count from being agreed, on every screen" {
  tab = on_a_sheet(strays)
  expect count_on(tab) == "3 to 4 cats"
  expect progress(tab) == "At least 3, and perhaps 1 more. 1 open question."
  say(tab, "Different cats")
  expect count_on(tab) == "4 cats"
  expect progress(tab) == "1 pair of lookalikes to check. Before your answers: 3 to 4."
  expect tab.texts(css("main h2")) == ["1 pair of lookalikes to check"]
  for screen in ["Questions", "Lineups", "Volunteers", "Answers", "Sightings", "Catalog"] {
    tab.click(screen)
    expect not tab.screen().lower_ascii().contains("agreed")
  }

  expect tab.is_visible("The catalog so far: 4 groups")
  expect tab.texts(css(".cat:has(.badge) h3")) == ["Tom / Rex", "Una"]
  expect tab.texts(css(".cat .badge")) == ["To check", "To check"]
  expect statuses(tab)
    == ["Tom / Rex: To check", "Una / Bo: Agreed", "Gus / Red: Agreed", "Una: To check"]
}

test "either answer about the last lookalikes agrees the count" {
  (verdict, count) = each(("same", "3 cats"), ("different", "4 cats"))
  tab = on_a_sheet(strays)
  say(tab, "Different cats")
  decide(tab, "T2", "X1", verdict)
  expect progress(tab) == "Agreed. Before your answers: 3 to 4."
  expect tab.is_visible("Agreed: {count}")
  expect statuses(tab).all(row => row.ends_with(": Agreed"))
  expect tab.is_visible("The agreed catalog: {count}") and tab.count(css(".cat .badge")) == 0
}

test "a second stray makes a second pair, once the question is answered" {
  tab = on_a_sheet(strays.replace("2026-05-03 21:00", "2026-05-02 23:00"))
  expect progress(tab) == "At least 3, and perhaps 1 more. 1 open question."
  say(tab, "Different cats")
  expect progress(tab) == "2 pairs of lookalikes to check. Before your answers: 3 to 4."
}

test "a stray that couldn't have made the journey leaves nothing to check" {
  tab = on_a_sheet(strays.replace("2026-05-08 21:00", "2026-05-03 21:05"))
  say(tab, "Different cats")
  expect tab.is_visible("Agreed: 4 cats") and progress(tab).starts_with("Agreed.")
}
