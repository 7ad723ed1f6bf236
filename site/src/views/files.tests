import csv
import test_tabs { BrowserTab, css, open_tab }
import ../sample
import ../steps {
  act_on, asked, click_each, correct, count_on, decide, last_download, on_a_sheet, open_file,
  save_as_a_file, saved_text, say, set_speed, strays,
}

with test_tabs

const header = "Sighting,Camera,Easting,Northing,Time,Markings,Mere,Jo\n"

const bay = header + """
  1,Gate,1000,1000,3/05/2026 21:14,black,Coal,=Inky
  2,Hut,1400,1000,4/05/2026 2:00,black; bib,Coal,Bibs
  3,Creek,1000,1300,5/05/2026 2:00,bib,Coal,Bibs
  4,Gate,1000,1000,6/05/2026 2:00,,?,
  """

// The rows have their quotes taken off.
fn downloaded_rows(tab: BrowserTab) -> List<Text> {
  csv.rows(last_download(tab), ',').map(row => row.join(","))
}

test "a survey of one's own is opened, answered and downloaded" {
  tab = open_tab("/")
  open_file(tab, "Bay.csv", bay)
  expect tab.is_visible("Bay: 4 sightings, sorted separately by Mere and Jo")
  expect count_on(tab) == "1 to 2 cats" and asked(tab) == ["Coal / =Inky", "Coal / Bibs"]
  expect tab.count(css(".land")) == 0
  tab.click("Catalog")
  tab.click("Download the cats")
  expect downloaded_rows(tab)[1..] == [
    "Coal / =Inky,In question,1,2026-05-03 21:14,2026-05-03 21:14,0.0,0,Gate,black,Coal,'=Inky",
    "Coal / Bibs,In question,2,2026-05-04 02:00,2026-05-05 02:00,0.0,500,Hut; Creek,bib; black,Coal,Bibs",
  ]

  tab.click("Questions")
  say(tab, "Same cat")
  expect count_on(tab) == "1 cat"
  tab.click("Catalog")
  tab.click("Download the cats")
  expect downloaded_rows(tab)[1]
    .starts_with("Coal / Bibs,Agreed,3,2026-05-03 21:14,2026-05-05 02:00,6.0,500,")
  tab.click("Download the sightings")
  expect downloaded_rows(tab)[3..] == [
    "3,Coal / Bibs,Creek,1000,1300,2026-05-05 02:00,2026-05-05 02:00",
    "4,Unassigned,Gate,1000,1000,2026-05-06 02:00,2026-05-06 02:00",
  ]
}

test "both downloads have the corrected times, and the sightings' has the sheet's too" {
  tab = open_tab("/")
  correct(tab, "Lighthouse", "60", "behind")
  tab.click("Catalog")
  tab.click("Download the sightings")
  rows = downloaded_rows(tab)
  expect rows[0].ends_with(",Northing,Time,Time on the sheet")
  expect rows[41..43] == [
    "S41,Magpie / Tux,Fence Line,1420620,4916310,2026-05-22 01:12,2026-05-22 01:12",
    "S42,Magpie / Tux,Lighthouse,1426380,4918940,2026-05-22 02:31,2026-05-22 01:31",
  ]
  tab.click("Download the cats")
  expect downloaded_rows(tab)[4]
    .starts_with("Pavlova / Patchwork,In question,4,2026-05-04 01:34,2026-05-31 03:49,")
}

test "a file that can't be read says why, and changes nothing" {
  tab = open_tab("/")
  open_file(tab, "bad.csv", bay.replace("4/05/2026 2:00", "dusk"))
  expect tab.texts(css(".open .alert")) == ["Row 3: “dusk” isn't a time such as 2026-05-03 21:14."]
  open_file(tab, "bad.json", `{"survey": 1}`)
  expect tab.has_text(css(".open .alert"), "isn't a review from this page")
  expect count_on(tab) == "10 to 19 cats"
}

test "work is only replaced after asking, and Undo brings it back" {
  tab = open_tab("/")
  say(tab, "Same cat")
  open_file(tab, "Bay.csv", bay)
  tab.click("Cancel")
  expect count_on(tab) == "10 to 18 cats"
  tab.click("Survey")
  tab.click("Start this survey over")
  tab.click("Replace it")
  expect count_on(tab) == "10 to 19 cats"
  tab.click("Undo")
  expect count_on(tab) == "10 to 18 cats"
}

test "a doubt or a top speed isn't replaced without asking either" {
  tab = open_tab("/")
  if each(false, true) {
    act_on(tab, "S21", "Doubt the volunteers on this one")
  } else {
    set_speed(tab, 6)
  }

  saved = saved_text(tab)
  open_file(tab, "Bay.csv", bay)
  expect tab.is_visible("Replace it") and saved_text(tab) == saved
}

test "a saved review opens in another browser" {
  tab = open_tab("/")
  say(tab, "Different cats")
  file = save_as_a_file(tab)
  other = open_tab("/", browser: "office")
  open_file(other, "review.json", file)
  expect count_on(other) == "11 to 19 cats" and other.count(css(".land")) == 1
}

test "every screen copes with a survey of one sighting that nobody named" {
  tab = open_tab("/")
  tab.click("Ask me later")
  open_file(tab, "One.csv", "{header}1,Gate,1,1,2026-05-03 21:14,,,")
  expect count_on(tab) == "0 cats" and tab.is_disabled("Compare any two")
  click_each(tab, ["Volunteers", "Catalog", "Answers", "Sightings"])
  tab.click("Survey")
  tab.click("Load the sample")
  expect asked(tab) == ["Hokey Pokey / Socks", "Hokey Pokey / Stripes"]
}

test "every screen follows when Undo or another tab swaps the survey for a smaller one" {
  tab = open_tab("/")
  say(tab, "Same cat")
  open_file(tab, "Bay.csv", bay)
  tab.click("Replace it")
  for screen in ["Questions", "Volunteers", "Catalog", "Answers", "Sightings"] {
    tab.click(screen)
    tab.click("Undo")
    expect count_on(tab) == "10 to 18 cats"
    tab.click("Redo")
    expect count_on(tab) == "1 to 2 cats"
  }

  tab.click("Undo")
  decide(tab, "S20", "S37", "same")
  other = open_tab("/")
  open_file(other, "Bay.csv", bay)
  other.click("Replace it")
  expect count_on(tab) == "1 to 2 cats" and tab.count(css("dialog")) == 0
}

// Its questions are about the same rows as the sample's.
fn another_survey() -> Text { sample.text.replace("Hokey Pokey", "Lamington") }

test "a question that's put off in one survey doesn't hold back another's" {
  tab = open_tab("/")
  first = asked(tab)
  open_file(tab, "Other.csv", another_survey())
  tab.click("Ask me later")
  tab.click("Undo")
  expect asked(tab) == first
}

test "however a survey comes up, it begins with its most consequential question" {
  tab = open_tab("/")
  open_file(tab, "Other.csv", another_survey())
  tab.click("Undo")
  tab.click(each(Text("Ask me later"), css(".up-next button", showing: "Pavlova")))
  match each("Redo", "file", "another tab") {
    "Redo" => tab.click("Redo")
    "file" => open_file(tab, "Other.csv", another_survey())
    else => open_file(open_tab("/"), "Other.csv", another_survey())
  }

  expect asked(tab) == ["Lamington / Socks", "Lamington / Stripes"]
}

test "sightings that both volunteers weren't sure of are unassigned, and not one cat" {
  word = each("not sure", "Don’t know", "No-ID", "NONE", "Nonesuch")
  tab = open_tab("/")
  open_file(
    tab,
    "Unsure.csv",
    header + """
      1,Gate,1000,1000,3/05/2026 21:14,black,{word},{word}
      2,Gate,1000,1000,4/05/2026 21:14,ginger,{word},{word}
      3,Gate,1000,1000,5/05/2026 21:14,tabby,{word},{word}
      4,Gate,1000,1000,6/05/2026 21:14,black,Soot,Coal
      """,
  )
  tab.click("Catalog")
  expect (count_on(tab), tab.texts(css(".unassigned b")).join(" "))
    == if word == "Nonesuch" { ("2 cats", "") } else { ("1 cat", "1 2 3") }
}

test "the blank words are listed where a sheet is opened" {
  tab = open_tab("/")
  tab.click("Survey")
  tab.click("Open your own…")
  expect tab.has_text(
    css(".open dl"),
    "unknown, unsure, not sure, don't know, can't tell, unidentified, no ID, none, null, NA. Any other word is a nickname.",
  )
}

// Both volunteers saw one cat at these two places, a minute apart.
fn sheet_at(one: Str, other: Str) -> Text {
  "{header}1,Gate,{one},3/05/2026 21:14,,Soot,Coal\n2,Hut,{other},3/05/2026 21:15,,Soot,Coal"
}

test "a sheet in degrees is refused, and changes nothing" {
  tab = open_tab("/")
  latitude = each("45.85", "-45.85")
  open_file(tab, "Degrees.csv", sheet_at("170.71,{latitude}", "170.97,{latitude}"))
  expect tab.texts(css(".open .alert")) == [
    "The Eastings and Northings look like latitude and longitude. This page needs meters (NZTM), such as 1421380 and 4917340.",
  ]
  expect count_on(tab) == "10 to 19 cats" and saved_text(tab) is none
}

test "the reason for refusing a sheet is in sight on a phone" {
  tab = open_tab("/")
  tab.resize(360, 740)
  open_file(tab, "Degrees.csv", sheet_at("170.71,45.85", "170.97,45.85"))
  (reason, frame) = (tab.bounding_box(css(".open .alert")), tab.bounding_box(css(".open")))
  expect frame.y <= reason.y and reason.y + reason.height <= frame.y + frame.height
}

test "a sheet in meters opens, even if they're small or aren't whole" {
  tab = open_tab("/")
  (one, other) = each(("0,0", "100,0"), ("1421380.5,4917340.2", "1421400,4917340"))
  open_file(tab, "Meters.csv", sheet_at(one, other))
  expect count_on(tab) == "1 cat"
}

// The markings of strays.csv's T2, which is in row 3.
fn with_markings_of_t2(cell: Str) -> Text {
  strays.replace("05-02 21:00,tabby; white bib", "05-02 21:00,{cell}")
}

test "a sheet with a line break inside a quoted cell is refused, and changes nothing" {
  sheet = each(
    with_markings_of_t2(`"`).replace("05-06 21:00,tabby", `05-06 21:00,"`),
    strays.replace("bib,Tom,Rex", `bib,Tom,"`),
    with_markings_of_t2("\"tabby;\nwhite bib\""),
  )
  tab = open_tab("/")
  open_file(tab, "strays.csv", sheet)
  expect count_on(tab) == "10 to 19 cats" and saved_text(tab) is none
  expect tab.texts(css(".open .alert")) == [
    `Row 3: a quoted cell starts here and runs past a line break. A ditto mark (") can cause this, so write each cell out in full, on one line.`,
  ]
}

test "a quoted cell on one line is read" {
  tab = open_tab("/")
  open_file(tab, "strays.csv", with_markings_of_t2(`"tabby, white bib"`))
  expect tab.is_visible("strays: 8 sightings, sorted separately by Ana and Ben")
  expect count_on(tab) == "3 to 4 cats"
}

test "a sheet can have bars between its cells" {
  expect count_on(on_a_sheet(strays.replace(",", "|"))) == "3 to 4 cats"
}

// Why the file isn't opened. The sample has to be left as it was.
fn refusal_of(contents: [u8]) -> Text {
  tab = open_tab("/")
  open_file(tab, "strays.csv", contents)
  expect count_on(tab) == "10 to 19 cats" and saved_text(tab) is none
  tab.texts(css(".open .alert")).join("")
}

test "a file of over 5 MB is refused" {
  set_time_limit(120s)
  expect refusal_of(strays + "\n".repeat(5_000_001 - strays.size))
    == "That file is too large to be a survey."
}

test "a file that isn't UTF-8 is refused" {
  expect refusal_of(strays.bytes.replace("Gate", concat(["G", [0xe2], "te"])))
    == "That isn't a text file. In a spreadsheet, save it as CSV UTF-8."
}

test "a quote in the middle of a cell is refused, with its line" {
  reason = refusal_of(with_markings_of_t2(`2" scar`))
  expect reason.starts_with("That isn't a CSV file") and reason.contains("line 3")
}

test "the sample that's downloaded to copy opens as the sample" {
  tab = on_a_sheet(strays)
  click_each(tab, ["Survey", "Open your own…", "Download the sample to copy"])
  open_file(tab, "sample.csv", last_download(tab))
  expect count_on(tab) == "10 to 19 cats"
}
