// A run of spaces counts as one, in a sheet and in a cat's name.
import test_tabs { BrowserTab, css, open_tab }
import ./sample
import ./steps { cats_on, count_on, on_a_sheet, open_file, rename, strays }

// An earlier version of the page saved this, from the sample with two spaces in S01's "Big Red". So
// leave it as it is.
const spaced_review: Str = embed "fixtures/spaced-review.json"

fn progress(tab: BrowserTab) -> Text { tab.texts(css(".progress")).join("") }

fn with_nickname_of_s01(nickname: Str) -> Text {
  sample.text.replace(
    "19:24,ginger; ringed tail,Gingernut,Big Red",
    "19:24,ginger; ringed tail,Gingernut,{nickname}",
  )
}

test "another kind or number of spaces doesn't make another nickname" with test_tabs {
  tab = on_a_sheet(with_nickname_of_s01(each("Big  Red", "Big\u{a0}Red")))
  expect count_on(tab) == "10 to 19 cats" and progress(tab).contains(" 13 open questions.")
  expect cats_on(tab)[0] == "Gingernut / Big Red: S01 S15 S20 S26 S52"
}

test "leaving out the space does make another nickname" with test_tabs {
  expect count_on(on_a_sheet(with_nickname_of_s01("BigRed"))) == "10 to 20 cats"
}

test "a doubled space doesn't make another camera" with test_tabs {
  tab = on_a_sheet(sample.text.replace("S02,Old Quarry", "S02,Old  Quarry"))
  tab.click("Volunteers")
  expect tab.texts(css(".clocks option")).filter(it => it.contains("Quarry")) == ["Old Quarry"]
}

test "a doubled space in a marking doesn't hide a pair of lookalikes" with test_tabs {
  tab = on_a_sheet("""
    Sighting,Camera,Easting,Northing,Time,Markings,Ana,Ben
    A,Gate,1500000,5000000,2026-05-01 21:00,white bib,Tom,Rex
    B,Gate,1500000,5000000,2026-05-02 21:00,white  bib,Una,Bo
    """)
  expect progress(tab).contains("1 pair of lookalikes to check")
}

test "two cats whose given names differ only in their spaces are told apart" with test_tabs {
  tab = on_a_sheet(strays)
  rename(tab, "Tom / Rex", "Old Tom")
  rename(tab, "Gus / Red", "Old  Tom")
  expect cats_on(tab).filter(it => it.contains("Tom"))
    == ["Old Tom (T1): T1 T2 T3", "Old Tom (G1): G1"]
}

test "a saved review keeps its cells and cats, and their names are told apart" with test_tabs {
  tab = open_tab("/")
  open_file(tab, "review.json", spaced_review)
  expect count_on(tab) == "10 to 20 cats"
  expect cats_on(tab).filter(it => it.starts_with("Gingernut"))
    == ["Gingernut / Big Red (S01): S01", "Gingernut / Big Red (S15): S15 S20 S26 S52"]
  expect (tab.stored(:unsent, "casebook") else "").contains(`"Big  Red"`)
}
