// A run of spaces counts as one, in a sheet and in a cat's name.
import random
import test_tabs { css, open_tab }
import ./helpers { casebook_of, catalog_of, seen }
import ./naming { given_name, name_cat }
import ./profile { profiles_of }
import ./sample
import ./sheet
import ./steps { cats_on, count_on, on_a_sheet, open_file, progress, rename, saved_text, strays }

// An earlier version of the page saved this, from the sample with two spaces in S01's "Big Red". So
// leave it as it is.
const spaced_review: Str = embed "fixtures/spaced-review.json"

fn with_nickname_of_s01(nickname: Str) -> Text {
  sample.text.replace(
    "19:24,ginger; ringed tail,Gingernut,Big Red",
    "19:24,ginger; ringed tail,Gingernut,{nickname}",
  )
}

test "another kind or number of spaces doesn't make another nickname" with test_tabs {
  tab = on_a_sheet(with_nickname_of_s01(each("Big  Red", "Big\u{a0}Red")))
  expect count_on(tab) == "10 to 19 cats" and progress(tab).contains(" 13 open questions.")
  expect cats_on(tab)[0] == "Gingernut / Big Red: S01 S15 S20 S26 S52"
}

test "leaving out the space does make another nickname" with test_tabs {
  expect count_on(on_a_sheet(with_nickname_of_s01("BigRed"))) == "10 to 20 cats"
}

test "a doubled space doesn't make another camera" with test_tabs {
  tab = on_a_sheet(sample.text.replace("S02,Old Quarry", "S02,Old  Quarry"))
  tab.click("Volunteers")
  expect tab.texts(css(".clocks option")).filter(it => it.contains("Quarry")) == ["Old Quarry"]
}

test "a doubled space in a marking doesn't hide a pair of lookalikes" with test_tabs {
  tab = on_a_sheet("""
    Sighting,Camera,Easting,Northing,Time,Markings,Ana,Ben
    A,Gate,1500000,5000000,2026-05-01 21:00,white bib,Tom,Rex
    B,Gate,1500000,5000000,2026-05-02 21:00,white  bib,Una,Bo
    """)
  expect progress(tab).contains("1 pair of lookalikes to check")
}

test "two cats whose given names differ only in their spaces are told apart" with test_tabs {
  tab = on_a_sheet(strays)
  rename(tab, "Tom / Rex", "Old Tom")
  rename(tab, "Gus / Red", "Old  Tom")
  expect cats_on(tab).filter(it => it.contains("Tom"))
    == ["Old Tom (T1): T1 T2 T3", "Old Tom (G1): G1"]
}

test "a saved review keeps its cells and cats, and their names are told apart" with test_tabs {
  tab = open_tab("/")
  open_file(tab, "review.json", spaced_review)
  expect count_on(tab) == "10 to 20 cats"
  expect cats_on(tab).filter(it => it.starts_with("Gingernut"))
    == ["Gingernut / Big Red (S01): S01", "Gingernut / Big Red (S15): S15 S20 S26 S52"]
  expect (saved_text(tab) else "").contains(`"Big  Red"`)
}

const spaces: List<Text> = [
  " ",
  "\t",
  "\u{a0}",
  "\u{2003}",
  "\u{2009}",
  "\u{200b}",
  "\u{202f}",
  "\u{3000}",
  "\u{feff}",
]

// Each space becomes a run of one to three, of any kinds.
fn respaced(text: Str, edit rng: random.Rng) -> Text {
  var result = ""
  for i, part in text.split(' ').list() {
    if i > 0 {
      for _ in 0..=rng.below(3) { result += spaces[rng.below(spaces.size)] }
    }

    result += part
  }

  result
}

test "however its cells are spaced, a sheet reads the same" (seed: u16) {
  var rng = random.new(seed)

  // This puts a space in the ids and the headings too, and at the ends of cells.
  text = sample.text.replace("\nS", "\nNo. ").replace("Aroha", "Aroha T").replace(",", " , ")
  expect sheet.read("", respaced(text, edit rng)) == sheet.read("", text)
}

test "however a cat's name is spaced, it's the same name" (seed: u16) {
  var rng = random.new(seed)
  for (typed, name) in [(" Old Tom Cat ", some("Old Tom Cat")), (" ", none)] {
    var casebook = casebook_of([seen("a/x")])
    name_cat(edit casebook, [0], respaced(typed, edit rng))
    expect given_name(casebook, [0]) == name
  }
}

test "no two cats' names read alike, however a saved review spaced them" (seed: u16) {
  var rng = random.new(seed)
  var casebook = casebook_of([seen("Old  Tom/"), seen("b/"), seen("c/"), seen("d/")])
  for cat in 1..4 {
    casebook.names[cat] =
      respaced(["Old Tom", "Old Tom (S0)", "Old Tom (S1)", "Unassigned "][rng.below(4)], edit rng)
  }

  var as_read = Set<Text>.of(["Unassigned"])
  for cat in profiles_of(casebook, catalog_of(casebook)) {
    var name = copy cat.name
    for space in spaces { name = name.replace(space, " ") }
    expect as_read.add(name.words().list().join(" "))
  }
}
