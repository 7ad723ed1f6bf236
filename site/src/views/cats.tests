import test_tabs { css, open_tab }
import ../steps { answer_by_markings, decide, on_a_sheet, rename, rule_out_lookalikes, strays }

with test_tabs

fn card(name: Str, part: Str) -> Text { css(".cat[aria-label='{name}'] {part}") }

test "the agreed catalog has every sighting once" {
  tab = open_tab("/")
  answer_by_markings(tab)
  rule_out_lookalikes(tab)
  tab.click("See the catalog and each cat's range")
  cats = tab.texts(css(".cat .ids"))
  expect tab.is_visible("The agreed catalog: {cats.size} cats")
    and tab.count(css(".range")) == cats.size
  expect tab.is_visible("51 sightings are assigned, and 3 unassigned.")
  expect not tab.is_visible("In question")
  listed = cats.join(" ").words().map(id => Text(id)) + tab.texts(css(".unassigned b"))
  expect listed.sorted() == List.filled_by(54, i => "S{(i + 1).zero_pad(2)}")
}

// Kōwhai Bend, Trig Point and Shag Rock make a triangle of 748,250 m², whose longest side is 1,958
// m.
test "a cat's card has its range, cameras, dates and both volunteers' nicknames" {
  tab = open_tab("/")
  decide(tab, "S53", "S22", "same")
  tab.click("Catalog")
  expect tab.is_visible("The catalog so far: 18 groups")
  expect tab.texts(card("Kohu / Earl Grey", "dd")) == [
    "75 ha, 2.0 km across",
    "Trig Point, Shag Rock, Kōwhai Bend",
    "5 times, 6–28 May 2026",
    "Kohu, Misty",
    "Earl Grey",
  ]
  expect tab.texts(card("Kohu / Earl Grey", ".badge")) == ["In question"]
  expect tab.count(card("Jandal / Ghost", ".badge")) == 0

  tab.hover(card("Kohu / Earl Grey", ".portrait"))
  expect tab.attribute(css(".picked .edge"), "d") == "M239 158L358 196L423 91Z"
  color = tab.attribute(card("Kohu / Earl Grey", ""), "data-color")
  expect color is not none and tab.attribute(css(".picked"), "data-color") == color
}

test "a cat that was seen once has one place and one date, and none need be unassigned" {
  tab = on_a_sheet(strays)
  tab.click("Catalog")
  expect tab.texts(card("Gus / Red", "dd"))
    == ["one place only", "Gate", "once, on 7 May 2026", "Gus", "Red"]
  expect tab.is_visible("Every sighting belongs to a cat.")
}

test "a name lasts through a merge, and can be dropped or left unsaved" {
  tab = open_tab("/")
  rename(tab, "Misty / Earl Grey", " Cloud ")
  decide(tab, "S53", "S22", "same")
  expect tab.texts(card("Cloud", ".ids")) == ["S10 S22 S36 S40 S53"]

  tab.click("Rename Cloud")
  tab.type("New name", "Oops")
  tab.press_in("New name", "escape")
  rename(tab, "Cloud", "")
  expect tab.is_visible("Kohu / Earl Grey")
}

test "a portrait has the markings that were noted in at least a third of the sightings" {
  tab = open_tab("/")
  decide(tab, "S53", "S05", "same")
  tab.click("Catalog")

  // Gingernut's first sighting has no bib. Of the grey's five, two have a notch and one a ringed
  // tail.
  expect tab.count(card("Gingernut / Big Red", ".bib")) == 1
  expect [".notched", ".rings"].map(part => tab.count(card("Kohu / Earl Grey", part))) == [1, 0]
}
