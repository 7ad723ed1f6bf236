import json
import random
import test_tabs { BrowserTab, css, open_tab }
import ./casebook { Casebook, Standing }
import ./floors { add_answers }
import ./helpers { casebook_of, catalog_of, different, same, seen, with_correction }
import ./profile { profiles_of }
import ./review { Review }
import ./steps {
  act_on, cats_on, correct, decide, on_a_sheet, open_file, pick_lineup, rename, say, set_speed,
}

fn names_shown_in(casebook: Casebook) -> List<Text> {
  profiles_of(casebook, catalog_of(casebook)).map(it => it.name)
}

test "a cat goes by what each volunteer called it most often" {
  sightings = [seen("a/x"), seen("a/y"), seen("a/y"), seen("/z"), seen("/"), seen("/")]
  expect names_shown_in(casebook_of(sightings, [same(0, 1), same(4, 5)]))
    == ["a / y", "z", "Unnamed"]
}

test "cats that would share a name are told apart by their first sightings" {
  expect names_shown_in(casebook_of([seen("a/x"), seen("a/x", east: 9000)]))
    == ["a / x (S0)", "a / x (S1)"]
}

test "a cat can't pass for the sightings that belong to none" {
  expect names_shown_in(casebook_of([seen("Unassigned/"), seen("/")])) == ["Unassigned (S0)"]
}

test "a cat can't be given the very name that tells two others apart" {
  var casebook = casebook_of([seen("a/x"), seen("a/x", east: 9000), seen("b/y")])
  name_cat(edit casebook, [2], "a / x (S0)")
  expect Set.of(names_shown_in(casebook)).size == 3
}

const tricky_names: List<Text> = [
  "Tom", "tom", "Tom (S0)", "tom (s1)", "Tom (S0) (S0)", "unassigned", "Unassigned (S1)",
]

// A spreadsheet's filters and counts take no notice of capitals.
test "no two cats' names read alike, and each begins with what the ranger typed" (picks: [u8; 4]) {
  typed = picks.map(pick => tricky_names[Int(pick) % tricky_names.size])
  var casebook = casebook_of([seen("a/"), seen("b/"), seen("c/"), seen("d/")])
  for cat, name in typed { name_cat(edit casebook, [cat], name) }
  names = names_shown_in(casebook)
  expect Set.of((names + [no_cat]).map(name => name.lower_ascii())).size == 5
  for cat, name in typed { expect names[cat].starts_with(name) }
}

test "moving one sighting of a named cat doesn't rename the cat that it joins" {
  var casebook = casebook_of([seen("a/x"), seen("a/x"), seen("b/y"), seen("b/y")])
  name_cat(edit casebook, [0, 1], "Cloud")
  name_cat(edit casebook, [2, 3], "Smoky")
  casebook.set_standing(0, :doubted)
  casebook.answer(same(0, 2))
  expect names_shown_in(casebook) == ["Smoky", "Cloud"]
}

test "a cat keeps its name when its first sighting is taken away" {
  var casebook = casebook_of([seen("a/x"), seen("a/x")])
  name_cat(edit casebook, [0, 1], "Cloud")
  expect given_name(casebook, [1]) == "Cloud"
}

// Ash was first seen on 6 May, and Smoky on 12 May. S05, of 4 May, is neither yet.
fn with_smoky_and_ash() -> BrowserTab {
  tab = open_tab("/")
  rename(tab, "Misty / Earl Grey", "Smoky")
  rename(tab, "Kohu / Earl Grey", "Ash")
  tab
}

fn greys(tab: BrowserTab) -> List<Text> {
  cats_on(tab).filter(cat => ["S05", "S10", "S22"].any(id => cat.contains(id)))
}

const all_greys = "S05 S10 S13 S22 S36 S40 S53"

test "two named cats go by the name of the one that the Catalog showed as seen first"
    with test_tabs {
  set_time_limit(120s)
  tab = with_smoky_and_ash()
  decide(tab, "S05", "S22", "same")
  decide(tab, "S05", "S10", "same")
  expect greys(tab) == ["Smoky: {all_greys}"]
  for sheet in ["cats", "sightings"] { tab.click("Download the {sheet}") }
  expect tab.downloads().map(it => it.text().lines().count(row => row.contains("Smoky"))) == [1, 7]
  expect not tab.downloads().any(it => it.text().contains("Ash"))
  tab.reload()
  expect greys(tab) == ["Smoky: {all_greys}"]

  tab.click("Answers")
  say(tab, "Take back answer 2")
  expect greys(tab) == ["Smoky: S05 S13 S22 S36", "Ash: S10 S40 S53"]
  tab.click("Answers")
  say(tab, "Take back answer 1")
  expect greys(tab) == ["Pumice / Earl Grey: S05 S13", "Ash: S10 S40 S53", "Smoky: S22 S36"]
}

test "the same answers in the other order leave the other name" with test_tabs {
  tab = with_smoky_and_ash()
  decide(tab, "S05", "S10", "same")
  decide(tab, "S05", "S22", "same")
  expect greys(tab) == ["Ash: {all_greys}"]
}

test "the name is the same whichever screen's answer joins the cats" with test_tabs {
  set_time_limit(120s)
  tab = with_smoky_and_ash()
  decide(tab, "S05", "S22", "same")
  match each("Questions", "Lineups", "Answers", "a refusal") {
    "Questions" => {
      tab.click("Questions")
      tab.click(css(".up-next button", showing: "Smoky"))
      say(tab, "Same cat")
    }
    "Lineups" => {
      tab.click("Lineups")
      pick_lineup(tab, "Ash")
      tab.click("The rest are the same")
      say(tab, "Save these answers")
    }
    "Answers" => {
      decide(tab, "S05", "S10", "different")
      tab.click("Answers")
      say(tab, "Reverse answer 2")
    }
    else => {
      decide(tab, "S13", "S40", "different")
      decide(tab, "S05", "S10", "same")
      say(tab, "Take back answer 2")
    }
  }

  expect greys(tab) == ["Smoky: {all_greys}"]
}

// B and C are 6 km and an hour apart, so they begin as two cats.
const hurried = """
  Sighting,Camera,Easting,Northing,Time,Markings,Ana,Ben
  A,Gate,1500000,5000000,2026-05-01 21:00,grey,Una,Bo
  B,Gate,1500000,5000000,2026-05-02 21:00,grey,Tom,Rex
  C,Hut,1506000,5000000,2026-05-02 22:00,grey,Tom,Rex
  """

test "it's also the same if a speed, a clock or an end to a doubt joins them" with test_tabs {
  set_time_limit(120s)
  tab = on_a_sheet(hurried)
  rename(tab, "Tom / Rex (B)", "Ash")
  rename(tab, "Tom / Rex", "Smoky")
  decide(tab, "A", "C", "same")
  expect cats_on(tab) == ["Smoky: A C", "Ash: B"]
  way = each("speed", "clock", "doubt")
  if way == "doubt" { act_on(tab, "B", "Doubt the volunteers on this one") }
  if way == "clock" { correct(tab, "Hut", "60", "behind") } else { set_speed(tab, 6) }
  if way == "doubt" { act_on(tab, "B", "Put it back as the volunteers had it") }
  expect cats_on(tab) == ["Smoky: A B C"]
}

// What the page saves for that change. It's none if the change is refused.
fn saved_for(was: Casebook, proposed: Casebook) -> Casebook? {
  review = Review.of(proposed) catch _ { return none }
  with_names_settled(was, catalog_of(was), review).casebook
}

fn cats_in(casebook: Casebook) -> List<List<Size>> { catalog_of(casebook).cats }

fn names_given_in(casebook: Casebook) -> List<Text?> {
  cats_in(casebook).map(it => given_name(casebook, it))
}

// The names on the other cats' sightings.
fn names_outside(casebook: Casebook, cat: [Size]) -> List<Text> {
  others = cats_in(casebook).flat_map(it => it).filter(it => not cat.has(it))
  others.sorted().filter_map(it => casebook.names.get(it))
}

const size = 8

// Some of these sightings tie, and some are too far apart at a low speed.
fn any_casebook(edit rng: random.Rng) -> Casebook {
  sightings = List.filled_by(
    size,
    _ => seen("{rng.below(6)}/x", east: rng.below(2) * 1500, minute: 1440 + rng.below(12) * 30),
  )

  casebook_of(sightings.sorted_by(it => it.minute))
}

fn any_change(was: Casebook, edit rng: random.Rng) -> Casebook {
  var now = copy was
  (a, b, c) = (rng.below(size), rng.below(size), rng.below(size))
  match rng.below(12) {
    0..=3 => if cats_in(was).first_where(it => it.has(a)) is some(cat) {
      name_cat(edit now, cat, ["", "Ash", "Bo", "Cloud", "Dot", "Elm", "Fern", "Gus"][rng.below(8)])
    }
    4..=5 => now.answer(same(a, b))
    6 => add_answers(edit now, [same(a, b), same(a, c)], [])
    7 => now.answer(different(a, b))
    8 => if was.answers.get(a % 3) is some(earlier) { now.take_back(earlier) }
    9 => now.set_standing(a, Standing.all[rng.below(3)])
    10 => now.top_speed = 1 + rng.below(5)
    else => now = with_correction(was, "0,0", (rng.below(5) - 2) * 60)
  }

  now
}

// Rule 9, for a cat that's made of whole cats of the earlier catalog.
fn expect_rule_9(was: Casebook, now: Casebook, cat: [Size]) {
  joined = cats_in(was).filter(earlier => earlier.all(it => cat.has(it)))
  if joined.sum(it => it.size) != cat.size { return }
  shown = joined.filter_map(earlier => given_name(was, earlier))
  outside = names_outside(now, cat)
  if shown.size == 1 and outside != names_outside(was, cat) { return }
  if shown.first_where(name => not outside.has(name)) is some(own) {
    expect given_name(now, cat) == own
  } else if cat.filter_map(it => now.names.get(it)).all(name => outside.has(name)) {
    expect given_name(now, cat) == shown.first()
  }
}

test "after any change, a cat has the name of the first named cat that went into it" (seed: u16) {
  var rng = random.new(seed), was = any_casebook(edit rng)
  for _ in 0..40 {
    now = saved_for(was, any_change(was, edit rng)) else continue
    if now.names == was.names {
      for cat in cats_in(now) { expect_rule_9(was, now, cat) }
    }

    // Taking a new answer straight back leaves every cat with the name that it had.
    if now.answers.size == was.answers.size + 1 {
      expect saved_for(now, now.up_to(was.answers.size)).map(it => names_given_in(it))
        == names_given_in(was)
    }

    // Names that are settled stay so.
    expect saved_for(now, now) == now
    was = now
  }
}

// Smoky is 0, 2 and 3, and only got 0 after it was named. Ash is 1 and 4.
fn smoky_with_ash() -> Casebook {
  var casebook = casebook_of(["a/x", "b/y", "c/z", "c/z", "b/y"].map(it => seen(it)))
  name_cat(edit casebook, [2, 3], "Smoky")
  name_cat(edit casebook, [1, 4], "Ash")
  casebook.answer(same(0, 2))
  var proposed = copy casebook
  proposed.answer(same(2, 4))
  saved_for(casebook, proposed) else panic("nothing keeps them apart")
}

fn with_standing(was: Casebook, sighting: Size, standing: Standing) -> Casebook {
  var proposed = copy was
  proposed.set_standing(sighting, standing)
  saved_for(was, proposed) else panic("nothing keeps them apart")
}

test "leaving a sighting unassigned and putting it back doesn't rename its cat" {
  (merged, sighting) = (smoky_with_ash(), each(1, 3))
  without = with_standing(merged, sighting, :unassigned)
  expect names_given_in(without) == [some("Smoky")]
  back = with_standing(without, sighting, :as_sorted)
  expect names_given_in(back) == [some("Smoky")]

  // The sighting that came back can hold the name alone.
  var proposed = copy back
  proposed.answers += [same(0, 3), same(3, 1)]
  proposed.set_standing(2, :unassigned)
  expect saved_for(back, proposed).map(it => names_given_in(it)) == [some("Smoky")]
}

test "correcting a clock doesn't rename a cat that has two names" {
  var was = casebook_of([seen("a/", minute: 100), seen("b/", east: 1, minute: 110)])
  for sighting, name in ["Bo", "Cloud"] { name_cat(edit was, [sighting], name) }
  was.set_standing(1, each(Standing.as_sorted, :unassigned))
  var proposed = copy was
  proposed.answer(same(0, 1))
  merged = saved_for(was, proposed) else panic("nothing keeps them apart")
  expect saved_for(merged, with_correction(merged, "1,0", -60)).map(it => names_given_in(it))
    == [some("Bo")]
}

test "a name that once prevailed doesn't come back over a newer one" {
  was = with_standing(smoky_with_ash(), 3, :unassigned)
  var renamed = copy was
  name_cat(edit renamed, [0, 1, 2, 4], "Biscuit")
  saved = saved_for(was, renamed) else panic("a name is never refused")
  expect names_given_in(with_standing(saved, 3, :as_sorted)) == [some("Biscuit")]
}

test "taking back an answer restores the names, even if other cats have them too" {
  var was = casebook_of(["a/", "b/", "c/", "d/"].map(it => seen(it)), [same(1, 2)])
  for sighting, name in ["Bo", "Elm", "Bo", "Elm"] { name_cat(edit was, [sighting], name) }
  var proposed = copy was
  proposed.answer(same(0, 1))
  merged = saved_for(was, proposed) else panic("nothing keeps them apart")
  expect saved_for(merged, merged.up_to(1)).map(it => names_given_in(it)) == names_given_in(was)
}

test "a review that's opened keeps the names that it was saved with" with test_tabs {
  merged = smoky_with_ash()
  (saved, name) = each((merged, "Smoky"), (Casebook { ..merged, name_order: [] }, "Ash"))
  tab = open_tab("/")
  open_file(tab, "review.json", json.encode(saved))
  expect cats_on(tab) == ["{name}: S0 S1 S2 S3 S4"]
}
