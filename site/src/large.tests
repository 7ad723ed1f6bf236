// Surveys of a real size, in which the volunteers make mistakes.
import json
import random
import test_tabs { css, open_tab, wait }
import ./answering { with_answer }
import ./casebook { Answer, Casebook, Verdict }
import ./catalog { Catalog }
import ./helpers { casebook_of, catalog_of, different, marked, outlook_of, seen }
import ./lineup { candidates_of, lineups_of }
import ./past_answers { count_in_row }
import ./review { Review }
import ./sheet
import ./steps { click_each, count_on, open_file, progress, say }
import ./survey { max_sightings }
import ./when

// Each cat keeps to a few neighboring cameras. A volunteer gives a sighting the nickname of a
// lookalike, or none, once in every `one_slip_in`, and leaves `percent_blank` more unnamed. The
// cats come in sets of so many that look `alike`. A sighting's id ends with its true cat.
pub fn noisy_sheet(
  sightings: Int,
  cats: Int,
  one_slip_in: Int,
  percent_blank: Int = 0,
  alike: Int = 4,
  seed: u8 = 1,
) -> Text {
  var rng = random.new(seed), text = "Sighting,Camera,Easting,Northing,Time,Markings,Ana,Ben\n"
  for number in 0..sightings {
    cat = rng.below(cats)
    (column, row) = (cat % 7 + rng.below(2), cat / 7 + rng.below(2))

    // There's always time to cross a cat's own range, but not the whole survey.
    minute = 29_600_000 + number * 45 + rng.below(20)
    text += "{number}-{cat},C{column}.{row},{column * 900},{row * 900},{when.in_full(minute)},black"
    for initial in ["A", "B"] {
      lookalike = cat / alike * alike + rng.below(alike + 1)
      named = if rng.below(one_slip_in) == 0 { lookalike } else { cat }
      is_blank = named == cat / alike * alike + alike
        or (percent_blank > 0 and rng.below(100) < percent_blank)
      text += if is_blank { "," } else { ",{initial}{named}" }
    }

    text += "\n"
  }

  text
}

fn true_cat(casebook: Casebook, sighting: Size) -> Text {
  casebook.survey.sightings[sighting].id.cut('-').1 else panic("an id ends with its cat")
}

test "a truthful ranger is never refused, and every forecast comes true" {
  var casebook = Casebook(sheet.read("", noisy_sheet(200, 20, 8)))
  var outlook = outlook_of(casebook)
  expect outlook.questions.size > 50
  while outlook.questions.first() is some(first) {
    (question, before) = (copy first, outlook.count)
    is_same = true_cat(casebook, question.a) == true_cat(casebook, question.b)
    casebook.answer(Answer {
      a: question.a,
      b: question.b,
      verdict: if is_same { :same } else { :different },
    })

    outlook = outlook_of(casebook)
    expect outlook.count == if is_same { question.if_same } else { question.if_different }
    expect outlook.count.is_exact and before.fewest <= outlook.count.fewest
  }

  expect outlook.count.doubt() == 0
}

// How often a button's lower end wasn't that of the count that followed, and how often that count
// said "about".
data Shortfalls { misses: Int = 0, abouts: Int = 0 }

// Answers every question by the toss of a coin, and checks what holds even if the work runs out.
fn answer_at_random(text: Str, seed: u8) -> Shortfalls {
  var casebook = Casebook(sheet.read("", text)), rng = random.new(seed)
  var outlook = outlook_of(casebook), shortfalls = Shortfalls {}
  while outlook.questions.first() is some(first) {
    (question, before) = (copy first, outlook.count)
    expect before.doubt() > 0
    (verdict, promised) = if rng.below(2) == 0 {
      (Verdict.same, question.if_same)
    } else {
      (Verdict.different, question.if_different)
    }

    casebook =
      with_answer(Review.of(casebook), outlook, Answer { a: question.a, b: question.b, verdict })
    outlook = outlook_of(casebook)
    expect outlook.count.most == promised.most and promised.fewest <= promised.most

    // The last count is exact, so this also shows that no lower end was above it.
    expect outlook.count.fewest >= max(before.fewest, promised.fewest)
    expect not (promised.is_exact and outlook.count.is_exact) or promised == outlook.count
    if promised.fewest != outlook.count.fewest { shortfalls.misses += 1 }
    if not outlook.count.is_exact { shortfalls.abouts += 1 }
  }

  expect outlook.count.is_exact and outlook.count.doubt() == 0
  shortfalls
}

test "with many blanks, every answer leaves what its button said, and none widens the count" (
  seed: u8,
) {
  expect answer_at_random(noisy_sheet(40, 4, 3, percent_blank: 30, seed: seed), seed)
    == Shortfalls {}
}

test "no answer widens the count of 40 sightings, with a third of their nicknames blank" {
  _ = answer_at_random(noisy_sheet(40, 4, 3, percent_blank: 30, seed: 6), 6)
}

test "300 sightings with 15% unnamed keep their buttons' word too" {
  set_time_limit(120s)
  expect answer_at_random(noisy_sheet(300, 12, 8, percent_blank: 15, seed: 3), 3) == Shortfalls {}
}

// README.md tells of both shortfalls, so change it if a better search ends them.
test "where all the cats look alike, the work can run out, and what's promised then still holds" {
  set_time_limit(120s)
  shortfalls = answer_at_random(noisy_sheet(100, 12, 8, percent_blank: 15, alike: 12, seed: 4), 4)
  expect shortfalls.misses > 0 and shortfalls.abouts > 0
}

test "where the work runs out, no lineup widens the count or a row" {
  set_time_limit(120s)
  text = noisy_sheet(300, 12, 4, percent_blank: 15, alike: 12, seed: 4)
  var casebook = Casebook(sheet.read("", text)), outlook = outlook_of(casebook), abouts = 0
  while not outlook.questions.is_empty() {
    (sightings, catalog) = (copy casebook.survey.sightings, catalog_of(casebook))
    first = lineups_of(sightings, catalog, outlook)[0]
    marks = candidates_of(sightings, catalog, outlook, first.cat).map(it => {
      is_same = true_cat(casebook, it.ours) == true_cat(casebook, it.theirs)
      Answer { a: it.ours, b: it.theirs, verdict: if is_same { :same } else { :different } }
    })

    var above = outlook.count
    earlier = casebook.answers.size
    casebook = marked(casebook, marks)
    review = Review.of(casebook)
    for number in earlier..=casebook.answers.size {
      row = count_in_row(review, number)
      expect above.fewest <= row.fewest and row.most <= above.most
      if not row.is_exact { abouts += 1 }
      above = row
    }

    outlook = outlook_of(casebook)
    expect outlook.count == above
  }

  expect abouts > 0
}

test "the largest survey can be answered, and every screen draws it" with test_tabs {
  set_time_limit(120s)
  tab = open_tab("/")
  open_file(tab, "Big.csv", noisy_sheet(1000, 40, 10))
  expect tab.is_visible("Big: 1,000 sightings, sorted separately by Ana and Ben")
  promised = tab.texts(css(".choice small"))[1]
  say(tab, "Different cats")
  expect "leaves {count_on(tab)}" == "{promised} cats"
  click_each(tab, ["Lineups", "Volunteers", "Catalog", "Answers", "Sightings"])
}

// Every pair of sightings is either an open question or a rejected journey, and half are each. So
// this hangs any screen that goes through all of the one for each of the other.
test "every screen draws the most crowded survey that there can be" with test_tabs {
  set_time_limit(120s)
  sightings = List.filled_by(max_sightings, i => seen("a/", east: i % 2 * 5000))
  tab = open_tab("/")
  open_file(tab, "Crowd.json", json.encode(casebook_of(sightings, [different(0, 2)])))
  expect count_on(tab) == "3 to 1000 cats"
  click_each(tab, ["Lineups", "Volunteers", "Catalog", "Answers", "Sightings"])
}

test "the longest lineup that there can be is saved whole" with test_tabs {
  set_time_limit(120s)
  sightings = List.filled_by(max_sightings, i => seen("a{i}/", markings: ["tabby"]))
  tab = open_tab("/")
  open_file(tab, "Strays.json", json.encode(casebook_of(sightings)))
  expect tab.is_visible("499,500 pairs of lookalikes to check")
  tab.click("Lineups")
  tab.click("The rest are the same")
  say(tab, "Save these answers")
  expect count_on(tab) == "1 cat" and progress(tab).contains("Agreed.")
}

test "five groups in a ring are found to be three cats, even among 200 of one nickname" {
  ring = List.filled_by(5, i => different(i, (i + 1) % 5))
  outlook = outlook_of(casebook_of(List.filled(200, seen("a/")), ring))
  expect outlook.count.label() == "3 to 200"
}

// Mycielski's graph of 47 points needs six colors, though no three of its points are all linked.
fn too_tangled() -> Casebook {
  var size = 2, apart: List<(Size, Size)> = [(0, 1)]
  for _ in 0..4 {
    apart += apart.flat_map(((a, b)) => [(a, b + size), (a + size, b)])
    apart += List<(Size, Size)>.filled_by(size, twin => (twin + size, 2 * size))
    size = 2 * size + 1
  }

  casebook_of(List.filled(size, seen("a/")), apart.map(((a, b)) => different(a, b)))
}

test "the page says so when a tangle is too hard to search" with test_tabs {
  tab = open_tab("/")
  expect not progress(tab).contains("too tangled")
  open_file(tab, "Tangle.json", json.encode(too_tangled()))
  expect count_on(tab) == "about 3 to 47 cats" and progress(tab).contains("too tangled")
  tab.resize(320, 740)
  expect not tab.overflows_horizontally(css("html"))
}

test "a button or an earlier count that may be too low says so" with test_tabs {
  tab = open_tab("/")
  open_file(tab, "Tangle.json", json.encode(too_tangled()))
  expect tab.texts(css(".choice small")).map(it => it.starts_with("leaves about ")) == [true, true]

  // Without its answers, this survey needs no search. Its last answer leaves the whole tangle.
  tab.click("Answers")
  expect tab.texts(css(".start strong")) == ["1 to 47"]
  tab.scroll_by(css(".start"), 0.0, 20_000.0)
  wait(1s)
  expect tab.texts(css(".given strong")).last() == "about 3 to 47"
}
