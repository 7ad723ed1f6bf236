// Surveys of a real size, in which the volunteers make mistakes.
import json
import random
import test_tabs { css, open_tab }
import ./casebook { Answer, Casebook }
import ./helpers { casebook_of, different, outlook_of, seen }
import ./sheet
import ./steps { count_on, open_file, say }
import ./when

// Each cat keeps to a few neighboring cameras. A volunteer gives a sighting the nickname of a
// lookalike, or none, once in every `one_slip_in`. A sighting's id ends with its true cat.
pub fn noisy_sheet(sightings: Int, cats: Int, one_slip_in: Int) -> Text {
  var rng = random.new(1), text = "Sighting,Camera,Easting,Northing,Time,Markings,Ana,Ben\n"
  for number in 0..sightings {
    cat = rng.below(cats)
    (column, row) = (cat % 7 + rng.below(2), cat / 7 + rng.below(2))

    // There's always time to cross a cat's own range, but not the whole survey.
    minute = 29_600_000 + number * 45 + rng.below(20)
    text += "{number}-{cat},C{column}.{row},{column * 900},{row * 900},{when.in_full(minute)},black"
    for initial in ["A", "B"] {
      lookalike = cat / 4 * 4 + rng.below(5)
      named = if rng.below(one_slip_in) == 0 { lookalike } else { cat }
      text += if named == cat / 4 * 4 + 4 { "," } else { ",{initial}{named}" }
    }

    text += "\n"
  }

  text
}

fn true_cat(casebook: Casebook, sighting: Size) -> Text {
  casebook.survey.sightings[sighting].id.cut('-').1 else panic("an id ends with its cat")
}

test "a truthful ranger is never refused, and every forecast comes true" {
  var casebook = Casebook(sheet.read("", noisy_sheet(200, 20, 8)))
  var outlook = outlook_of(casebook)
  expect outlook.questions.size > 50
  while outlook.questions.first() is some(first) {
    (question, before) = (copy first, outlook.count)
    is_same = true_cat(casebook, question.a) == true_cat(casebook, question.b)
    casebook.answer(Answer {
      a: question.a,
      b: question.b,
      verdict: if is_same { :same } else { :different },
    })

    outlook = outlook_of(casebook)
    expect outlook.count == if is_same { question.if_same } else { question.if_different }
    expect outlook.is_exact and before.fewest <= outlook.count.fewest
  }

  expect outlook.count.doubt() == 0
}

test "the largest survey can be answered, and every screen draws it" with test_tabs {
  set_time_limit(120s)
  tab = open_tab("/")
  open_file(tab, "Big.csv", noisy_sheet(1000, 40, 10))
  expect tab.is_visible("Big: 1,000 sightings, sorted separately by Ana and Ben")
  promised = tab.texts(css(".choice small"))[1]
  say(tab, "Different cats")
  expect "leaves {count_on(tab)}" == "{promised} cats"
  for screen in ["Volunteers", "Catalog", "Answers", "Sightings"] { tab.click(screen) }
}

// Five groups in a ring are three cats. Among so many others, the search runs out of work before it
// has shown that three are enough.
test "the page says so when a tangle is too hard to search" with test_tabs {
  ring = List.filled_by(5, i => different(i, (i + 1) % 5))
  casebook = casebook_of(List.filled(200, seen("a/")), ring)
  tab = open_tab("/")
  expect not tab.has_text(css(".progress"), "too tangled")
  open_file(tab, "Ring.json", json.encode(casebook))
  expect count_on(tab) == "3 to 200 cats" and tab.has_text(css(".progress"), "too tangled")
}
