// Reviews whose searches are given so little work that they often run out. The truth is what a
// search with enough work finds, which model.tests checks.
import json
import random
import ./casebook { Answer, Casebook, Standing, Verdict }
import ./count { Count }
import ./helpers {
  answered, casebook_of, catalog_of, different, marked, outlook_of, rows_of, seen, with_correction,
}
import ./lineup { candidates_of, lineups_of }
import ./marks { with_new_floors }
import ./naming { name_cat }
import ./parts { WorkLimits }
import ./review { Review }

const knots = 2
const knot_size = 5
const size = knots * knot_size

// Ana gave each knot one nickname, and Ben joined a few sightings, within a knot or across two. The
// journeys that are rejected depend on the top speed. A knot begins with some of a ring of
// "different" answers, since a whole ring is more cats than it seems.
fn knotted(edit rng: random.Rng) -> Casebook {
  sightings = List.filled_by(size, i => {
    second = if rng.below(4) == 0 { "b{rng.below(4)}" } else { "" }
    seen("a{i / knot_size}/{second}", east: rng.below(2) * 3000, minute: rng.below(20) * 60)
  })

  var casebook = casebook_of(sightings)
  for a in 0..size {
    b = a / knot_size * knot_size + (a + 1) % knot_size
    if rng.below(8) > 0 and not Review.of(casebook).grouping.are_together(a, b) {
      casebook.answer(different(a, b))
    }
  }

  casebook
}

fn any_limits(edit rng: random.Rng) -> WorkLimits {
  amounts = [0, 40, 80, 160, 10_000]
  WorkLimits {
    count: amounts[rng.below(4)],
    forecast: amounts[rng.below(5)],
    all_forecasts: amounts[rng.below(5)] * 4,
    all_marks: amounts[rng.below(5)],
  }
}

test "no answer to an open question leaves less than the count or the button said" (seed: u16) {
  var rng = random.new(seed), casebook = knotted(edit rng)
  limits = any_limits(edit rng)
  loop {
    (before, rows) = (outlook_of(casebook, limits: limits), rows_of(casebook, limits))
    if before.questions.is_empty() { return }
    question = before.questions[rng.below(before.questions.size)]
    verdict = Verdict.all[rng.below(2)]
    promised = if verdict is :same { question.if_same } else { question.if_different }

    // "Compare any two" can put the same question by any sighting of each cat, either way round.
    catalog = catalog_of(casebook)
    [a, b] = [question.b, question.a].map(sighting => {
      cat = catalog.cats[catalog.cat_of(sighting) else panic("questions are about cats")]
      cat[rng.below(cat.size)]
    }) else panic("there are two")

    casebook = answered(casebook, Answer { a, b, verdict }, limits: limits)
    name_cat(edit casebook, [a], "Cloud")
    casebook = json.decode<Casebook>(json.encode(casebook))
    count = outlook_of(casebook, limits: limits).count
    expect count.fewest >= max(before.count.fewest, promised.fewest) and count.most == promised.most
    expect rows_of(casebook, limits) == rows + [count]
  }
}

// Marks most of the candidates of some lineup. They may contradict each other.
fn any_marks(casebook: Casebook, edit rng: random.Rng) -> List<Answer> {
  (catalog, outlook) = (catalog_of(casebook), outlook_of(casebook))
  sightings = casebook.survey.sightings
  lineup = rng.choice(lineups_of(sightings, catalog, outlook)) else return []
  candidates_of(sightings, catalog, outlook, lineup.cat)
    .filter(_ => rng.below(5) > 0)
    .map(it => Answer {
      a: it.ours,
      b: it.theirs,
      verdict: if rng.below(4) == 0 { :same } else { :different },
    })
}

test "no lineup widens the count or a row, or leaves less than a button said" (seed: u16) {
  var rng = random.new(seed), casebook = knotted(edit rng)
  limits = any_limits(edit rng)
  for _ in 0..8 {
    (before, rows) = (outlook_of(casebook, limits: limits), rows_of(casebook, limits))
    (grouping, marks) = (Review.of(casebook).grouping, any_marks(casebook, edit rng))
    proposed = marked(casebook, marks, limits: limits)
    _ = Review.of(proposed) catch _ { continue }
    expect proposed.answers == casebook.answers + marks

    casebook = json.decode<Casebook>(json.encode(proposed))
    now = rows_of(casebook, limits)
    expect now[..rows.size] == rows and now.last() == outlook_of(casebook, limits: limits).count
    for i, mark in marks {
      (above, row) = (now[rows.size + i - 1], now[rows.size + i])
      asked = before.questions.first_where(it => it.is_about(grouping, mark.a, mark.b))
        else panic("with no markings, there are no lookalikes")
      expect row.fewest >= max(above.fewest, asked.leaves(mark.verdict).fewest)
        and row.most <= above.most
    }
  }
}

test "a lineup that goes ahead by breaking a link has true rows, and none of them widens" (
  seed: u16,
) {
  var rng = random.new(seed), casebook = knotted(edit rng)
  limits = any_limits(edit rng)
  for _ in 0..4 {
    marks = any_marks(casebook, edit rng)
    var proposed = marked(casebook, marks, limits: limits)
    if rng.below(4) > 0 and rng.choice(casebook.answers) is some(earlier) {
      proposed.take_back(earlier)
    } else {
      proposed.set_standing(rng.below(size), :doubted)
    }

    proposed = with_new_floors(proposed, marks.size, limits: limits)
    _ = Review.of(proposed) catch _ { continue }
    casebook = proposed
    expect rows_of(casebook, limits).last_items(marks.size + 1).is_sorted_by(row => row.fewest)
    expect shown_and_true(casebook, limits).all(((shown, truth)) => shown.fewest <= truth.fewest)
  }
}

// Most of the changes answer open questions, so that there are floors for the rest to upset.
fn changed(casebook: Casebook, limits: WorkLimits, edit rng: random.Rng) -> Casebook {
  (a, b, verdict) = (rng.below(size), rng.below(size), Verdict.all[rng.below(2)])
  var proposed = copy casebook
  match rng.below(13) {
    0 => proposed = answered(casebook, Answer { a, b, verdict }, limits: limits)
    1 => if rng.choice(casebook.answers) is some(it) {
      proposed = answered(casebook, Answer { ..it, verdict: it.verdict.opposite() }, limits: limits)
    }
    2 => if rng.choice(casebook.answers) is some(it) { proposed.take_back(it) }
    3 => proposed.set_standing(a, Standing.all[rng.below(3)])
    4 => proposed.top_speed = [1, 5, 20][rng.below(3)]
    5..=6 => proposed = marked(casebook, any_marks(casebook, edit rng), limits: limits)
    7 => proposed = with_correction(casebook, "3000,0", [0, 30, 1440][rng.below(3)])
    else => if rng.choice(outlook_of(casebook, limits: limits).questions) is some(it) {
      proposed = answered(casebook, Answer { a: it.a, b: it.b, verdict }, limits: limits)
    }
  }

  _ = Review.of(proposed) catch _ { return casebook }
  proposed
}

// Each count that the page shows, in the rows, at the top and on the buttons, beside the true one.
fn shown_and_true(casebook: Casebook, limits: WorkLimits) -> List<(Count, Count)> {
  afresh = Casebook { ..casebook, floors: Map() }
  (shown, truth) = (outlook_of(casebook, limits: limits), outlook_of(afresh))
  true_rows = rows_of(afresh, WorkLimits {})
  var pairs: List<(Count, Count)> = [(shown.count, truth.count)]
  for n, row in rows_of(casebook, limits) { pairs.push((row, true_rows[n])) }
  for asked in shown.questions {
    known = truth.questions.first_where(it => (it.a, it.b) == (asked.a, asked.b))
      else panic("the same questions are asked")
    pairs += [(asked.if_same, known.if_same), (asked.if_different, known.if_different)]
  }

  pairs
}

test "after any change, no lower end is too high, and a count without “about” is exact" (
  seed: u16,
) {
  var rng = random.new(seed), casebook = knotted(edit rng)
  limits = any_limits(edit rng)
  for _ in 0..12 {
    casebook = changed(casebook, limits, edit rng)
    for (shown, truth) in shown_and_true(casebook, limits) {
      expect truth.is_exact and shown.fewest <= truth.fewest and shown.most == truth.most
      expect shown.label().starts_with("about ") or shown.label() == truth.label()
    }
  }
}

test "with enough work, each row of a lineup is exact" (seed: u16) {
  var rng = random.new(seed), casebook = knotted(edit rng)
  for _ in 0..4 {
    proposed = marked(casebook, any_marks(casebook, edit rng))
    _ = Review.of(proposed) catch _ { continue }
    casebook = proposed
    expect shown_and_true(casebook, WorkLimits {}).all(((shown, truth)) => shown == truth)
  }
}
