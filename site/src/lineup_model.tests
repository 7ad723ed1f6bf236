// A slow, plain model of rules 12 to 15 in README.md. It starts from the cats and the questions,
// which model.tests checks, and calls none of the code for lookalikes or lineups.
import random
import ./casebook { Answer, Casebook, Verdict }
import ./helpers { casebook_of, catalog_of, outlook_of, seen, with_correction }
import ./lineup { Lineup, candidates_of, lineups_of }
import ./survey { Sighting }
import ./when

data Model { casebook: Casebook, cats: List<List<Size>>, questions: List<(Size, Size)> }

// What the ranger is shown of a candidate.
data Shown { cat: Size, ours: Size, theirs: Size, shared: List<Text>, meters: Int }

fn Model.sightings(self, cat: Size) -> List<Sighting> {
  @cats[cat].map(it => Sighting { ..@casebook.survey.sightings[it], minute: @minute(it) })
}

fn Model.minute(self, position: Size) -> Int {
  on_sheet = @casebook.survey.sightings[position]
  on_sheet.minute + (@casebook.corrections.get(on_sheet.camera.name) else 0)
}

fn Model.positions(self) -> List<Size> { List.filled_by(@cats.size, cat => cat) }

fn Model.question(self, a: Size, b: Size) -> (Size, Size)? {
  both_ways = @questions + @questions.map(((x, y)) => (y, x))
  both_ways.first_where(((x, y)) => @cats[a].has(x) and @cats[b].has(y))
}

fn Model.is_in_question(self, cat: Size) -> Bool {
  @positions().any(other => @question(cat, other) is not none)
}

fn Model.is_stray(self, cat: Size) -> Bool {
  Set.of(@sightings(cat).map(it => when.day(it.minute))).size <= 2
}

// The cameras are in a line.
fn meters(a: Sighting, b: Sighting) -> Int { (a.camera.east - b.camera.east).abs() }

fn Model.are_apart(self, a: Size, b: Size) -> Bool {
  is_answered = @casebook.answers.any(it => {
    [(it.a, it.b), (it.b, it.a)].any(((x, y)) => @cats[a].has(x) and @cats[b].has(y))
  })

  is_answered or @sightings(a).any(x => @sightings(b)
    .any(y => { meters(x, y) * 60 > 5000 * ((x.minute - y.minute).abs() + 1) }))
}

const markings: List<Text> = ["bib", "black", "socks", "tabby"]

fn Model.shared(self, a: Size, b: Size) -> List<Text> {
  markings.filter(word => [a, b].all(cat => @sightings(cat).any(it => it.markings.has(word))))
}

fn Model.are_lookalikes(self, a: Size, b: Size) -> Bool {
  a != b
    and (@is_stray(a) or @is_stray(b))
    and not @is_in_question(a)
    and not @is_in_question(b)
    and not @are_apart(a, b)
    and not @shared(a, b).is_empty()
}

fn Model.in_time_order(self, cat: Size) -> List<Size> {
  @cats[cat].sorted().sorted_by(it => @minute(it))
}

fn Model.clearest(self, cat: Size) -> Size {
  @in_time_order(cat).sorted_by(it => -@casebook.survey.sightings[it].markings.size)[0]
}

// Sorts are stable, so each later sort leaves its ties in this order.
fn Model.by_first_seen(self) -> List<Size> {
  @positions()
    .sorted_by(cat => @in_time_order(cat)[0])
    .sorted_by(cat => @minute(@in_time_order(cat)[0]))
}

fn Model.candidates(self, cat: Size) -> List<Shown> {
  var shown = List<Shown>()
  for other in @by_first_seen() {
    if @question(cat, other) is none and not @are_lookalikes(cat, other) { continue }
    (ours, theirs) = @question(cat, other) else (@clearest(cat), @clearest(other))
    apart = @sightings(cat).flat_map(x => @sightings(other).map(y => meters(x, y))).sorted()
    shown.push(Shown { cat: other, ours, theirs, shared: @shared(cat, other), meters: apart[0] })
  }

  shown.sorted_by(it => it.meters).sorted_by(it => -it.shared.size)
}

fn Model.lineups(self) -> List<Lineup> {
  all = @by_first_seen()
    .map(cat => Lineup {
      cat,
      is_in_question: @is_in_question(cat),
      candidates: @candidates(cat).size,
    })
    .filter(it => it.candidates > 0)
    .sorted_by(it => -it.candidates)
  all.filter(it => it.is_in_question) + all.filter(it => not it.is_in_question)
}

// The volunteers mostly agree. The sightings are out of order, and close to midnight, which
// a correction may take them across.
fn any_casebook(edit rng: random.Rng) -> Casebook {
  fresh = casebook_of(List.filled_by(14, _ => {
    cat = rng.below(5)
    second = ["b{cat}", "b{cat}", "b{cat}", "b{rng.below(5)}", ""][rng.below(5)]
    seen(
      "a{cat}/{second}",
      east: [0, 0, 100, 900][rng.below(4)],
      minute: (1 + rng.below(5)) * 1440 - rng.below(2),
      markings: markings.filter(_ => rng.below(4) == 0),
    )
  }))

  with_correction(fresh, "0,0", [0, 0, -1, 1, 1440][rng.below(5)])
}

test "after any change, the lookalikes and the lineups are the model's" (seed: u16) {
  var rng = random.new(seed), casebook = any_casebook(edit rng)
  for _ in 0..16 {
    (sightings, catalog) = (casebook.corrected().sightings, catalog_of(casebook))
    outlook = outlook_of(casebook)
    model = Model {
      casebook,
      cats: catalog.cats,
      questions: outlook.questions.map(it => (it.a, it.b)),
    }

    lookalikes =
      model.positions().map(a => model.positions().filter(b => model.are_lookalikes(a, b)))
    expect outlook.lookalikes == lookalikes
    expect outlook.pairs_to_check() * 2 == lookalikes.flat_map(it => it).size
    expect outlook.is_agreed() == model.lineups().is_empty()
    expect lineups_of(sightings, catalog, outlook) == model.lineups()
    for cat in model.positions() {
      expect model.candidates(cat)
        == candidates_of(sightings, catalog, outlook, cat).map(it => Shown {
          cat: it.cat,
          ours: it.ours,
          theirs: it.theirs,
          shared: it.shared.sorted(),
          meters: (it.closest.0.east - it.closest.1.east).abs(),
        })
    }

    // No answer about one candidate is refused by itself, or the next turn would fail.
    lineup = rng.choice(model.lineups()) else return
    candidate = model.candidates(lineup.cat)[rng.below(lineup.candidates)]
    if rng.below(8) == 0 {
      casebook.set_standing(candidate.theirs, :unassigned)
    } else {
      casebook.answer(Answer {
        a: candidate.ours,
        b: candidate.theirs,
        verdict: Verdict.all[rng.below(2)],
      })
    }
  }
}
