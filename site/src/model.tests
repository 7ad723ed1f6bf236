// A slow, plain model of the rules in README.md, and tests that the real code agrees with it. The
// model calls none of that code, so that one slip can't be in both.
import ./casebook { Answer, Casebook, Standing, Verdict }
import ./catalog { Catalog }
import ./count { Count }
import ./helpers { casebook_of, catalog_of, outlook_of, seen }
import ./outlook { Outlook }
import ./parts { WorkLimits }
import ./refusal { Refusal }
import ./review { Review }

// With so few values, sightings often share a nickname, and journeys are often too fast. The last
// nickname is a blank.
const size = 6
type Position = Int where 0 <= it < size
type Few = Int where 0 <= it <= 3
data Row { first: Few, second: Few, place: Few, hour: Few }

type Step =
  | answer(Position, Position, Verdict)
  | take_back(u8)
  | set_standing(Position, Standing)
  | set_top_speed(Few)
  | correct_clock(Position, Few)

// `behind` has how many minutes the clock at each place was behind.
data Model {
  rows: List<Row>,
  top_speed: Int,
  standings: List<Standing>,
  answers: List<Answer>,
  behind: [Int; 4] = [0; 4],
}

fn Model.new(rows: [Row]) -> Model {
  standings = rows.map(row => if row.first == 3 and row.second == 3 {
    Standing.unassigned
  } else {
    :as_sorted
  })

  Model { rows, top_speed: 5, standings, answers: [] }
}

fn pairs() -> List<(Size, Size)> {
  List.filled_by(size, b => List<(Size, Size)>.filled_by(b, a => (a, b))).flat_map(row => row)
}

fn Model.volunteers_for(self, a: Size, b: Size) -> Int {
  (one, other) = (@rows[a], @rows[b])
  [(one.first, other.first), (one.second, other.second)].count(((x, y)) => x == y and x != 3)
}

fn Model.minute(self, a: Size) -> Int { @rows[a].hour * 60 + @behind[@rows[a].place] }

// The places are 3 km apart, in a line.
fn Model.is_too_fast(self, a: Size, b: Size) -> Bool {
  kilometers = (@rows[a].place - @rows[b].place).abs() * 3
  minutes = (@minute(a) - @minute(b)).abs() + 1
  kilometers * 60 > @top_speed * minutes
}

fn Model.is_trusted(self, a: Size) -> Bool {
  for b in 0..size {
    if @volunteers_for(a, b) == 2 and @is_too_fast(a, b) { return false }
  }

  @standings[a] is :as_sorted
}

fn Model.says(self, a: Size, b: Size, verdict: Verdict) -> Bool {
  @answers.has(Answer { a, b, verdict }) or @answers.has(Answer { a: b, b: a, verdict })
}

// For each sighting, the earliest one that it's joined to.
fn Model.leaders(self) -> List<Size> {
  var leaders = List<Size>.filled_by(size, a => a)
  for (a, b) in pairs() {
    is_agreed = @volunteers_for(a, b) == 2 and @is_trusted(a) and @is_trusted(b)
    if is_agreed or @says(a, b, :same) {
      (kept, dropped) = (min(leaders[a], leaders[b]), max(leaders[a], leaders[b]))
      leaders = leaders.map(leader => if leader == dropped { kept } else { leader })
    }
  }

  leaders
}

fn Model.is_sound(self) -> Bool {
  leaders = @leaders()
  @answers.all(it => it.verdict is :same or leaders[it.a] != leaders[it.b])
    and pairs().all(((a, b)) => not @is_too_fast(a, b) or leaders[a] != leaders[b])
}

fn Model.is_counted(self, a: Size) -> Bool {
  @standings[a] is not :unassigned
    or @answers.any(it => it.verdict is :same and (it.a == a or it.b == a))
}

fn Model.cats(self) -> List<List<Size>> {
  leaders = @leaders()
  var counted = List<Size>.filled_by(size, a => a).filter(a => @is_counted(a))

  // The rows may be out of order, as a saved review's can be, and stay so until a clock is
  // corrected.
  if @behind != [0; 4] { counted.sort_by(a => @minute(a)) }
  cats = counted.map(a => counted.filter(b => leaders[b] == leaders[a]))
  Set.of(cats).keys()
}

fn Model.answered(self, a: Size, b: Size, verdict: Verdict) -> Model {
  if @says(a, b, verdict) { return self }
  others = @answers.filter(it => (it.a, it.b) != (a, b) and (it.a, it.b) != (b, a))
  Model { ..self, answers: others + [Answer { a, b, verdict }] }
}

// The pairs of sightings that a volunteer joined, and that could still go either way.
fn Model.undecided(self) -> List<(Size, Size)> {
  leaders = @leaders()
  pairs().filter(((a, b)) => {
    @volunteers_for(a, b) > 0
      and @is_counted(a)
      and @is_counted(b)
      and leaders[a] != leaders[b]
      and not @says(a, b, :different)
      and @answered(a, b, :same).is_sound()
  })
}

// The counts that are reached by answering every question both ways, to the end.
fn Model.count(self) -> Count {
  (a, b) = @undecided().first()
    else return Count { fewest: @cats().size, most: @cats().size, is_exact: true }
  (same, different) = (@answered(a, b, :same).count(), @answered(a, b, :different).count())
  Count {
    fewest: min(same.fewest, different.fewest),
    most: max(same.most, different.most),
    is_exact: true,
  }
}

fn casebook_from(rows: [Row]) -> Casebook {
  casebook_of(rows.map(row => {
    nicknames = "{["a", "b", "c", ""][row.first]}/{["x", "y", "z", ""][row.second]}"
    seen(nicknames, east: row.place * 3000, minute: row.hour * 60)
  }))
}

// Takes the step in both, unless it's refused, and then both have to refuse it.
fn take_step(edit model: Model, edit casebook: Casebook, step: Step) {
  var expected = copy model, proposed = copy casebook
  match step {
    :answer(a, b, verdict) => {
      expected = model.answered(a, b, verdict)
      proposed.answer(Answer { a, b, verdict })
    }
    :take_back(choice) => if not model.answers.is_empty() {
      proposed.take_back(expected.answers.remove(Int(choice) % model.answers.size))
    }
    :set_standing(a, standing) => {
      expected.standings[a] = standing
      if standing is :unassigned {
        expected.answers.retain(it => it.verdict is :different or (it.a != a and it.b != a))
      }

      proposed.set_standing(a, standing)
    }
    :set_top_speed(choice) => {
      expected.top_speed = [1, 3, 5, 20][choice]
      proposed.top_speed = expected.top_speed
    }
    :correct_clock(a, choice) => {
      (place, behind) = (model.rows[a].place, [-60, 0, 35, 60][choice])
      expected.behind[place] = behind
      is_possible = every it in 0..size { expected.minute(it) >= 0 }
      expect proposed.correct_clock("{place * 3000},0", behind) == is_possible
      if not is_possible { expected = model }
    }
  }

  _ = Review.of(proposed) catch conflict {
    expect not expected.is_sound()

    // The page keys the chain's rows by their sightings, so it mustn't come to one twice.
    chain = Refusal(proposed, :other, conflict).conflict.chain
    stops = [conflict.apart.from] + chain.map(link => link.to)
    expect Set.of(stops).size == stops.size
    return
  }

  expect expected.is_sound()
  (model, casebook) = (expected, proposed)
}

test "every change leaves the model's cats and questions" (rows: [Row; size], steps: List<Step>) {
  var model = Model(rows), casebook = casebook_from(rows)
  for step in steps {
    take_step(edit model, edit casebook, step)
    expect casebook.answers == model.answers and casebook.standings == model.standings
    expect casebook.corrected().sightings.map(it => it.minute)
      == List.filled_by(size, a => model.minute(a))
    expect catalog_of(casebook).cats == model.cats()

    // There's one question for each two cats that have an undecided pair, and it shows such a pair.
    (leaders, undecided) = (model.leaders(), model.undecided())
    asked = outlook_of(casebook).questions.map(it => (min(it.a, it.b), max(it.a, it.b)))
    expect asked.all(pair => undecided.has(pair))
    expect asked.map(((a, b)) => [leaders[a], leaders[b]].sorted()).sorted()
      == Set.of(undecided.map(((a, b)) => [leaders[a], leaders[b]].sorted())).keys().sorted()
  }
}

// Returns whether any lower end fell short.
fn check_counts(model: Model, casebook: Casebook, limits: WorkLimits) -> Bool {
  review = Review.of(casebook)
  outlook = Outlook.of(review, Catalog.of(review), limits: limits)
  var shown_and_true: List<(Count, Count)> = [(outlook.count, model.count())]
  for it in outlook.questions {
    shown_and_true.push((it.if_same, model.answered(it.a, it.b, :same).count()))
    shown_and_true.push((it.if_different, model.answered(it.a, it.b, :different).count()))
  }

  for (shown, truth) in shown_and_true {
    expect shown.most == truth.most and min(truth.most, 1) <= shown.fewest <= truth.fewest
    expect not shown.is_exact or shown == truth

    // Whatever the ranger reads as a plain figure is true.
    expect shown.label() == truth.label() or shown.label().starts_with("about ")
  }

  // Running out of work drops no question, and never makes the count look agreed.
  asked = outlook.questions.map(it => (it.a, it.b)).sorted()
  expect asked == outlook_of(casebook).questions.map(it => (it.a, it.b)).sorted()
  expect (outlook.count.doubt() == 0) == model.undecided().is_empty()
  shown_and_true.any(((shown, truth)) => shown.fewest != truth.fewest)
}

test "counts and forecasts are the model's, or too low at the lower end if work runs out" (
  rows: [Row; size],
  steps: [Step; 4],
  work: (u8, u8, u8),
) {
  var model = Model(rows), casebook = casebook_from(rows)
  for step in steps { take_step(edit model, edit casebook, step) }
  expect not check_counts(model, casebook, WorkLimits {})
  _ = check_counts(model, casebook, WorkLimits {
    count: work.0,
    forecast: work.1,
    all_forecasts: work.2,
  })
}

// Generated surveys are seldom hard enough to need the search. In this one, five groups in a ring
// are three cats, though no three are all apart. The sixth is on its own, and needs no search.
test "each limit on the work, by itself, can leave a lower end too low" {
  rows = List.filled_by(size, a => Row { first: a / 5, second: 3, place: 0, hour: 0 })
  var model = Model(rows), casebook = casebook_from(rows)
  for a in 0..4 {
    take_step(edit model, edit casebook, :answer(a, a + 1, :different))
  }

  expect check_counts(model, casebook, WorkLimits { forecast: 0 })
  expect check_counts(model, casebook, WorkLimits { all_forecasts: 0 })
  take_step(edit model, edit casebook, :answer(4, 0, :different))
  expect check_counts(model, casebook, WorkLimits { count: 0 })
  expect not check_counts(model, casebook, WorkLimits {})
}
