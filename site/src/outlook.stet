// How many cats there could be, and which questions would do the most to narrow that.
import ./casebook { Answer, Casebook, Verdict }
import ./catalog { Catalog }
import ./disputes { Disputes }
import ./fewest { Search }
import ./floors { floor_of, set_floor }
import ./grouping { Grouping }
import ./lookalikes { lookalikes_of }
import ./review { Review }
import ./tangle { Tangle }

// These limits on a tangle's searches keep the page quick, however badly the volunteers disagree.
// Tests lower them, to run out of work in a survey that's small enough to check.
pub data WorkLimits {
  count: Int = 400_000,
  forecast: Int = 40_000,
  all_forecasts: Int = 2_000_000,
  all_marks: Int = 1_000_000,
}

// The fewest and the most cats that answering the open questions could lead to. Unless it
// `is_exact`, a search gave up, and the true fewest may be higher.
pub data Count { fewest: Int, most: Int, is_exact: Bool }

pub fn Count.doubt(self) -> Int { @most - @fewest }

pub fn Count.label(self) -> Text {
  claim @is_exact or @fewest == @most or result.starts_with("about ")

  if @doubt() == 0 { return "{@most}" }
  if @is_exact { "{@fewest} to {@most}" } else { "about {@fewest} to {@most}" }
}

// A search that gave up can fall short of what an earlier one found, so the count is held at the
// floor that the last answer left.
fn Count.held_up(self, casebook: Casebook) -> Count {
  if not @is_exact and floor_of(casebook) is some(floor) { @at_least(floor) } else { self }
}

fn Count.at_least(self, floor: Int) -> Count { Count { ..self, fewest: max(@fewest, floor) } }

spec fn respects_floor(count: Count, casebook: Casebook) -> Bool {
  if not count.is_exact and floor_of(casebook) is some(floor) {
    count.fewest >= floor
  } else {
    true
  }
}

// Are sightings `a` and `b` the same cat? `at_stake` is how many sightings their two cats have.
pub data Question { a: Size, b: Size, at_stake: Int, if_same: Count, if_different: Count }

pub fn Question.leaves(self, verdict: Verdict) -> Count {
  if verdict is :same { @if_same } else { @if_different }
}

// Any sighting of a cat can stand for it.
pub fn Question.is_about(self, grouping: Grouping, a: Size, b: Size) -> Bool {
  grouping.groups_of(@a, @b) == grouping.groups_of(a, b)
}

fn Question.at_least(self, floor: Int) -> Question {
  Question {
    ..self,
    if_same: @if_same.at_least(floor),
    if_different: @if_different.at_least(floor),
  }
}

// A question comes sooner if its less helpful answer leaves less doubt. Ties go by its more
// helpful answer, and then to the one with more sightings at stake.
pub fn Question.rank(self) -> (Int, Int, Int) {
  (same, different) = (@if_same.doubt(), @if_different.doubt())
  (max(same, different), min(same, different), -@at_stake)
}

spec fn may_come_before(first: Question, second: Question) -> Bool {
  (a, b) =
    (first.if_same.most - first.if_same.fewest, first.if_different.most - first.if_different.fewest)
  (c, d) = (
    second.if_same.most - second.if_same.fewest,
    second.if_different.most - second.if_different.fewest,
  )
  if max(a, b) != max(c, d) { return max(a, b) < max(c, d) }
  if min(a, b) != min(c, d) { return min(a, b) < min(c, d) }
  first.at_stake >= second.at_stake
}

// "Same" takes one off the most cats and "different" takes none, and neither lowers the fewest.
// A forecast builds on the count, so it's only exact if that is.
spec fn follows_from(count: Count, question: Question) -> Bool {
  question.if_same.most == count.most - 1
    and question.if_different.most == count.most
    and question.if_same.fewest >= count.fewest
    and question.if_different.fewest >= count.fewest
    and (count.is_exact or not (question.if_same.is_exact or question.if_different.is_exact))
}

// `lookalikes` has a list for each of the catalog's cats, with the positions of others.
pub data Outlook {
  count: Count,
  questions: List<Question>,
  lookalikes: List<List<Size>>,
  parts: List<Part>,
}

pub fn Outlook.pairs_to_check(self) -> Int { @lookalikes.sum(others => others.size) / 2 }

// As in "2 pairs of lookalikes to check".
pub fn Outlook.left_to_check(self) -> Text {
  "{@pairs_to_check().with_noun("pair", "pairs")} of lookalikes to check"
}

pub fn Outlook.is_agreed(self) -> Bool {
  claim result == (@questions.is_empty() and every others in @lookalikes { others.is_empty() })

  @questions.is_empty() and @lookalikes.all(others => others.is_empty())
}

pub table Status | label: Str {
  in_question    | "In question"
  to_check       | "To check"
  agreed         | "Agreed"
}

// The status of the cat at that position in the catalog, which has these sightings.
pub fn Outlook.status_of(self, cat: Size, members: [Size]) -> Status {
  require cat < @lookalikes.size
  claim (result is :agreed)
    == (@lookalikes[cat].is_empty()
      and every it in @questions { not members.has(it.a) and not members.has(it.b) })

  if @questions.any(it => members.has(it.a) or members.has(it.b)) { return :in_question }
  if @lookalikes[cat].is_empty() { :agreed } else { :to_check }
}

// The review's casebook with the answer in it, and the floor that it leaves. An answer that repeats
// or replaces another leaves none.
pub fn Outlook.answered(self, review: Review, given: Answer) -> Casebook {
  spec is_first = every it in review.casebook.answers { not it.is_about(given.a, given.b) }
  spec asked = @questions.first_where(it => it.is_about(review.grouping, given.a, given.b))

  // An answer to a question leaves the lower end that its button showed.
  claim if is_first and asked is some(question) {
    button = if given.verdict is :same { question.if_same } else { question.if_different }
    floor_of(result) == button.fewest
  }

  var casebook = copy review.casebook
  casebook.answer(given)
  is_new = casebook.answers.size > review.casebook.answers.size
  if is_new and floor_after(@count, @questions, review.grouping, given) is some(floor) {
    set_floor(edit casebook, floor)
  }

  casebook
}

// An answer can only rule out some ways for the review to end, so a lower end stays true. But it's
// none if the answer joins two groups that no question was going to.
pub fn floor_after(count: Count, questions: [Question], grouping: Grouping, given: Answer) -> Int? {
  if questions.first_where(it => it.is_about(grouping, given.a, given.b)) is some(question) {
    return question.leaves(given.verdict).fewest
  }

  if given.verdict is :same and not grouping.are_together(given.a, given.b) { return none }
  count.fewest
}

// Some of the catalog's cats, which open questions connect, and the fewest that they could be.
pub data Part { cats: List<Size>, tangle: Tangle, fewest: Int, is_exact: Bool }

fn parts_of(whole: Tangle, limits: WorkLimits) -> List<Part> {
  claim result.sum(part => part.cats.size) == whole.size()
  claim result.all(part => part.is_exact) == no_search_gave_up()

  whole.parts().map(cats => {
    tangle = whole.among(cats)
    var search = Search(limits.count)
    fewest = search.fewest(tangle)
    Part { cats, tangle, fewest, is_exact: search.is_exact }
  })
}

pub fn count_of(parts: [Part]) -> Count {
  Count {
    fewest: parts.sum(part => part.fewest),
    most: parts.sum(part => part.cats.size),
    is_exact: parts.all(part => part.is_exact),
  }
}

pub fn Count.of(review: Review, limits: WorkLimits = WorkLimits {}) -> Count {
  claim respects_floor(result, review.casebook)
  claim result.is_exact == no_search_gave_up()

  parts = parts_of(Disputes.of(review, Catalog.of(review)).tangle, limits)
  count_of(parts).held_up(review.casebook)
}

pub fn Outlook.of(review: Review, catalog: Catalog, limits: WorkLimits = WorkLimits {}) -> Outlook {
  claim every i in 1..result.questions.size {
    may_come_before(result.questions[i - 1], result.questions[i])
  }

  // These hold even if the work runs out.
  claim result.count.most == catalog.cats.size and respects_floor(result.count, review.casebook)
  claim every question in result.questions { follows_from(result.count, question) }

  disputes = Disputes.of(review, catalog)
  parts = parts_of(disputes.tangle, limits)
  found = count_of(parts)
  count = found.held_up(review.casebook)

  // A forecast builds on what was found, and not on the floor, which may include its rise already.
  var questions = parts
    .flat_map(part => questions_in(part, found, catalog, disputes, limits))
    .map(question => question.at_least(count.fewest))
  questions.sort_by(question => question.rank())
  lookalikes = lookalikes_of(review.casebook.corrected().sightings, catalog, disputes.tangle)
  Outlook { count, questions, lookalikes, parts }
}

// If the work runs out, the remaining questions are still asked. Their forecasts just assume that
// the fewest cats won't rise, so the pairs with the most at stake are worked out first.
fn questions_in(
  part: Part,
  count: Count,
  catalog: Catalog,
  disputes: Disputes,
  limits: WorkLimits,
) -> List<Question> {
  claim every question in result { follows_from(count, question) }

  sizes = part.cats.map(cat => catalog.cats[cat].size)
  var work_left = limits.all_forecasts, questions = List<Question>()
  for (i, j) in part.tangle.open_pairs().sorted_by(((i, j)) => -(sizes[i] + sizes[j])) {
    (a, b) = disputes.witnesses[(min(part.cats[i], part.cats[j]), max(part.cats[i], part.cats[j]))]
    var if_same = Count { ..count, most: count.most - 1 }, if_different = count
    if work_left > 0 {
      part.forecast(edit if_same, part.tangle.merged(i, j), limits.forecast, edit work_left)
      part.forecast(edit if_different, part.tangle.separated(i, j), limits.forecast, edit work_left)
    } else {
      (if_same.is_exact, if_different.is_exact) = (false, false)
    }

    questions.push(Question { a, b, at_stake: sizes[i] + sizes[j], if_same, if_different })
  }

  questions
}

spec fn no_search_gave_up() -> Bool {
  every Search.fewest(search, _) returned _ { search.is_exact }
}

// Raises the count's lower end to what it would be if an answer left the part as `after`.
pub fn Part.forecast(self, edit count: Count, after: Tangle, work: Int, edit work_left: Int) {
  claim count.fewest >= old count.fewest and count.most == old count.most
  claim count.is_exact == (old count.is_exact and no_search_gave_up())

  var search = Search(work)
  count.fewest += max(search.fewest(after) - @fewest, 0)
  count.is_exact = count.is_exact and search.is_exact
  work_left -= work - search.work_left
}
