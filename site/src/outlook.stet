// How many cats there could be, and which questions would do the most to narrow that.
import ./catalog { Catalog }
import ./disputes { Disputes }
import ./fewest { Search }
import ./review { Review }
import ./tangle { Tangle }

// These limits on a tangle's searches keep the page quick, however badly the volunteers disagree.
// Tests lower them, to run out of work in a survey that's small enough to check.
pub data WorkLimits { count: Int = 400_000, forecast: Int = 40_000, all_forecasts: Int = 2_000_000 }

// The fewest and the most cats that answering the open questions could lead to. Unless it
// `is_exact`, a search gave up, and the true fewest may be higher.
pub data Count { fewest: Int, most: Int, is_exact: Bool }

pub fn Count.doubt(self) -> Int { @most - @fewest }

pub fn Count.label(self) -> Text {
  if @doubt() == 0 { return "{@most}" }
  if @is_exact { "{@fewest} to {@most}" } else { "about {@fewest} to {@most}" }
}

// Are sightings `a` and `b` the same cat? `at_stake` is how many sightings their two cats have.
pub data Question { a: Size, b: Size, at_stake: Int, if_same: Count, if_different: Count }

// A question comes sooner if its less helpful answer leaves less doubt. Ties go by its more
// helpful answer, and then to the one with more sightings at stake.
pub fn Question.rank(self) -> (Int, Int, Int) {
  (same, different) = (@if_same.doubt(), @if_different.doubt())
  (max(same, different), min(same, different), -@at_stake)
}

spec fn may_come_before(first: Question, second: Question) -> Bool {
  (a, b) =
    (first.if_same.most - first.if_same.fewest, first.if_different.most - first.if_different.fewest)
  (c, d) = (
    second.if_same.most - second.if_same.fewest,
    second.if_different.most - second.if_different.fewest,
  )
  if max(a, b) != max(c, d) { return max(a, b) < max(c, d) }
  if min(a, b) != min(c, d) { return min(a, b) < min(c, d) }
  first.at_stake >= second.at_stake
}

// "Same" takes one off the most cats and "different" takes none, and neither lowers the fewest.
spec fn follows_from(count: Count, question: Question) -> Bool {
  question.if_same.most == count.most - 1
    and question.if_different.most == count.most
    and question.if_same.fewest >= count.fewest
    and question.if_different.fewest >= count.fewest
}

pub data Outlook { count: Count, questions: List<Question> }

// Whether a question is open about the cat that has these sightings.
pub fn Outlook.asks_about(self, cat: [Size]) -> Bool {
  @questions.any(question => cat.has(question.a) or cat.has(question.b))
}

// Some of the catalog's cats, which open questions connect, and the fewest that they could be.
data Part { cats: List<Size>, tangle: Tangle, fewest: Int, is_exact: Bool }

fn parts_of(whole: Tangle, limits: WorkLimits) -> List<Part> {
  claim result.sum(part => part.cats.size) == whole.size()

  whole.parts().map(cats => {
    tangle = whole.among(cats)
    var search = Search(limits.count)
    fewest = search.fewest(tangle)
    Part { cats, tangle, fewest, is_exact: search.is_exact }
  })
}

fn count_of(parts: [Part]) -> Count {
  Count {
    fewest: parts.sum(part => part.fewest),
    most: parts.sum(part => part.cats.size),
    is_exact: parts.all(part => part.is_exact),
  }
}

pub fn Count.of(review: Review, limits: WorkLimits = WorkLimits {}) -> Count {
  count_of(parts_of(Disputes.of(review, Catalog.of(review)).tangle, limits))
}

pub fn Outlook.of(review: Review, catalog: Catalog, limits: WorkLimits = WorkLimits {}) -> Outlook {
  claim every i in 1..result.questions.size {
    may_come_before(result.questions[i - 1], result.questions[i])
  }

  // These hold even if the work runs out.
  claim result.count.most == catalog.cats.size
  claim every question in result.questions { follows_from(result.count, question) }

  disputes = Disputes.of(review, catalog)
  parts = parts_of(disputes.tangle, limits)
  count = count_of(parts)
  var questions = parts.flat_map(part => questions_in(part, count, catalog, disputes, limits))
  questions.sort_by(question => question.rank())
  Outlook { count, questions }
}

// If the work runs out, the remaining questions are still asked. Their forecasts just assume that
// the fewest cats won't rise, so the pairs with the most at stake are worked out first.
fn questions_in(
  part: Part,
  count: Count,
  catalog: Catalog,
  disputes: Disputes,
  limits: WorkLimits,
) -> List<Question> {
  claim every question in result { follows_from(count, question) }

  sizes = part.cats.map(cat => catalog.cats[cat].size)
  var work_left = limits.all_forecasts, questions = List<Question>()
  for (i, j) in part.tangle.open_pairs().sorted_by(((i, j)) => -(sizes[i] + sizes[j])) {
    (a, b) = disputes.witnesses[(min(part.cats[i], part.cats[j]), max(part.cats[i], part.cats[j]))]
    var if_same = Count { ..count, most: count.most - 1 }, if_different = count
    if work_left > 0 {
      part.forecast(edit if_same, part.tangle.merged(i, j), limits.forecast, edit work_left)
      part.forecast(edit if_different, part.tangle.separated(i, j), limits.forecast, edit work_left)
    } else {
      (if_same.is_exact, if_different.is_exact) = (false, false)
    }

    questions.push(Question { a, b, at_stake: sizes[i] + sizes[j], if_same, if_different })
  }

  questions
}

// Raises the count's lower end to what it would be if an answer left the part as `after`.
fn Part.forecast(self, edit count: Count, after: Tangle, work: Int, edit work_left: Int) {
  claim count.fewest >= old count.fewest and count.most == old count.most

  var search = Search(work)
  count.fewest += max(search.fewest(after) - @fewest, 0)
  count.is_exact = count.is_exact and search.is_exact
  work_left -= work - search.work_left
}
