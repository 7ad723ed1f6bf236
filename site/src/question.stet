// The open questions, with the count that each answer would leave, and which comes first.
import ./casebook { Verdict }
import ./catalog { Catalog }
import ./count { Count }
import ./disputes { Disputes }
import ./grouping { Grouping }
import ./parts { Part, WorkLimits }

// Are sightings `a` and `b` the same cat? `at_stake` is how many sightings their two cats have.
pub data Question { a: Size, b: Size, at_stake: Int, if_same: Count, if_different: Count }

pub fn Question.leaves(self, verdict: Verdict) -> Count {
  if verdict is :same { @if_same } else { @if_different }
}

// Any sighting of a cat can stand for it.
pub fn Question.is_about(self, grouping: Grouping, a: Size, b: Size) -> Bool {
  grouping.groups_of(@a, @b) == grouping.groups_of(a, b)
}

pub fn Question.at_least(self, floor: Int) -> Question {
  Question {
    ..self,
    if_same: @if_same.at_least(floor),
    if_different: @if_different.at_least(floor),
  }
}

// A question comes sooner if its less helpful answer leaves less doubt. Ties go by its more
// helpful answer, and then to the one with more sightings at stake.
pub fn Question.rank(self) -> (Int, Int, Int) {
  (same, different) = (@if_same.doubt(), @if_different.doubt())
  (max(same, different), min(same, different), -@at_stake)
}

pub spec fn may_come_before(first: Question, second: Question) -> Bool {
  (a, b) =
    (first.if_same.most - first.if_same.fewest, first.if_different.most - first.if_different.fewest)
  (c, d) = (
    second.if_same.most - second.if_same.fewest,
    second.if_different.most - second.if_different.fewest,
  )
  if max(a, b) != max(c, d) { return max(a, b) < max(c, d) }
  if min(a, b) != min(c, d) { return min(a, b) < min(c, d) }
  first.at_stake >= second.at_stake
}

// "Same" takes one off the most cats and "different" takes none, and neither lowers the fewest.
// A forecast builds on the count, so it's only exact if that is.
pub spec fn follows_from(count: Count, question: Question) -> Bool {
  question.if_same.most == count.most - 1
    and question.if_different.most == count.most
    and question.if_same.fewest >= count.fewest
    and question.if_different.fewest >= count.fewest
    and (count.is_exact or not (question.if_same.is_exact or question.if_different.is_exact))
}

// If the work runs out, the remaining questions are still asked. Their forecasts just assume that
// the fewest cats won't rise, so the pairs with the most at stake are worked out first.
pub fn questions_in(
  part: Part,
  count: Count,
  catalog: Catalog,
  disputes: Disputes,
  limits: WorkLimits,
) -> List<Question> {
  claim every question in result { follows_from(count, question) }

  sizes = part.cats.map(cat => catalog.cats[cat].size)
  var work_left = limits.all_forecasts, questions = List<Question>()
  for (i, j) in part.tangle.open_pairs().sorted_by(((i, j)) => -(sizes[i] + sizes[j])) {
    (a, b) = disputes.witnesses[(min(part.cats[i], part.cats[j]), max(part.cats[i], part.cats[j]))]
    var if_same = Count { ..count, most: count.most - 1 }, if_different = count
    if work_left > 0 {
      part.forecast(edit if_same, part.tangle.merged(i, j), limits.forecast, edit work_left)
      part.forecast(edit if_different, part.tangle.separated(i, j), limits.forecast, edit work_left)
    } else {
      (if_same.is_exact, if_different.is_exact) = (false, false)
    }

    questions.push(Question { a, b, at_stake: sizes[i] + sizes[j], if_same, if_different })
  }

  questions
}
