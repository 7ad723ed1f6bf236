// Looks back over the ranger's answers.
import ./casebook { Answer }
import ./catalog { Catalog }
import ./count { Count }
import ./floors { floor_of }
import ./outlook { Outlook }
import ./parts { WorkLimits, count_of_review }
import ./review { Review }

// The review with only its first so many answers.
pub fn as_it_was(review: Review, answers: Size) -> Review {
  Review.of(review.casebook.up_to(answers)) catch _ {
    panic("leaving answers out can't make a contradiction")
  }
}

// The count in an answer's row on the Answers screen. A lineup is saved without searching every one
// of its rows, so this search may find more than was known then. The next row's may not, so a row
// is never shown above the next one's floor.
pub fn count_in_row(review: Review, number: Size, limits: WorkLimits = WorkLimits {}) -> Count {
  spec casebook = review.casebook

  // A row isn't above the next one's floor, and one that says "about" isn't below its own, unless
  // that's higher still.
  claim if number < casebook.answers.size and floor_of(casebook.up_to(number + 1)) is some(next) {
    result.fewest <= next
  }

  claim if not result.is_exact and floor_of(casebook.up_to(number)) is some(floor) {
    result.fewest >= floor
      or (number < casebook.answers.size and floor_of(casebook.up_to(number + 1)) == result.fewest)
  }

  count = count_of_review(as_it_was(review, number), limits: limits)
  if number == review.casebook.answers.size { return count }
  next = floor_of(review.casebook.up_to(number + 1)) else return count
  if count.fewest > next { Count { ..count, fewest: next, is_exact: false } } else { count }
}

// The questions that were open at first, and that other answers have since decided.
pub fn implied_answers(review: Review) -> List<Answer> {
  opening = as_it_was(review, 0)
  (was, now) = (opening.grouping, review.grouping)
  answered = Set.of(review.casebook.answers.map(answer => was.groups_of(answer.a, answer.b)))
  apart = Set.of(now.aparts.map(link => now.groups_of(link.from, link.to)))
  var implied = List<Answer>()
  for question in Outlook.of(opening, Catalog.of(opening)).questions {
    (a, b) = (question.a, question.b)
    if answered.has(was.groups_of(a, b)) { continue }
    if now.are_together(a, b) {
      implied.push(Answer { a, b, verdict: :same })
    } else if apart.has(now.groups_of(a, b)) {
      implied.push(Answer { a, b, verdict: :different })
    }
  }

  implied
}
