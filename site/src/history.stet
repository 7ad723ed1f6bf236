// Looks back over the ranger's answers.
import ./casebook { Answer, Casebook }
import ./catalog { Catalog }
import ./outlook { Outlook }
import ./review { Review }

// The review with only its first so many answers.
pub fn as_it_was(review: Review, answers: Size) -> Review {
  casebook = Casebook { ..review.casebook, answers: review.casebook.answers[..answers] }
  Review.of(casebook) catch _ { panic("leaving answers out can't make a contradiction") }
}

// The questions that were open at first, and that other answers have since decided.
pub fn implied_answers(review: Review) -> List<Answer> {
  opening = as_it_was(review, 0)
  (was, now) = (opening.grouping, review.grouping)
  answered = Set.of(review.casebook.answers.map(answer => was.groups_of(answer.a, answer.b)))
  apart = Set.of(now.aparts.map(link => now.groups_of(link.from, link.to)))
  var implied = List<Answer>()
  for question in Outlook.of(opening, Catalog.of(opening)).questions {
    (a, b) = (question.a, question.b)
    if answered.has(was.groups_of(a, b)) { continue }
    if now.are_together(a, b) {
      implied.push(Answer { a, b, verdict: :same })
    } else if apart.has(now.groups_of(a, b)) {
      implied.push(Answer { a, b, verdict: :different })
    }
  }

  implied
}
