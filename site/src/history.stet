// Looks back over the ranger's answers.
import ./casebook { Answer, Casebook }
import ./catalog { Catalog }
import ./outlook { Outlook }
import ./review { Review }

// The review with only its first so many answers.
pub fn as_it_was(review: Review, answers: Size) -> Review {
  casebook = Casebook { ..review.casebook, answers: review.casebook.answers[..answers] }
  Review.of(casebook) catch _ { panic("leaving answers out can't make a contradiction") }
}

// The questions that were open at first, and that other answers have since decided.
pub fn implied_answers(review: Review) -> List<Answer> {
  opening = as_it_was(review, 0)
  var implied = List<Answer>()
  for question in Outlook.of(opening, Catalog.of(opening)).questions {
    (a, b) = (question.a, question.b)
    was_answered =
      review.casebook.answers.any(it => opening.grouping.are_parallel((it.a, it.b), (a, b)))
    if was_answered { continue }
    if review.grouping.are_together(a, b) {
      implied.push(Answer { a, b, verdict: :same })
    } else if review.grouping.are_apart(a, b) {
      implied.push(Answer { a, b, verdict: :different })
    }
  }

  implied
}
