// Adds one answer to a review, with the floor that it leaves. marks.stet does that for a lineup's.
import ./casebook { Answer, Casebook }
import ./count { Count }
import ./floors { floor_of, set_floor }
import ./grouping { Grouping }
import ./outlook { Outlook }
import ./question { Question }
import ./review { Review }

// The review's casebook with the answer in it, and the floor that it leaves. An answer that repeats
// or replaces another leaves none.
pub fn with_answer(review: Review, outlook: Outlook, given: Answer) -> Casebook {
  spec is_first = every it in review.casebook.answers { not it.is_about(given.a, given.b) }
  spec asked = outlook.questions.first_where(it => it.is_about(review.grouping, given.a, given.b))

  // An answer to a question leaves the lower end that its button showed.
  claim if is_first and asked is some(question) {
    button = if given.verdict is :same { question.if_same } else { question.if_different }
    floor_of(result) == button.fewest
  }

  var casebook = copy review.casebook
  casebook.answer(given)
  is_new = casebook.answers.size > review.casebook.answers.size
  if is_new
      and floor_after(outlook.count, outlook.questions, review.grouping, given) is some(floor) {
    set_floor(edit casebook, floor)
  }

  casebook
}

// An answer can only rule out some ways for the review to end, so a lower end stays true. But it's
// none if the answer joins two groups that no question was going to.
pub fn floor_after(count: Count, questions: [Question], grouping: Grouping, given: Answer) -> Int? {
  if questions.first_where(it => it.is_about(grouping, given.a, given.b)) is some(question) {
    return question.leaves(given.verdict).fewest
  }

  if given.verdict is :same and not grouping.are_together(given.a, given.b) { return none }
  count.fewest
}
