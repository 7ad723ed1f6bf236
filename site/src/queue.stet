// The order in which the ranger is asked the open questions.
import ./casebook { Answer, Verdict }
import ./desk
import ./outlook { Question }

// A double click, or a key that's held a moment too long, mustn't answer the next question unseen.
const pause_after_answer = 400ms

// A question is remembered by two sightings, since its cats may grow as other questions are
// answered.
var postponed = List<(Size, Size)>()
var picked: (Size, Size)? = none

// The most consequential come first, apart from any that the ranger has put off.
pub live waiting = desk.outlook.questions.sorted_by(question => {
  @postponed.find_last_where(pair => is_about(question, pair)) else -1
})

pub live current: Question? = @waiting.first_where(
  question => @picked is some(pair) and is_about(question, pair)
) else @waiting.first()

fn is_about(question: Question, pair: (Size, Size)) -> Bool {
  together = desk.review.grouping
  if max(pair.0, pair.1) >= together.labels.size { return false }
  (together.are_together(question.a, pair.0) and together.are_together(question.b, pair.1))
    or (together.are_together(question.a, pair.1) and together.are_together(question.b, pair.0))
}

pub action answer(verdict: Verdict) {
  skip if running

  question = copy (@current else return)
  desk.answer(Answer { a: question.a, b: question.b, verdict })
  @picked = none
  await sleep(pause_after_answer)
}

pub fn postpone() {
  question = copy (@current else return)
  @postponed.push((question.a, question.b))
  @picked = none
}

pub fn pick(question: Question) { @picked = (question.a, question.b) }
