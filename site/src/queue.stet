// The order in which the ranger is asked the open questions.
import ./casebook { Answer, Verdict }
import ./changes
import ./desk
import ./question { Question }

// A question is remembered by two sightings, since its cats may grow as other questions are
// answered.
var postponed = List<(Size, Size)>()
var picked: (Size, Size)? = none

// Those positions mean nothing in another survey, which Undo or another tab can bring up.
task follow_the_survey {
  restart on desk.sheet_survey

  start_afresh()
}

// The most consequential come first, apart from any that the ranger has put off.
pub live waiting = desk.outlook.questions.sorted_by(question => {
  @postponed.find_last_where(pair => is_about(question, pair)) else -1
})

pub live current: Question? = @waiting.first_where(
  question => @picked is some(pair) and is_about(question, pair)
) else @waiting.first()

fn is_about(question: Question, pair: (Size, Size)) -> Bool {
  max(pair.0, pair.1) < desk.corrected_survey.sightings.size
    and question.is_about(desk.review.grouping, pair.0, pair.1)
}

pub fn answer(verdict: Verdict) {
  if changes.answer.running { return }
  question = copy (@current else return)
  changes.answer(Answer { a: question.a, b: question.b, verdict })
  @picked = none
}

pub fn postpone() {
  question = copy (@current else return)
  @postponed.push((question.a, question.b))
  @picked = none
}

pub fn pick(question: Question) { @picked = (question.a, question.b) }

pub fn start_afresh() { (@postponed, @picked) = ([], none) }
