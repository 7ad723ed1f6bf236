// The changes that the ranger can make, what refuses them, and Undo and Redo.
import extra/undo
import ./answering { with_answer }
import ./casebook { Answer, Casebook, Standing, moves_one_camera }
import ./clocks { Correction }
import ./comparison
import ./desk
import ./journey { TopSpeed }
import ./marks { with_marks, with_new_floors }
import ./naming { with_names_settled }
import ./refusal { Attempt, Refusal }
import ./review { Checked, Review, is_consistent }
import ./saving { save }

// A double click, or a key that's held a moment too long, mustn't answer the next question unseen.
const pause_after_answer = 400ms

var undo_stack = undo.History<Checked>.new(max_steps: 200)

pub var refusal: Refusal? = none

pub live can_undo = @undo_stack.can_undo()
pub live can_redo = @undo_stack.can_redo()

// Once another tab has changed the casebook, any of this could erase its work.
pub fn forget_work_in_hand() {
  @undo_stack.clear()
  close_dialogs()
}

fn close_dialogs() {
  @refusal = none
  comparison.close()
}

// Each change that's saved is one step of Undo, and nothing else is.
fn save_as_a_step(checked: Checked) {
  claim save called
  claim before save(saved) { undo.History.record called and identical(saved, checked) }
  claim after undo.History.record(_, _) returned _ { save called }
  claim undo.History.record.calls.size <= 1

  @undo_stack.record(desk.review.checked())
  save(checked)
}

// Puts another review in place of this one. It can't be refused, and its names stay as they are.
fn open(other: Checked) {
  claim save called or other.casebook == desk.casebook
  claim before save(checked) { identical(checked, other) }
  claim save_as_a_step.calls.size <= 1

  close_dialogs()
  if other.casebook != desk.casebook { save_as_a_step(other) }
}

// app.stet claims that the ranger is asked before this.
pub fn replace(other: Checked) { open(other) }

// Returns false if the ranger has done any work on the survey that's open.
pub fn replace_if_untouched(other: Checked) -> Bool {
  claim before open(_) {
    desk.casebook.answers.is_empty() and desk.casebook.names.is_empty()
  }

  claim before open(_) { desk.casebook.corrections.is_empty() }

  if desk.casebook != Casebook(desk.sheet_survey) { return false }
  open(other)
  true
}

// Every change within a review comes through here. If it's refused, then nothing has changed. Most
// kinds can join two named cats, so this settles their names.
fn propose(proposed: Casebook, attempt: Attempt = :other) {
  spec is_refused = not is_consistent(proposed)
  claim if is_refused {
    save never called and identical(@undo_stack, old @undo_stack)
  }

  claim if is_refused {
    @refusal is some(shown) and identical(shown.proposed, proposed)
  }

  claim if not is_refused { save called or proposed == desk.casebook }
  claim before save(checked) {
    identical(checked.casebook, Casebook { ..proposed, name_order: checked.casebook.name_order })
  }

  claim before save(checked) {
    last with_names_settled returned settled and identical(settled, checked)
  }

  claim save_as_a_step.calls.size <= 1

  accepted = Review.of(proposed) catch conflict {
    @refusal = Refusal(proposed, attempt, conflict)
    return
  }

  close_dialogs()
  if proposed != desk.casebook {
    save_as_a_step(with_names_settled(desk.casebook, desk.catalog, accepted))
  }
}

// It's the same survey with the same times and names, and none of its answers is missing unless it
// `may_go`.
spec fn keeps_work(was: Casebook, now: Casebook, may_go: fn(Answer) -> Bool) -> Bool {
  identical(now.survey, was.survey)
    and now.corrections == was.corrections
    and now.names == was.names
    and every it in was.answers { now.answers.has(it) or may_go(it) }
}

spec fn keeps_settings(was: Casebook, now: Casebook) -> Bool {
  now.standings == was.standings and now.top_speed == was.top_speed
}

spec fn changes_only_names(was: Casebook, now: Casebook) -> Bool {
  identical(now.survey, was.survey)
    and now.corrections == was.corrections
    and now.answers == was.answers
    and keeps_settings(was, now)
}

spec fn changes_only_clocks(was: Casebook, now: Casebook) -> Bool {
  identical(now.survey, was.survey)
    and now.answers == was.answers
    and now.names == was.names
    and keeps_settings(was, now)
}

pub action answer(given: Answer) {
  skip if running

  claim before propose(proposed, _) {
    keeps_work(desk.casebook, proposed, it => it.is_about(given.a, given.b))
      and any it in proposed.answers {
        it.is_about(given.a, given.b) and it.verdict == given.verdict
      }
  }

  claim before propose(proposed, _) { keeps_settings(desk.casebook, proposed) }
  claim before propose(proposed, _) { last with_answer returned made and identical(made, proposed) }

  propose(with_answer(desk.review, desk.outlook, given), attempt: :answer(given))
  await sleep(pause_after_answer)
}

pub fn save_marks(marks: [Answer]) {
  // Every mark is saved or none is, in their order, and every earlier answer stays as it was.
  claim propose.calls.size <= 1
  claim before propose(proposed, _) { proposed.answers == desk.casebook.answers + marks }
  claim before propose(proposed, _) { keeps_work(desk.casebook, proposed, _ => false) }
  claim before propose(proposed, _) { keeps_settings(desk.casebook, proposed) }

  if marks.is_empty() { return }
  propose(with_marks(desk.review, desk.catalog, desk.outlook, marks), attempt: :marks(marks))
}

// The next answer's button moves into this one's place, so this pauses too.
pub action take_back(earlier: Answer) {
  skip if running

  claim before propose(proposed, _) { keeps_work(desk.casebook, proposed, it => it == earlier) }
  claim before propose(proposed, _) { keeps_settings(desk.casebook, proposed) }

  var proposed = copy desk.casebook
  proposed.take_back(earlier)
  propose(proposed)
  await sleep(pause_after_answer)
}

pub fn set_top_speed(top_speed: TopSpeed) {
  claim before propose(proposed, _) { keeps_work(desk.casebook, proposed, _ => false) }

  propose(Casebook { ..desk.casebook, top_speed })
}

// Returns false if that would give a time that no sheet could have.
pub fn correct_clock(camera: Str, correction: Correction) -> Bool {
  // Every answer, doubt and name stays with its sightings, and only that camera's times move.
  claim before propose(proposed, _) { changes_only_clocks(desk.casebook, proposed) }
  claim before propose(proposed, _) {
    moves_one_camera(desk.casebook, proposed, camera, correction)
  }

  claim propose.calls.size == if result { 1 } else { 0 }
  claim result or Casebook.correct_clock returned false

  var proposed = copy desk.casebook
  if not proposed.correct_clock(camera, correction) { return false }
  propose(proposed)
  true
}

pub fn set_standing(sighting: Size, standing: Standing) {
  claim before propose(proposed, _) {
    keeps_work(desk.casebook, proposed, it => standing is :unassigned and it.joins(sighting))
  }

  var proposed = copy desk.casebook
  proposed.set_standing(sighting, standing)
  propose(proposed)
}

pub fn name_cat(cat: [Size], name: Str) {
  claim before propose(proposed, _) { changes_only_names(desk.casebook, proposed) }

  var proposed = copy desk.casebook
  naming.name_cat(edit proposed, cat, name)
  propose(proposed)
}

pub fn accept_refusal() { @refusal = none }

// Tries the refused change again, with one link of its chain broken. Another chain may still stop
// it, and then that link isn't broken after all.
pub fn retry_without(earlier: Answer) {
  claim before propose(proposed, _) {
    @refusal is some(refused) and keeps_work(refused.proposed, proposed, it => it == earlier)
  }

  // A mark can't be the link that's broken, so a lineup still saves them all or none.
  claim before propose(proposed, _) {
    @refusal is some(refused) and every it in refused.proposed.answers {
      proposed.answers.has(it) or not refused.attempt.gives(it)
    }
  }

  refused = @refusal else return
  if refused.attempt.gives(earlier) { return }
  var proposed = copy refused.proposed
  proposed.take_back(earlier)
  propose(ready_to_retry(proposed, refused.attempt), attempt: refused.attempt)
}

pub fn retry_doubting(sighting: Size) {
  claim before propose(proposed, _) {
    @refusal is some(refused) and keeps_work(refused.proposed, proposed, _ => false)
  }

  refused = @refusal else return
  var proposed = copy refused.proposed
  proposed.set_standing(sighting, :doubted)
  propose(ready_to_retry(proposed, refused.attempt), attempt: refused.attempt)
}

fn ready_to_retry(proposed: Casebook, attempt: Attempt) -> Casebook {
  claim identical(result, Casebook { ..proposed, floors: result.floors })

  if attempt is :marks(marks) { with_new_floors(proposed, marks.size) } else { proposed }
}

pub fn undo_change() {
  var checked = desk.review.checked()
  if @undo_stack.undo(edit checked) { save(checked) }
}

pub fn redo_change() {
  var checked = desk.review.checked()
  if @undo_stack.redo(edit checked) { save(checked) }
}
