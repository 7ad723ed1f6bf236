// The page's state: one saved casebook, and all that follows from it.
import json
import page
import storage
import extra/undo
import widgets/toasts
import ./casebook { Answer, Casebook, Standing, moves_one_camera }
import ./catalog { Catalog }
import ./clocks { Correction }
import ./history { as_it_was }
import ./journey { TopSpeed }
import ./marks { with_marks, with_new_floors }
import ./naming { with_names_settled }
import ./outlook { Count, Outlook }
import ./profile { Profile, profiles_of }
import ./refusal { Attempt, Refusal }
import ./review { Checked, Review, is_consistent }
import ./sample

// A double click, or a key that's held a moment too long, mustn't answer the next question unseen.
const pause_after_answer = 400ms

const storage_key = "casebook"

// Unlike `:local`, this area outlasts a crash.
const storage_area = page.StorageArea.unsent

// An earlier version saved to `:local`, so its review stands in until something is saved here.
fn text_to_carry_on() -> Text? {
  if Storage.get(storage_area, storage_key) is not none { return none }
  Storage.get(:local, storage_key)
}

var earlier_text = text_to_carry_on()
live earlier_casebook = read_casebook(@earlier_text else "")

live saved = storage.slot(
  storage_key,
  @earlier_casebook else Casebook(sample.survey()),
  from_text: read_casebook,
  area: storage_area,
  on.outside_change: forget_work_in_hand(),
)

var history = undo.History<Checked>.new(max_steps: 200)
var is_behind = false

pub var refusal: Refusal? = none

// The two sightings that the ranger has chosen to compare.
pub var comparing: (Size, Size)? = none

pub live casebook = @saved.value

// The screens go by this, which has the corrected times. The casebook has the sheet's.
pub live survey = @casebook.corrected()
pub live time_order = @casebook.in_time_order()
pub live review = Review.of(@casebook) catch _ { panic("a contradiction is never saved or loaded") }
pub live catalog = Catalog.of(@review)
pub live profiles = profiles_of(@casebook, @catalog)
pub live outlook = Outlook.of(@review, @catalog)
pub live opening_count = Count.of(as_it_was(@review, 0))

pub live can_compare = @survey.sightings.size >= 2
pub live can_undo = @history.can_undo()
pub live can_redo = @history.can_redo()

pub live is_unreadable = @saved.is_unreadable
  or (@saved.found is none and @earlier_text is not none and @earlier_casebook is none)

// The text that `is_unreadable` is about. If another tab has saved since, unheard, then its slot
// has put that text aside.
pub fn unreadable_text() -> Text? {
  stored = [storage_key, "{storage_key}.unread"].map(name => Storage.get(storage_area, name))
  (stored + [@earlier_text]).filter_map(it => it).first_where(text => read_casebook(text) is none)
}

// Saved text may have been edited by hand, so one that contradicts itself counts as unreadable.
pub fn read_casebook(text: Str) -> Casebook? {
  claim if result is some(found) { is_consistent(found) }

  found = try json.try_decode<Casebook>(text)
  _ = Review.of(found) catch _ { return none }
  found
}

pub fn profile_of(sighting: Size) -> Profile? { @profiles[try @catalog.cat_of(sighting)] }

// Once another tab has changed the casebook, any of these could erase its work.
fn forget_work_in_hand() {
  @history.clear()
  (@refusal, @comparing) = (none, none)
}

// Nothing else may write to the browser's storage, as app.stet claims. The slot's `change`
// would also see another tab's save, but it can run a handler, which no claim here could follow.
fn save(checked: Checked) {
  claim before Storage.set { last has_missed_a_save() returned false }

  if has_missed_a_save() { @is_behind = true } else { @saved.set(checked.casebook) }
}

// A tab that's frozen doesn't hear what the others save. But after a save of its own has failed,
// it's the storage that's behind.
fn has_missed_a_save() -> Bool {
  latest = read_casebook(Storage.get(storage_area, storage_key) else "")
  latest != @saved.found and not @saved.has_failed
}

task catch_up {
  run while @is_behind

  @saved.read_again()
  forget_work_in_hand()
  toasts.show(
    "Another tab had changed this review, so your change wasn't made. This is the latest.",
    kind: :warning,
    duration: 15s,
  )
  @is_behind = false
}

// Every change comes through here. If it's refused, then nothing has changed. Most kinds can join
// two named cats, so this settles their names, but a review that's opened has its own.
fn propose(proposed: Casebook, attempt: Attempt = :other, is_opened: Bool = false) {
  spec is_refused = not is_consistent(proposed)
  claim if is_refused { save never called and identical(@history, old @history) }
  claim if is_refused {
    @refusal is some(shown) and identical(shown.proposed, proposed)
  }

  claim if not is_refused { save called or proposed == @casebook }
  claim before save(checked) {
    name_order = if is_opened { proposed.name_order } else { checked.casebook.name_order }
    identical(checked.casebook, Casebook { ..proposed, name_order })
  }

  claim before save(checked) {
    is_opened or (last with_names_settled returned settled and identical(settled, checked))
  }

  // Each change that's saved is one step of Undo, and nothing else is.
  claim before save(_) { undo.History.record called }
  claim after undo.History.record(_, _) returned _ { save called }
  claim undo.History.record.calls.size <= 1

  accepted = Review.of(proposed) catch conflict {
    @refusal = Refusal(proposed, attempt, conflict)
    return
  }

  (@refusal, @comparing) = (none, none)
  if proposed != @casebook {
    @history.record(@review.checked())
    save(
      if is_opened { accepted.checked() } else { with_names_settled(@casebook, @catalog, accepted) }
    )
  }
}

pub fn replace(other: Casebook) { propose(other, is_opened: true) }

// Returns false if the ranger has done any work on the survey that's open.
pub fn replace_if_untouched(other: Casebook) -> Bool {
  claim before propose(_, _) { @casebook.answers.is_empty() and @casebook.names.is_empty() }
  claim before propose(_, _) { @casebook.corrections.is_empty() }

  if @casebook != Casebook(@casebook.survey) { return false }
  propose(other, is_opened: true)
  true
}

// It's the same survey with the same times and names, and none of its answers is missing unless it
// `may_go`.
spec fn keeps_work(was: Casebook, now: Casebook, may_go: fn(Answer) -> Bool) -> Bool {
  identical(now.survey, was.survey)
    and now.corrections == was.corrections
    and now.names == was.names
    and every it in was.answers { now.answers.has(it) or may_go(it) }
}

spec fn keeps_settings(was: Casebook, now: Casebook) -> Bool {
  now.standings == was.standings and now.top_speed == was.top_speed
}

spec fn changes_only_names(was: Casebook, now: Casebook) -> Bool {
  identical(now.survey, was.survey)
    and now.corrections == was.corrections
    and now.answers == was.answers
    and keeps_settings(was, now)
}

spec fn changes_only_clocks(was: Casebook, now: Casebook) -> Bool {
  identical(now.survey, was.survey)
    and now.answers == was.answers
    and now.names == was.names
    and keeps_settings(was, now)
}

pub action answer(given: Answer) {
  skip if running

  claim before propose(proposed, _) {
    keeps_work(@casebook, proposed, it => it.is_about(given.a, given.b))
      and any it in proposed.answers {
        it.is_about(given.a, given.b) and it.verdict == given.verdict
      }
  }

  claim before propose(proposed, _) { keeps_settings(@casebook, proposed) }
  claim before propose(proposed, _) {
    last Outlook.answered returned made and identical(made, proposed)
  }

  propose(@outlook.answered(@review, given), attempt: :answer(given))
  await sleep(pause_after_answer)
}

pub fn save_marks(marks: [Answer]) {
  // Every mark is saved or none is, in their order, and every earlier answer stays as it was.
  claim propose.calls.size <= 1
  claim before propose(proposed, _) { proposed.answers == @casebook.answers + marks }
  claim before propose(proposed, _) { keeps_work(@casebook, proposed, _ => false) }
  claim before propose(proposed, _) { keeps_settings(@casebook, proposed) }

  if marks.is_empty() { return }
  propose(with_marks(@review, @catalog, @outlook, marks), attempt: :marks(marks))
}

// The next answer's button moves into this one's place, so this pauses too.
pub action take_back(earlier: Answer) {
  skip if running

  claim before propose(proposed, _) { keeps_work(@casebook, proposed, it => it == earlier) }
  claim before propose(proposed, _) { keeps_settings(@casebook, proposed) }

  var proposed = copy @casebook
  proposed.take_back(earlier)
  propose(proposed)
  await sleep(pause_after_answer)
}

pub fn set_top_speed(top_speed: TopSpeed) {
  claim before propose(proposed, _) { keeps_work(@casebook, proposed, _ => false) }

  propose(Casebook { ..@casebook, top_speed })
}

// Returns false if that would give a time that no sheet could have.
pub fn correct_clock(camera: Str, correction: Correction) -> Bool {
  // Every answer, doubt and name stays with its sightings, and only that camera's times move.
  claim before propose(proposed, _) { changes_only_clocks(@casebook, proposed) }
  claim before propose(proposed, _) { moves_one_camera(@casebook, proposed, camera, correction) }
  claim propose.calls.size == if result { 1 } else { 0 }
  claim result or Casebook.correct_clock returned false

  var proposed = copy @casebook
  if not proposed.correct_clock(camera, correction) { return false }
  propose(proposed)
  true
}

pub fn set_standing(sighting: Size, standing: Standing) {
  claim before propose(proposed, _) {
    keeps_work(@casebook, proposed, it => standing is :unassigned and it.joins(sighting))
  }

  var proposed = copy @casebook
  proposed.set_standing(sighting, standing)
  propose(proposed)
}

pub fn name_cat(cat: [Size], name: Str) {
  claim before propose(proposed, _) { changes_only_names(@casebook, proposed) }

  var proposed = copy @casebook
  naming.name_cat(edit proposed, cat, name)
  propose(proposed)
}

pub fn compare(a: Size, b: Size) { @comparing = (a, b) }

// The ranger picks the other sighting afterward.
pub fn compare_with_any(sighting: Size) {
  if @time_order.first_where(it => it != sighting) is some(other) { compare(sighting, other) }
}

pub fn compare_any_two() {
  if @time_order.first() is some(first) { compare_with_any(first) }
}

pub fn stop_comparing() { @comparing = none }

pub fn accept_refusal() { @refusal = none }

// Tries the refused change again, with one link of its chain broken. Another chain may still stop
// it, and then that link isn't broken after all.
pub fn retry_without(earlier: Answer) {
  claim before propose(proposed, _) {
    @refusal is some(refused) and keeps_work(refused.proposed, proposed, it => it == earlier)
  }

  // A mark can't be the link that's broken, so a lineup still saves them all or none.
  claim before propose(proposed, _) {
    @refusal is some(refused) and every it in refused.proposed.answers {
      proposed.answers.has(it) or not refused.attempt.gives(it)
    }
  }

  refused = @refusal else return
  if refused.attempt.gives(earlier) { return }
  var proposed = copy refused.proposed
  proposed.take_back(earlier)
  propose(ready_to_retry(proposed, refused.attempt), attempt: refused.attempt)
}

pub fn retry_doubting(sighting: Size) {
  claim before propose(proposed, _) {
    @refusal is some(refused) and keeps_work(refused.proposed, proposed, _ => false)
  }

  refused = @refusal else return
  var proposed = copy refused.proposed
  proposed.set_standing(sighting, :doubted)
  propose(ready_to_retry(proposed, refused.attempt), attempt: refused.attempt)
}

fn ready_to_retry(proposed: Casebook, attempt: Attempt) -> Casebook {
  claim identical(result, Casebook { ..proposed, floors: result.floors })

  if attempt is :marks(marks) { with_new_floors(proposed, marks.size) } else { proposed }
}

pub fn undo_change() {
  var checked = @review.checked()
  if @history.undo(edit checked) { save(checked) }
}

pub fn redo_change() {
  var checked = @review.checked()
  if @history.redo(edit checked) { save(checked) }
}
