// The page's state: one saved casebook, and all that follows from it.
import json
import storage
import extra/undo
import ./casebook { Answer, Casebook }
import ./catalog { Catalog }
import ./outlook { Count, Outlook }
import ./profile { Profile, profiles_of }
import ./review { Review }
import ./sample

// Undo would erase another tab's work, so it starts afresh when that tab changes anything.
live saved = storage.slot(
  "casebook",
  Casebook(sample.survey()),
  from_text: read_casebook,
  on.outside_change: @history.clear(),
)

var history = undo.History<Casebook>.new(max_steps: 200)

pub live casebook = @saved.value
pub live survey = @casebook.survey
pub live review = checked(@casebook)
pub live catalog = Catalog.of(@review)
pub live profiles = profiles_of(@casebook, @catalog)
pub live outlook = Outlook.of(@review, @catalog)
pub live opening_count = Count.of(checked(Casebook { ..@casebook, answers: [] }))

pub live can_undo = @history.can_undo()
pub live can_redo = @history.can_redo()
pub live is_unreadable = @saved.is_unreadable

// Saved text may have been edited by hand, so one that contradicts itself counts as unreadable.
pub fn read_casebook(text: Str) -> Casebook? {
  found = try json.try_decode<Casebook>(text)
  _ = Review.of(found) catch _ { return none }
  found
}

fn checked(book: Casebook) -> Review {
  Review.of(book) catch _ {
    panic("only a casebook with no contradiction is saved or loaded")
  }
}

pub fn profile_of(sighting: Size) -> Profile? { @profiles[try @catalog.cat_of(sighting)] }

// Every change comes through here. Returns false if it's refused, and then nothing has changed.
fn propose(proposed: Casebook) -> Bool {
  _ = Review.of(proposed) catch _ { return false }
  if proposed != @casebook {
    @history.record(@casebook)
    @saved.set(proposed)
  }

  true
}

pub fn answer(given: Answer) -> ignorable Bool {
  var proposed = copy @casebook
  proposed.answer(given)
  propose(proposed)
}

pub fn undo_change() {
  var book = copy @casebook
  if @history.undo(edit book) { @saved.set(book) }
}

pub fn redo_change() {
  var book = copy @casebook
  if @history.redo(edit book) { @saved.set(book) }
}
