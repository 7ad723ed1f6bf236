// Keeps the casebook in the browser's storage, which other tabs share.
import json
import page
import storage
import widgets/toasts
import ./casebook { Casebook }
import ./changes { forget_work_in_hand }
import ./review { Checked, Review, is_consistent }
import ./sample

const storage_key = "casebook"

// Unlike `:local`, this area outlasts a crash.
const storage_area = page.StorageArea.unsent

// An earlier version saved to `:local`, so its review stands in until something is saved here.
fn text_to_carry_on() -> Text? {
  if Storage.get(storage_area, storage_key) is not none { return none }
  Storage.get(:local, storage_key)
}

var earlier_text = text_to_carry_on()
live earlier_casebook = read_casebook(@earlier_text else "")

live saved = storage.slot(
  storage_key,
  @earlier_casebook else Casebook(sample.survey()),
  from_text: read_casebook,
  area: storage_area,
  on.outside_change: forget_work_in_hand(),
)

var is_behind = false

pub live saved_casebook = @saved.value

pub live is_unreadable = @saved.is_unreadable
  or (@saved.found is none and @earlier_text is not none and @earlier_casebook is none)

// The text that `is_unreadable` is about. If another tab has saved since, unheard, then its slot
// has put that text aside.
pub fn unreadable_text() -> Text? {
  stored = [storage_key, "{storage_key}.unread"].map(name => Storage.get(storage_area, name))
  (stored + [@earlier_text]).filter_map(it => it).first_where(text => read_casebook(text) is none)
}

// Saved text may have been edited by hand, so one that contradicts itself counts as unreadable.
pub fn read_checked(text: Str) -> Checked? {
  Review.of(try json.try_decode<Casebook>(text)).checked() catch _ { none }
}

fn read_casebook(text: Str) -> Casebook? {
  claim if result is some(found) { is_consistent(found) }

  read_checked(text)?.casebook
}

// Nothing else may write to the browser's storage, as app.stet claims. The slot's `change`
// would also see another tab's save, but it can run a handler, which no claim here could follow.
pub fn save(checked: Checked) {
  claim before Storage.set { last has_missed_a_save() returned false }

  if has_missed_a_save() { @is_behind = true } else { @saved.set(checked.casebook) }
}

// A tab that's frozen doesn't hear what the others save. But after a save of its own has failed,
// it's the storage that's behind.
fn has_missed_a_save() -> Bool {
  latest = read_casebook(Storage.get(storage_area, storage_key) else "")
  latest != @saved.found and not @saved.has_failed
}

task catch_up {
  run while @is_behind

  @saved.read_again()
  forget_work_in_hand()
  toasts.show(
    "Another tab had changed this review, so your change wasn't made. This is the latest.",
    kind: :warning,
    duration: 15s,
  )
  @is_behind = false
}
