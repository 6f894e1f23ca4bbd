// The player's record, which is saved in the browser. Other files read it, and change it only
// through `change`, `replace_record` and `erase_record`, so that every change can be undone.
import json
import locale
import storage
import time
import extra/undo
import widgets/toasts
import ./rules/money { Money }
import ./rules/record { Record, Refusal }
import ./rules/wishes { max_days_ahead, max_wishes }

const record_key = "record"
pub const max_undo_steps = 50

live slot = storage.slot(record_key, Record(), on.outside_change: @versions.clear())
var versions = undo.History<Record>.new(max_steps: max_undo_steps)

pub live record = @slot.value
pub live history = @record.history()
pub live currency_code = @record.currency.name.upper_ascii()
pub live is_unreadable = @slot.is_unreadable
pub live can_undo = @versions.can_undo()
pub live can_redo = @versions.can_redo()

pub var today = local_today()
pub live money_left = @record.limit.left(@record.purchases, @today)

// Any amount can have hundredths, even in yen, and the currency's usual form would round them away.
pub fn price(amount: Money) -> Text {
  if amount.units % 100 == 0 { return locale.money(amount, @currency_code) }
  locale.money(amount, @currency_code, decimals: 2)
}

fn local_today() -> time.Date { locale.local_date(Clock.now()) else time.date(Clock.now()) }

// Call this before dating anything, since the day may have changed since the task below last ran.
pub fn check_the_date() { @today = local_today() }

// A page that's left open overnight has to notice the new day, and perhaps a new month's limit.
task follow_the_date {
  loop {
    await sleep(30s)
    check_the_date()
  }
}

// Makes a change, and then says `done`, or why it was refused. Returns whether it was made.
pub fn change(done: Str, make_change: pure fn(edit Record) fails Refusal) -> ignorable Bool {
  before = @slot.change(saved => {
    unchanged = copy saved
    make_change(edit saved)
    unchanged
  }) catch refusal {
    toasts.show(explain(refusal), kind: :error)
    return false
  }

  if before != @slot.value { @versions.record(before) }

  // If the browser wouldn't store the change, the slot shows a notice of its own.
  if not @slot.has_failed { toasts.show(done, kind: :success, duration: 3s) }
  true
}

fn explain(refusal: Refusal) -> Text {
  match refusal {
    :gone => "That has been deleted, perhaps in another tab."
    :changed => "That has changed since you opened it, so it's been left as it is. Open it again."
    :pool_gone => "The pool that this refers to has been deleted, perhaps in another tab."
    :carried_on(heir) => "{heir} carries its counters on from this pool, so it can't be deleted."
    :pool_ended => "That pool has ended. A wish needs an open pool."
    :pool_has_a_wish => "That pool already has a wish. Correct that one, or choose another pool."
    :too_many_wishes => "The list holds up to {max_wishes} wishes. Delete one to make room."
    :day_out_of_range => "Choose a last day from today to {max_days_ahead} days on."
  }
}

// If all that's saved is text that can't be read, it's given as it is, so that it can be mended.
pub fn backup_text() -> Text {
  if @slot.found is none and Storage.get(:local, record_key) is some(unread) { return unread }
  json.encode(@record)
}

pub fn replace_record(replacement: Record) {
  @versions.record(@slot.value)

  // The slot skips saving the value that it already shows, which would leave the unreadable text.
  if @slot.is_unreadable and replacement == @slot.value { remove_stored(record_key) }

  @slot.set(replacement)
}

// The slot keeps copies of damaged and older text under keys such as "record.unread", and a save
// that fails leaves the record itself. So this removes all but an empty record.
pub fn erase_record() {
  if @slot.is_unreadable { remove_stored(record_key) }
  replace_record(Record())
  for key in Storage.keys(:local) {
    is_ours = key == record_key or key.starts_with("{record_key}.")
    if is_ours and Storage.get(:local, key) != json.encode(Record()) { remove_stored(key) }
  }
}

// Removing takes no room, so it fails only where the page has no storage at all.
fn remove_stored(key: Str) {
  _ = Storage.set(:local, key, none)
  @slot.read_again()
}

pub fn undo_change() {
  var shown = copy @slot.value
  if @versions.undo(edit shown) { @slot.set(shown) }
}

pub fn redo_change() {
  var shown = copy @slot.value
  if @versions.redo(edit shown) { @slot.set(shown) }
}
