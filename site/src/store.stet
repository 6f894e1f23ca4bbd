// The player's record, which is saved in the browser. Other files read it, and change it only
// through `change`, `replace_record` and `erase_record`, so that every change can be undone.
import json
import storage
import extra/undo
import widgets/toasts
import ./rules/record { Record }
import ./rules/refusal { Refusal }

const record_key = "record"
pub const max_undo_steps = 50

live slot = storage.slot(record_key, Record(), on.outside_change: @versions.clear())
var versions = undo.History<Record>.new(max_steps: max_undo_steps)

pub live record = @slot.value
pub live history = @record.history()
pub live is_unreadable = @slot.is_unreadable
pub live can_undo = @versions.can_undo()
pub live can_redo = @versions.can_redo()

// Makes a change, and then says `done`, or why it was refused. Returns whether it was made.
pub fn change(done: Str, make_change: pure fn(edit Record) fails Refusal) -> ignorable Bool {
  before = @slot.change(saved => {
    unchanged = copy saved
    make_change(edit saved)
    unchanged
  }) catch reason {
    toasts.show(reason.in_words(), kind: :error)
    return false
  }

  if before != @slot.value { @versions.record(before) }

  // If the browser wouldn't store the change, the slot shows a notice of its own.
  if not @slot.has_failed { toasts.show(done, kind: :success, duration: 3s) }
  true
}

// If all that's saved is text that can't be read, it's given as it is, so that it can be mended.
pub fn backup_text() -> Text {
  if @slot.found is none and Storage.get(:local, record_key) is some(unread) { return unread }
  json.encode(@record)
}

pub fn replace_record(replacement: Record) {
  @versions.record(@slot.value)

  // The slot skips saving the value that it already shows, which would leave the unreadable text.
  if @slot.is_unreadable and replacement == @slot.value { remove_stored(record_key) }

  @slot.set(replacement)
}

// The slot keeps copies of damaged and older text under keys such as "record.unread", and a save
// that fails leaves the record itself. So this removes all but an empty record.
pub fn erase_record() {
  if @slot.is_unreadable { remove_stored(record_key) }
  replace_record(Record())
  for key in Storage.keys(:local) {
    is_ours = key == record_key or key.starts_with("{record_key}.")
    if is_ours and Storage.get(:local, key) != json.encode(Record()) { remove_stored(key) }
  }
}

// Removing takes no room, so it fails only where the page has no storage at all.
fn remove_stored(key: Str) {
  _ = Storage.set(:local, key, none)
  @slot.read_again()
}

pub fn undo_change() {
  var shown = copy @slot.value
  if @versions.undo(edit shown) { @slot.set(shown) }
}

pub fn redo_change() {
  var shown = copy @slot.value
  if @versions.redo(edit shown) { @slot.set(shown) }
}
