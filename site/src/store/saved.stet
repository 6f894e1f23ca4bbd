// Keeps the record in the browser's storage.
//
// What's stored may be text that can't be read. The page then shows the last record that this tab
// did read, or else an empty one. The text stays until the next save, when the slot moves it to
// "record.unread". Only this file touches that text.
import json
import storage
import ../rules/record { Record }
import ../rules/refusal { Refusal }
import ./undo_history

const record_key = "record"

live slot = storage.slot(record_key, Record(), on.outside_change: undo_history.forget())

internal live record = @slot.value
internal live has_failed = @slot.has_failed
pub live is_unreadable = @slot.is_unreadable

// If all that's saved is text that can't be read, it's given as it is, so that it can be mended.
pub fn backup_text() -> Text { unread_text() else json.encode(@record) }

// Changes the newest record, which may be another tab's, and gives that as it was.
internal fn change(make_change: pure fn(edit Record) fails Refusal) -> Record fails Refusal {
  @slot.change(newest => {
    before = copy newest
    make_change(edit newest)
    before
  })
}

internal fn set(version: Record) { @slot.set(version) }

// The slot skips saving the value that it already shows, which would leave the unread text.
internal fn replace(replacement: Record) {
  if replacement == @record { discard_unread_text() }
  set(replacement)
}

// Leaves nothing in storage but an empty record. `keep` is first given what Undo may bring back.
internal fn erase(keep: fn(Record)) {
  discard_unread_text()
  keep(@record)
  set(Record())

  // The slot keeps copies of damaged and older text, and a save that fails leaves the record
  // itself.
  for key in Storage.keys(:local) {
    is_ours = key == record_key or key.starts_with("{record_key}.")
    if is_ours and Storage.get(:local, key) != json.encode(Record()) { remove_stored(key) }
  }
}

// It's none if this tab has a record that it did read.
fn unread_text() -> Text? {
  if @slot.found is none { Storage.get(:local, record_key) } else { none }
}

fn discard_unread_text() {
  if @is_unreadable { remove_stored(record_key) }
}

// Removing takes no room, so it fails only where the page has no storage at all.
fn remove_stored(key: Str) {
  _ = Storage.set(:local, key, none)
  @slot.read_again()
}
