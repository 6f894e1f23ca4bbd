// The player's record. Files outside this folder read it here, and can change it only through these
// functions, so that every change can be undone.
import widgets/toasts
import ../rules/record { Record }
import ../rules/refusal { Refusal }
import ./saved
import ./undo_history

pub live record = saved.record
pub live history = @record.history()

// Makes a change, and then says `done`, or why it was refused. Returns whether it was made.
pub fn change(done: Str, make_change: pure fn(edit Record) fails Refusal) -> ignorable Bool {
  before = saved.change(make_change) catch reason {
    toasts.show(reason.in_words(), kind: :error)
    return false
  }

  if before != @record { undo_history.remember(before) }

  // If the browser wouldn't store the change, the slot shows a notice of its own.
  if not saved.has_failed { toasts.show(done, kind: :success, duration: 3s) }
  true
}

pub fn replace_record(replacement: Record) {
  undo_history.remember(@record)
  saved.replace(replacement)
}

pub fn erase_record() { saved.erase(before => undo_history.remember(before)) }
