// The earlier and later versions of the record, for Undo and Redo. They last only as long as the
// tab.
import extra/undo
import ../rules/record { Record }
import ./saved

pub const max_undo_steps = 50

var versions = undo.History<Record>.new(max_steps: max_undo_steps)

pub live can_undo = @versions.can_undo()
pub live can_redo = @versions.can_redo()

internal fn remember(take before: Record) { @versions.record(before) }

// Once another tab has saved, going back to one of these would undo that tab's work.
internal fn forget() { @versions.clear() }

pub fn undo_change() {
  var shown = copy saved.record
  if @versions.undo(edit shown) { saved.set(shown) }
}

pub fn redo_change() {
  var shown = copy saved.record
  if @versions.redo(edit shown) { saved.set(shown) }
}
