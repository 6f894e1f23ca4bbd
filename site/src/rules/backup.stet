// Reads a backup, which is the record as JSON, from this version of the page or an older one.
import json
import ./record { Record, unsaved }

// A backup has to leave room for more ids than any player could use.
pub fn read_backup(text: Str) -> Record? {
  record = try json.try_decode<Record>(text)
  if record.next_id < unsaved / 2 { record } else { none }
}
