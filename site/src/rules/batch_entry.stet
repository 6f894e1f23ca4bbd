// A batch that she's entering: what it starts as, and what it would do if she saved it.
import time
import ./counting { are_left_by, follows }
import ./history { Batch, BatchSize, Draw, as_entered, replay_before }
import ./odds { Counters, Outcome }
import ./pool { Id }
import ./record { Record, unsaved }

// The batch to start from, for draws that she has just made.
pub fn all_misses(record: Record, pool: Id, count: BatchSize, today: time.Date) -> Batch {
  claim result.id == unsaved and result.pool == pool
  claim result.outcomes == List.filled(count, Outcome.miss)

  // They're played after all that she has logged, even if the device's date has since gone back.
  claim every logged in record.batches { logged.comes_before(result) }
  claim result.date == today
    or (result.date > today and any logged in record.batches { logged.date == result.date })

  var date = today
  for logged in record.batches { date = max(date, logged.date) }

  Batch { id: unsaved, pool, date, outcomes: List.filled(count, Outcome.miss) }
}

// What a batch would do if it were saved, at its own place in the log.
pub data Preview { before: Counters, draws: List<Draw>, after: Counters }

pub fn preview_of(record: Record, batch: Batch) -> Preview? {
  spec earlier = replay_before(record.pools, record.batches, batch).draws
  claim (result is none) == every pool in record.pools { pool.id != batch.pool }
  claim if result is some(preview) {
    as_entered(preview.draws) == batch.entries()
      and are_left_by(preview.before, record.pools, earlier, batch.pool)
      and are_left_by(preview.after, record.pools, earlier + preview.draws, batch.pool)
      and every at, draw in preview.draws {
        follows(draw, record.pools, earlier + preview.draws[..at])
      }
  }

  if record.pool(batch.pool) is none { return none }
  var history = replay_before(record.pools, record.batches, batch)
  before = history.counters(batch.pool)
  start = history.draws.size
  history.add(batch)
  Preview { before, draws: history.draws[start..], after: history.counters(batch.pool) }
}

pub fn Preview.first_broken(self) -> Size? { @draws.find_where(draw => draw.breaks_rules()) }

pub fn Preview.count(self, outcome: Outcome) -> Size {
  @draws.count(draw => draw.outcome == outcome)
}
