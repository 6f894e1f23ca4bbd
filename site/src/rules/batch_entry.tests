import ./helpers { Slot, SmallPool, day, record_of, small_pools }
import ./pool { Carry }

type FewOutcomes = List<Outcome> where 1 <= it.size <= 4
data SmallBatch { pool: Slot, day: Slot, outcomes: FewOutcomes }

fn SmallBatch.batch(self, id: Id) -> Batch {
  Batch { id, pool: @pool + 1, date: day("2026-03-0{@day + 1}"), outcomes: @outcomes }
}

test "a new or corrected batch does just what its preview showed" (
  small: (SmallPool, SmallPool, SmallPool),
  log: List<SmallBatch>,
  entered: SmallBatch,
  corrects: Slot?,
) {
  var pools = small_pools([small.0, small.1, small.2])

  // A record's ids count from 1.
  for edit pool in pools {
    pool.carry = pool.carry.map(it => Carry { ..it, from: it.from + 1 })
  }

  var record = record_of(pools, [])
  for logged in log { record.save_batch(logged.batch(unsaved)) }

  original = if corrects is some(at) { record.batches.get(at) } else { none }
  id = original?.id else record.next_id
  batch = entered.batch(original?.id else unsaved)
  preview = preview_of(record, batch) else panic("its pool is there")
  record.save_batch(batch, seen: original)
  saved = record.history().draws.filter(draw => draw.batch == id)
  expect saved == preview.draws.map(draw => Draw { ..draw, batch: id })
}
