import ./helpers { Slot, SmallPool, day, misses, rising, small_pools }
import ./pool { Carry }
import ./money

const first = Pool { id: unsaved, name: "First", rules: rising }

// The pools get the ids 1 and 2, and the batches 3 and 4.
fn two_pools() -> Record {
  var record = Record()
  record.save_pool(first)
  record.save_pool(Pool { ..first, name: "Second", carry: Carry { from: 1, counters: [:misses] } })
  record.save_batch(Batch { id: unsaved, pool: 1, date: day("2026-03-01"), outcomes: misses(10) })
  record.save_batch(Batch { id: unsaved, pool: 2, date: day("2026-03-01"), outcomes: misses(5) })
  record
}

test "a corrected batch keeps its place, and changes the counters after it" {
  var record = two_pools()
  expect record.history().counters(2).misses == 15
  first_batch = record.batches[0]
  record.save_batch(Batch { ..first_batch, outcomes: [:featured, :miss] }, seen: first_batch)
  expect record.history().counters(2).misses == 6
}

test "a pool can't be removed while another carries on from it" {
  var record = two_pools()
  expect record.remove_pool(record.pools[0]) fails :carried_on("Second")
  record.remove_pool(record.pools[1])
  expect record.batches.map(batch => batch.id) == [3]
}

test "pools can't carry on from each other in a circle" {
  var record = two_pools()
  expect record.save_pool(Pool {
    ..first,
    id: 1,
    carry: Carry { from: 2, counters: [] },
  }) fails :pool_gone
}

test "something that's been removed isn't brought back by a late save" {
  var record = two_pools()
  batch = record.batches[1]
  record.remove_batch(4)
  expect record.save_batch(batch, seen: batch) fails :gone
  record.remove_pool(record.pools[1])
  expect record.save_batch(Batch { ..batch, id: unsaved }) fails :pool_gone
}

test "a record reads back, and one that's been damaged doesn't" {
  text = json.encode(two_pools())
  expect json.try_decode<Record>(text) == two_pools()
  expect json.try_decode<Record>(text.replace(`"pool":2`, `"pool":7`)) is none
  expect json.try_decode<Record>(text.replace(`"from":1`, `"from":2`)) is none
  expect json.try_decode<Record>(text.replace(`"id":4`, `"id":3`)) is none
  expect json.try_decode<Record>("\{}") is none
}

test "a backup is refused if a new item would be given the id that means it's unsaved" {
  expect read_backup(`{"next_id": 1125899906842624}`) is none
  expect read_backup(`{"next_id": 1125899906842623}`) is none
  expect read_backup(`{"next_id": 1000000}`) is not none
}

test "a backup keeps all that was entered" (
  pool: Pool,
  batch: Batch,
  purchase: Purchase,
  limit: Limit,
  currency: Currency,
) {
  var record = two_pools()
  id = record.save_pool(Pool { ..pool, id: unsaved, carry: none })
  record.save_batch(Batch { ..batch, id: unsaved, pool: id })
  record.save_purchase(Purchase { ..purchase, id: unsaved })
  (record.limit, record.currency) = (limit, currency)
  expect read_backup(json.encode(record)) == record
}

test "an older backup keeps its limit and its period, but zero there is no limit" (
  drawn: money.Amount,
  period: budget.Period,
) {
  for amount in [drawn, 0, 0.01] {
    older = "\{\"next_id\": 1, \"limit\": \{\"amount\": {amount}, \"period\": \"{period.name}\"}}"
    limit = read_backup(older)?.limit else panic("it opens")
    expect limit.period == period and (limit.amount else 0) == amount
    expect (limit.amount is none) == (amount == 0)
  }
}

type FewOutcomes = List<Outcome> where 1 <= it.size <= 4
data SmallBatch { pool: Slot, day: Slot, outcomes: FewOutcomes }

fn SmallBatch.batch(self, id: Id) -> Batch {
  Batch { id, pool: @pool, date: day("2026-03-0{@day + 1}"), outcomes: @outcomes }
}

test "a new or corrected batch does just what its preview showed" (
  small: (SmallPool, SmallPool, SmallPool),
  log: List<SmallBatch>,
  entered: SmallBatch,
  corrects: Slot?,
) {
  var record = Record { pools: small_pools([small.0, small.1, small.2]), next_id: 3 }
  for logged in log { record.save_batch(logged.batch(unsaved)) }

  original = if corrects is some(at) { record.batches.get(at) } else { none }
  id = original?.id else record.next_id
  batch = entered.batch(original?.id else unsaved)
  preview = record.preview(batch) else panic("its pool is there")
  record.save_batch(batch, seen: original)
  saved = record.history().draws.filter(draw => draw.batch == id)
  expect saved == preview.draws.map(draw => Draw { ..draw, batch: id })
}
