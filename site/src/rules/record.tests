import ./helpers { Slot, SmallPool, day, misses, rising, small_pools }
import ./pool { Carry }
import ./money

const first = Pool { id: unsaved, name: "First", rules: rising }

// The pools get the ids 1 and 2, and the batches 3 and 4.
fn two_pools() -> Record {
  var record = Record()
  record.save_pool(first)
  record.save_pool(Pool { ..first, name: "Second", carry: Carry { from: 1, counters: [:misses] } })
  record.save_batch(Batch { id: unsaved, pool: 1, date: day("2026-03-01"), outcomes: misses(10) })
  record.save_batch(Batch { id: unsaved, pool: 2, date: day("2026-03-01"), outcomes: misses(5) })
  record
}

test "a corrected batch keeps its place, and changes the counters after it" {
  var record = two_pools()
  expect record.history().counters(2).misses == 15
  first_batch = record.batches[0]
  record.save_batch(Batch { ..first_batch, outcomes: [:featured, :miss] }, seen: first_batch)
  expect record.history().counters(2).misses == 6
}

test "a pool can't be removed while another carries on from it" {
  var record = two_pools()
  expect record.remove_pool(record.pools[0]) fails :carried_on("Second")
  record.remove_pool(record.pools[1])
  expect record.batches.map(batch => batch.id) == [3]
}

test "pools can't carry on from each other in a circle" {
  var record = two_pools()
  expect record.save_pool(Pool {
    ..first,
    id: 1,
    carry: Carry { from: 2, counters: [] },
  }) fails :pool_gone
}

test "something that's been removed isn't brought back by a late save" {
  var record = two_pools()
  batch = record.batches[1]
  record.remove_batch(4)
  expect record.save_batch(batch, seen: batch) fails :gone
  record.remove_pool(record.pools[1])
  expect record.save_batch(Batch { ..batch, id: unsaved }) fails :pool_gone
}

test "a record whose entries have all been deleted has nothing to lose, in any currency" {
  var record = two_pools()
  record.save_limit(Limit { period: :year }, :jpy, (record.limit, record.currency))
  for pool in reverse copy record.pools {
    expect not record.has_nothing_to_lose()
    record.remove_pool(pool)
  }

  expect record.has_nothing_to_lose()
}

test "a record reads back, and one that's been damaged doesn't" {
  text = json.encode(two_pools())
  expect json.try_decode<Record>(text) == two_pools()
  expect json.try_decode<Record>(text.replace(`"pool":2`, `"pool":7`)) is none
  expect json.try_decode<Record>(text.replace(`"from":1`, `"from":2`)) is none
  expect json.try_decode<Record>(text.replace(`"id":4`, `"id":3`)) is none
  expect json.try_decode<Record>("\{}") is none
}

test "a backup is refused if a new item would be given the id that means it's unsaved" {
  expect read_backup(`{"next_id": 1125899906842624}`) is none
  expect read_backup(`{"next_id": 1125899906842623}`) is none
  expect read_backup(`{"next_id": 1000000}`) is not none
}

test "a backup keeps all that was entered" (
  pool: Pool,
  batch: Batch,
  purchase: Purchase,
  limit: Limit,
  currency: Currency,
  wish: Wish,
  free_draws: FreeDraws,
  tax_rate: TaxRate,
) {
  var record = two_pools()
  id = record.save_pool(Pool { ..pool, id: unsaved, carry: none })
  record.save_batch(Batch { ..batch, id: unsaved, pool: id })
  record.save_purchase(Purchase { ..purchase, id: unsaved })
  record.save_wish(Wish { ..wish, id: unsaved, pool: 1 }, wish.last_day)
  (record.limit, record.currency, record.free_draws) = (limit, currency, free_draws)
  record.save_tax_rate(tax_rate, 0)
  expect read_backup(json.encode(record)) == record
}

test "an older backup keeps its limit and its period, but zero there is no limit" (
  drawn: money.Amount,
  period: budget.Period,
) {
  for amount in [drawn, 0, 0.01] {
    older = "\{\"next_id\": 1, \"limit\": \{\"amount\": {amount}, \"period\": \"{period.name}\"}}"
    limit = read_backup(older)?.limit else panic("it opens")
    expect limit.period == period and (limit.amount else 0) == amount
    expect (limit.amount is none) == (amount == 0)
  }
}

type FewOutcomes = List<Outcome> where 1 <= it.size <= 4
data SmallBatch { pool: Slot, day: Slot, outcomes: FewOutcomes }

fn SmallBatch.batch(self, id: Id) -> Batch {
  Batch { id, pool: @pool, date: day("2026-03-0{@day + 1}"), outcomes: @outcomes }
}

test "a new or corrected batch does just what its preview showed" (
  small: (SmallPool, SmallPool, SmallPool),
  log: List<SmallBatch>,
  entered: SmallBatch,
  corrects: Slot?,
) {
  var record = Record { pools: small_pools([small.0, small.1, small.2]), next_id: 3 }
  for logged in log { record.save_batch(logged.batch(unsaved)) }

  original = if corrects is some(at) { record.batches.get(at) } else { none }
  id = original?.id else record.next_id
  batch = entered.batch(original?.id else unsaved)
  preview = record.preview(batch) else panic("its pool is there")
  record.save_batch(batch, seen: original)
  saved = record.history().draws.filter(draw => draw.batch == id)
  expect saved == preview.draws.map(draw => Draw { ..draw, batch: id })
}

const today = day("2027-03-01")

fn wish_in(pool: Id, last_day: Str = "2027-03-10") -> Wish {
  Wish { id: unsaved, pool, copies: 1, last_day: day(last_day) }
}

test "a wish's last day is from today to 365 days on" {
  var record = two_pools()
  expect record.save_wish(wish_in(1, last_day: "2027-02-28"), today) fails :day_out_of_range
  expect record.save_wish(wish_in(1, last_day: "2028-03-01"), today) fails :day_out_of_range
  record.save_wish(wish_in(1, last_day: "2027-03-01"), today)
  record.save_wish(wish_in(2, last_day: "2028-02-29"), today)
  expect record.wishes.map(wish => wish.id) == [5, 6]
}

test "a wish needs an open pool of its own, whether it's new or corrected" {
  var record = two_pools()
  ended = record.save_pool(Pool { ..first, has_ended: true })
  record.save_wish(wish_in(1), today)
  record.save_wish(wish_in(2), today)
  seen = record.wishes[1]
  id = each(unsaved, seen.id)
  expect record.save_wish(Wish { ..wish_in(1), id }, today, seen: seen) fails :pool_has_a_wish
  expect record.save_wish(Wish { ..wish_in(ended), id }, today, seen: seen) fails :pool_ended
  expect record.save_wish(Wish { ..wish_in(99), id }, today, seen: seen) fails :pool_gone
}

test "a full list refuses a sixth wish, and can still be corrected" {
  var record = Record()
  for _ in 0..6 { record.save_pool(first) }
  for pool in 1..=5 { record.save_wish(wish_in(pool), today) }

  expect record.save_wish(wish_in(6), today) fails :too_many_wishes
  seen = record.wishes[0]
  record.save_wish(Wish { ..seen, pool: 6 }, today, seen: seen)
  expect record.wishes.map(wish => wish.pool) == [6, 2, 3, 4, 5]
}

test "a pool's wish is deleted with it, and no other" {
  var record = two_pools()
  for pool in 1..=2 { record.save_wish(wish_in(pool), today) }

  record.remove_pool(record.pools[1])
  expect record.wishes.map(wish => wish.pool) == [1]
}

test "an older record has no wishes, and one whose wishes break the rules isn't read" {
  older = read_backup(`{"next_id": 1}`) else panic("it opens")
  expect older.wishes.is_empty() and older.free_draws == FreeDraws { in_hand: 0, weekly: 0 }

  var record = two_pools()
  for pool in 1..=2 { record.save_wish(wish_in(pool), today) }

  text = json.encode(record)
  expect read_backup(text) == record
  for damaged in [`"pool":1,"copies":1`, `"pool":7,"copies":1`, `"pool":2,"copies":8`] {
    expect read_backup(text.replace(`"pool":2,"copies":1`, damaged)) is none
  }
}

test "an older record has no tax, and one whose rate is out of range isn't read" {
  expect read_backup(`{"next_id": 1}`)?.tax_rate == some(0)
  expect read_backup(`{"next_id": 1, "tax_rate": 30}`)?.tax_rate == some(30)
  expect read_backup("\{\"next_id\": 1, \"tax_rate\": {each("30.001", "-1", "8.2505")}}") is none
}
