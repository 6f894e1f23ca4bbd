import ./helpers { day, rising, two_pools }
import ./pool { Carry }

const first = Pool { id: unsaved, name: "First", rules: rising }

test "a corrected batch keeps its place, and changes the counters after it" {
  var record = two_pools()
  expect record.history().counters(2).misses == 15
  first_batch = record.batches[0]
  record.save_batch(Batch { ..first_batch, outcomes: [:featured, :miss] }, seen: first_batch)
  expect record.history().counters(2).misses == 6
}

test "a pool can't be removed while another carries on from it" {
  var record = two_pools()
  expect record.remove_pool(record.pools[0]) fails :carried_on("Second")
  record.remove_pool(record.pools[1])
  expect record.batches.map(batch => batch.id) == [3]
}

test "pools can't carry on from each other in a circle" {
  var record = two_pools()
  expect record.save_pool(Pool {
    ..first,
    id: 1,
    carry: Carry { from: 2, counters: [] },
  }) fails :pool_gone
}

test "something that's been removed isn't brought back by a late save" {
  var record = two_pools()
  batch = record.batches[1]
  record.remove_batch(4)
  expect record.save_batch(batch, seen: batch) fails :gone
  record.remove_pool(record.pools[1])
  expect record.save_batch(Batch { ..batch, id: unsaved }) fails :pool_gone
}

test "a record whose entries have all been deleted has nothing to lose, in any currency" {
  var record = two_pools()
  record.save_limit(Limit { period: :year }, :jpy, (record.limit, record.currency))
  for pool in reverse copy record.pools {
    expect not record.has_nothing_to_lose()
    record.remove_pool(pool)
  }

  expect record.has_nothing_to_lose()
}

const today = day("2027-03-01")

fn wish_in(pool: Id, last_day: Str = "2027-03-10") -> Wish {
  Wish { id: unsaved, pool, copies: 1, last_day: day(last_day) }
}

test "a wish's last day is from today to 365 days on" {
  var record = two_pools()
  expect record.save_wish(wish_in(1, last_day: "2027-02-28"), today) fails :day_out_of_range
  expect record.save_wish(wish_in(1, last_day: "2028-03-01"), today) fails :day_out_of_range
  record.save_wish(wish_in(1, last_day: "2027-03-01"), today)
  record.save_wish(wish_in(2, last_day: "2028-02-29"), today)
  expect record.wishes.map(wish => wish.id) == [5, 6]
}

test "a wish needs an open pool of its own, whether it's new or corrected" {
  var record = two_pools()
  ended = record.save_pool(Pool { ..first, has_ended: true })
  record.save_wish(wish_in(1), today)
  record.save_wish(wish_in(2), today)
  seen = record.wishes[1]
  id = each(unsaved, seen.id)
  expect record.save_wish(Wish { ..wish_in(1), id }, today, seen: seen) fails :pool_has_a_wish
  expect record.save_wish(Wish { ..wish_in(ended), id }, today, seen: seen) fails :pool_ended
  expect record.save_wish(Wish { ..wish_in(99), id }, today, seen: seen) fails :pool_gone
}

test "a full list refuses a sixth wish, and can still be corrected" {
  var record = Record()
  for _ in 0..6 { record.save_pool(first) }
  for pool in 1..=5 { record.save_wish(wish_in(pool), today) }

  expect record.save_wish(wish_in(6), today) fails :too_many_wishes
  seen = record.wishes[0]
  record.save_wish(Wish { ..seen, pool: 6 }, today, seen: seen)
  expect record.wishes.map(wish => wish.pool) == [6, 2, 3, 4, 5]
}

test "a pool's wish is deleted with it, and no other" {
  var record = two_pools()
  for pool in 1..=2 { record.save_wish(wish_in(pool), today) }

  record.remove_pool(record.pools[1])
  expect record.wishes.map(wish => wish.pool) == [1]
}
