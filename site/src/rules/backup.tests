import ./budget { Limit, Period, Purchase }
import ./helpers { day, two_pools }
import ./history { Batch }
import ./money { Amount, Currency }
import ./pool { Pool }
import ./tax { TaxRate }
import ./wishes { FreeDraws, Wish }

test "a record reads back, and one that's been damaged doesn't" {
  text = json.encode(two_pools())
  expect json.try_decode<Record>(text) == two_pools()
  expect json.try_decode<Record>(text.replace(`"pool":2`, `"pool":7`)) is none
  expect json.try_decode<Record>(text.replace(`"from":1`, `"from":2`)) is none
  expect json.try_decode<Record>(text.replace(`"id":4`, `"id":3`)) is none
  expect json.try_decode<Record>("\{}") is none
}

test "a backup is refused if a new item would be given the id that means it's unsaved" {
  expect read_backup(`{"next_id": 1125899906842624}`) is none
  expect read_backup(`{"next_id": 1125899906842623}`) is none
  expect read_backup(`{"next_id": 1000000}`) is not none
}

test "a backup keeps all that was entered" (
  pool: Pool,
  batch: Batch,
  purchase: Purchase,
  limit: Limit,
  currency: Currency,
  wish: Wish,
  free_draws: FreeDraws,
  tax_rate: TaxRate,
) {
  var record = two_pools()
  id = record.save_pool(Pool { ..pool, id: unsaved, carry: none })
  record.save_batch(Batch { ..batch, id: unsaved, pool: id })
  record.save_purchase(Purchase { ..purchase, id: unsaved })
  record.save_wish(Wish { ..wish, id: unsaved, pool: 1 }, wish.last_day)
  record.save_limit(limit, currency, (record.limit, record.currency))
  record.save_free_draws(free_draws, record.free_draws)
  record.save_tax_rate(tax_rate, 0)
  expect read_backup(json.encode(record)) == record
}

test "an older backup keeps its limit and its period, but zero there is no limit" (
  drawn: Amount,
  period: Period,
) {
  for amount in [drawn, 0, 0.01] {
    older = "\{\"next_id\": 1, \"limit\": \{\"amount\": {amount}, \"period\": \"{period.name}\"}}"
    limit = read_backup(older)?.limit else panic("it opens")
    expect limit.period == period and (limit.amount else 0) == amount
    expect (limit.amount is none) == (amount == 0)
  }
}

test "an older record has no wishes, and one whose wishes break the rules isn't read" {
  older = read_backup(`{"next_id": 1}`) else panic("it opens")
  expect older.wishes.is_empty() and older.free_draws == FreeDraws { in_hand: 0, weekly: 0 }

  var record = two_pools()
  today = day("2027-03-01")
  for pool in 1..=2 {
    record.save_wish(Wish { id: unsaved, pool, copies: 1, last_day: today }, today)
  }

  text = json.encode(record)
  expect read_backup(text) == record
  for damaged in [`"pool":1,"copies":1`, `"pool":7,"copies":1`, `"pool":2,"copies":8`] {
    expect read_backup(text.replace(`"pool":2,"copies":1`, damaged)) is none
  }
}

test "an older record has no tax, and one whose rate is out of range isn't read" {
  expect read_backup(`{"next_id": 1}`)?.tax_rate == some(0)
  expect read_backup(`{"next_id": 1, "tax_rate": 30}`)?.tax_rate == some(30)
  expect read_backup("\{\"next_id\": 1, \"tax_rate\": {each("30.001", "-1", "8.2505")}}") is none
}
