import ./helpers { day }

fn purchases() -> List<Purchase> {
  [
    Purchase { id: 1, date: day("2026-03-01"), amount: 4.99 },
    Purchase { id: 2, date: day("2025-03-15"), amount: 100 },
    Purchase { id: 3, date: day("2026-02-28"), amount: 20 },
  ]
}

test "only the purchases of the current period count against the limit" {
  today = day("2026-03-31")
  expect Limit { amount: 200, period: :month }.left(purchases(), today) == 195.01
  expect Limit { amount: 200, period: :year }.left(purchases(), today) == 175.01
  expect Limit { amount: 200, period: :ever }.left(purchases(), today) == 75.01
  expect Limit { amount: 200, period: :month }.left(purchases(), day("2026-04-01")) == 200
}

test "nothing is left of a limit that's been passed, or one that was never set" {
  expect Limit { amount: 3 }.left(purchases(), day("2026-03-02")) == 0
  expect Limit {}.left([], day("2026-03-02")) == 0
}

test "setting the clock back frees no money" {
  expect Limit { amount: 200 }.left(purchases(), day("2025-12-31")) == 175.01
}

test "a month with no purchases is still listed" {
  totals = by_month(purchases(), day("2026-03-09"), 3)
  expect totals.map(it => "{it.month} {it.amount}")
    == ["2026-01 0.00", "2026-02 20.00", "2026-03 4.99"]
}
