import ./budget { Period }
import ./helpers { day }

const prices = Prices([TaxedPack { draws: 1, price: 2 }, TaxedPack { draws: 10, price: 15 }], 5000)

// On December 30 she has spent $30 this month and $15 before it, and $2 is dated in January.
fn funds_for(period: Period) -> Funds {
  purchases = [
    Purchase { id: 1, date: day("2027-11-30"), amount: 15 },
    Purchase { id: 2, date: day("2027-12-01"), amount: 30 },
    Purchase { id: 3, date: day("2028-01-31"), amount: 2 },
  ]

  limit = Limit { amount: 60, period }
  Funds {
    free_draws: FreeDraws { in_hand: 5, weekly: 3 },
    limit,
    purchases,
    tax_rate: 0,
    today: day("2027-12-30"),
  }
}

fn outlays_until(funds: Funds, last_day: Str) -> List<Text> {
  List.filled_by(funds.period_of(day(last_day)) + 1, period => {
    outlay = funds.outlay(period, 5000, prices)
    "{outlay.start} {outlay.allowance} {draws_in(outlay.basket)}"
  })
}

test "a later month or year has its own limit, less what would count on its first day" {
  expect outlays_until(funds_for(:month), "2028-02-01")
    == ["2027-12-30 28.00 16", "2028-01-01 58.00 36", "2028-02-01 60.00 40"]
  expect outlays_until(funds_for(:year), "2028-12-29")
    == ["2027-12-30 13.00 6", "2028-01-01 58.00 36"]
  expect outlays_until(funds_for(:ever), "2028-12-29") == ["2027-12-30 13.00 6"]
}

test "free draws are rounded down, and a period's packs count from its first day" {
  funds = funds_for(:month)
  expect ["2027-12-31", "2028-01-01", "2028-01-02"].map(it => funds.most_by(day(it), prices))
    == [5 + 16, 5 + 16 + 36, 6 + 16 + 36]
  expect Funds { ..funds, limit: Limit {} }.most_by(day("2028-01-06"), prices) == 8
}

test "a larger pack is bought when it's the cheaper way to have enough" {
  outlay = funds_for(:month).outlay(2, 8, prices)
  expect outlay.basket == [TaxedPack { draws: 10, price: 15 }]
}
