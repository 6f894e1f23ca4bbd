// What the wishes have to draw on: her free draws, and what each period of her limit can buy.
import time
import ./budget { Limit, Purchase }
import ./money { Amount }
import ./lookahead { max_planned_draws }
import ./shop { Prices, cents_in, draws_in }
import ./tax { TaxRate, TaxedPack }
import ./wishes { FreeDraws }

pub data Funds {
  free_draws: FreeDraws,
  limit: Limit,
  purchases: List<Purchase>,
  tax_rate: TaxRate,
  today: time.Date,
}

// Periods are numbered from 0, which is the present one.
pub fn Funds.period_of(self, day: time.Date) -> Size { @limit.period.number_of(day, @today) }

// Each period has its own limit, so money that isn't spent doesn't carry over.
fn Funds.allowance(self, period: Size) -> Amount {
  @limit.left(@purchases, @limit.period.start_of(period, @today))
}

// The draws that she'd have had by a day if each period bought all it could, as far as a plan
// looks.
pub fn Funds.most_by(self, day: time.Date, prices: Prices) -> Size {
  var draws = @free_draws.had_by(day, @today)
  for period in 0..=@period_of(day) {
    draws += prices.affordable(@allowance(period), max_planned_draws)
  }

  min(draws, max_planned_draws)
}

// What one period buys. However it's made, that's within its allowance.
pub type Outlay {
  pub readonly start: time.Date,
  pub readonly allowance: Amount,
  // The draws that it would buy if it could.
  pub readonly wanted: Size,
  pub readonly basket: List<TaxedPack>,
}
  claim cents_in(@basket) <= @allowance.units

// Whether it's for this period, and takes her over her limit neither then nor with what she has
// logged, as that would count on the period's first day.
pub spec fn Outlay.keeps_to(self, funds: Funds, period: Int) -> Bool {
  spent = funds.limit.spent(funds.purchases, @start)
  funds.limit.period.number_of(@start, funds.today) == period
    and @start == funds.limit.period.start_of(period, funds.today)
    and (@basket.is_empty()
      or (funds.limit.amount is some(most) and spent.units + cents_in(@basket) <= most.units))
}

// Whether it has the draws that were wanted, or else the most that its allowance buys, at the
// lowest price that the shop has for those.
pub spec fn Outlay.buys_well(self, prices: Prices) -> Bool {
  within = min(@wanted, prices.most_draws())
  (every pack in @basket { prices.packs.has(pack) }) and any draws in 0..=within {
    draws_in(@basket) >= draws
      and cents_in(@basket) == prices.cost(draws).units
      and every more in draws + 1..=within { prices.cost(more) > @allowance }
  }
}

pub fn Funds.outlay(self, period: Size, wanted: Size, prices: Prices) -> Outlay {
  claim result.wanted == wanted and result.allowance == @limit.left(@purchases, result.start)
  claim result.keeps_to(self, period) and result.buys_well(prices)

  allowance = @allowance(period)
  Outlay {
    start: @limit.period.start_of(period, @today),
    allowance,
    wanted,
    basket: prices.basket(prices.affordable(allowance, wanted)),
  }
}
