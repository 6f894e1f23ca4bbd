// What Plan and Wishes have in common: how far they look, and how they price a worst case.
import ./money { Money }
import ./shop { Prices }

// No plan looks further ahead than this, which keeps the page quick.
pub const max_planned_draws = 5000

// This covers every stated guarantee. Only a very slow ramp can have a longer worst case.
pub const max_priced_draws = 50_000

pub type InHand = Int where 0 <= it <= max_planned_draws

// `cost` is none if the draws can't be priced, as when the pool has no packs.
pub data WorstCase { draws: Int, cost: Money? }

// `to_buy` is how many of its draws she lacks.
pub fn WorstCase.new(draws: Int, to_buy: Size, prices: Prices) -> WorstCase {
  claim result.draws == draws
  claim if result.cost is some(cost) {
    to_buy <= prices.most_draws() and cost == prices.cost(to_buy)
  } else {
    to_buy > prices.most_draws()
  }

  WorstCase { draws, cost: if to_buy <= prices.most_draws() { prices.cost(to_buy) } else { none } }
}
