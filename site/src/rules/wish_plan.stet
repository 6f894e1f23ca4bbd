// The plan for the whole wish list: which wishes are played, their chances, and what to buy.
import time
import ./crowd { TooLarge }
import ./funds { Funds, Outlay }
import ./goal { Goal }
import ./history { History }
import ./money { Money }
import ./lookahead { WorstCase, max_planned_draws, max_priced_draws }
import ./playout { Prospect, prospect_of_all, prospect_of_last, worst_totals }
import ./pool { Pool }
import ./record { Record }
import ./shop { Prices, cents_in, draws_in, price_of }
import ./tax { TaxedPack, at_checkout }
import ./wishes { Entry, entries }
import ./words

part proofs/wish_plan

// A wish is a year off at most when it's saved, so only a wrong clock or an edited backup gets
// here.
const max_periods = 1200

// An open wish that's within reach.
pub type Played {
  pub readonly entry: Entry,
  pub readonly with_purchases: Prospect,
  pub readonly without_spending: Prospect,
  goal: Goal,
  period: Size,
  // The draws that she has had by its last day if she buys nothing, and if she buys all she can.
  free: Size,
  most: Size,
}
  // No wish is played, and so none is paid for, at a chance that's shown as less than 0.1%.
  claim @with_purchases.written() is not "0%" | "under 0.1%"
  claim @with_purchases.is_guaranteed or @with_purchases.chance >= 0.000_999_999_998

// Plays an open wish after the earlier ones, or gives none if it's out of reach.
//
// Its chance with all that her limit can buy is also its chance with what the plan buys. A period
// buys less than it can only if no wish ahead could then run out of the draws that a plan looks at,
// and more draws would change nothing. So a wish can be judged without knowing of later ones.
fn judged(
  entry: Entry,
  earlier: [Played],
  history: History,
  funds: Funds,
  prices: Prices,
) -> Played? fails TooLarge {
  claim if succeeds and result is some(it) {
    it.entry == entry
      and it.period == funds.period_of(entry.wish.last_day)
      and it.free == funds.free_draws.had_by(entry.wish.last_day, funds.today)
  }

  day = entry.wish.last_day
  period = funds.period_of(day)
  if period > max_periods { fail TooLarge {} }
  (free, most) = (funds.free_draws.had_by(day, funds.today), funds.most_by(day, prices))
  goal = Goal(entry.pool, history, entry.wish.copies - entry.logged, most)
  goals = earlier.map(it => it.goal) + [goal]
  with_purchases = prospect_of_last(goals, earlier.map(it => it.most) + [most])
  if not with_purchases.is_guaranteed and words.is_under_a_tenth(with_purchases.chance) {
    return none
  }

  free_supplies: List<Size> =
    (earlier.map(it => it.free) + [free]).map(draws => min(draws, max_planned_draws))
  without_spending = prospect_of_last(goals, free_supplies)
  Played { entry, with_purchases, without_spending, goal, period, free, most }
}

// Goes down a list of open wishes, all of which buy from the first one's pool.
fn played_of(open: [Entry], history: History, funds: Funds, prices: Prices) -> List<Played>
    fails TooLarge {
  claim if succeeds {
    every wish in result {
      open.has(wish.entry) and wish.period == funds.period_of(wish.entry.wish.last_day)
    }
  }

  claim if succeeds { are_judged_in_turn(result, open, history, funds, prices) }

  var played = List<Played>()
  for entry in open {
    if judged(entry, played, history, funds, prices) is some(wish) { played.push(wish) }
  }

  played
}

// What each period buys, from the present one to the last played wish's.
fn outlays_for(played: [Played], funds: Funds, prices: Prices) -> List<Outlay> fails TooLarge {
  claim if succeeds {
    every period, outlay in result { outlay.keeps_to(funds, period) and outlay.buys_well(prices) }
  }

  claim if succeeds {
    every wish in played { wish.period < result.size }
  }

  claim if succeeds {
    result.is_empty() or any wish in played { wish.period == result.size - 1 }
  }

  goals = played.map(it => it.goal)
  var outlays = List<Outlay>(), supplies = List<Size>(), bought = 0
  for at, wish in played {
    if outlays.size <= wish.period {
      // The earlier wishes are over by these periods, and had only what was bought in time.
      totals = worst_totals(goals, supplies)
      looked_at = totals.map(total => min(total else max_planned_draws, max_planned_draws))
      needed = to_buy(played[at..], looked_at)
      while outlays.size <= wish.period {
        outlay = funds.outlay(outlays.size, max(0, needed - bought), prices)
        bought += draws_in(outlay.basket)
        outlays.push(outlay)
      }
    }

    supplies.push(min(wish.free + bought, max_planned_draws))
  }

  outlays
}

// The fewest bought draws that bring each wish's free ones up to its total.
fn to_buy(wishes: [Played], totals: [Int]) -> Size {
  require totals.size == wishes.size
  claim every at, wish in wishes { wish.free + result >= totals[at] }
  claim result == 0 or any at, wish in wishes { wish.free + result == totals[at] }

  var draws = 0
  for at, wish in wishes { draws = max(draws, totals[at] - wish.free) }

  draws
}

fn worst_case_of(played: [Played], packs: [TaxedPack]) -> WorstCase? fails TooLarge {
  var totals = List<Int>()
  for total in worst_totals(played.map(it => it.goal), []) { totals.push(try total) }

  lacking = to_buy(played, totals)
  WorstCase(totals.last() else 0, lacking, Prices(packs, min(lacking, max_priced_draws)))
}

pub type WishPlan {
  // The pool whose packs are bought.
  pub readonly shop: Pool,
  // The open wishes that aren't here are out of reach.
  pub readonly played: List<Played>,
  pub readonly all: Prospect,
  pub readonly outlays: List<Outlay>,
  // None means that there's no ceiling.
  pub readonly worst_case: WorstCase?,
}

// Whether it has one outlay for each period up to the last played wish's, and no others. Each keeps
// to its own limit, and buys from the shop at its lowest prices with tax.
pub spec fn WishPlan.spends_within(self, funds: Funds) -> Bool {
  prices = Prices(at_checkout(@shop.packs, funds.tax_rate), max_planned_draws)
  (every period, outlay in @outlays { outlay.keeps_to(funds, period) and outlay.buys_well(prices) })
    and (every wish in @played { funds.period_of(wish.entry.wish.last_day) < @outlays.size })
    and (@outlays.is_empty() or any wish in @played {
      funds.period_of(wish.entry.wish.last_day) == @outlays.size - 1
    })
}

// `open` has the open wishes in their turn.
pub fn WishPlan.new(open: [Entry], history: History, funds: Funds) -> WishPlan fails TooLarge {
  require not open.is_empty()
  claim if succeeds {
    are_judged_in_turn(
      result.played,
      open,
      history,
      funds,
      Prices(at_checkout(open[0].pool.packs, funds.tax_rate), max_planned_draws),
    )
  }

  claim if succeeds { result.shop == open[0].pool and result.spends_within(funds) }
  claim if succeeds {
    every wish in result.played { open.has(wish.entry) }
  }

  shop = open[0].pool
  prices = Prices(at_checkout(shop.packs, funds.tax_rate), max_planned_draws)
  played = played_of(open, history, funds, prices)
  WishPlan {
    shop,
    played,
    all: prospect_of_all(played.map(it => it.goal), played.map(it => it.most)),
    outlays: outlays_for(played, funds, prices),
    worst_case: worst_case_of(played, prices.packs),
  }
}

pub fn WishPlan.cost(self) -> Money {
  claim result.units == @outlays.sum(outlay => cents_in(outlay.basket))

  Money.units(@outlays.sum(outlay => price_of(outlay.basket).units))
}

// Whether some wish that isn't guaranteed would have more draws if a plan looked further.
pub fn WishPlan.is_cut_short(self) -> Bool {
  @played.any(it => it.most == max_planned_draws and not it.with_purchases.is_guaranteed)
}

pub type Planning = nothing_open | too_large | planned(WishPlan)

// What Wishes shows for the record's list. `history` is the record's.
pub fn plan_wishes(record: Record, history: History, today: time.Date) -> Planning {
  spec wanted = entries(record.wishes, history, today).filter(entry => entry.standing == :open)
  spec hers = Funds {
    free_draws: record.free_draws,
    limit: record.limit,
    purchases: record.purchases,
    tax_rate: record.tax_rate,
    today,
  }

  claim (result is :nothing_open) == wanted.is_empty()
  claim if result is :planned(it) {
    it.shop == wanted[0].pool
      and it.spends_within(hers)
      and every wish in it.played { wanted.has(wish.entry) }
  }

  open = entries(record.wishes, history, today).filter(entry => entry.standing == :open)
  if open.is_empty() { return :nothing_open }
  means = Funds {
    free_draws: record.free_draws,
    limit: record.limit,
    purchases: record.purchases,
    tax_rate: record.tax_rate,
    today,
  }

  :planned(WishPlan(open, history, means) catch _ { return :too_large })
}
