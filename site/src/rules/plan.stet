// What the player can do about a prize that she wants, without going over her spending limit.
import time
import ./budget { Limit, Purchase }
import ./forecast
import ./history { History }
import ./lookahead { InHand, WorstCase, max_planned_draws, max_priced_draws }
import ./money { Amount, Money }
import ./odds { Counters, Outcome }
import ./pool { Pool }
import ./record { Record }
import ./shop {
  Prices, cents_in, draws_in, more_draws_never_cost_less, no_basket_is_cheaper, price_of,
}
import ./tax { TaxRate, TaxedPack, at_checkout, with_tax }
import ./words
import ./worst_case { Copies, can_happen, copies_in, has_room_for, worst_case_draws }

// What she asks Plan about. `in_hand` is the draws that she already has, which cost nothing more.
pub data Request { copies: Copies = 1, in_hand: InHand = 0 }

// Everything about a request that doesn't depend on how much of her allowance she chooses to spend.
pub type Outlook {
  pub readonly request: Request,
  pub readonly allowance: Amount,
  pub readonly worst_draws: Int?,
  // The chance of her copies after each number of draws, for as far as it's worth looking.
  pub readonly chances: List<F64>,
  prices: Prices,
}
  claim @chances.size > 0
  // It looks as far as the worst case, if a plan can, and has a price for all that it looks at.
  claim if @worst_draws is some(worst) { @chances.size - 1 == min(worst, max_planned_draws) }
  claim if @worst_draws is some(worst) and not @prices.packs.is_empty() {
    @prices.most_draws() == min(worst, max_priced_draws)
  }
  claim @prices.packs.is_empty() or @prices.most_draws() >= @chances.size - 1

// Whether its worst case, its chances and its packs are all those of this request, in this pool,
// from these counters, at this rate of tax.
pub spec fn Outlook.is_for(
  self,
  pool: Pool,
  counters: Counters,
  request: Request,
  tax_rate: TaxRate,
) -> Bool {
  @request == request
    and @prices.packs == at_checkout(pool.packs, tax_rate)
    and @worst_draws == worst_case_draws(pool.rules, counters, request.copies)
    and identical(@chances, forecast.chances(pool.rules, counters, request.copies, @horizon()))
}

pub fn Outlook.new(
  pool: Pool,
  counters: Counters,
  request: Request,
  allowance: Amount,
  tax_rate: TaxRate,
) -> Outlook {
  claim result.allowance == allowance and result.is_for(pool, counters, request, tax_rate)

  // With no worst case, it still looks at all the draws that she has or could afford.
  claim if result.worst_draws is none {
    every more in result.horizon() + 1..=max_planned_draws {
      more > request.in_hand
        and (pool.packs.is_empty() or result.prices.cost(more - request.in_hand) > allowance)
    }
  }

  worst_draws = worst_case_draws(pool.rules, counters, request.copies)
  packs = at_checkout(pool.packs, tax_rate)
  prices = Prices(packs, (worst_draws else max_planned_draws).clamp(0, max_priced_draws))
  within_reach = request.in_hand + prices.affordable(allowance, max_planned_draws)

  // With no guarantee to look toward, it shows as far again as she can reach.
  horizon = (worst_draws else max(200, 2 * within_reach)).clamp(0, max_planned_draws)
  chances = forecast.chances(pool.rules, counters, request.copies, horizon)
  Outlook { request, allowance, worst_draws, chances, prices }
}

// What Plan shows for one of the record's pools. `history` is the record's.
pub fn outlook_for(
  record: Record,
  pool: Pool,
  history: History,
  request: Request,
  today: time.Date,
) -> Outlook {
  claim result.allowance == record.limit.left(record.purchases, today)
  claim result.is_for(pool, history.counters(pool.id), request, record.tax_rate)

  Outlook(
    pool,
    history.counters(pool.id),
    request,
    record.limit.left(record.purchases, today),
    record.tax_rate,
  )
}

pub fn Outlook.horizon(self) -> Size { @chances.size - 1 }

pub fn Outlook.worst_case(self) -> WorstCase? {
  claim (result is none) == (@worst_draws is none)
  claim if result is some(worst) { worst.draws == @worst_draws }
  claim if result is some(worst) and worst.cost is some(cost) {
    cost == @prices.cost(max(0, worst.draws - @request.in_hand))
  }

  // It goes unpriced only if there are draws to buy, and either no packs or too many draws.
  claim if result is some(worst) and worst.cost is none {
    worst.draws > @request.in_hand
      and (@prices.packs.is_empty() or worst.draws - @request.in_hand > max_priced_draws)
  }

  draws = try @worst_draws
  WorstCase(draws, max(0, draws - @request.in_hand), @prices)
}

// No plan, however it's made, costs more than its allowance.
pub type Plan {
  pub readonly allowance: Amount,
  pub readonly basket: List<TaxedPack>,
  // The draws in hand and in the basket, as far as the outlook goes.
  pub readonly draws: Size,
  pub readonly chance: F64,
  pub readonly is_guaranteed: Bool,
}
  claim cents_in(@basket) <= @allowance.units
  // Nor does one list packs beside a chance that's shown as less than 0.1%.
  claim @basket.is_empty() or words.chance(@chance, @is_guaranteed) is not "0%" | "under 0.1%"
  // However it's worded, she never pays for less than that, give or take a float's error.
  claim @basket.is_empty() or @is_guaranteed or @chance >= 0.000_999_999_998

pub fn Plan.cost(self) -> Money {
  claim result.units == cents_in(@basket)

  price_of(@basket)
}

// What it costs to bring the draws in hand up to this many.
spec fn Outlook.cost_of(self, draws: Size) -> Money {
  @prices.cost(max(0, draws - @request.in_hand))
}

// Whether `budget` gets her this many draws, and no choice of packs gets more that she could use.
spec fn Outlook.is_most_for(self, draws: Size, budget: Money) -> Bool {
  @cost_of(draws) <= budget
    and every more in draws + 1..=@horizon() { @prices.packs.is_empty() or @cost_of(more) > budget }
}

// The most draws that `budget` adds to those in hand, as far as the outlook goes.
fn Outlook.most_to_buy(self, budget: Amount) -> Size {
  @prices.affordable(budget, max(0, @horizon() - @request.in_hand))
}

fn Outlook.guarantees(self, draws: Size) -> Bool { @worst_draws is some(worst) and draws >= worst }

// Whether the chance with this many draws is too small to pay for.
fn Outlook.is_hopeless(self, draws: Size) -> Bool {
  require draws <= @horizon()
  claim result == (words.chance(@chances[draws], @guarantees(draws)) is "0%" | "under 0.1%")

  not @guarantees(draws) and words.is_under_a_tenth(@chances[draws])
}

// The most draws that `willing` buys, as cheaply as they can be had, and no more than are needed.
// If even those are hopeless, it buys nothing.
pub fn Outlook.plan(self, willing: Amount) -> Plan {
  spec bought = result.basket.sum(pack => pack.draws)
  claim result.allowance == @allowance and cents_in(result.basket) <= willing.units
  claim every pack in result.basket { @prices.packs.has(pack) }

  // The chance that's quoted is for draws that she'd really have.
  claim result.draws == min(@request.in_hand + bought, @horizon())
  claim identical(result.chance, @chances[result.draws])

  // It's called certain just when the draws that are quoted cover the worst case.
  claim result.is_guaranteed == (@worst_draws is some(worst) and result.draws >= worst)

  // She isn't told to pay more than her draws need cost.
  claim cents_in(result.basket) == @cost_of(result.draws).units

  // No other choice of packs within the budget gives more of the draws that she could use, unless
  // it buys nothing because the most that they give is hopeless.
  spec budget = min(willing, @allowance)
  claim @is_most_for(result.draws, budget)
    or (result.basket.is_empty() and any most in result.draws + 1..=@horizon() {
      @is_most_for(most, budget) and @is_hopeless(most)
    })

  var to_buy = @most_to_buy(min(willing, @allowance))
  if to_buy > 0 and @is_hopeless(@request.in_hand + to_buy) { to_buy = 0 }
  basket = @prices.basket(to_buy)
  draws = min(@request.in_hand + draws_in(basket), @horizon())
  proof no_basket_is_cheaper(@prices, max(0, draws - @request.in_hand), basket)
  is_guaranteed = @guarantees(draws)
  Plan { allowance: @allowance, basket, draws, chance: @chances[draws], is_guaranteed }
}

// A plan that's too unlikely to pay for. Its `draws` include those in hand.
pub data TurnedDown { draws: Size, cost: Money, chance: F64 }

// What her whole allowance would have bought, if that's hopeless.
pub fn Outlook.turned_down(self) -> TurnedDown? {
  claim if result is some(it) {
    it.draws > @request.in_hand
      and @is_most_for(it.draws, @allowance)
      and @is_hopeless(it.draws)
      and it.cost == @cost_of(it.draws)
      and identical(it.chance, @chances[it.draws])
  }

  claim if result is none and not @prices.packs.is_empty() {
    every draws in @request.in_hand + 1..=@horizon() {
      not (@is_most_for(draws, @allowance) and @is_hopeless(draws))
    }
  }

  to_buy = @most_to_buy(@allowance)
  draws = @request.in_hand + to_buy
  if to_buy == 0 or not @is_hopeless(draws) { return none }
  TurnedDown { draws, cost: @prices.cost(to_buy), chance: @chances[draws] }
}

// Whether a plan within her allowance may buy packs to reach just this many draws.
spec fn Outlook.may_list(self, draws: Size) -> Bool {
  not @prices.packs.is_empty()
    and @cost_of(draws) <= @allowance
    and @is_most_for(draws, @cost_of(draws))
    and not @is_hopeless(draws)
}

// What she can choose to spend: nothing, and then the price of each plan, cheapest first.
pub fn Outlook.stops(self) -> List<Amount> {
  claim result.size > 0 and result[0] == 0
  claim every at in 1..result.size { result[at - 1] < result[at] }
  claim every draws in @request.in_hand + 1..=@horizon() {
    if @may_list(draws) {
      any stop in result { stop == @cost_of(draws) }
    }
  }

  claim every stop in result {
    stop == 0 or any draws in @request.in_hand + 1..=@horizon() {
      @may_list(draws) and stop == @cost_of(draws)
    }
  }

  var stops: List<Amount> = [0]
  most = @most_to_buy(@allowance)
  prove every more in 0..=@prices.most_draws() {
    every fewer in 0..=more {
      @prices.cost(fewer) <= @prices.cost(more) and (more == 0 or @prices.cost(more) > 0)
    }
  } by {
    more_draws_never_cost_less(@prices, fewer, more)
  }

  for to_buy in 1..=most {
    invariant stops.size > 0 and stops[0] == 0
    invariant to_buy > most or stops[stops.size - 1] < @prices.cost(to_buy)
    invariant every at in 1..stops.size { stops[at - 1] < stops[at] }
    invariant every draws in @request.in_hand + 1..@request.in_hand + to_buy {
      if @may_list(draws) {
        any stop in stops { stop == @cost_of(draws) }
      }
    }

    invariant every stop in stops {
      stop == 0 or any draws in @request.in_hand + 1..=@horizon() {
        @may_list(draws) and stop == @cost_of(draws)
      }
    }

    cost = @prices.cost(to_buy)
    is_most_for_its_cost = to_buy == most or @prices.cost(to_buy + 1) > cost
    if is_most_for_its_cost and not @is_hopeless(@request.in_hand + to_buy) { stops.push(cost) }
  }

  stops
}

// No plan is out of her reach, and the price of a stop is what its plan costs.
pub proof fn the_stops_are_the_prices_of_the_plans(outlook: Outlook, willing: Amount) {
  claim if outlook.stops() returns stops and outlook.plan(willing) returns plan {
    (any stop in stops { stop.units == cents_in(plan.basket) })
      and if stops.has(willing) { cents_in(plan.basket) == willing.units }
  }
}

// Buying what a plan says, on top of what she's already spent, never takes her over her limit.
pub proof fn no_plan_exceeds_the_limit(
  limit: Limit,
  purchases: [Purchase],
  today: time.Date,
  plan: Plan,
) {
  require plan.allowance == limit.left(purchases, today)

  spec spent = limit.spent(purchases, today).units
  claim plan.basket.is_empty()
    or (limit.amount is some(most) and spent + cents_in(plan.basket) <= most.units)
}

// There's no surprise at the checkout: a plan's price is the sum of what the store charges for each
// pack, and each is one that she listed.
pub proof fn a_plan_costs_what_the_store_charges(
  outlook: Outlook,
  pool: Pool,
  counters: Counters,
  tax_rate: TaxRate,
  willing: Amount,
) {
  require outlook.is_for(pool, counters, outlook.request, tax_rate)
  claim if outlook.plan(willing) returns plan and plan.cost() returns quoted {
    quoted.units == plan.basket.sum(bought => bought.price.units) and every bought in plan.basket {
      any listed in pool.packs {
        bought.draws == listed.draws and bought.price == with_tax(listed.price, tax_rate)
      }
    }
  }
}

// If she's told that a plan is certain, no luck can leave her short after the draws that it quotes.
pub proof fn a_certain_plan_never_falls_short(
  outlook: Outlook,
  pool: Pool,
  counters: Counters,
  tax_rate: TaxRate,
  willing: Amount,
  run: [Outcome],
) {
  require outlook.is_for(pool, counters, outlook.request, tax_rate)
  require has_room_for(counters, run.size) and can_happen(pool.rules, counters, run)
  claim if outlook.plan(willing) returns plan and plan.is_guaranteed and run.size == plan.draws {
    copies_in(pool.rules, counters, run) >= outlook.request.copies
  }

  worst_case.the_worst_case_is_never_exceeded(pool.rules, counters, outlook.request.copies, run)
}
