// What a pool's rules say about one draw: how likely a prize is, and what the result does to the
// counters. Everything else on the page is worked out from these functions.

pub type Percent = Decimal(4)

// A form's field holds this as a TypedChance, which has the message for one that's refused.
pub type Chance = Percent where 0 < it <= 100

pub type DrawNumber = Int where 1 <= it <= 1000
pub type LossLimit = Int where 1 <= it <= 5

pub const certain: Chance = 100

// A prize is either the featured one, which the player wants, or another of the same rank.
pub type Outcome = miss | featured | other

// The chance goes up by `step` on draw number `from`, and again on each draw after it.
pub data Ramp { from: DrawNumber, step: Chance }

// Which prizes end a run of misses. The guarantee at the end of a run gives a prize of that kind.
pub type Reset = any_prize | featured_prize

pub data Rules {
  base: Chance,
  ramp: Ramp? = none,
  guarantee: DrawNumber? = none,
  reset: Reset = :any_prize,
  // The chance that a prize is the featured one.
  featured_share: Chance = 100,
  // After this many other prizes in a row, the next prize is the featured one.
  loss_limit: LossLimit? = none,
  // Each draw earns a point, and this many points are traded for the featured prize.
  gift_every: DrawNumber? = none,
}

pub data Counters {
  // The draws since the run last ended.
  misses: Size = 0,
  // The other prizes since the last featured one.
  losses: Size = 0,
  points: Size = 0,
}

// `featured` is the chance that the prize is the featured one, if there is a prize.
pub data Odds { prize: Chance, featured: Chance }

// Whether the run's guarantee falls on the next draw. A run that was carried in from a pool with a
// longer one can already be past it.
pub fn Rules.is_run_over(self, misses: Size) -> Bool {
  @guarantee is some(last) and misses + 1 >= last
}

pub fn Rules.prize_chance(self, misses: Size) -> Chance {
  spec draw = misses + 1
  spec is_due = @guarantee is some(last) and draw >= last
  claim if is_due { result == 100 }
  claim if not is_due and @ramp is some(ramp) and draw >= ramp.from {
    result.units == min(certain.units, @base.units + ramp.step.units * (draw - ramp.from + 1))
  }

  // Misses improve the odds only where the rules say so.
  claim if not is_due and not (@ramp is some(ramp) and draw >= ramp.from) { result == @base }

  if @is_run_over(misses) { return certain }
  ramp = @ramp else return @base
  if misses < ramp.from - 1 { return @base }

  // Even the smallest step reaches certainty within this many draws.
  steps = min(misses + 2 - ramp.from, certain.units)
  min(certain, @base + ramp.step * steps)
}

pub fn Rules.featured_chance(self, counters: Counters) -> Chance {
  spec is_owed = @loss_limit is some(limit) and counters.losses >= limit
  spec is_due = @guarantee is some(last) and counters.misses + 1 >= last
  claim result
    == if is_owed or (is_due and @reset == :featured_prize) { 100 } else { @featured_share }

  if @loss_limit is some(limit) and counters.losses >= limit { return certain }
  if @reset == :featured_prize and @is_run_over(counters.misses) { return certain }
  @featured_share
}

pub fn Rules.odds(self, counters: Counters) -> Odds {
  claim result.prize == @prize_chance(counters.misses)
  claim result.featured == @featured_chance(counters)

  Odds { prize: @prize_chance(counters.misses), featured: @featured_chance(counters) }
}

// An outcome is impossible only when it breaks a guarantee.
pub fn Odds.allows(self, outcome: Outcome) -> Bool {
  claim result != ((outcome == :miss and @prize == 100) or (outcome == :other and @featured == 100))

  match outcome {
    :miss => @prize < certain
    :other => @featured < certain
    :featured => true
  }
}

// Whether the next draw's point completes a gift.
pub fn Rules.earns_gift(self, counters: Counters) -> Bool {
  claim result == (@gift_every is some(price) and price - counters.points <= 1)

  @gift_every is some(price) and counters.points + 1 >= price
}

pub fn Rules.after(self, counters: Counters, outcome: Outcome) -> Counters {
  spec ends_run = outcome == :featured or (outcome == :other and @reset == :any_prize)
  claim result.misses == if ends_run { 0 } else { counters.misses + 1 }
  claim if outcome == :featured { result.losses == 0 }
  claim if outcome == :other { result.losses == counters.losses + 1 }
  claim if outcome == :miss { result.losses == counters.losses }

  // A point is never lost, except as part of the price of a gift.
  claim if @gift_every is some(price) {
    result.points + (if @earns_gift(counters) { price } else { 0 }) == counters.points + 1
  } else {
    result.points == counters.points
  }

  points = match @gift_every {
    some(price) if @earns_gift(counters) => counters.points + 1 - price
    some(_) => counters.points + 1
    none => counters.points
  }

  match outcome {
    :miss => Counters { misses: counters.misses + 1, losses: counters.losses, points }
    :featured => Counters { points }
    :other => {
      misses = if @reset == :any_prize { 0 } else { counters.misses + 1 }
      Counters { misses, losses: counters.losses + 1, points }
    }
  }
}

// A player is never told that she's "due" in a pool whose rules promise nothing.
pub proof fn history_is_worthless_without_a_rule(rules: Rules, one: Counters, another: Counters) {
  require rules.ramp is none and rules.guarantee is none
  claim rules.odds(one).prize == rules.odds(another).prize
  claim if rules.loss_limit is none { rules.odds(one) == rules.odds(another) }
}

pub proof fn a_miss_never_lowers_the_odds(rules: Rules, fewer: Size, more: Size) {
  require fewer <= more
  claim rules.prize_chance(fewer) <= rules.prize_chance(more)
}

pub fn fraction(percent: Percent) -> F64 {
  claim if 0 <= percent <= 100 { (result * 1e6 - F64(percent.units)).abs() <= 1e-8 }

  F64(percent.units) / F64(certain.units)
}
