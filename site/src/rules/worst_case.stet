// The most draws that the featured prize can take, if the game keeps its rules.
import ./odds { Counters, Outcome, Rules, certain }

part proofs/worst_case

pub const max_copies = 7
pub type Copies = Int where 1 <= it <= max_copies

// The smaller of two limits, where none means that there's no limit.
fn tighter(one: Int?, another: Int?) -> Int? {
  first = one else return another
  min(first, another else first)
}

// The draw of a run on which a prize becomes certain. A ramp may get there before the guarantee.
pub fn certain_draw(rules: Rules) -> Int? {
  claim if result is some(draw) { draw >= 1 }
  claim every misses: Size {
    (rules.prize_chance(misses) == 100) == (result is some(draw) and misses + 1 >= draw)
  }

  if rules.base == certain { return 1 }
  gap = (certain - rules.base).units
  by_ramp = rules.ramp.map(ramp => ramp.from - 1 + gap.ceil_div(ramp.step.units))
  tighter(by_ramp, rules.guarantee)
}

// The most draws until a prize of any kind, or none if there may never be one.
pub fn draws_until_prize(rules: Rules, counters: Counters) -> Int? {
  claim if result is some(draws) { draws >= 1 }
  claim every later: Size {
    if later >= counters.misses {
      (rules.prize_chance(later) == 100)
        == (result is some(draws) and later - counters.misses + 1 >= draws)
    }
  }

  max(1, (try certain_draw(rules)) - counters.misses)
}

// How many more other prizes can come before the featured one.
fn losses_left(rules: Rules, counters: Counters) -> Int? {
  if rules.featured_share == certain { return 0 }
  max(0, (try rules.loss_limit) - counters.losses)
}

// The wait when every prize comes as late as it can, and is another prize as often as it can be.
fn wait_through_losses(rules: Rules, counters: Counters) -> Int? {
  run = try certain_draw(rules)
  losses = try losses_left(rules, counters)
  max(1, run - counters.misses) + if rules.reset == :any_prize { losses * run } else { losses }
}

fn wait_for_featured_guarantee(rules: Rules, counters: Counters) -> Int? {
  if rules.reset == :any_prize { return none }
  max(1, (try rules.guarantee) - counters.misses)
}

// The most draws until the featured prize is drawn, or none if it may never be.
pub fn longest_wait(rules: Rules, counters: Counters) -> Int? {
  claim if result is some(wait) { wait >= 1 }

  tighter(wait_through_losses(rules, counters), wait_for_featured_guarantee(rules, counters))
}

// No log is long enough to fill a counter.
spec fn has_room(counters: Counters) -> Bool {
  max(counters.misses, max(counters.losses, counters.points)) < 1 << 56
}

// Each draw without the featured prize shortens the wait, which never gets to zero. So no run of
// bad luck can outlast it.
pub proof fn the_wait_is_never_exceeded(rules: Rules, counters: Counters, outcome: Outcome) {
  require has_room(counters) and outcome != :featured and rules.odds(counters).allows(outcome)
  claim if longest_wait(rules, counters) is some(wait) {
    longest_wait(rules, rules.after(counters, outcome)) is some(rest) and rest < wait
  }
}

// Unless the wait is one draw, there's an outcome that takes just one draw off it, or that leaves
// it endless. So the wait isn't overstated.
pub proof fn the_wait_can_really_happen(rules: Rules, counters: Counters) {
  require has_room(counters) and longest_wait(rules, counters) != 1

  spec unlucky = if rules.odds(counters).allows(:miss) { Outcome.miss } else { Outcome.other }
  claim rules.odds(counters).allows(unlucky)
  spec rest = longest_wait(rules, rules.after(counters, unlucky))
  claim if longest_wait(rules, counters) is some(wait) { rest == wait - 1 } else { rest is none }
}

// The most draws until `count` copies have been drawn. The featured prize clears the counters.
fn draws_for_drawn(rules: Rules, counters: Counters, count: Int) -> Int? {
  if count == 0 { return 0 }
  first = try longest_wait(rules, counters)
  if count == 1 { return first }
  first + (count - 1) * (try longest_wait(rules, Counters {}))
}

// The draws until points have paid for `count` gifts. A draw earns one gift at most.
pub fn draws_for_gifts(rules: Rules, counters: Counters, count: Int) -> Int? {
  if count == 0 { return 0 }
  max(count, count * (try rules.gift_every) - counters.points)
}

spec fn is_sure(rules: Rules, counters: Counters, given: Int, drawn: Int, within: Int) -> Bool {
  draws_for_gifts(rules, counters, given) is some(by_gift)
    and by_gift <= within
    and draws_for_drawn(rules, counters, drawn) is some(by_draw)
    and by_draw <= within
}

// The most draws until the player has `copies` of the featured prize, whether drawn or given.
pub fn worst_case_draws(rules: Rules, counters: Counters, copies: Copies) -> Int? {
  // It's the soonest that any mix of gifts and drawn prizes is sure to be enough.
  claim if result is some(worst) {
    worst >= 1
      and any given in 0..=copies { is_sure(rules, counters, given, copies - given, worst) }
  }

  claim every given in 0..=copies {
    every draws: Int {
      if is_sure(rules, counters, given, copies - given, draws) {
        result is some(worst) and worst <= draws
      }
    }
  }

  var worst: Int? = none
  for given in 0..=copies {
    by_gift = draws_for_gifts(rules, counters, given) else continue
    by_draw = draws_for_drawn(rules, counters, copies - given) else continue
    worst = tighter(worst, max(by_gift, by_draw))
  }

  worst
}
