// The chance of having the featured prize after each number of draws. It follows every way that
// the draws could go, so there's no sampling and no luck in the answer.
import ./odds { Counters, Outcome, Rules }
import ./step { Step, step_from }
import ./worst_case { Copies, certain_draw, draws_for_gifts, has_room_for }

// Keeps only as much of the counters as the odds depend on. Points never change the odds.
pub fn relevant(rules: Rules, counters: Counters) -> Counters {
  claim rules.odds(result) == rules.odds(counters)
  claim if rules.ramp is none and rules.guarantee is none { result.misses == 0 }

  last_change = rules.guarantee.map(draw => Int(draw)) else (certain_draw(rules) else 1)
  Counters {
    misses: min(counters.misses, last_change - 1),
    losses: min(counters.losses, rules.loss_limit else 0),
  }
}

// What's dropped can't come to matter after a later draw, either.
pub proof fn what_is_dropped_never_matters(rules: Rules, counters: Counters, outcome: Outcome) {
  require has_room_for(counters, 1)
  claim relevant(rules, rules.after(relevant(rules, counters), outcome))
    == relevant(rules, rules.after(counters, outcome))
}

// The states that have been reached so far, each known by its number, and the step from each of the
// earlier ones. Working each step out just once makes a long forecast many times faster.
type Chain {
  states: List<Counters> = [],
  numbers: Map<Counters, Size> = Map(),
  steps: List<Step<Size>> = [],
}

fn Chain.number_of(edit self, state: Counters) -> Size {
  if @numbers.get(state) is some(number) { return number }
  @numbers[state] = @states.size
  @states.push(state)
  @states.size - 1
}

// Works out the steps from the newest states, which may reach some more.
fn Chain.grow(edit self, rules: Rules) {
  for state in copy @states[@steps.size..] {
    step = step_from(rules, state, after => @number_of(relevant(rules, after)))
    @steps.push(step)
  }
}

// A state that's less likely than this is dropped, which is far too little to change a figure.
const negligible_weight = 1e-15

// For each number of draws up to `horizon`, the chance that the next featured prize takes just
// that many.
fn waits(rules: Rules, start: Counters, horizon: Size) -> List<F64> {
  var chain = Chain {}, ends_at = List.filled(horizon + 1, 0.0)
  _ = chain.number_of(relevant(rules, start))

  // The chance of being in each state, and still without the featured prize.
  var weights: List<F64> = [1.0]
  for draw in 1..=horizon {
    chain.grow(rules)
    var next = List.filled(chain.states.size, 0.0)
    for state, weight in weights {
      if weight < negligible_weight { continue }
      step = chain.steps[state]
      ends_at[draw] += weight * step.featured
      next[step.after_miss] += weight * step.miss
      next[step.after_other] += weight * step.other
    }

    weights = next
  }

  ends_at
}

// The chance of each total for one wait followed by another.
fn in_a_row(first: [F64], second: [F64]) -> List<F64> {
  var totals = List.filled(first.size, 0.0)
  for start, weight in first {
    if weight == 0.0 { continue }
    for wait in 1..first.size - start { totals[start + wait] += weight * second[wait] }
  }

  totals
}

// For each number of draws from 0 to `horizon`, the chance of having at least `copies` by then.
pub fn chances(rules: Rules, counters: Counters, copies: Copies, horizon: Size) -> List<F64> {
  claim result.size == horizon + 1

  // What no rule counts is dropped here, so that it can't reach the answer.
  start = Counters { ..relevant(rules, counters), points: counters.points }
  chances_from(rules, start, copies, horizon)
}

fn chances_from(rules: Rules, counters: Counters, copies: Copies, horizon: Size) -> List<F64> {
  var by_draw = List.filled(horizon + 1, 0.0)
  var ends_at = waits(rules, counters, horizon)
  later_waits = if copies > 1 { waits(rules, Counters {}, horizon) } else { [] }

  // Drawing this many copies is enough, from the draw at which gifts make up the rest.
  for drawn in 1..=copies {
    if drawn > 1 { ends_at = in_a_row(ends_at, later_waits) }
    enough_from = draws_for_gifts(rules, counters, copies - drawn) else continue
    var total = 0.0
    for draw, chance in ends_at {
      total += chance
      if draw >= enough_from {
        by_draw[draw] = by_draw[draw].max_ignoring_nan(total.min_ignoring_nan(1.0))
      }
    }
  }

  if draws_for_gifts(rules, counters, copies) is some(all_given) and all_given <= horizon {
    by_draw[all_given..].fill(1.0)
  }

  by_draw
}

// Misses and losses change a forecast only through a rule that counts them.
pub proof fn history_is_worthless_without_a_rule(
  rules: Rules,
  one: Counters,
  another: Counters,
  copies: Copies,
  horizon: Size,
) {
  require one.misses == another.misses or (rules.ramp is none and rules.guarantee is none)
  require one.losses == another.losses or rules.loss_limit is none
  require one.points == another.points
  claim identical(chances(rules, one, copies, horizon), chances(rules, another, copies, horizon))
}
