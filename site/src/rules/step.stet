// One draw, as the chance of each outcome and where it leads. Plan, Wishes and Luck all follow
// these, though each has its own way of keeping a state of the counters.
import ./odds { Counters, Rules, certain, fraction }

// `prize` is the chance of either kind of prize. The featured one always clears the misses and the
// losses, so only the other two outcomes need a state.
pub data Step<State> {
  prize: F64,
  featured: F64,
  other: F64,
  miss: F64,
  can_miss: Bool,
  after_miss: State,
  after_other: State,
}

pub fn step_from<State>(
  rules: Rules,
  before: Counters,
  state_of: fn(Counters) -> State,
) -> Step<State> {
  stated = rules.odds(before)
  (prize, share) = (fraction(stated.prize), fraction(stated.featured))
  Step {
    prize,
    featured: prize * share,
    other: prize * (1.0 - share),
    miss: 1.0 - prize,
    can_miss: stated.prize < certain,
    after_miss: state_of(rules.after(before, :miss)),
    after_other: state_of(rules.after(before, :other)),
  }
}
