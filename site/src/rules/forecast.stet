// The chance of having the featured prize after each number of draws. It follows every way that
// the draws could go, so there's no sampling and no luck in the answer.
import ./odds { Counters, Outcome, Rules, fraction }
import ./worst_case { Copies, draws_for_gifts }

// Keeps only the counters that the odds depend on. Points never change the odds.
fn relevant(rules: Rules, counters: Counters) -> Counters {
  claim rules.odds(result) == rules.odds(counters)

  Counters {
    misses: if rules.ramp is none and rules.guarantee is none { 0 } else { counters.misses },
    losses: min(counters.losses, rules.loss_limit else 0),
  }
}

// For each number of draws up to `horizon`, the chance that the next featured prize takes just
// that many.
fn waits(rules: Rules, start: Counters, horizon: Size) -> List<F64> {
  var ends_at = List.filled(horizon + 1, 0.0)
  var waiting = Map.of([start], counters => (counters, 1.0))
  for draw in 1..=horizon {
    var next = Map<Counters, F64>()
    for counters, weight in waiting {
      for outcome in Outcome.all {
        share = weight * chance_of(outcome, rules.odds(counters))
        if outcome == :featured {
          ends_at[draw] += share
        } else if share > negligible {
          next.get_or_insert(relevant(rules, rules.after(counters, outcome)), 0.0) += share
        }
      }
    }

    waiting = next
  }

  ends_at
}

// A path that's less likely than this is dropped, which is far too little to change a figure.
const negligible = 1e-15

fn chance_of(outcome: Outcome, odds: odds.Odds) -> F64 {
  prize = fraction(odds.prize)
  match outcome {
    :miss => 1.0 - prize
    :featured => prize * fraction(odds.featured)
    :other => prize * (1.0 - fraction(odds.featured))
  }
}

// The chance of each total for one wait followed by another.
fn in_a_row(first: [F64], second: [F64]) -> List<F64> {
  var totals = List.filled(first.size, 0.0)
  for start, weight in first {
    if weight == 0.0 { continue }
    for wait in 1..first.size - start { totals[start + wait] += weight * second[wait] }
  }

  totals
}

// For each number of draws from 0 to `horizon`, the chance of having at least `copies` by then.
pub fn chances(rules: Rules, counters: Counters, copies: Copies, horizon: Size) -> List<F64> {
  var by_draw = List.filled(horizon + 1, 0.0)
  var ends_at = waits(rules, relevant(rules, counters), horizon)
  later_waits = if copies > 1 { waits(rules, Counters {}, horizon) } else { [] }

  // Drawing this many copies is enough, from the draw at which gifts make up the rest.
  for drawn in 1..=copies {
    if drawn > 1 { ends_at = in_a_row(ends_at, later_waits) }
    enough_from = draws_for_gifts(rules, counters, copies - drawn) else continue
    var total = 0.0
    for draw, chance in ends_at {
      total += chance
      if draw >= enough_from {
        by_draw[draw] = by_draw[draw].max_ignoring_nan(total.min_ignoring_nan(1.0))
      }
    }
  }

  if draws_for_gifts(rules, counters, copies) is some(all_given) and all_given <= horizon {
    by_draw[all_given..].fill(1.0)
  }

  by_draw
}
