// An open wish, with all that's needed to play it.
import ./forecast { relevant }
import ./history { History }
import ./odds { Counters, Rules }
import ./playout { chances_alone }
import ./pool { Pool, position_of }
import ./worst_case { Copies, worst_case_draws }

// Where each of a pool's counters began. Pools share a counter just when they have the same home.
pub data Homes { misses: Size, losses: Size, points: Size }

pub data Goal {
  rules: Rules,
  counters: Counters,
  homes: Homes,
  // The copies that she still lacks.
  copies: Copies,
  // Their chance after each number of draws, if no earlier wish has moved the counters.
  chances: List<F64>,
}

// It can be played with up to `most_draws`.
pub fn Goal.new(pool: Pool, history: History, copies: Copies, most_draws: Size) -> Goal {
  spec position = position_of(history.pools, pool.id)
  claim result.rules == pool.rules and result.copies == copies
  claim result.counters == history.counters(pool.id)
  claim result.homes.misses == history.tally.misses.homes[position]
  claim result.homes.losses == history.tally.losses.homes[position]
  claim result.homes.points == history.tally.points.homes[position]

  (at, tally) = (position_of(history.pools, pool.id), history.tally)
  counters = history.counters(pool.id)
  horizon = min(most_draws, worst_case_draws(pool.rules, counters, copies) else most_draws)
  Goal {
    rules: pool.rules,
    counters,
    homes: Homes {
      misses: tally.misses.homes[at],
      losses: tally.losses.homes[at],
      points: tally.points.homes[at],
    },
    copies,
    chances: chances_alone(pool.rules, counters, copies, horizon),
  }
}

// How the goal that's being played sets the counters of a later one.
pub data Handover { misses: Bool, losses: Bool, points: Bool, highest: Counters }

// A counter is handed over only if it's shared, and can make a difference.
pub fn handovers(goals: [Goal]) -> List<Handover> {
  first = goals[0]
  List.filled_by(goals.size - 1, at => {
    later = goals[at + 1]
    highest = highest_counters(goals[at + 1..])
    Handover {
      misses: later.homes.misses == first.homes.misses and highest.misses > 0,
      losses: later.homes.losses == first.homes.losses and highest.losses > 0,
      points: later.homes.points == first.homes.points
        and later.rules.gift_every is not none
        and first.rules.gift_every is not none,
      highest,
    }
  })
}

pub fn Handover.is_needed(self) -> Bool { @misses or @losses or @points }

// The later goal's counters, once the one that's being played has been left at `left`.
pub fn Handover.applied(self, own: Counters, left: Counters) -> Counters {
  Counters {
    misses: if @misses { min(left.misses, @highest.misses) } else { own.misses },
    losses: if @losses { min(left.losses, @highest.losses) } else { own.losses },
    points: if @points { left.points } else { own.points },
  }
}

const longest_run = Counters { misses: 1 << 50, losses: 1 << 50 }

// The first goal's misses and losses can stop here. Going higher would change no odds, in its pool
// or in a later one that shares them.
pub fn highest_counters(goals: [Goal]) -> Counters {
  var highest = Counters {}
  for goal in goals {
    own = relevant(goal.rules, longest_run)
    if goal.homes.misses == goals[0].homes.misses {
      highest.misses = max(highest.misses, own.misses)
    }

    if goal.homes.losses == goals[0].homes.losses {
      highest.losses = max(highest.losses, own.losses)
    }
  }

  highest
}
