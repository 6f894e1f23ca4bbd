// An open wish, with all that's needed to play it.
import ./forecast
import ./history { History }
import ./odds { Counters, Rules }
import ./pool { Pool, position_of }
import ./worst_case { Copies, worst_case_draws }

// Where each of a pool's counters began. Pools share a counter just when they have the same home.
pub data Homes { misses: Size, losses: Size, points: Size }

pub data Goal {
  rules: Rules,
  counters: Counters,
  homes: Homes,
  // The copies that she still lacks.
  copies: Copies,
  // Their chance after each number of draws, if no earlier wish has moved the counters.
  chances: List<F64>,
}

// It can be played with up to `most_draws`.
pub fn Goal.new(pool: Pool, history: History, copies: Copies, most_draws: Size) -> Goal {
  spec position = position_of(history.pools, pool.id)
  claim result.rules == pool.rules and result.copies == copies
  claim result.counters == history.counters(pool.id)
  claim result.homes.misses == history.tally.misses.homes[position]
  claim result.homes.losses == history.tally.losses.homes[position]
  claim result.homes.points == history.tally.points.homes[position]

  (at, tally) = (position_of(history.pools, pool.id), history.tally)
  counters = history.counters(pool.id)
  horizon = min(most_draws, worst_case_draws(pool.rules, counters, copies) else most_draws)
  Goal {
    rules: pool.rules,
    counters,
    homes: Homes {
      misses: tally.misses.homes[at],
      losses: tally.losses.homes[at],
      points: tally.points.homes[at],
    },
    copies,
    chances: forecast.chances(pool.rules, counters, copies, horizon),
  }
}
