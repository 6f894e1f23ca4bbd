import ./helpers { Few, SmallRules, rising }

test "the worst case is the rest of this run, and a whole run for each loss that can follow" {
  expect worst_case_draws(rising, Counters {}, 1) == 180
  expect worst_case_draws(rising, Counters { misses: 62 }, 1) == 118
  expect worst_case_draws(rising, Counters { misses: 62, losses: 1 }, 1) == 28
  expect worst_case_draws(rising, Counters { misses: 62, losses: 1 }, 3) == 388
}

test "with no guarantee of the featured prize, there's no worst case" {
  expect worst_case_draws(Rules { base: 3 }, Counters { misses: 900 }, 1) is none
  expect worst_case_draws(Rules { ..rising, loss_limit: none }, Counters { losses: 9 }, 1) is none
}

test "gifts and draws can each supply some of the copies" {
  expect worst_case_draws(Rules { base: 3, gift_every: 200 }, Counters { points: 50 }, 2) == 350
  expect worst_case_draws(Rules { ..rising, gift_every: 200 }, Counters {}, 2) == 200
}

// Tries every sequence of outcomes, and gives up after `patience` draws.
fn searched(rules: Rules, counters: Counters, copies: Int, patience: Int) -> Int? {
  var open = Set.of([(counters, copies)])
  for draws in 1..=patience {
    var next = Set<(Counters, Int)>()
    for (state, needed) in open {
      for outcome in Outcome.all {
        gained = [outcome == :featured, rules.earns_gift(state)].count(it => it)
        if rules.odds(state).allows(outcome) and gained < needed {
          after = rules.after(state, outcome)
          capped = Counters { ..after, misses: min(after.misses, 9), losses: min(after.losses, 9) }
          next.add((capped, needed - gained))
        }
      }
    }

    if next.is_empty() { return draws }
    open = next
  }

  none
}

test "the worst case agrees with a search of every outcome" (
  small: SmallRules,
  misses: Few,
  losses: Few,
  points: Few,
  copies: Few,
) {
  set_time_limit(120s)
  counters = Counters { misses: misses - 1, losses: losses - 1, points: (points - 1) * 3 }
  expect worst_case_draws(small.rules(), counters, copies)
    == searched(small.rules(), counters, copies, 130)
}
