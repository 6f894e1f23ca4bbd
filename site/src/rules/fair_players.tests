import ./helpers { Slot, SmallPool, rising, small_pools }
import ./odds { Rules }
import ./pool { Pool }

fn course_of(pools: [Pool], draws: [Id]) -> Course {
  Course { pools, earlier: [], draws, chosen: none }
}

test "at 50% with a guarantee on draw 2, a player's own miss makes her next prize no win" {
  course = course_of([Pool { id: 1, name: "", rules: Rules { base: 50, guarantee: 2 } }], [1, 1, 1])
  expect fair_wins(course, [[], [1], [1, 1]])
    == [no_wins, Spread(0, [0.5, 0.5]), Spread(0, [0.25, 0.5, 0.125, 0.125])]
}

fn expect_close_estimate(part: Strand) {
  exact = (counted(part, 1_000_000) else panic("it's short enough to count"))[0]
  estimate = simulated(part)[0]
  for count in exact.least..=exact.least + exact.shares.size {
    expect estimate.share_below(count).is_near(exact.share_below(count), 0.02)
  }
}

test "an estimate is within two points of the count" (
  small: (SmallPool, SmallPool, SmallPool),
  log: List<Slot>,
) {
  draws = log.map(slot => Id(slot))
  for part in strands(course_of(small_pools([small.0, small.1, small.2]), draws), [draws]) {
    expect_close_estimate(part)
  }
}

test "so it is over 1,000 draws at rising odds, and it's the same each time" {
  set_time_limit(120s)
  draws = List.filled(1000, Id(1))
  part = strands(course_of([Pool { id: 1, name: "", rules: rising }], draws), [draws])[0]
  expect_close_estimate(part)
  expect simulated(part) == simulated(part)
  expect counted(part, 1000) is none
}
