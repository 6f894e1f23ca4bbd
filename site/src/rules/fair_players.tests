import ./helpers { Slot, SmallPool, rising, small_pools }
import ./odds { Rules }
import ./pool { Carry, HeadStart, Pool }

fn course_of(pools: [Pool], draws: [Id], chosen: Id? = none) -> Course {
  Course { pools, earlier: [], draws, chosen }
}

test "at 50% with a guarantee on draw 2, a player's own miss makes her next prize no win" {
  course = course_of([Pool { id: 1, name: "", rules: Rules { base: 50, guarantee: 2 } }], [1, 1, 1])
  expect fair_wins(course, [[], [1], [1, 1]])
    == [no_wins, Spread(0, [0.5, 0.5]), Spread(0, [0.25, 0.5, 0.125, 0.125])]
}

fn expect_close_estimate(part: Strand, within: F64 = 0.02) {
  exact = (counted(part, 1_000_000) else panic("it's short enough to count"))[0]
  estimate = simulated(part)[0]
  for count in exact.least..=exact.least + exact.shares.size {
    expect estimate.share_below(count).is_near(exact.share_below(count), within)
  }
}

test "an estimate is within about two points of the count" (
  small: (SmallPool, SmallPool, SmallPool),
  log: List<Slot>,
  choice: Slot?,
) {
  draws = log.map(slot => Id(slot))
  pools = small_pools([small.0, small.1, small.2])
  course = course_of(pools, draws, chosen: choice.map(slot => Id(slot)))

  // Among enough courses, one is just past four standard errors. This still rounds to two points.
  for part in strands(course, [draws]) { expect_close_estimate(part, within: 0.025) }
}

test "an estimate for 1,000 draws at rising odds is within two points, and the same each time" {
  set_time_limit(120s)
  draws = List.filled(1000, Id(1))
  part = strands(course_of([Pool { id: 1, name: "", rules: rising }], draws), [draws])[0]
  expect_close_estimate(part)
  expect simulated(part) == simulated(part)
  expect counted(part, 1000) is none
}

test "counted or simulated, fair players begin at her head start, and win only in the chosen pool" {
  rules = Rules { base: 50, guarantee: 90 }
  pools = [
    Pool { id: 1, name: "", rules, head_start: HeadStart { misses: 88 } },
    Pool { id: 2, name: "", rules, carry: Carry { from: 1, counters: [:misses] } },
  ]

  // Half of them win in the first pool, and half of those in the second. The rest are guaranteed.
  part = strands(course_of(pools, [1, 2], chosen: 2), [[1, 2]])[0]
  expect counted(part, 1000) == some([Spread(0, [0.75, 0.25])])
  expect_close_estimate(part)
}

test "fair players begin with all of her losses" {
  rules = Rules {
    base: 50,
    ramp: odds.Ramp { from: 2, step: 50 },
    reset: :featured_prize,
    featured_share: 50,
    loss_limit: 2,
  }

  pool = Pool { id: 1, name: "", rules, head_start: HeadStart { losses: 2 } }

  // A first prize has to be the featured one, so it ends the run and leaves the next to chance.
  part = strands(course_of([pool], [1, 1]), [[1, 1]])[0]
  expect counted(part, 1000) == some([Spread(0, [0.5, 0.25, 0.25])])
  expect_close_estimate(part)
}

// With its own stream, this course's estimate is 2.006 points off, which is 4.1 standard errors.
test "an unlucky estimate is down to its sample, since 100 streams average out" {
  set_time_limit(120s)
  pools = [
    Pool { id: 1, name: "", rules: Rules { base: 75, reset: :featured_prize } },
    Pool {
      id: 2,
      name: "",
      rules: Rules { base: 25, guarantee: 2, featured_share: 25 },
      carry: Carry { from: 1, counters: [:misses] },
    },
  ]

  draws = List.filled_by(31, at => Id(if at is 4 | 17 | 19 | 22 | 24 | 28 | 30 { 2 } else { 1 }))
  part = strands(course_of(pools, draws, chosen: 2), [draws])[0]
  exact = (counted(part, 1000) else panic("it's short enough to count"))[0]
  estimates = List.filled_by(100, first_draw => simulated(Strand { ..part, first_draw })[0])
  for wins in 0..=7 {
    average = estimates.sum(estimate => estimate.share_below(wins)) / 100.0
    expect average.is_near(exact.share_below(wins), 0.002)
  }
}
