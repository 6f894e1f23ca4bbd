import ./odds { Rules }
import ./pool { Carry, HeadStart }

fn pool(id: Size, carry: Carry? = none, head_start: HeadStart = HeadStart {}) -> Pool {
  Pool { id, name: "Pool {id}", rules: Rules { base: 1 }, carry, head_start }
}

test "only the listed counters carry, and they carry along a chain" {
  var tally = Tally([
    pool(10),
    pool(20, carry: Carry { from: 10, counters: [:misses, :losses] }),
    pool(30, carry: Carry { from: 20, counters: [:misses, :points] }),
    pool(40),
  ])

  tally.set(0, Counters { misses: 7, losses: 1, points: 50 })
  expect tally.of(1) == Counters { misses: 7, losses: 1 }
  expect tally.of(2) == Counters { misses: 7 }
  expect tally.of(3) == Counters {}

  tally.set(2, Counters { misses: 9, losses: 2, points: 2 })
  expect tally.of(0) == Counters { misses: 9, losses: 1, points: 50 }
  expect tally.of(1) == Counters { misses: 9, losses: 1, points: 2 }
}

test "a head start counts only for a counter that isn't carried" {
  tally = Tally([
    pool(1, head_start: HeadStart { misses: 30, points: 4 }),
    pool(2, carry: Carry { from: 1, counters: [:misses] }, head_start: HeadStart {
      misses: 5,
      losses: 1,
    }),
  ])

  expect tally.of(1) == Counters { misses: 30, losses: 1 }
}
