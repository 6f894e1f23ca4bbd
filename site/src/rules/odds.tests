import ./helpers { rising }

test "the chance is flat, then rises from the stated draw, and is certain at the guarantee" {
  expect rising.prize_chance(0) == 0.6
  expect rising.prize_chance(72) == 0.6
  expect rising.prize_chance(73) == 6.6
  expect rising.prize_chance(88) == 96.6
  expect rising.prize_chance(89) == 100
  expect rising.prize_chance(500) == 100
}

test "a ramp can reach certainty with no stated guarantee" {
  rules = Rules { base: 2, ramp: Ramp { from: 51, step: 2 } }
  expect rules.odds(Counters { misses: 97 }).allows(:miss)
  expect not rules.odds(Counters { misses: 98 }).allows(:miss)
}

test "another prize ends the run, and makes the next prize the featured one" {
  counters = rising.after(Counters { misses: 40 }, :other)
  expect counters == Counters { misses: 0, losses: 1 }
  expect rising.odds(counters) == Odds { prize: 0.6, featured: 100 }
  expect rising.after(counters, :featured) == Counters {}
}

test "a run that only the featured prize ends goes on past other prizes" {
  rules = Rules { base: 1, guarantee: 330, reset: :featured_prize, featured_share: 80 }
  expect rules.after(Counters { misses: 40 }, :other) == Counters { misses: 41, losses: 1 }
  expect rules.odds(Counters { misses: 328 }) == Odds { prize: 1, featured: 80 }
  expect rules.odds(Counters { misses: 329 }) == Odds { prize: 100, featured: 100 }
}

test "points are traded for a gift, which leaves the run as it was" {
  rules = Rules { base: 3, gift_every: 200 }
  expect not rules.earns_gift(Counters { points: 198 })
  expect rules.earns_gift(Counters { points: 199 })
  expect rules.after(Counters { misses: 7, points: 199 }, :miss) == Counters { misses: 8 }
}
