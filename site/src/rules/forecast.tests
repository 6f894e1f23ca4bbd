import ./helpers { Few, SmallRules, rising }

test "flat odds give the same forecast after any number of misses" {
  rules = Rules { base: 3, featured_share: 25 }
  fresh = chances(rules, Counters {}, 1, 100)
  expect fresh[100].is_near(1.0 - 0.9925.powi(100), 1e-12)
  expect chances(rules, Counters { misses: 500, losses: 12 }, 1, 100) == fresh
}

test "close to the ramp, the next three draws are at 0.6%, 6.6% and 12.6%" {
  forecast = chances(rising, Counters { misses: 72, losses: 1 }, 1, 18)
  expect forecast[0] == 0.0
  expect forecast[3].is_near(1.0 - 0.994 * 0.934 * 0.874, 1e-12)
  expect forecast[18].is_near(1.0, 1e-12)
}

test "a gift makes the prize certain, but does nothing before then" {
  forecast = chances(Rules { base: 1, gift_every: 200 }, Counters { points: 190 }, 1, 10)
  expect forecast[9].is_near(1.0 - 0.99.powi(9), 1e-12)
  expect forecast[10] == 1.0
}

// Adds up the whole tree of outcomes.
fn tree_chance(rules: Rules, counters: Counters, copies: Int, draws: Int) -> F64 {
  if copies <= 0 { return 1.0 }
  if draws == 0 { return 0.0 }
  needed = copies - if rules.earns_gift(counters) { 1 } else { 0 }
  prize = F64(rules.odds(counters).prize.units) / 1e6
  featured = F64(rules.odds(counters).featured.units) / 1e6
  miss = tree_chance(rules, rules.after(counters, :miss), needed, draws - 1)
  other = tree_chance(rules, rules.after(counters, :other), needed, draws - 1)
  win = tree_chance(rules, rules.after(counters, :featured), needed - 1, draws - 1)
  (1.0 - prize) * miss + prize * (featured * win + (1.0 - featured) * other)
}

test "the forecast agrees with the whole tree of outcomes" (
  small: SmallRules,
  misses: Few,
  losses: Few,
  points: Few,
  copies: Few,
) {
  set_time_limit(120s)
  counters = Counters { misses: misses - 1, losses: losses - 1, points: (points - 1) * 3 }
  for draws, chance in chances(small.rules(), counters, copies, 6) {
    expect chance.is_near(tree_chance(small.rules(), counters, copies, draws), 1e-12)
  }
}
