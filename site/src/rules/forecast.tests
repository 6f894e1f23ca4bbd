import ./helpers { Few, SmallRules, rising }
import ./presets { Preset }

test "flat odds give the same forecast after any number of misses" {
  rules = Rules { base: 3, featured_share: 25 }
  fresh = chances(rules, Counters {}, 1, 100)
  expect fresh[100].is_near(1.0 - 0.9925.powi(100), 1e-12)
  expect chances(rules, Counters { misses: 500, losses: 12 }, 1, 100) == fresh
}

test "close to the ramp, the next three draws are at 0.6%, 6.6% and 12.6%" {
  forecast = chances(rising, Counters { misses: 72, losses: 1 }, 1, 18)
  expect forecast[0] == 0.0
  expect forecast[3].is_near(1.0 - 0.994 * 0.934 * 0.874, 1e-12)
  expect forecast[18].is_near(1.0, 1e-12)
}

test "a gift makes the prize certain, but does nothing before then" {
  forecast = chances(Rules { base: 1, gift_every: 200 }, Counters { points: 190 }, 1, 10)
  expect forecast[9].is_near(1.0 - 0.99.powi(9), 1e-12)
  expect forecast[10] == 1.0
}

// Adds up the whole tree of outcomes.
fn tree_chance(rules: Rules, counters: Counters, copies: Int, draws: Int) -> F64 {
  if copies <= 0 { return 1.0 }
  if draws == 0 { return 0.0 }
  needed = copies - if rules.earns_gift(counters) { 1 } else { 0 }
  prize = F64(rules.odds(counters).prize.units) / 1e6
  featured = F64(rules.odds(counters).featured.units) / 1e6
  miss = tree_chance(rules, rules.after(counters, :miss), needed, draws - 1)
  other = tree_chance(rules, rules.after(counters, :other), needed, draws - 1)
  win = tree_chance(rules, rules.after(counters, :featured), needed - 1, draws - 1)
  (1.0 - prize) * miss + prize * (featured * win + (1.0 - featured) * other)
}

test "the forecast agrees with the whole tree of outcomes" (
  small: SmallRules,
  misses: Few,
  losses: Few,
  points: Few,
  copies: Few,
) {
  set_time_limit(120s)
  counters = Counters { misses: misses - 1, losses: losses - 1, points: (points - 1) * 3 }
  for draws, chance in chances(small.rules(), counters, copies, 6) {
    expect chance.is_near(tree_chance(small.rules(), counters, copies, draws), 1e-12)
  }
}

// Follows the share of players at each value of the whole counters, and drops or caps nothing.
fn followed_chances(rules: Rules, start: Counters, copies: Int, horizon: Size) -> List<F64> {
  var waiting = Map<(Counters, Int), F64>(), by_draw: List<F64> = [0.0]
  waiting[(start, copies)] = 1.0
  for _ in 0..horizon {
    var next = Map<(Counters, Int), F64>()
    for (counters, needed), share in waiting {
      prize = F64(rules.odds(counters).prize.units) / 1e6
      featured = prize * F64(rules.odds(counters).featured.units) / 1e6
      ways = [
        (Outcome.miss, 1.0 - prize),
        (Outcome.featured, featured),
        (Outcome.other, prize - featured),
      ]
      for (outcome, chance) in ways {
        left = needed - [outcome == :featured, rules.earns_gift(counters)].count(it => it)
        if left > 0 and chance > 0.0 {
          next.get_or_insert((rules.after(counters, outcome), left), 0.0) += share * chance
        }
      }
    }

    by_draw.push(1.0 - next.values().sum())
    waiting = next
  }

  by_draw
}

test "over long runs of each preset, the forecast agrees with following every player" {
  set_time_limit(120s)
  rules = each(Preset.all).rules()
  copies = each(1, 3)
  counters = Counters { misses: each(40, 260), losses: 1, points: 150 }
  followed = followed_chances(rules, counters, copies, 100)
  for draws, chance in chances(rules, counters, copies, 100) {
    expect chance.is_near(followed[draws], 1e-10)
  }
}
