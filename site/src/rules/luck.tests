import random
import ./helpers { Slot, SmallPool, day, misses, prizes_on, record_of, rising, small_pools }
import ./history { Batch, History, replay }
import ./odds { Outcome, Rules }
import ./pool { Id, Pool }
import ./tally { Tally }

fn coin_flips(won: Size, lost: Size) -> List<Gamble> {
  List.filled(won, Gamble { chance: 50, is_won: true })
    + List.filled(lost, Gamble { chance: 50, is_won: false })
}

fn draws_of(outcomes: List<Outcome>) -> List<Draw> {
  batch = Batch { id: 2, pool: 1, date: day("2026-03-01"), outcomes }
  replay([Pool { id: 1, name: "", rules: rising }], [batch]).draws
}

test "a prize at the guarantee adds nothing to the misses before it" {
  luck = judge(gambles_in(draws_of(misses(89) + [:other]), :prize))
  expect luck == judge(gambles_in(draws_of(misses(89)), :prize))
  expect luck.score.wins == 0 and luck.verdict == :unusually_low

  // That's 89 draws at 0.6%, plus 6% × (1 + 2 + … + 16) from the ramp.
  expect luck.score.expected.is_near(0.534 + 8.16, 1e-9)
}

test "a prize at the guarantee isn't a win or a loss, whichever prize it is" {
  expect gambles_in(draws_of(misses(89) + [each(Outcome.featured, Outcome.other)]), :featured)
    .is_empty()
}

test "a featured prize that was owed isn't a win" {
  expect gambles_in(draws_of([:other, :miss, :featured, :featured]), :featured)
    == [Gamble { chance: 50, is_won: false }, Gamble { chance: 50, is_won: true }]
}

test "three heads in four flips beats 11 of the 16 ways, and ties with 4" {
  expect judge(coin_flips(3, 1)).luckier_than.is_near(13.0 / 16.0, 1e-12)
}

test "the verdict goes by how rare the result is" {
  expect judge([]).verdict == :too_early
  expect judge(coin_flips(0, 5)).verdict == :too_early
  expect judge(coin_flips(0, 6)).verdict == :unusually_low
  expect judge(coin_flips(5, 0)).verdict == :too_early
  expect judge(coin_flips(6, 0)).verdict == :unusually_high
  expect judge(coin_flips(2, 8)).verdict == :fits
  expect judge(coin_flips(1, 9)).verdict == :unusually_low
}

test "for a long log, the bell curve is close to the count" {
  wins = each(200, 240, 270)
  gambles = List.filled_by(8000, at => Gamble { chance: 3, is_won: at < wins })
  counted = counted_standing(gambles, wins)
  estimated = estimated_standing(running_scores(gambles)[8000])
  expect (counted.fewer - estimated.fewer).abs() < 0.005
  expect (counted.same - estimated.same).abs() < 0.001
}

// Plays a game that really follows `actual`, and judges it against the advertised rules.
fn simulated_verdict(actual: Rules, draw_count: Int, seed: u64) -> Verdict {
  var rng = random.new(seed), history = History([Pool { id: 1, name: "", rules: rising }])
  date = day("2026-03-01")
  for id in 0..draw_count {
    is_won = rng.float() < fraction(actual.prize_chance(history.counters(1).misses))
    history.add(Batch { id, pool: 1, date, outcomes: [if is_won { :featured } else { :miss }] })
  }

  judge(gambles_in(history.draws, :prize)).verdict
}

test "a fair game is seldom called unusual, and one whose ramp starts late is caught" {
  set_time_limit(120s)
  fair = List.filled_by(200, seed => simulated_verdict(rising, 600, u64(seed)))
  expect fair.count(verdict => verdict is :unusually_low | :unusually_high) <= 14

  late = Rules { ..rising, ramp: odds.Ramp { from: 80, step: 6 } }
  rigged = List.filled_by(50, seed => simulated_verdict(late, 1500, u64(seed)))
  expect rigged.count(verdict => verdict == :unusually_low) >= 48
}

// What the screen says under "Drawing a prize".
fn prize_luck(history: History, pool: Id? = none) -> Luck {
  judge(gambles_in(history.draws.filter(draw => pool is none or draw.pool == pool), :prize))
}

const first = Pool { id: 1, name: "First", rules: rising }

fn luck_in(pool: Pool, outcomes: List<Outcome>) -> Luck {
  prize_luck(record_of([pool], [(1, outcomes)]).history())
}

test "four prizes in 116 draws are luckier than four in 292" {
  quick = luck_in(first, prizes_on([10, 20, 30, 116], 116))
  slow = luck_in(first, prizes_on([73, 146, 219, 292], 292))
  expect quick.luckier_than > slow.luckier_than
}

type ShortLog = List<(Slot, Outcome)> where it.size <= 7

fn played(pools: [Pool], log: [(Slot, Outcome)]) -> History {
  var history = History(pools)
  date = day("2026-03-01")
  for id, (pool, outcome) in log { history.add(Batch { id, pool, date, outcomes: [outcome] }) }

  history
}

fn first_judged(log: [(Slot, Outcome)], chosen: Id?) -> Size {
  log.find_where(((pool, _)) => chosen is none or chosen == pool) else log.size
}

// The model: every way that a fair player's draws could go, with its wins and its chance.
fn every_way(pools: [Pool], tally: Tally, draws: [Slot], chosen: Id?) -> List<(Int, F64)> {
  pool = draws.first() else return [(0, 1.0)]
  rules = pools[pool].rules
  prize = fraction(rules.odds(tally.of(pool)).prize)
  share = fraction(rules.odds(tally.of(pool)).featured)
  var ways = List<(Int, F64)>()
  for outcome in Outcome.all {
    chance = match outcome {
      :miss => 1.0 - prize
      :featured => prize * share
      :other => prize * (1.0 - share)
    }

    if chance == 0.0 { continue }
    won = if outcome != :miss and prize < 1.0 and (chosen is none or chosen == pool) {
      1
    } else {
      0
    }

    var next = copy tally
    next.set(pool, rules.after(tally.of(pool), outcome))
    for (wins, weight) in every_way(pools, next, draws[1..], chosen) {
      ways.push((won + wins, chance * weight))
    }
  }

  ways
}

test "her rank and the prediction are those among all the ways that fair draws could go" (
  small: (SmallPool, SmallPool, SmallPool),
  log: ShortLog,
  choice: Slot?,
) {
  pools = small_pools([small.0, small.1, small.2])
  chosen = choice.map(slot => Id(slot))
  from = first_judged(log, chosen)
  ways = every_way(pools, played(pools, log[..from]).tally, log[from..].map(it => it.0), chosen)
  history = played(pools, log)
  hers = history.draws.count(
    draw => (chosen is none or chosen == draw.pool)
      and draw.outcome != :miss
      and draw.odds.prize < 100
  )

  fewer = ways.sum(((wins, chance)) => if wins < hers { chance } else { 0.0 })
  same = ways.sum(((wins, chance)) => if wins == hers { chance } else { 0.0 })
  luck = prize_luck(history, pool: chosen)
  expect luck.score.wins == hers
  expect luck.score.expected.is_near(ways.sum(((wins, chance)) => F64(wins) * chance), 1e-6)
  expect luck.luckier_than.is_near(fewer + same / 2.0, 1e-6)
}

test "with the same draws from the same start, more wins never rank lower" (
  small: (SmallPool, SmallPool, SmallPool),
  draws: List<(Slot, Outcome, Outcome)>,
  choice: Slot?,
) {
  pools = small_pools([small.0, small.1, small.2])
  chosen = choice.map(slot => Id(slot))
  log = draws.map(it => (it.0, it.1))
  from = first_judged(log, chosen)
  one = prize_luck(played(pools, log), pool: chosen)
  another =
    prize_luck(played(pools, log[..from] + draws[from..].map(it => (it.0, it.2))), pool: chosen)

  expect one.score.expected == another.score.expected
  if one.score.wins >= another.score.wins { expect one.luckier_than >= another.luckier_than }
  if one.score.wins <= another.score.wins { expect one.luckier_than <= another.luckier_than }
}
