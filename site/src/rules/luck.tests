import random
import ./helpers { Slot, SmallPool, day, misses, prizes_on, record_of, rising, small_pools }
import ./history { Batch, replay }
import ./odds { Outcome, Rules }
import ./pool { Carry, HeadStart, Pool }
import ./tally { Tally }

fn draws_of(outcomes: List<Outcome>) -> List<Draw> {
  batch = Batch { id: 2, pool: 1, date: day("2026-03-01"), outcomes }
  replay([Pool { id: 1, name: "", rules: rising }], [batch]).draws
}

fn prize_luck(history: History, pool: Id? = none) -> Luck { prize_reading(history, pool).luck }

const first = Pool { id: 1, name: "First", rules: rising }

fn luck_in(pool: Pool, outcomes: List<Outcome>) -> Luck {
  prize_luck(record_of([pool], [(1, outcomes)]).history())
}

fn figures(luck: Luck) -> Text {
  "{luck.wins} won, {luck.expected.to_fixed(3)} predicted, {(luck.luckier_than * 100.0).to_fixed(2)}%, {luck.verdict.name}"
}

fn every_nth(run: Int, count: Size) -> List<Outcome> {
  prizes_on(List.filled_by(count / run, at => (at + 1) * run), count)
}

type ShortLog = List<(Slot, Outcome)> where it.size <= 7

fn played(pools: [Pool], log: [(Slot, Outcome)]) -> History {
  var history = History(pools)
  date = day("2026-03-01")
  for id, (pool, outcome) in log { history.add(Batch { id, pool, date, outcomes: [outcome] }) }

  history
}

fn first_judged(log: [(Slot, Outcome)], chosen: Id?) -> Size {
  log.find_where(((pool, _)) => chosen is none or chosen == pool) else log.size
}

// --- Guarantees are never luck ---

test "a prize at the guarantee adds nothing to the misses before it" {
  luck = judge(gambles_in(draws_of(misses(89) + [:other]), :prize))
  expect luck == judge(gambles_in(draws_of(misses(89)), :prize))
  expect luck.wins == 0 and luck.verdict == :unusually_low

  // That's 89 draws at 0.6%, plus 6% × (1 + 2 + … + 16) from the ramp.
  expect luck.expected.is_near(0.534 + 8.16, 1e-9)
}

test "a prize at the guarantee isn't a win or a loss, whichever prize it is" {
  expect gambles_in(draws_of(misses(89) + [each(Outcome.featured, Outcome.other)]), :featured)
    .is_empty()
}

test "a featured prize that was owed isn't a win" {
  expect gambles_in(draws_of([:other, :miss, :featured, :featured]), :featured)
    == [Gamble { chance: 50, is_won: false }, Gamble { chance: 50, is_won: true }]
}

test "a guaranteed prize is no win, for her or for fair players" {
  short = Pool { ..first, rules: Rules { base: 50, guarantee: 2 } }
  expect figures(luck_in(short, prizes_on([2, 3], 3)))
    == "1 won, 1.125 predicted, 50.00%, too_early"
}

test "a guaranteed prize in a pool that shares only its misses doesn't raise her rank" {
  coin = Pool { ..first, rules: Rules { base: 50 } }
  heir = Pool {
    ..first,
    rules: Rules {
      base: 50,
      guarantee: 2,
      reset: :featured_prize,
      featured_share: 25,
      loss_limit: 1,
    },
    carry: Carry { from: 1, counters: [:misses] },
  }

  expect luck_in(coin, [:miss]).luckier_than == 0.25
  expect prize_luck(
    record_of([coin, heir], [(1, [:miss]), (2, [:featured])]).history()
  ).luckier_than == 0.25
}

test "neither a guaranteed prize nor a gift ever raises her rank" (
  small: (SmallPool, SmallPool, SmallPool),
  log: ShortLog,
  choice: Slot?,
) {
  pools = small_pools([small.0, small.1, small.2])
  chosen = choice.map(slot => Id(slot))
  giftless = pools.map(pool => Pool { ..pool, rules: Rules { ..pool.rules, gift_every: none } })
  expect prize_reading(played(pools, log), chosen) == prize_reading(played(giftless, log), chosen)

  for at, draw in played(pools, log).draws {
    if draw.odds.prize < 100 { continue }
    before = prize_luck(played(pools, log[..at]), pool: chosen)
    after = prize_luck(played(pools, log[..at + 1]), pool: chosen)
    expect after.wins == before.wins and after.luckier_than <= before.luckier_than + 1e-9
  }
}

// --- Results held to the chances that they had ---

fn coin_flips(won: Size, lost: Size) -> List<Gamble> {
  List.filled(won, Gamble { chance: 50, is_won: true })
    + List.filled(lost, Gamble { chance: 50, is_won: false })
}

test "three heads in four flips beats 11 of the 16 ways, and ties with 4" {
  expect judge(coin_flips(3, 1)).luckier_than.is_near(13.0 / 16.0, 1e-12)
}

test "the verdict goes by how rare the result is" {
  expect judge([]).verdict == :too_early
  expect judge(coin_flips(0, 5)).verdict == :too_early
  expect judge(coin_flips(0, 6)).verdict == :unusually_low
  expect judge(coin_flips(5, 0)).verdict == :too_early
  expect judge(coin_flips(6, 0)).verdict == :unusually_high
  expect judge(coin_flips(2, 8)).verdict == :fits
  expect judge(coin_flips(1, 9)).verdict == :unusually_low
}

test "a long log is ranked by its wins" {
  // Here the standard deviation is 50 wins, and these are 2 below, 1 above and 2 above.
  expect figures(judge(coin_flips(4900, 5100)))
    == "4900 won, 5000.000 predicted, 2.28%, unusually_low"
  expect figures(judge(coin_flips(5050, 4950))) == "5050 won, 5000.000 predicted, 84.13%, fits"
  expect figures(judge(coin_flips(5100, 4900)))
    == "5100 won, 5000.000 predicted, 97.72%, unusually_high"
}

test "fifty chances at 10% predict five wins, which is enough for a verdict" {
  expect judge(List.filled_by(50, at => Gamble { chance: 10, is_won: at < 5 })).verdict == :fits
}

// --- Her rank among fair players ---

test "four prizes in 116 draws are luckier than four in 292" {
  quick = luck_in(first, prizes_on([10, 20, 30, 116], 116))
  slow = luck_in(first, prizes_on([73, 146, 219, 292], 292))
  expect quick.luckier_than > slow.luckier_than
}

test "at rising odds, she's ranked among players who make as many draws" {
  expect figures(luck_in(first, prizes_on([10, 20, 30, 116], 116)))
    == "4 won, 1.466 predicted, 99.49%, unusually_high"
  expect figures(luck_in(first, every_nth(73, 292))) == "4 won, 4.229 predicted, 44.86%, too_early"
  expect figures(luck_in(first, every_nth(75, 750))) == "10 won, 11.622 predicted, 12.75%, fits"
  expect figures(luck_in(first, every_nth(90, 90)))
    == "0 won, 1.212 predicted, 0.00%, unusually_low"
}

test "fair players carry what her pools carry" {
  log: List<(Id, List<Outcome>)> = [(1, prizes_on([10, 20, 30], 60)), (2, prizes_on([56], 56))]
  heir = Pool { ..first, carry: Carry { from: 1, counters: [:misses, :losses] } }
  expect figures(prize_luck(record_of([first, heir], log).history()))
    == "4 won, 1.466 predicted, 99.49%, unusually_high"
  expect figures(prize_luck(record_of([first, first], log).history()))
    == "4 won, 0.696 predicted, 99.69%, unusually_high"
}

test "fair players have her head start" {
  ahead = Pool { ..first, head_start: HeadStart { misses: 70 } }
  expect figures(luck_in(ahead, every_nth(10, 10))) == "1 won, 0.891 predicted, 55.44%, too_early"
}

test "at flat odds, fair players all meet the chances that she did" {
  flat = Pool { ..first, rules: Rules { base: 1 } }
  expect figures(luck_in(flat, every_nth(75, 300))) == "4 won, 3.000 predicted, 73.17%, too_early"

  // Five predicted wins are just enough for a verdict.
  expect luck_in(flat, every_nth(100, 499)).verdict == :too_early
  expect luck_in(flat, every_nth(100, 500)).verdict == :fits
}

type LogSize = Int where 1 <= it <= 4000

type Tenths = Int where 1 <= it <= 999

type Offset = Int where -40 <= it <= 40

test "at flat odds, the chances that she met rank her just as fair players do" (
  size: LogSize,
  tenths: Tenths,
  off_average: Offset,
) {
  set_time_limit(120s)
  pool = Pool { ..first, rules: Rules { base: odds.Percent.units(tenths * 1000) } }
  wins = (size * tenths / 1000 + off_average).clamp(0, size)
  history =
    record_of([pool], [(1, List.filled(wins, Outcome.featured) + misses(size - wins))]).history()
  by_players = prize_luck(history)
  by_chances = judge(gambles_in(history.draws, :prize))
  expect by_chances.luckier_than.is_near(by_players.luckier_than, 1e-6)
  expect by_chances.verdict == by_players.verdict
}

test "with the same draws from the same start, more wins never rank lower" (
  small: (SmallPool, SmallPool, SmallPool),
  draws: List<(Slot, Outcome, Outcome)>,
  choice: Slot?,
) {
  pools = small_pools([small.0, small.1, small.2])
  chosen = choice.map(slot => Id(slot))
  log = draws.map(it => (it.0, it.1))
  from = first_judged(log, chosen)
  one = prize_luck(played(pools, log), pool: chosen)
  another =
    prize_luck(played(pools, log[..from] + draws[from..].map(it => (it.0, it.2))), pool: chosen)

  expect one.expected == another.expected
  if one.wins >= another.wins { expect one.luckier_than >= another.luckier_than }
  if one.wins <= another.wins { expect one.luckier_than <= another.luckier_than }
}

// The model: every way that a fair player's draws could go, with its wins and its chance.
fn every_way(pools: [Pool], tally: Tally, draws: [Slot], chosen: Id?) -> List<(Int, F64)> {
  pool = draws.first() else return [(0, 1.0)]
  rules = pools[pool].rules
  prize = fraction(rules.odds(tally.of(pool)).prize)
  share = fraction(rules.odds(tally.of(pool)).featured)
  var ways = List<(Int, F64)>()
  for outcome in Outcome.all {
    chance = match outcome {
      :miss => 1.0 - prize
      :featured => prize * share
      :other => prize * (1.0 - share)
    }

    if chance == 0.0 { continue }
    won = if outcome != :miss and prize < 1.0 and (chosen is none or chosen == pool) {
      1
    } else {
      0
    }

    var next = copy tally
    next.set(pool, rules.after(tally.of(pool), outcome))
    for (wins, weight) in every_way(pools, next, draws[1..], chosen) {
      ways.push((won + wins, chance * weight))
    }
  }

  ways
}

fn expect_as_modeled(pools: [Pool], log: [(Slot, Outcome)], chosen: Id?) {
  from = first_judged(log, chosen)
  ways = every_way(pools, played(pools, log[..from]).tally, log[from..].map(it => it.0), chosen)
  history = played(pools, log)
  hers = history.draws.count(
    draw => (chosen is none or chosen == draw.pool)
      and draw.outcome != :miss
      and draw.odds.prize < 100
  )

  fewer = ways.sum(((wins, chance)) => if wins < hers { chance } else { 0.0 })
  same = ways.sum(((wins, chance)) => if wins == hers { chance } else { 0.0 })
  luck = prize_luck(history, pool: chosen)
  expect luck.wins == hers
  expect luck.expected.is_near(ways.sum(((wins, chance)) => F64(wins) * chance), 1e-6)
  expect luck.luckier_than.is_near(fewer + same / 2.0, 1e-6)
}

test "her rank and the prediction are those among all the ways that fair draws could go" (
  small: (SmallPool, SmallPool, SmallPool),
  log: ShortLog,
  choice: Slot?,
) {
  expect_as_modeled(small_pools([small.0, small.1, small.2]), log, choice.map(slot => Id(slot)))
}

test "her rank and the prediction are exact in a tangle of pools with different limits on losses" {
  rules = Rules {
    base: 25,
    ramp: odds.Ramp { from: 1, step: 30 },
    reset: :featured_prize,
    featured_share: 25,
    loss_limit: 1,
  }

  heir = Rules {
    ..rules,
    reset: each(odds.Reset.any_prize, odds.Reset.featured_prize),
    loss_limit: 2,
  }

  pools = [
    Pool { id: 0, name: "", rules },
    Pool { id: 1, name: "", rules: heir, carry: Carry { from: 0, counters: [:losses] } },
    Pool { id: 2, name: "", rules: heir, carry: Carry { from: 1, counters: [:misses] } },
  ]

  order: List<Slot> = [2, 0, 1, 1, 2, 0, 0]
  expect_as_modeled(pools, order.map(pool => (pool, Outcome.other)), each(none, some(0), some(2)))
}

// --- Prizes that come early or late ---

fn timing_in(pool: Pool, outcomes: List<Outcome>) -> (Verdict, Timing?) {
  history = record_of([pool], [(1, outcomes)]).history()
  verdict = prize_luck(history).verdict
  (verdict, unusual_timing(history.draws, verdict))
}

test "prizes that came late or early in their runs get a note, unless the verdict says as much" {
  expect timing_in(first, every_nth(82, 410)) == (:fits, some(:later))
  expect timing_in(first, every_nth(73, 730)) == (:fits, some(:earlier))
  expect timing_in(first, every_nth(75, 750)) == (:fits, none)
  expect timing_in(first, every_nth(90, 90)) == (:unusually_low, none)
  expect timing_in(first, every_nth(10, 40)) == (:unusually_high, none)
  expect timing_in(first, prizes_on([10, 20, 30, 120], 120)) == (:too_early, some(:later))
  expect timing_in(first, prizes_on([1, 2, 3, 4, 94], 94)) == (:unusually_high, some(:later))
}

test "a long log at flat odds gets no note about runs, which it doesn't have" {
  set_time_limit(120s)
  outcomes = prizes_on(List.filled_by(303, at => 29 * (at + 1)), 9020)
  expect timing_in(Pool { ..first, rules: Rules { base: 3 } }, outcomes) == (:fits, none)
}

// Plays a game that really follows `actual`, and logs it under the advertised rules.
fn simulated_game(actual: Rules, draw_count: Int, seed: u64) -> History {
  var rng = random.new(seed), history = History([Pool { id: 1, name: "", rules: rising }])
  date = day("2026-03-01")
  for id in 0..draw_count {
    is_won = rng.float() < fraction(actual.prize_chance(history.counters(1).misses))
    history.add(Batch { id, pool: 1, date, outcomes: [if is_won { :featured } else { :miss }] })
  }

  history
}

test "a fair game is seldom called unusual, and one whose ramp starts late is caught" {
  set_time_limit(120s)
  fair = List.filled_by(200, seed => simulated_game(rising, 600, u64(seed)))
  expect fair.count(game => prize_luck(game).verdict is :unusually_low | :unusually_high) <= 14
  expect fair.count(game => unusual_timing(game.draws, :fits) is not none) <= 14

  late = Rules { ..rising, ramp: odds.Ramp { from: 80, step: 6 } }
  rigged = List.filled_by(50, seed => simulated_game(late, 1500, u64(seed)))
  caught = rigged.count(game => {
    verdict = prize_luck(game).verdict
    verdict == :unusually_low or unusual_timing(game.draws, verdict) == :later
  })

  expect caught >= 48
}

// --- The chart ---

fn expect_line_to_agree(reading: Reading) {
  Reading { luck, points } = reading
  last = points[points.size - 1]
  expect last.tries == luck.tries and last.surplus == F64(luck.wins) - luck.expected
  expect (last.surplus < last.low) == (luck.verdict == :unusually_low)
  expect (last.surplus > last.high) == (luck.verdict == :unusually_high)
}

test "the line ends at her surplus, and outside the band just when the verdict is unusual" (
  small: (SmallPool, SmallPool, SmallPool),
  log: List<(Slot, Outcome)>,
  choice: Slot?,
) {
  history = played(small_pools([small.0, small.1, small.2]), log)
  expect_line_to_agree(prize_reading(history, choice.map(slot => Id(slot))))
}

test "the featured prize's line ends at her surplus, and outside the band just when that's unusual" (
  small: (SmallPool, SmallPool, SmallPool),
  log: List<(Slot, Outcome)>,
) {
  history = played(small_pools([small.0, small.1, small.2]), log)
  expect_line_to_agree(featured_reading(history.draws))
}

test "four 50/50s in a row aren't unusual, so they stay inside the band" {
  Reading { luck, points } = featured_reading(draws_of(List.filled(4, Outcome.featured)))
  expect luck.verdict == :too_early and points[4].surplus < points[4].high
}
