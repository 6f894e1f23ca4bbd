// Compares results with the stated odds, in two ways. `judge` holds each result to the chance that
// it had at the time. That can't rank players by their prizes, since a long run meets higher
// chances than a short one, so `prize_reading` compares her with fair players who make the same
// draws.
import ./course { Course, is_judged }
import ./fair_players { fair_wins }
import ./history { Draw, History }
import ./odds { Chance, certain, fraction }
import ./pool { Id }
import ./spread { Spread, no_wins }

// A draw leaves up to two things to chance: whether there's a prize, and whether it's featured.
pub type Question = prize | featured

// Something that could have gone either way. A guarantee can't be written as one.
pub data Gamble { chance: Chance, is_won: Bool } where chance < certain

pub fn gamble_in(draw: Draw, question: Question) -> Gamble? {
  claim if question == :prize {
    if result is some(gamble) {
      gamble.chance == draw.odds.prize and gamble.is_won == (draw.outcome != :miss)
    } else {
      draw.odds.prize == 100
    }
  }

  claim if question == :featured {
    if result is some(gamble) {
      draw.outcome != :miss
        and gamble.chance == draw.odds.featured
        and gamble.is_won == (draw.outcome == :featured)
    } else {
      draw.odds.prize == 100 or draw.odds.featured == 100 or draw.outcome == :miss
    }
  }

  // A guaranteed prize isn't luck, even if it turns out to be the featured one. Leaving out those
  // that don't as well keeps the count fair.
  if draw.odds.prize == certain { return none }
  match question {
    :prize => Gamble { chance: draw.odds.prize, is_won: draw.outcome != :miss }
    :featured if draw.outcome != :miss and draw.odds.featured < certain => Gamble {
      chance: draw.odds.featured,
      is_won: draw.outcome == :featured,
    }
    :featured => none
  }
}

// The results that are judged count only through this list.
pub fn gambles_in(draws: [Draw], question: Question) -> List<Gamble> {
  draws.filter_map(draw => gamble_in(draw, question))
}

// Wherever a guaranteed result falls in the log, it adds nothing to her wins or her gambles.
pub proof fn a_guarantee_is_never_luck(earlier: [Draw], draw: Draw, later: [Draw]) {
  require earlier.size + later.size < Size.max_items()
  claim if draw.odds.prize == 100 {
    gambles_in(earlier + [draw] + later, :prize) == gambles_in(earlier + later, :prize)
  }

  claim if draw.odds.prize == 100 or draw.odds.featured == 100 {
    gambles_in(earlier + [draw] + later, :featured) == gambles_in(earlier + later, :featured)
  }
}

pub type Verdict = too_early | fits | unusually_low | unusually_high

// A result is unusual if fair odds would go that far in its direction less often than this.
const unusual = 0.025

// With fewer wins than this expected, almost any odds would seem to fit.
const enough_expected = 5.0

// `luckier_than` is the share of fair players who'd win less, counting half of those who'd tie.
pub data Luck { tries: Int, wins: Int, expected: F64, luckier_than: F64, verdict: Verdict }

// The shares of fair players who have fewer wins than she does, and just as many.
data Rank { fewer: F64, same: F64 }

fn Rank.is_low(self) -> Bool { @fewer + @same < unusual }

fn Rank.is_high(self) -> Bool { 1.0 - @fewer < unusual }

fn Rank.luck(self, tries: Int, wins: Int, expected: F64) -> Luck {
  verdict: Verdict = if @is_low() {
    :unusually_low
  } else if @is_high() {
    :unusually_high
  } else if expected < enough_expected {
    :too_early
  } else {
    :fits
  }

  Luck { tries, wins, expected, luckier_than: @fewer + @same / 2.0, verdict }
}

// Her wins after some tries, and the ends of the usual range, each measured from the prediction.
pub data Point { tries: Int, surplus: F64, low: F64, high: F64 }

// The answer to one question, and how it got there.
pub data Reading { luck: Luck, points: List<Point> }

pub fn Reading.has_any_chance(self) -> Bool { @luck.wins > 0 or @luck.expected > 0.0 }

pub fn judged_draws(history: History, chosen: Id?) -> List<Draw> {
  claim result == history.draws.filter(draw => chosen is none or chosen == draw.pool)

  history.draws.filter(draw => is_judged(draw.pool, chosen))
}

fn wins_in(draws: [Draw]) -> Size { draws.count(draw => gamble_in(draw, :prize)?.is_won == true) }

// Each leg ends in a point, for which all the fair players' wins have to be added up.
const max_legs = 120

// How many tries have been made at the end of each leg. The last leg takes in all of them.
fn stops_in(tries: Size) -> List<Size> {
  claim result.last() == tries

  leg_count = min(tries, max_legs)
  List.filled_by(leg_count + 1, leg => leg * tries / max(leg_count, 1))
}

fn stops_on(course: Course) -> List<Size> {
  claim result.last() == course.judged_in(course.draws)

  stops_in(course.judged_in(course.draws))
}

fn fair_spreads(course: Course) -> List<Spread> { fair_wins(course, course.legs(stops_on(course))) }

pub fn prize_reading(history: History, chosen: Id?) -> Reading {
  // Her wins are just the prizes that she drew in the pools that are judged, and could have missed.
  claim result.luck.wins
    == history.draws
      .filter(draw => chosen is none or chosen == draw.pool)
      .count(draw => draw.outcome != :miss and draw.odds.prize < 100)
  claim result.luck.tries == history.draws.count(draw => chosen is none or chosen == draw.pool)

  // She's placed among fair players, who are given her course and nothing else.
  spec fair = fair_spreads(Course(history, chosen)).last()
  claim fair is some(spread)
    and identical(result.luck.expected, spread.average())
    and identical(
      result.luck.luckier_than,
      spread.share_below(result.luck.wins) + spread.share_with(result.luck.wins) / 2.0,
    )

  draws = judged_draws(history, chosen)
  course = Course(history, chosen)
  stops = stops_on(course)
  spreads = fair_spreads(course)

  wins = wins_in(draws)
  at_end = spreads[spreads.size - 1]
  Reading {
    luck: rank_in(at_end, wins).luck(draws.size, wins, at_end.average()),
    points: List.filled_by(
      stops.size,
      leg => point_in(spreads[leg], stops[leg], wins_in(draws[..stops[leg]])),
    ),
  }
}

// Two players who make the same draws from the same start are given the same prediction.
pub proof fn her_results_never_change_the_prediction(one: History, another: History, chosen: Id?) {
  require Course(one, chosen) == Course(another, chosen)
  claim if prize_reading(one, chosen) returns first
      and prize_reading(another, chosen) returns second {
    identical(first.luck.expected, second.luck.expected)
  }
}

fn rank_in(fair: Spread, wins: Int) -> Rank {
  Rank { fewer: fair.share_below(wins), same: fair.share_with(wins) }
}

// The usual range goes half a win past the last that isn't unusual, so she's never on its edge.
fn point_in(fair: Spread, tries: Int, her_wins: Int) -> Point {
  possible = List.filled_by(fair.shares.size, more => fair.least + more)
  first_usual = fair.least + possible.partition_point(wins => rank_in(fair, wins).is_low())
  first_high = fair.least + possible.partition_point(wins => not rank_in(fair, wins).is_high())
  expected = fair.average()
  Point {
    tries,
    surplus: F64(her_wins) - expected,
    low: F64(first_usual) - 0.5 - expected,
    high: F64(first_high) - 0.5 - expected,
  }
}

pub type Timing = later | earlier

// A game whose odds rise later than stated can cost her too few wins to show in `verdict`. But her
// misses at chances that were said to be high give it away.
pub fn unusual_timing(draws: [Draw], verdict: Verdict) -> Timing? {
  by_her_chances = judge(gambles_in(draws, :prize)).verdict
  if by_her_chances == verdict { return none }
  match by_her_chances {
    :unusually_low => :later
    :unusually_high => :earlier
    :too_early | :fits => none
  }
}

pub fn featured_reading(draws: [Draw]) -> Reading {
  // It counts just the prizes that could have missed, and could have been another prize.
  claim result.luck.tries == draws.count(
    draw => draw.outcome != :miss and draw.odds.prize < 100 and draw.odds.featured < 100
  )
  claim result.luck.wins == draws.count(
    draw => draw.outcome == :featured and draw.odds.prize < 100 and draw.odds.featured < 100
  )

  gambles = gambles_in(draws, :featured)
  Reading { luck: judge(gambles), points: points_along(gambles) }
}

fn points_along(gambles: [Gamble]) -> List<Point> {
  var points = List<Point>(), fair = no_wins, made: Size = 0
  for stop in stops_in(gambles.size) {
    fair = after_gambles(fair, gambles[made..stop])
    points.push(point_in(fair, stop, gambles[..stop].count(gamble => gamble.is_won)))
    made = stop
  }

  points
}

fn judge(gambles: [Gamble]) -> Luck {
  claim result.tries == gambles.size and result.wins == gambles.count(gamble => gamble.is_won)

  fair = after_gambles(no_wins, gambles)
  wins = gambles.count(gamble => gamble.is_won)
  rank_in(fair, wins).luck(gambles.size, wins, fair.average())
}

// The wins of players who go on to take the same chances as she did.
fn after_gambles(before: Spread, gambles: [Gamble]) -> Spread {
  var wins = copy before
  for gamble in gambles {
    chance = fraction(gamble.chance)
    wins = Spread { least: 0, shares: [1.0 - chance, chance] }.plus(wins)
  }

  wins
}
