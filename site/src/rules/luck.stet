// Compares results with the stated odds. Each draw is held to the chance that it had at the time,
// so a prize that comes late in a ramp is less of a surprise than one that comes early.
import ./history { Draw }
import ./odds { Chance, certain, fraction }

// A draw leaves up to two things to chance: whether there's a prize, and whether it's featured.
pub type Question = prize | featured

// Something that could have gone either way. A guarantee can't be written as one.
pub data Gamble { chance: Chance, is_won: Bool } where chance < certain

pub fn gamble_in(draw: Draw, question: Question) -> Gamble? {
  claim if question == :prize {
    if result is some(gamble) {
      gamble.chance == draw.odds.prize and gamble.is_won == (draw.outcome != :miss)
    } else {
      draw.odds.prize == 100
    }
  }

  claim if question == :featured {
    if result is some(gamble) {
      draw.outcome != :miss
        and gamble.chance == draw.odds.featured
        and gamble.is_won == (draw.outcome == :featured)
    } else {
      draw.odds.prize == 100 or draw.odds.featured == 100 or draw.outcome == :miss
    }
  }

  // A guaranteed prize isn't luck, even if it turns out to be the featured one. Leaving out those
  // that don't as well keeps the count fair.
  if draw.odds.prize == certain { return none }
  match question {
    :prize => Gamble { chance: draw.odds.prize, is_won: draw.outcome != :miss }
    :featured if draw.outcome != :miss and draw.odds.featured < certain => Gamble {
      chance: draw.odds.featured,
      is_won: draw.outcome == :featured,
    }
    :featured => none
  }
}

// Every figure about luck is worked out from this list alone.
pub fn gambles_in(draws: [Draw], question: Question) -> List<Gamble> {
  draws.filter_map(draw => gamble_in(draw, question))
}

// Wherever a guaranteed result falls in the log, luck is the same as if it had never happened.
pub proof fn a_guarantee_is_never_luck(earlier: [Draw], draw: Draw, later: [Draw]) {
  require earlier.size + later.size < Size.max_items()
  claim if draw.odds.prize == 100 {
    gambles_in(earlier + [draw] + later, :prize) == gambles_in(earlier + later, :prize)
  }

  claim if draw.odds.prize == 100 or draw.odds.featured == 100 {
    gambles_in(earlier + [draw] + later, :featured) == gambles_in(earlier + later, :featured)
  }
}

pub type Verdict = too_early | fits | unusually_low | unusually_high

// A result is unusual if fair odds would go that far in its direction less often than this.
const unusual = 0.025

// With fewer wins than this expected, almost any odds would seem to fit.
const enough_expected = 5.0

// The running totals after some number of gambles.
pub data Score { tries: Int = 0, wins: Int = 0, expected: F64 = 0.0, variance: F64 = 0.0 }

fn Score.add(edit self, gamble: Gamble) {
  chance = fraction(gamble.chance)
  @tries += 1
  if gamble.is_won { @wins += 1 }
  @expected += chance
  @variance += chance * (1.0 - chance)
}

pub fn Score.surplus(self) -> F64 { F64(@wins) - @expected }

// How far from zero the surplus stays for about 95% of fair players.
pub fn Score.usual_range(self) -> F64 { 1.96 * @variance.sqrt() }

// The score before any gamble, and then after each.
pub fn running_scores(gambles: [Gamble]) -> List<Score> {
  var score = Score {}, scores: List<Score> = [Score {}]
  for gamble in gambles {
    score.add(gamble)
    scores.push(score)
  }

  scores
}

// `luckier_than` is the share of fair players who'd win less with the same chances, counting half
// of those who'd tie.
pub data Luck { score: Score, luckier_than: F64, verdict: Verdict }

pub fn judge(gambles: [Gamble]) -> Luck {
  var score = Score {}
  for gamble in gambles { score.add(gamble) }

  Standing { fewer, same } = standing(gambles, score)
  verdict: Verdict = if fewer + same < unusual {
    :unusually_low
  } else if 1.0 - fewer < unusual {
    :unusually_high
  } else if score.expected < enough_expected {
    :too_early
  } else {
    :fits
  }

  Luck { score, luckier_than: fewer + same / 2.0, verdict }
}

// How likely the same chances are to give fewer wins than the player had, and just as many.
data Standing { fewer: F64, same: F64 }

// Counting takes a step for each try and each win. A log that needs more steps than this is long
// enough for the bell curve to give nearly the same answer.
const max_exact_steps = 2_000_000

fn standing(gambles: [Gamble], score: Score) -> Standing {
  if score.tries * score.wins <= max_exact_steps {
    counted_standing(gambles, score.wins)
  } else {
    estimated_standing(score)
  }
}

fn counted_standing(gambles: [Gamble], wins: Int) -> Standing {
  var chance_of_wins = List.filled(wins + 1, 0.0)
  chance_of_wins[0] = 1.0
  for gamble in gambles {
    chance = fraction(gamble.chance)
    for count in reverse 1..=wins {
      chance_of_wins[count] += (chance_of_wins[count - 1] - chance_of_wins[count]) * chance
    }

    chance_of_wins[0] *= 1.0 - chance
  }

  Standing { fewer: chance_of_wins[..wins].sum(), same: chance_of_wins[wins] }
}

fn estimated_standing(score: Score) -> Standing {
  spread = score.variance.sqrt()
  fewer = bell_curve_below((score.surplus() - 0.5) / spread)
  Standing { fewer, same: bell_curve_below((score.surplus() + 0.5) / spread) - fewer }
}

fn bell_curve_below(deviations: F64) -> F64 { (-deviations / 2.0.sqrt()).erfc() / 2.0 }
