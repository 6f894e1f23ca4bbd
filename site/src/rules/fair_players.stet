// What fair players would win on a course. Their counters move by their own results.
import random
import ./course { Course }
import ./odds { Counters }
import ./pool { Id }
import ./spread { Spread, negligible, no_wins }
import ./strand { Strand, strands }

// A share that's estimated from this many players has a standard error of half a point at most.
const simulated_players = 10_000

// Counting takes a step for each draw, state of the counters and likely number of wins. Beyond this
// many, a strand is counted only if that takes fewer steps than simulating it.
const max_counted_steps = 50_000_000

// The spread of their wins at the end of each leg. `legs` has the course's draws, in pieces.
pub fn fair_wins(course: Course, legs: [List<Id>]) -> List<Spread> {
  var totals = List.filled(legs.size, no_wins)
  for number, part in strands(course, legs) {
    max_cells = max(simulated_players, max_counted_steps / legs.sum(leg => leg.size))
    spreads = counted(part, max_cells) else simulated(part, number)
    for leg, wins in spreads { totals[leg] = totals[leg].plus(wins) }
  }

  totals
}

// Follows every way that the draws could go, unless that needs a table of more than `max_cells`.
fn counted(part: Strand, max_cells: Int) -> List<Spread>? {
  if part.is_tangled() { return none }
  width = part.state(part.highest) + 1

  // The share of players in each state, with a row for each number of wins from `least` up.
  var least = 0, cells = List.filled(width, 0.0), spreads = List<Spread>()
  cells[part.state(part.members[0].start)] = 1.0
  for leg in part.legs {
    for member in leg {
      if cells.size > max_cells { return none }
      cells = after_draw(part, member, cells)
      while cells[cells.size - width..].sum() < negligible { cells.truncate(cells.size - width) }
      while cells[..width].sum() < negligible {
        cells.remove_range(0, width)
        least += 1
      }
    }

    spreads.push(Spread(least, cells.chunks(width).map(row => row.sum())))
  }

  spreads
}

fn after_draw(part: Strand, member: Size, cells: [F64]) -> List<F64> {
  steps = part.members[member].steps
  width = steps.size
  var next = List.filled(cells.size + width, 0.0)
  for state, step in steps {
    after_miss = part.state(step.after_miss)
    after_featured = if step.is_win { width } else { 0 }
    after_other = after_featured + part.state(step.after_other)
    for row in 0..cells.size by width {
      share = cells[row + state]
      next[row + after_miss] += share * (1.0 - step.prize)
      next[row + after_featured] += share * step.featured
      next[row + after_other] += share * (step.prize - step.featured)
    }
  }

  next
}

// The seed is fixed, so the answer is the same each time. Each strand has its own stream, or else
// their errors would pile up. All the players make one draw before any makes the next, so a draw
// that's added to the log leaves their earlier results as they were.
fn simulated(part: Strand, stream: Int) -> List<Spread> {
  var rng = random.stream(1, stream), spreads = List<Spread>()
  var wins = List.filled(simulated_players, 0)
  var all_misses = Map<Size, List<Size>>(), all_losses = Map<Size, List<Size>>()
  for member in part.members {
    all_misses[member.misses_home] = List.filled(simulated_players, member.start.misses)
    all_losses[member.losses_home] = List.filled(simulated_players, member.start.losses)
  }

  for leg in part.legs {
    for at in leg {
      member = part.members[at]
      edit misses = all_misses[member.misses_home]
      edit losses = all_losses[member.losses_home]
      for player in 0..simulated_players {
        step = member.steps[part.state(Counters { misses: misses[player], losses: losses[player] })]
        roll = rng.float()
        after = if roll >= step.prize {
          step.after_miss
        } else if roll >= step.featured {
          step.after_other
        } else {
          Counters {}
        }

        if roll < step.prize and step.is_win { wins[player] += 1 }
        misses[player] = after.misses
        losses[player] = after.losses
      }
    }

    spreads.push(spread_of(wins))
  }

  spreads
}

fn spread_of(wins: [Int]) -> Spread {
  var players = List.filled((wins.max() else 0) + 1, 0.0)
  for count in wins { players[count] += 1.0 }

  Spread(0, players.map(count => count / F64(wins.size)))
}
