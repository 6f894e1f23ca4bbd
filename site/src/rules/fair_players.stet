// What fair players would win on a course. Their counters move by their own results.
import random
import ./course { Course }
import ./odds { Counters }
import ./pool { Id }
import ./spread { Spread, negligible_share, no_wins }
import ./strand { Member, Strand, strands }

// A share that's estimated from this many players has a standard error of half a point at most.
const simulated_players = 10_000

// Counting takes a step for each draw, state of the counters and likely number of wins. Beyond this
// many, a strand is counted only if that takes fewer steps than simulating it.
const max_counted_steps = 50_000_000

// The spread of their wins at the end of each leg. `legs` has the course's draws, in pieces.
export fn fair_wins(course: Course, legs: [List<Id>]) -> List<Spread> {
  var totals = List.filled(legs.size, no_wins)
  for part in strands(course, legs) {
    max_cells = max(simulated_players, max_counted_steps / legs.sum(leg => leg.size))
    spreads = counted(part, max_cells) else simulated(part)
    for leg, wins in spreads { totals[leg] = totals[leg].plus(wins) }
  }

  totals
}

// A state of a strand's counters is a number with a digit for each of them, misses first. These
// give what a digit is worth.
fn misses_unit(part: Strand, at: Size) -> Int { (part.highest.misses + 1).pow(at) }

fn losses_unit(part: Strand, at: Size) -> Int {
  misses_unit(part, part.misses.size) * (part.highest.losses + 1).pow(at)
}

fn state_count(part: Strand, limit: Int) -> Int? {
  var count = 1
  for highest in part.misses.map(_ => part.highest.misses)
      + part.losses.map(_ => part.highest.losses) {
    count *= highest + 1
    if count > limit { return none }
  }

  count
}

fn first_state(part: Strand) -> Int {
  var state = 0
  for at, misses in part.misses { state += misses * misses_unit(part, at) }
  for at, losses in part.losses { state += losses * losses_unit(part, at) }

  state
}

// Follows every way that the draws could go, unless that needs a table of more than `max_cells`.
fn counted(part: Strand, max_cells: Int) -> List<Spread>? {
  width = try state_count(part, max_cells)

  // The share of players in each state, with a row for each number of wins from `least` up.
  var least = 0, cells = List.filled(width, 0.0), spreads = List<Spread>()
  cells[first_state(part)] = 1.0
  for leg in part.legs {
    for at in leg {
      if cells.size > max_cells { return none }
      cells = after_draw(part, part.members[at], cells, width)
      while cells[cells.size - width..].sum() < negligible_share {
        cells.truncate(cells.size - width)
      }

      while cells[..width].sum() < negligible_share {
        cells.remove_range(0, width)
        least += 1
      }
    }

    spreads.push(Spread(least, cells.chunks(width).map(row => row.sum())))
  }

  spreads
}

fn after_draw(part: Strand, member: Member, cells: [F64], width: Int) -> List<F64> {
  per_miss = misses_unit(part, member.misses_at)
  per_loss = losses_unit(part, member.losses_at)
  var next = List.filled(cells.size + width, 0.0)
  for state in 0..width {
    misses = state / per_miss % (part.highest.misses + 1)
    losses = state / per_loss % (part.highest.losses + 1)
    step = part.step(member, misses, losses)
    cleared = state - misses * per_miss - losses * per_loss
    after_miss = cleared + step.after_miss.misses * per_miss + step.after_miss.losses * per_loss
    after_featured = if member.wins_by(step) { cleared + width } else { cleared }
    after_other =
      after_featured + step.after_other.misses * per_miss + step.after_other.losses * per_loss

    // `step.other` can differ from this in its last digit, which would tip a rank of just 91.5%.
    other = step.prize - step.featured
    for row in 0..cells.size by width {
      share = cells[row + state]
      next[row + after_miss] += share * step.miss
      next[row + after_featured] += share * step.featured
      next[row + after_other] += share * other
    }
  }

  next
}

// The seed is fixed, so the answer is the same each time. Each strand has its own stream, or else
// their errors would pile up. All the players make one draw before any makes the next, so a draw
// that's added to the log leaves their earlier results as they were.
fn simulated(part: Strand) -> List<Spread> {
  var rng = random.stream(1, part.first_draw), spreads = List<Spread>()
  var wins = List.filled(simulated_players, 0)
  var all_misses = part.misses.map(start => List.filled(simulated_players, start))
  var all_losses = part.losses.map(start => List.filled(simulated_players, start))
  for leg in part.legs {
    for at in leg {
      member = part.members[at]
      edit misses = all_misses[member.misses_at]
      edit losses = all_losses[member.losses_at]
      for player in 0..simulated_players {
        step = part.step(member, misses[player], losses[player])
        roll = rng.float()
        after = if roll >= step.prize {
          step.after_miss
        } else if roll >= step.featured {
          step.after_other
        } else {
          Counters {}
        }

        if roll < step.prize and member.wins_by(step) { wins[player] += 1 }
        misses[player] = after.misses
        losses[player] = after.losses
      }
    }

    spreads.push(spread_of(wins))
  }

  spreads
}

fn spread_of(wins: [Int]) -> Spread {
  var players = List.filled((wins.max() else 0) + 1, 0.0)
  for count in wins { players[count] += 1.0 }

  Spread(0, players.map(count => count / F64(wins.size)))
}
