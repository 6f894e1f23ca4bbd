// Every way that the wishes so far could have gone, and what playing one more does to that.
import ./goal { Goal, Handover, handovers, highest_counters }
import ./odds { Counters, Rules }
import ./step { Step, step_from }
import ./worst_case { draws_for_gifts, worst_case_draws }

// The draws that she has used in all, and the counters of each wish that's still to be played.
pub data Place { used: Size, ahead: List<Counters> }

// The chance of each place. A place is listed just when some luck leads to it, however unlikely, so
// a crowd also says what's guaranteed.
pub type Crowd = Map<Place, F64>

// Nothing that can happen is given less of a chance than this, or it could round to zero.
const least_chance = 1e-100

pub fn first_crowd(goals: [Goal]) -> Crowd {
  var crowd: Crowd = Map()
  crowd[Place { used: 0, ahead: goals.map(goal => goal.counters) }] = 1.0
  crowd
}

pub data TooLarge {}

// A step is one state of a pool's counters, for one copy and one draw. README.md gives the limit.
const max_steps = 400_000_000

// Keeping or looking up a place counts as this many steps, which also limits the memory.
const steps_for_a_place = 200

pub data Work { steps: Int = 0 }

fn Work.spend(edit self, steps: Int) {
  @steps += steps
  if @steps > max_steps { fail TooLarge {} }
}

// Where a wish leaves those who get their copies, and those who run out first.
pub data Ends { got: Crowd = Map(), short: Crowd = Map() }

// Someone who's about to draw for a wish, from these counters in its pool.
data Starter { used: Size, counters: Counters, chance: F64 }

// Plays the first of `goals`. She runs out when she has used `supply` draws in all.
pub fn play(crowd: Crowd, goals: [Goal], supply: Size, edit work: Work) -> Ends {
  (goal, handed) = (goals[0], handovers(goals))

  // Those who agree on every counter that this wish leaves alone can be followed together.
  var groups = Map<List<Counters>, List<Starter>>(), ends = Ends {}
  work.spend(crowd.size * steps_for_a_place)
  for place, chance in crowd {
    groups.get_or_insert(hand_over(handed, place.ahead[1..], Counters {}), [])
      .push(Starter { used: place.used, counters: place.ahead[0], chance: lifted(chance) })
  }

  if not handed.any(it => it.is_needed())
      and crowd.all((place, _) => place.ahead[0] == goal.counters) {
    takes = chance_of_taking(goal)
    for ahead, starters in groups {
      ends.add_by_forecast(goal, takes, supply, ahead, starters, edit work)
    }
  } else {
    turn = Turn(goals, supply, edit work)
    for ahead, starters in groups { ends.add_by_draws(turn, ahead, starters, edit work) }
  }

  ends
}

// Plays the first of `goals` with no end of draws, or gives none if that may go on forever. It's
// for finding worst cases, so it drops the chances, and places that another is behind only in
// draws.
pub fn play_to_the_end(crowd: Crowd, goals: [Goal], edit work: Work) -> Crowd? {
  (goal, handed) = (goals[0], handovers(goals))
  var latest = Map<List<Counters>, Size>(), starts: Crowd = Map(), ends: Crowd = Map(), most = 0
  work.spend(crowd.size * steps_for_a_place)
  for place, _ in crowd {
    edit used = latest.get_or_insert(place.ahead, 0)
    used = max(used, place.used)
  }

  for ahead, used in latest {
    total = used + try worst_case_draws(goal.rules, ahead[0], goal.copies)
    most = max(most, total)
    add(edit starts, used, copy ahead, 1.0, edit work)
    add(edit ends, total, hand_over(handed, ahead[1..], Counters {}), 1.0, edit work)
  }

  // The featured prize clears the counters. But where there are gifts, a luckier wish can leave
  // counters that are worse for a later one, so every ending has to be tried.
  if goal.rules.gift_every is none or not handed.any(it => it.is_needed()) { return ends }
  play(starts, goals, most, edit work).got
}

fn lifted(chance: F64) -> F64 {
  if chance < least_chance { least_chance } else { chance }
}

fn hand_over(handed: [Handover], ahead: [Counters], left: Counters) -> List<Counters> {
  List.filled_by(ahead.size, at => handed[at].applied(ahead[at], left))
}

fn add(edit crowd: Crowd, used: Size, take ahead: List<Counters>, chance: F64, edit work: Work) {
  work.spend(steps_for_a_place)
  crowd.get_or_insert(Place { used, ahead }, 0.0) += chance
}

// For a wish that shares no counter, all that matters is how many draws it takes.
fn Ends.add_by_forecast(
  edit self,
  goal: Goal,
  takes: [F64],
  supply: Size,
  ahead: [Counters],
  starters: [Starter],
  edit work: Work,
) {
  worst = worst_case_draws(goal.rules, goal.counters, goal.copies)
  fewest = starters.map(it => it.used).min() else panic("no group is empty")
  var got = List.filled(supply - fewest + 1, 0.0)
  work.spend(got.size)
  for starter in starters {
    draws = min(supply - starter.used, worst else supply)
    work.spend(draws)
    for taken in 1..=draws {
      got[starter.used - fewest + taken] += starter.chance * takes[taken]
    }

    if draws != worst {
      add(
        edit @short,
        supply,
        copy ahead,
        starter.chance * lifted(1.0 - goal.chances[draws]),
        edit work,
      )
    }
  }

  for more, chance in got {
    if chance > 0.0 { add(edit @got, fewest + more, copy ahead, chance, edit work) }
  }
}

// The chance that a goal takes just each number of draws. It can take any number from the luckiest
// to the worst case, since one more unlucky draw delays her by one draw at most.
fn chance_of_taking(goal: Goal) -> List<F64> {
  var luckiest: Int = goal.copies
  for given in 1..=goal.copies {
    by_gift = draws_for_gifts(goal.rules, goal.counters, given) else break
    luckiest = min(luckiest, max(by_gift, goal.copies - given))
  }

  List.filled_by(goal.chances.size, draws => if draws < luckiest {
    0.0
  } else {
    lifted(goal.chances[draws] - goal.chances[draws - 1])
  })
}

// A wish that shares a counter, and so has to be followed draw by draw.
data Turn {
  rules: Rules,
  copies: Size,
  supply: Size,
  handed: List<Handover>,
  highest: Counters,
  // The step from each state of the misses and losses. The featured prize leads to state 0.
  steps: List<Step<Size>>,
}

fn state_of(counters: Counters, highest: Counters) -> Size {
  min(counters.losses, highest.losses) * (highest.misses + 1) + min(counters.misses, highest.misses)
}

fn counters_of(state: Size, highest: Counters, points: Size) -> Counters {
  Counters { misses: state % (highest.misses + 1), losses: state / (highest.misses + 1), points }
}

fn Turn.new(goals: [Goal], supply: Size, edit work: Work) -> Turn {
  (rules, highest) = (goals[0].rules, highest_counters(goals))
  states = state_of(highest, highest) + 1
  work.spend(states * steps_for_a_place)
  steps = List.filled_by(
    states,
    state => step_from(rules, counters_of(state, highest, 0), after => state_of(after, highest)),
  )

  Turn { rules, copies: goals[0].copies, supply, handed: handovers(goals), highest, steps }
}

// `cells` has the chance of each state, in a row for each number of copies so far. Its last row is
// for those who have enough.
fn Turn.after_draw(self, cells: [F64], gifts: Size) -> List<F64> {
  width = @steps.size
  var next = List.filled(cells.size, 0.0)
  for has in 0..@copies {
    row = (has + gifts) * width
    var featured = 0.0
    for state, cell in cells[has * width..(has + 1) * width] {
      if cell == 0.0 { continue }
      (chance, step) = (lifted(cell), @steps[state])
      next[row + step.after_miss] += chance * step.miss
      next[row + step.after_other] += chance * step.other
      featured += chance * step.featured
    }

    next[min(has + gifts + 1, @copies) * width] += featured
  }

  next
}

// Points don't depend on luck. So those who have the same points after the same draws in all get
// their gifts together, and can share a table whenever they began.
fn Ends.add_by_draws(
  edit self,
  turn: Turn,
  ahead: [Counters],
  starters: [Starter],
  edit work: Work,
) {
  var waiting = Map<(Size, Size), List<Starter>>()
  for starter in starters {
    waiting.get_or_insert((starter.used, starter.counters.points), []).push(starter)
  }

  width = turn.steps.size
  enough = turn.copies * width
  for start in waiting.keys().sorted() {
    if not waiting.has(start) { continue }
    var used = start.0, points = start.1, cells = List.filled(enough + width, 0.0)
    loop {
      work.spend(cells.size)
      for joiner in waiting.swap_remove((used, points)) else [] {
        cells[state_of(joiner.counters, turn.highest)] += joiner.chance
      }

      if used == turn.supply or cells[..enough].all(cell => cell == 0.0) { break }
      cells = turn.after_draw(cells, if turn.rules.earns_gift(Counters { points }) { 1 } else { 0 })
      (used, points) = (used + 1, turn.rules.after(Counters { points }, :miss).points)
      turn.leave(edit @got, cells[enough..], used, points, ahead, edit work)
    }

    turn.leave(edit @short, cells[..enough], used, points, ahead, edit work)
  }
}

// Adds whoever is in these rows of cells to a crowd, with the counters that they hand over.
fn Turn.leave(
  self,
  edit crowd: Crowd,
  cells: [F64],
  used: Size,
  points: Size,
  ahead: [Counters],
  edit work: Work,
) {
  for at, chance in cells {
    if chance == 0.0 { continue }
    left = counters_of(at % @steps.size, @highest, points)
    add(edit crowd, used, hand_over(@handed, ahead, left), chance, edit work)
  }
}
