// Splits a course into strands. No draw in one strand can change the chance of a prize in another,
// so each can be followed by itself, and their wins added up.
import ./counting { home_of, stand_after, value_after }
import ./course { Course, is_judged }
import ./forecast { relevant }
import ./odds { Counters, Rules, certain, fraction }
import ./pool { Id, Pool }
import ./step { Step, step_from }

// A pool that's drawn in: its position among the course's pools, which of the strand's counters it
// uses, and its step from each value of them.
pub data Member {
  position: Size,
  is_judged: Bool,
  misses_at: Size,
  losses_at: Size,
  steps: List<Step<Counters>>,
}

// As for her, a prize is a win only if it's in a pool that's judged and it could have missed.
pub fn Member.wins_by(self, step: Step<Counters>) -> Bool { @is_judged and step.can_miss }

pub data Strand {
  members: List<Member>,
  // For each leg of the course, the member that each of this strand's draws is in.
  legs: List<List<Size>>,
  // Where its first draw comes in the course.
  first_draw: Size,
  // What its counters start at.
  misses: List<Size>,
  losses: List<Size>,
  // Counters stop here, since going higher would change no chance of a prize.
  highest: Counters,
}

pub fn Strand.step(self, member: Member, misses: Size, losses: Size) -> read Step<Counters> {
  member.steps[losses * (@highest.misses + 1) + misses]
}

// Whether this is what the rules say of a draw from these counters.
spec fn is_from(step: Step<Counters>, before: Counters, pool: Pool, highest: Counters) -> Bool {
  chances = pool.rules.odds(before)
  step.can_miss == (chances.prize < 100)
    and identical(step.prize, fraction(chances.prize))
    and identical(step.miss, 1.0 - fraction(chances.prize))
    and identical(step.featured, fraction(chances.prize) * fraction(chances.featured))
    and step.after_miss == capped(pool.rules.after(before, :miss), highest)
    and step.after_other == capped(pool.rules.after(before, :other), highest)
}

spec fn are_steps_of(steps: [Step<Counters>], pool: Pool, highest: Counters) -> Bool {
  opaque

  every losses in 0..=highest.losses {
    every misses in 0..=highest.misses {
      steps.get(losses * (highest.misses + 1) + misses) is some(step)
        and is_from(step, Counters { misses, losses }, pool, highest)
    }
  }
}

// A pool as fair players find it: its counters, and the position of the pool where each began.
data PoolStart {
  position: Size,
  pool: Pool,
  counters: Counters,
  misses_home: Size,
  losses_home: Size,
}

spec fn PoolStart.is_on(self, course: Course) -> Bool {
  course.pools.get(@position) == @pool
    and stand_after(@counters, course.pools, course.earlier, @position)
    and @misses_home == home_of(course.pools, @position, :misses)
    and @losses_home == home_of(course.pools, @position, :losses)
}

// Whether each member steps by its pool's rules, from the counters that her earlier draws left.
spec fn Strand.starts_as_she_did(self, course: Course) -> Bool {
  every member in @members {
    course.pools.get(member.position) is some(pool)
      and member.is_judged == (course.chosen is none or course.chosen == pool.id)
      and are_steps_of(member.steps, pool, @highest)
      and @misses.get(member.misses_at)
        == min(@highest.misses, value_after(course.pools, course.earlier, member.position, :misses))
      and @losses.get(member.losses_at)
        == min(@highest.losses, value_after(course.pools, course.earlier, member.position, :losses))
  }
}

// Whether two members use the same counter just when their pools share it.
spec fn Strand.shares_as_she_did(self, pools: [Pool]) -> Bool {
  every one in @members {
    every another in @members {
      one.position < pools.size
        and another.position < pools.size
        and (one.misses_at == another.misses_at)
          == (home_of(pools, one.position, :misses) == home_of(pools, another.position, :misses))
        and (one.losses_at == another.losses_at)
          == (home_of(pools, one.position, :losses) == home_of(pools, another.position, :losses))
    }
  }
}

// `legs` has the course's draws, cut wherever the wins so far are wanted.
pub fn strands(course: Course, legs: [List<Id>]) -> List<Strand> {
  claim every part in result {
    part.starts_as_she_did(course) and part.shares_as_she_did(course.pools)
  }

  tally = course.start()
  var starts = List<PoolStart>()
  for at, pool in course.pools {
    invariant every start in starts { start.is_on(course) }

    if not legs.any(leg => leg.has(pool.id)) { continue }
    starts.push(PoolStart {
      position: at,
      pool,
      counters: tally.of(at),
      misses_home: tally.misses.homes[at],
      losses_home: tally.losses.homes[at],
    })
  }

  linked_groups(starts)
    .filter(group => group.any(start => is_judged(start.pool.id, course.chosen)))
    .map(group => strand_of(group, course, legs))
}

// Losses bear on the chance of a prize only if they decide when a run ends, and the run matters.
fn runs_depend_on_losses(start: PoolStart, starts: [PoolStart]) -> Bool {
  rules = start.pool.rules
  run_matters = starts.any(
    other => other.misses_home == start.misses_home
      and (other.pool.rules.ramp is not none or other.pool.rules.guarantee is not none)
  )

  run_matters
    and rules.reset == :featured_prize
    and rules.featured_share < certain
    and rules.loss_limit is not none
}

// Pools are linked if they share their misses, or losses that matter to some pool.
fn linked_groups(starts: [PoolStart]) -> List<List<PoolStart>> {
  claim every group in result {
    every start in group { starts.has(start) }
  }

  linking_losses = starts.filter(it => runs_depend_on_losses(it, starts)).map(it => it.losses_home)
  var groups = List<List<PoolStart>>()
  for start in starts {
    var joined: List<PoolStart> = [start], apart = List<List<PoolStart>>()
    for group in groups {
      is_linked = group.any(
        other => other.misses_home == start.misses_home
          or (other.losses_home == start.losses_home and linking_losses.has(start.losses_home))
      )

      if is_linked { joined.extend(group) } else { apart.push(group) }
    }

    groups = apart + [joined]
  }

  groups
}

fn strand_of(starts: [PoolStart], course: Course, all_legs: [List<Id>]) -> Strand {
  proved require every start in starts { start.is_on(course) }
  claim result.starts_as_she_did(course)
  claim result.shares_as_she_did(course.pools)

  legs = all_legs.map(leg => draws_among(starts, leg))
  longest_run = Counters {
    misses: (starts.map(start => start.counters.misses).max() else 0) + legs.sum(leg => leg.size),
  }

  // If losses matter to one pool, so does every pool's limit on them, since that moves the count.
  losses_matter = starts.any(start => runs_depend_on_losses(start, starts))
  loss_limit = starts.filter_map(start => start.pool.rules.loss_limit).max() else 0
  highest = Counters {
    misses: starts.map(start => relevant(start.pool.rules, longest_run).misses).max() else 0,
    losses: if losses_matter { loss_limit } else { 0 },
  }

  misses = Map.of(starts, start => (start.misses_home, capped(start.counters, highest).misses))
  losses = Map.of(starts, start => (start.losses_home, capped(start.counters, highest).losses))
  prove every start in starts {
    misses.get(start.misses_home) == min(start.counters.misses, highest.misses)
  }

  prove every start in starts {
    losses.get(start.losses_home) == min(start.counters.losses, highest.losses)
  }

  members = starts.map(start => Member {
    position: start.position,
    is_judged: is_judged(start.pool.id, course.chosen),
    misses_at: misses.keys().find(start.misses_home) else panic("every home is a key"),
    losses_at: losses.keys().find(start.losses_home) else panic("every home is a key"),
    steps: steps_of(start.pool, highest),
  })

  first_draw = course.draws.find_where(id => starts.any(start => start.pool.id == id))
    else panic("these pools are drawn in")
  Strand { members, legs, first_draw, misses: misses.values(), losses: losses.values(), highest }
}

// The draws that are in these pools, each as its pool's position in the list.
fn draws_among(starts: [PoolStart], draws: [Id]) -> List<Size> {
  claim every at in result { at < starts.size }
  claim result.map(at => starts[at].pool.id)
    == draws.filter(id => starts.any(start => start.pool.id == id))

  draws.filter_map(id => starts.find_where(start => start.pool.id == id))
}

fn capped(counters: Counters, highest: Counters) -> Counters {
  claim result.misses == min(counters.misses, highest.misses)
  claim result.losses == min(counters.losses, highest.losses)

  Counters {
    misses: min(counters.misses, highest.misses),
    losses: min(counters.losses, highest.losses),
  }
}

fn steps_of(pool: Pool, highest: Counters) -> List<Step<Counters>> {
  claim are_steps_of(result, pool, highest)

  var steps = List<Step<Counters>>()
  for losses in 0..=highest.losses {
    invariant steps.size == losses * (highest.misses + 1)
    invariant every row in 0..losses {
      every at in 0..=highest.misses {
        steps.get(row * (highest.misses + 1) + at) is some(step)
          and is_from(step, Counters { misses: at, losses: row }, pool, highest)
      }
    }

    spec rows = steps
    for misses in 0..=highest.misses {
      invariant steps.size == rows.size + misses and rows.is_prefix_of(steps)
      invariant every at in 0..misses {
        is_from(steps[rows.size + at], Counters { misses: at, losses }, pool, highest)
      }

      steps.push(
        step_from(pool.rules, Counters { misses, losses }, after => capped(after, highest))
      )
    }
  }

  steps
}

// Whatever counters a fair player has reached, a prize that they guarantee isn't a win.
pub proof fn their_guarantees_are_never_wins(
  course: Course,
  part: Strand,
  at: Size,
  misses: Size,
  losses: Size,
) {
  require part.starts_as_she_did(course) and at < part.members.size
  require misses <= part.highest.misses and losses <= part.highest.losses

  spec member = part.members[at]
  spec pool = course.pools[member.position]
  claim member.wins_by(part.step(member, misses, losses))
    == (is_judged(pool.id, course.chosen) and pool.rules.prize_chance(misses) < 100)

  prove member.steps.get(losses * (part.highest.misses + 1) + misses) is some(step)
    and is_from(step, Counters { misses, losses }, pool, part.highest)
}
