// Splits a course into strands. No draw in one strand can change the chance of a prize in another,
// so each can be followed by itself, and their wins added up.
import ./course { Course, is_judged }
import ./forecast { relevant }
import ./odds { Counters, Rules, certain, fraction }
import ./pool { Id, Pool }
import ./tally { Tally }

// One draw from some counters: the chance of any prize and of the featured one, and where the other
// outcomes lead. The featured prize always clears the misses and the losses.
pub data Step {
  prize: F64,
  featured: F64,
  is_win: Bool,
  after_miss: Counters,
  after_other: Counters,
}

// A pool that's drawn in, with the homes of its counters, and its step from each state.
pub data Member { start: Counters, misses_home: Size, losses_home: Size, steps: List<Step> }

pub data Strand {
  members: List<Member>,
  // For each leg of the course, the member that each of this strand's draws is in.
  legs: List<List<Size>>,
  // Counters stop here, since going higher would change no chance of a prize.
  highest: Counters,
}

pub fn Strand.state(self, counters: Counters) -> Size {
  counters.losses * (@highest.misses + 1) + counters.misses
}

// Whether a player has more to keep track of than one count of misses and one of losses.
pub fn Strand.is_tangled(self) -> Bool {
  first = @members[0]
  @members.any(member => member.misses_home != first.misses_home)
    or (@highest.losses > 0 and @members.any(member => member.losses_home != first.losses_home))
}

data Place { pool: Pool, start: Counters, misses_home: Size, losses_home: Size }

// `legs` has the course's draws, cut wherever the wins so far are wanted.
pub fn strands(course: Course, legs: [List<Id>]) -> List<Strand> {
  start = course.start()
  var places = List<Place>()
  for at, pool in course.pools {
    if not legs.any(leg => leg.has(pool.id)) { continue }
    places.push(Place {
      pool,
      start: start.of(at),
      misses_home: start.misses.homes[at],
      losses_home: start.losses.homes[at],
    })
  }

  linked_groups(places)
    .filter(group => group.any(place => is_judged(place.pool.id, course.chosen)))
    .map(group => strand_of(group, legs, course.chosen))
}

// Losses bear on the chance of a prize only if they decide when a run ends, and the run matters.
fn losses_that_matter(place: Place, places: [Place]) -> Size {
  rules = place.pool.rules
  run_matters = places.any(
    other => other.misses_home == place.misses_home
      and (other.pool.rules.ramp is not none or other.pool.rules.guarantee is not none)
  )

  if run_matters and rules.reset == :featured_prize and rules.featured_share < certain {
    rules.loss_limit else 0
  } else {
    0
  }
}

// Pools are linked if they share their misses, or losses that matter to some pool.
fn linked_groups(places: [Place]) -> List<List<Place>> {
  linking_losses = places.filter(it => losses_that_matter(it, places) > 0).map(it => it.losses_home)
  var groups = List<List<Place>>()
  for place in places {
    var joined: List<Place> = [place], apart = List<List<Place>>()
    for group in groups {
      is_linked = group.any(
        other => other.misses_home == place.misses_home
          or (other.losses_home == place.losses_home and linking_losses.has(place.losses_home))
      )

      if is_linked { joined.extend(group) } else { apart.push(group) }
    }

    groups = apart + [joined]
  }

  groups
}

fn strand_of(places: [Place], all_legs: [List<Id>], chosen: Id?) -> Strand {
  legs: List<List<Size>> =
    all_legs.map(leg => leg.filter_map(id => places.find_where(place => place.pool.id == id)))
  longest_run = Counters {
    misses: (places.map(place => place.start.misses).max() else 0) + legs.sum(leg => leg.size),
  }

  highest = Counters {
    misses: places.map(place => relevant(place.pool.rules, longest_run).misses).max() else 0,
    losses: places.map(place => losses_that_matter(place, places)).max() else 0,
  }

  members = places.map(place => Member {
    start: capped(place.start, highest),
    misses_home: place.misses_home,
    losses_home: place.losses_home,
    steps: steps_of(place.pool, highest, chosen),
  })

  Strand { members, legs, highest }
}

fn capped(counters: Counters, highest: Counters) -> Counters {
  Counters {
    misses: min(counters.misses, highest.misses),
    losses: min(counters.losses, highest.losses),
  }
}

fn steps_of(pool: Pool, highest: Counters, chosen: Id?) -> List<Step> {
  var steps = List<Step>()
  for losses in 0..=highest.losses {
    for misses in 0..=highest.misses {
      before = Counters { misses, losses }
      chances = pool.rules.odds(before)
      steps.push(Step {
        prize: fraction(chances.prize),
        featured: fraction(chances.prize) * fraction(chances.featured),
        is_win: is_judged(pool.id, chosen) and chances.prize < certain,
        after_miss: capped(pool.rules.after(before, :miss), highest),
        after_other: capped(pool.rules.after(before, :other), highest),
      })
    }
  }

  steps
}
