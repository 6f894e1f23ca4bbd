// Splits a course into strands. No draw in one strand can change the chance of a prize in another,
// so each can be followed by itself, and their wins added up.
import ./course { Course, is_judged }
import ./forecast { relevant }
import ./odds { Counters, Rules, certain, fraction }
import ./pool { Id, Pool }

// One draw from some counters: the chance of any prize and of the featured one, and where the other
// outcomes lead. The featured prize always clears the misses and the losses.
pub data Step {
  prize: F64,
  featured: F64,
  is_win: Bool,
  after_miss: Counters,
  after_other: Counters,
}

// A pool that's drawn in: which of the strand's counters it uses, and its step from each value of
// them.
pub data Member { misses_at: Size, losses_at: Size, steps: List<Step> }

pub data Strand {
  members: List<Member>,
  // For each leg of the course, the member that each of this strand's draws is in.
  legs: List<List<Size>>,
  // Where its first draw comes in the course.
  first_draw: Size,
  // What its counters start at.
  misses: List<Size>,
  losses: List<Size>,
  // Counters stop here, since going higher would change no chance of a prize.
  highest: Counters,
}

pub fn Strand.step(self, member: Member, misses: Size, losses: Size) -> read Step {
  member.steps[losses * (@highest.misses + 1) + misses]
}

data Place { pool: Pool, start: Counters, misses_home: Size, losses_home: Size }

// `legs` has the course's draws, cut wherever the wins so far are wanted.
pub fn strands(course: Course, legs: [List<Id>]) -> List<Strand> {
  start = course.start()
  var places = List<Place>()
  for at, pool in course.pools {
    if not legs.any(leg => leg.has(pool.id)) { continue }
    places.push(Place {
      pool,
      start: start.of(at),
      misses_home: start.misses.homes[at],
      losses_home: start.losses.homes[at],
    })
  }

  linked_groups(places)
    .filter(group => group.any(place => is_judged(place.pool.id, course.chosen)))
    .map(group => strand_of(group, course, legs))
}

// Losses bear on the chance of a prize only if they decide when a run ends, and the run matters.
fn runs_depend_on_losses(place: Place, places: [Place]) -> Bool {
  rules = place.pool.rules
  run_matters = places.any(
    other => other.misses_home == place.misses_home
      and (other.pool.rules.ramp is not none or other.pool.rules.guarantee is not none)
  )

  run_matters
    and rules.reset == :featured_prize
    and rules.featured_share < certain
    and rules.loss_limit is not none
}

// Pools are linked if they share their misses, or losses that matter to some pool.
fn linked_groups(places: [Place]) -> List<List<Place>> {
  linking_losses = places.filter(it => runs_depend_on_losses(it, places)).map(it => it.losses_home)
  var groups = List<List<Place>>()
  for place in places {
    var joined: List<Place> = [place], apart = List<List<Place>>()
    for group in groups {
      is_linked = group.any(
        other => other.misses_home == place.misses_home
          or (other.losses_home == place.losses_home and linking_losses.has(place.losses_home))
      )

      if is_linked { joined.extend(group) } else { apart.push(group) }
    }

    groups = apart + [joined]
  }

  groups
}

fn strand_of(places: [Place], course: Course, all_legs: [List<Id>]) -> Strand {
  legs: List<List<Size>> =
    all_legs.map(leg => leg.filter_map(id => places.find_where(place => place.pool.id == id)))
  longest_run = Counters {
    misses: (places.map(place => place.start.misses).max() else 0) + legs.sum(leg => leg.size),
  }

  // If losses matter to one pool, so does every pool's limit on them, since that moves the count.
  losses_matter = places.any(place => runs_depend_on_losses(place, places))
  loss_limit = places.filter_map(place => place.pool.rules.loss_limit).max() else 0
  highest = Counters {
    misses: places.map(place => relevant(place.pool.rules, longest_run).misses).max() else 0,
    losses: if losses_matter { loss_limit } else { 0 },
  }

  misses = Map.of(places, place => (place.misses_home, capped(place.start, highest).misses))
  losses = Map.of(places, place => (place.losses_home, capped(place.start, highest).losses))
  members = places.map(place => Member {
    misses_at: misses.keys().find(place.misses_home) else panic("every home is a key"),
    losses_at: losses.keys().find(place.losses_home) else panic("every home is a key"),
    steps: steps_of(place.pool, highest, course.chosen),
  })

  first_draw = course.draws.find_where(id => places.any(place => place.pool.id == id))
    else panic("these pools are drawn in")
  Strand { members, legs, first_draw, misses: misses.values(), losses: losses.values(), highest }
}

fn capped(counters: Counters, highest: Counters) -> Counters {
  Counters {
    misses: min(counters.misses, highest.misses),
    losses: min(counters.losses, highest.losses),
  }
}

fn steps_of(pool: Pool, highest: Counters, chosen: Id?) -> List<Step> {
  var steps = List<Step>()
  for losses in 0..=highest.losses {
    for misses in 0..=highest.misses {
      before = Counters { misses, losses }
      chances = pool.rules.odds(before)
      steps.push(Step {
        prize: fraction(chances.prize),
        featured: fraction(chances.prize) * fraction(chances.featured),
        is_win: is_judged(pool.id, chosen) and chances.prize < certain,
        after_miss: capped(pool.rules.after(before, :miss), highest),
        after_other: capped(pool.rules.after(before, :other), highest),
      })
    }
  }

  steps
}
