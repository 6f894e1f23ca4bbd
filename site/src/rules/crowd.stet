// Every way that the wishes so far could have gone, and what playing one more does to that.
import ./goal { Goal }
import ./odds { Counters }
import ./worst_case { draws_for_gifts, worst_case_draws }

// The draws that she has used in all, and the counters of each wish that's still to be played.
pub data Place { used: Size, ahead: List<Counters> }

// The chance of each place. A place is listed just when some luck leads to it, however unlikely, so
// a crowd also says what's guaranteed.
pub type Crowd = Map<Place, F64>

// Nothing that can happen is given less of a chance than this, or it could round to zero.
const least_chance = 1e-100

// Where a wish leaves those who get their copies, and those who run out first.
pub data Ends { got: Crowd = Map(), short: Crowd = Map() }

pub fn first_crowd(goals: [Goal]) -> Crowd {
  var crowd: Crowd = Map()
  crowd[Place { used: 0, ahead: goals.map(goal => goal.counters) }] = 1.0
  crowd
}

// Plays the first of `goals`. She runs out when she has used `supply` draws in all.
pub fn play(crowd: Crowd, goals: [Goal], supply: Size) -> Ends {
  by_forecast(crowd, goals[0], supply)
}

// For a wish that shares no counter, all that matters is how many draws it takes.
fn by_forecast(crowd: Crowd, goal: Goal, supply: Size) -> Ends {
  worst = worst_case_draws(goal.rules, goal.counters, goal.copies)
  takes = chance_of_taking(goal)
  var ends = Ends {}, got = Map<List<Counters>, List<F64>>()
  for place, chance in crowd {
    weight = chance.max_ignoring_nan(least_chance)
    left = supply - place.used
    draws = min(left, worst else left)
    if not got.has(place.ahead[1..]) { got[place.ahead[1..]] = List.filled(supply + 1, 0.0) }
    edit by_used = got[place.ahead[1..]]
    for taken in 1..=draws { by_used[place.used + taken] += weight * takes[taken] }
    if draws != worst {
      risk = (1.0 - goal.chances[draws]).max_ignoring_nan(least_chance)
      ends.short.get_or_insert(Place { used: supply, ahead: place.ahead[1..] }, 0.0) += weight * risk
    }
  }

  for ahead, by_used in got {
    for used, chance in by_used {
      if chance > 0.0 { ends.got[Place { used, ahead: copy ahead }] = chance }
    }
  }

  ends
}

// The chance that a goal takes just each number of draws. It can take any number from the luckiest
// to the worst case, since one more unlucky draw delays her by one draw at most.
fn chance_of_taking(goal: Goal) -> List<F64> {
  var luckiest: Int = goal.copies
  for given in 1..=goal.copies {
    by_gift = draws_for_gifts(goal.rules, goal.counters, given) else break
    luckiest = min(luckiest, max(by_gift, goal.copies - given))
  }

  List.filled_by(goal.chances.size, draws => if draws < luckiest {
    0.0
  } else {
    (goal.chances[draws] - goal.chances[draws - 1]).max_ignoring_nan(least_chance)
  })
}
