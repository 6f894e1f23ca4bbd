// Plays wishes one after another from the same draws. Nothing is sampled.
//
// Here a wish's supply is all the draws that she has had by its last day, including any that
// earlier wishes used. So supplies never fall from one wish to the next.
import ./crowd { Crowd, TooLarge, Work, first_crowd, play, play_to_the_end }
import ./forecast
import ./goal { Goal }
import ./odds { Counters, Rules }
import ./words
import ./worst_case { Copies }

pub data Prospect { chance: F64, is_guaranteed: Bool }

pub fn Prospect.written(self) -> Text { words.chance(@chance, @is_guaranteed) }

// Plan's forecast. It's here so that it runs as Wasm, since a list needs five of them.
export fn chances_alone(
  rules: Rules,
  counters: Counters,
  copies: Copies,
  horizon: Size,
) -> List<F64> {
  forecast.chances(rules, counters, copies, horizon)
}

// The chance of the last goal, however the earlier ones go.
export fn prospect_of_last(goals: [Goal], supplies: [Size]) -> Prospect fails TooLarge {
  var work = Work {}
  last = goals.size - 1
  ends =
    play(crowd_after(goals, supplies[..last], edit work), goals[last..], supplies[last], edit work)
  Prospect { chance: ends.got.values().sum(), is_guaranteed: ends.short.is_empty() }
}

export fn prospect_of_all(goals: [Goal], supplies: [Size]) -> Prospect fails TooLarge {
  var work = Work {}, crowd = first_crowd(goals), is_guaranteed = true
  for at, supply in supplies {
    ends = play(crowd, goals[at..], supply, edit work)
    is_guaranteed = is_guaranteed and ends.short.is_empty()
    crowd = ends.got
  }

  Prospect { chance: crowd.values().sum(), is_guaranteed }
}

// The goals that have supplies are played with those, and then she never runs out. For each of the
// rest, this gives the most draws that she can have used in all once she has it, if there's a most.
export fn worst_totals(goals: [Goal], supplies: [Size]) -> List<Int?> fails TooLarge {
  claim if succeeds { result.size == goals.size - supplies.size }

  var work = Work {}, totals: List<Int?> = List.filled(goals.size - supplies.size, none)
  var crowd = crowd_after(goals, supplies, edit work)
  for at in 0..totals.size {
    crowd = play_to_the_end(crowd, goals[supplies.size + at..], edit work) else break
    totals[at] = crowd.keys().map(place => Int(place.used)).max()
  }

  totals
}

// Plays just the goals that have supplies.
fn crowd_after(goals: [Goal], supplies: [Size], edit work: Work) -> Crowd {
  var crowd = first_crowd(goals)
  for at, supply in supplies {
    ends = play(crowd, goals[at..], supply, edit work)
    crowd = ends.got
    for place, chance in ends.short { crowd.get_or_insert(place, 0.0) += chance }
  }

  crowd
}
