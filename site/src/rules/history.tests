import ./helpers { Slot, SmallPool, day, misses, rising, small_pools }
import ./pool { Carry, Counter }

const first = Pool { id: 1, name: "First", rules: rising }

const second = Pool {
  id: 2,
  name: "Second",
  rules: rising,
  carry: Carry { from: 1, counters: [:misses] },
}

test "batches are played by date, and then in the order they were logged" {
  batches = [
    Batch { id: 3, pool: 1, date: day("2026-03-02"), outcomes: misses(10) },
    Batch { id: 4, pool: 1, date: day("2026-03-01"), outcomes: misses(20) + [:other] },
    Batch { id: 5, pool: 2, date: day("2026-03-01"), outcomes: misses(3) },
  ]

  history = replay([first, second], batches)
  expect history.counters(1) == Counters { misses: 13, losses: 1 }
  expect history.counters(2) == Counters { misses: 13 }
  expect replay_before([first, second], batches, batches[0]).counters(1).misses == 3
}

test "a batch that's moved to a later day doesn't follow its own earlier self" {
  logged = Batch { id: 3, pool: 1, date: day("2026-03-01"), outcomes: misses(10) }
  moved = Batch { ..logged, date: day("2026-03-05") }
  expect replay_before([first], [logged], moved).draws.is_empty()
}

test "a miss on a guaranteed draw is marked, and the guarantee still stands" {
  history =
    replay([first], [Batch { id: 3, pool: 1, date: day("2026-03-01"), outcomes: misses(90) }])
  expect history.draws.find_where(draw => draw.breaks_rules()) == some(89)
  expect rising.odds(history.counters(1)).prize == 100
}

// The model finds a counter by reading the log backward, and keeps no running state.
fn model_home(pools: [Pool], id: Id, counter: Counter) -> Id {
  carry = pools[id].carry else return id
  if carry.counters.has(counter) { model_home(pools, carry.from, counter) } else { id }
}

fn model_counter(pools: [Pool], log: [(Slot, Outcome)], id: Id, counter: Counter) -> Int {
  home = model_home(pools, id, counter)
  (drawn_in, outcome) = log.last() else return pools[home].head_start.of(counter)
  before = model_counter(pools, log[..log.size - 1], id, counter)
  if model_home(pools, drawn_in, counter) != home { return before }
  rules = pools[drawn_in].rules
  match (counter, outcome) {
    (:misses, :featured) | (:losses, :featured) => 0
    (:misses, :other) if rules.reset == :any_prize => 0
    (:misses, _) | (:losses, :other) => before + 1
    (:losses, :miss) => before
    (:points, _) => {
      price = rules.gift_every else return before
      if before + 1 >= price { before + 1 - price } else { before + 1 }
    }
  }
}

test "the counters agree with a model that reads the log backward" (
  a: SmallPool,
  b: SmallPool,
  c: SmallPool,
  log: List<(Slot, Outcome)>,
) {
  pools = small_pools([a, b, c])
  var batches = List<Batch>()
  for id, (pool, outcome) in log {
    batches.insert(0, Batch { id, pool, date: day("2026-03-01"), outcomes: [outcome] })
  }

  history = replay(pools, batches)
  for id in 0..3 {
    expect history.counters(id) == Counters {
      misses: model_counter(pools, log, id, :misses),
      losses: model_counter(pools, log, id, :losses),
      points: model_counter(pools, log, id, :points),
    }
  }
}
