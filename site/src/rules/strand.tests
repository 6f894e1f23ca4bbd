import ./helpers { rising }
import ./pool { Carry, Counter }

const until_featured = Rules { ..rising, reset: :featured_prize }

// How many pools each strand has, when a pool with rising odds follows one with these rules.
fn sizes(rules: Rules, counters: [Counter], chosen: Id? = none) -> List<Int> {
  pools = [
    Pool { id: 1, name: "", rules },
    Pool { id: 2, name: "", rules: rising, carry: Carry { from: 1, counters } },
    Pool {
      id: 3,
      name: "Never drawn in",
      rules: until_featured,
      carry: Carry { from: 1, counters },
    },
  ]

  strands(Course { pools, earlier: [], draws: [2, 1], chosen }, [[2, 1]]).map(it => it.members.size)
}

test "pools are followed together only if one can change the other's chance of a prize" {
  expect sizes(rising, [each(Counter.losses, Counter.points)]) == [1, 1]
  expect sizes(rising, [:misses]) == [2]
  expect sizes(until_featured, [:misses, :losses]) == [2]
  expect sizes(Rules { ..until_featured, ramp: none, guarantee: none }, [:losses]) == [1, 1]
}

test "where losses decide when a run ends, sharing either counter puts pools in one strand" {
  expect sizes(until_featured, [each(Counter.misses, Counter.losses)]) == [2]
}

test "a strand that the chosen pool isn't in is left out" {
  expect sizes(rising, [:losses], chosen: 2) == [1]
}
