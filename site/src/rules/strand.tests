import ./helpers { rising }
import ./pool { Carry, Counter }

const until_featured = Rules { ..rising, reset: :featured_prize }

// Whether each strand is tangled, when a pool with rising odds follows one with these rules.
fn tangles(rules: Rules, counters: [Counter], chosen: Id? = none) -> List<Bool> {
  pools = [
    Pool { id: 1, name: "", rules },
    Pool { id: 2, name: "", rules: rising, carry: Carry { from: 1, counters } },
    Pool {
      id: 3,
      name: "Never drawn in",
      rules: until_featured,
      carry: Carry { from: 1, counters },
    },
  ]

  strands(Course { pools, earlier: [], draws: [2, 1], chosen }, [[2, 1]]).map(it => it.is_tangled())
}

test "pools are followed together only if one can change the other's chance of a prize" {
  expect tangles(rising, [each(Counter.losses, Counter.points)]) == [false, false]
  expect tangles(rising, [:misses]) == [false]
  expect tangles(until_featured, [:misses, :losses]) == [false]
  expect tangles(Rules { ..until_featured, ramp: none, guarantee: none }, [:losses])
    == [false, false]
}

test "sharing just one of two counters that both matter is a tangle" {
  expect tangles(until_featured, [each(Counter.misses, Counter.losses)]) == [true]
}

test "a strand that the chosen pool isn't in is left out" {
  expect tangles(rising, [:losses], chosen: 2) == [false]
}
