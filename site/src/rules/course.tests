import ./helpers { misses, record_of, rising }
import ./odds { Counters }
import ./pool { Carry, HeadStart }

fn two_pools() -> History {
  pools = [
    Pool { id: 1, name: "First", rules: rising, head_start: HeadStart { misses: 70 } },
    Pool { id: 2, name: "Second", rules: rising, carry: Carry { from: 1, counters: [:misses] } },
  ]

  record_of(pools, [(1, [:other, :miss, :miss]), (2, [:featured]), (1, misses(2))]).history()
}

test "for all pools, fair players make every draw from her head starts" {
  course = Course(two_pools(), none)
  expect course.draws == [1, 1, 1, 2, 1, 1] and course.start().of(1) == Counters { misses: 70 }
}

test "for one pool, fair players start just before her first draw there, and make all later ones" {
  course = Course(two_pools(), 2)
  expect course.draws == [2, 1, 1]
  expect course.start().of(0) == Counters { misses: 2, losses: 1 }
  expect course.start().of(1) == Counters { misses: 2 }
}

test "a pool that she never drew in has an empty course" {
  expect Course(two_pools(), 99).draws.is_empty()
}
