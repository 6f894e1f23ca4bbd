// What every counter should stand at after a log, for claims to compare the code with. It reads the
// log backward and keeps no running state. None of it is built into the page.
import ./history { Draw }
import ./odds { Counters, Outcome, Rules }
import ./pool { Counter, Id, Pool }

// The pool where a counter began. Pools share a counter just when they have the same home for it.
pub spec fn home_of(pools: [Pool], at: Int, counter: Counter) -> Int {
  require 0 <= at < pools.size
  claim 0 <= result <= at
  decreases at

  source = pools[..at].find_where(earlier => pools[at].carries(counter, earlier.id)) else return at
  home_of(pools, source, counter)
}

spec fn moved(value: Int, counter: Counter, rules: Rules, outcome: Outcome) -> Int {
  match (counter, outcome) {
    (:misses, :featured) | (:losses, :featured) => 0
    (:misses, :other) if rules.reset == :any_prize => 0
    (:misses, _) | (:losses, :other) => value + 1
    (:losses, :miss) => value
    (:points, _) => {
      price = rules.gift_every else return value
      if value + 1 >= price { value + 1 - price } else { value + 1 }
    }
  }
}

// A counter starts at its home's head start. Each draw in a pool that shares it moves it, by the
// rules of the pool that was drawn in. Only the pool and the outcome of a draw are looked at.
pub spec fn value_after(pools: [Pool], log: [Draw], at: Int, counter: Counter) -> Int {
  require 0 <= at < pools.size

  home = home_of(pools, at, counter)
  last = log.last() else return pools[home].head_start.of(counter)
  value = value_after(pools, log[..log.size - 1], at, counter)
  drawn_in = pools.find_where(pool => pool.id == last.pool) else return value
  if home_of(pools, drawn_in, counter) != home { return value }
  moved(value, counter, pools[drawn_in].rules, last.outcome)
}

pub spec fn stand_after(counters: Counters, pools: [Pool], log: [Draw], at: Int) -> Bool {
  require 0 <= at < pools.size

  counters.misses == value_after(pools, log, at, :misses)
    and counters.losses == value_after(pools, log, at, :losses)
    and counters.points == value_after(pools, log, at, :points)
}

// Whether these are the counters that the log leaves in the pool with this id.
pub spec fn are_left_by(counters: Counters, pools: [Pool], log: [Draw], id: Id) -> Bool {
  pools.find_where(pool => pool.id == id) is some(at) and stand_after(counters, pools, log, at)
}

// Whether a draw has the counters that the earlier ones left, and the odds and gift that they give.
pub spec fn follows(draw: Draw, pools: [Pool], earlier: [Draw]) -> Bool {
  pools.find_where(pool => pool.id == draw.pool) is some(at)
    and stand_after(draw.before, pools, earlier, at)
    and draw.odds == pools[at].rules.odds(draw.before)
    and draw.earned_gift == pools[at].rules.earns_gift(draw.before)
}

pub spec fn is_played_by_the_rules(pools: [Pool], log: [Draw]) -> Bool {
  every at, draw in log { follows(draw, pools, log[..at]) }
}

pub proof fn a_shared_counter_has_one_value(
  pools: [Pool],
  log: [Draw],
  one: Size,
  another: Size,
  counter: Counter,
) {
  require one < pools.size and another < pools.size

  about value_after(pools, log, one, counter), value_after(pools, log, another, counter)
  claim if home_of(pools, one, counter) == home_of(pools, another, counter) {
    value_after(pools, log, one, counter) == value_after(pools, log, another, counter)
  }
}
