// The counters of all the pools at one moment, and how they carry from pool to pool. Here a pool is
// known by its position in the list of pools.
import ./counting { home_of, stand_after }
import ./history { Draw }
import ./odds { Counters }
import ./pool { Counter, Pool }

// One kind of counter, for every pool. A pool's value is kept at its home, which is the pool where
// that counter began, so pools that share a counter can't disagree about it.
pub type Column { pub readonly homes: List<Size>, values: List<Size> }
  claim @homes.size == @values.size
  claim every at in 0..@homes.size { @homes[at] <= at }

// The earlier pool that this one carries a counter on from.
fn source_of(pools: [Pool], at: Size, counter: Counter) -> Size? {
  require at < pools.size
  claim if result is some(earlier) {
    earlier < at and pools[at].carries(counter, pools[earlier].id)
  } else {
    every earlier in 0..at { not pools[at].carries(counter, pools[earlier].id) }
  }

  pools[..at].find_where(earlier => pools[at].carries(counter, earlier.id))
}

pub fn Column.new(pools: [Pool], counter: Counter) -> Column {
  claim result.homes.size == pools.size

  // A counter that's carried is its source's. Any other is the pool's own, from its head start.
  claim every at in 0..pools.size {
    if source_of(pools, at, counter) is some(source) {
      result.homes[at] == result.homes[source]
    } else {
      result.homes[at] == at and result.get(at) == pools[at].head_start.of(counter)
    }
  }

  claim every at in 0..pools.size {
    result.homes[at] == home_of(pools, at, counter)
      and result.get(at) == pools[home_of(pools, at, counter)].head_start.of(counter)
  }

  var homes = List<Size>()
  for at in 0..pools.size {
    homes.push(if source_of(pools, at, counter) is some(source) { homes[source] } else { at })
  }

  Column { homes, values: pools.map(pool => pool.head_start.of(counter)) }
}

pub fn Column.get(self, at: Size) -> Size { @values[@homes[at]] }

pub fn Column.is_shared(self, one: Size, another: Size) -> Bool { @homes[one] == @homes[another] }

fn Column.set(edit self, at: Size, value: Size) { @values[@homes[at]] = value }

pub type Tally {
  pub readonly misses: Column,
  pub readonly losses: Column,
  pub readonly points: Column,
}
  claim @misses.homes.size == @losses.homes.size == @points.homes.size

// Whether this has every pool's counters as the log leaves them, shared as the pools' rules say.
pub spec fn Tally.is_after(self, pools: [Pool], log: [Draw]) -> Bool {
  @misses.homes.size == pools.size and every at in 0..pools.size {
    stand_after(@of(at), pools, log, at)
      and @misses.homes[at] == home_of(pools, at, :misses)
      and @losses.homes[at] == home_of(pools, at, :losses)
      and @points.homes[at] == home_of(pools, at, :points)
  }
}

pub fn Tally.new(pools: [Pool]) -> Tally {
  claim result.is_after(pools, [])
  claim result.misses == Column(pools, :misses)
  claim result.losses == Column(pools, :losses)
  claim result.points == Column(pools, :points)

  Tally {
    misses: Column(pools, :misses),
    losses: Column(pools, :losses),
    points: Column(pools, :points),
  }
}

pub fn Tally.of(self, at: Size) -> Counters {
  Counters { misses: @misses.get(at), losses: @losses.get(at), points: @points.get(at) }
}

pub fn Tally.set(edit self, at: Size, counters: Counters) {
  claim @of(at) == counters
  claim @misses.homes == old @misses.homes
  claim @losses.homes == old @losses.homes
  claim @points.homes == old @points.homes

  // Each counter moves in the pools that share it, and in no others.
  claim every other in 0..@misses.homes.size {
    @of(other) == Counters {
      misses: if @misses.is_shared(at, other) {
        counters.misses
      } else {
        (old self).of(other).misses
      },
      losses: if @losses.is_shared(at, other) {
        counters.losses
      } else {
        (old self).of(other).losses
      },
      points: if @points.is_shared(at, other) {
        counters.points
      } else {
        (old self).of(other).points
      },
    }
  }

  @misses.set(at, counters.misses)
  @losses.set(at, counters.losses)
  @points.set(at, counters.points)
}
