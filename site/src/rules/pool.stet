// A prize pool, or "banner", as the player describes it.
import ./money { Pack }
import ./odds { Rules }

pub type Id = Size
pub type Counter = misses | losses | points

// The listed counters carry on from an earlier pool. From then on the two pools share them, so a
// draw in either one moves them for both.
pub data Carry { from: Id, counters: List<Counter> }

pub type Count = Int where 0 <= it <= 9999

// Where the counters stood when the player began her log.
pub data HeadStart { misses: Count = 0, losses: Count = 0, points: Count = 0 }

pub data Pool {
  key id: Id,
  name: Text,
  featured_name: Text = "",
  rules: Rules,
  carry: Carry? = none,
  head_start: HeadStart = HeadStart {},
  packs: List<Pack> = [],
  has_ended: Bool = false,
}

pub fn position_of(pools: [Pool], id: Id) -> Size {
  pools.find_where(pool => pool.id == id) else panic("a record keeps the pool of every batch")
}

pub fn Pool.carries(self, counter: Counter, from: Id) -> Bool {
  claim result == (@carry?.from == from and @carry?.counters.has(counter) == true)

  @carry is some(carry) and carry.from == from and carry.counters.has(counter)
}

pub fn HeadStart.of(self, counter: Counter) -> Count {
  claim result == [@misses, @losses, @points][Int(counter)]

  match counter {
    :misses => @misses
    :losses => @losses
    :points => @points
  }
}
