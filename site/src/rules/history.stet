// Plays the log through the rules. No counter is ever saved: each is worked out from the first
// draw on, so correcting an old batch corrects everything after it.
import time
import ./counting { are_left_by, is_played_by_the_rules }
import ./odds { Counters, Odds, Outcome }
import ./pool { Id, Pool, position_of }
import ./tally { Tally }

pub const max_batch_size = 300
pub type BatchSize = Int where 1 <= it <= max_batch_size

pub data Batch { key id: Id, pool: Id, date: time.Date, outcomes: List<Outcome> }
  where 1 <= outcomes.size <= max_batch_size

// One draw, with the counters and the odds as they stood just before it.
pub data Draw {
  batch: Id,
  pool: Id,
  before: Counters,
  odds: Odds,
  outcome: Outcome,
  earned_gift: Bool,
}

// The log says what happened, so it can hold a result that the rules said couldn't happen.
pub fn Draw.breaks_rules(self) -> Bool { not @odds.allows(@outcome) }

pub type History {
  pub readonly pools: List<Pool>,
  pub readonly tally: Tally,
  pub readonly draws: List<Draw>,
}
  claim @tally.misses.homes.size == @pools.size
  // However it was made, its counters and each draw's odds are those that the rules give.
  claim @tally.is_after(@pools, @draws)
  claim is_played_by_the_rules(@pools, @draws)

pub fn History.new(pools: [Pool]) -> History {
  claim result.pools == pools and result.tally == Tally(pools) and result.draws.is_empty()

  History { pools, tally: Tally(pools), draws: [] }
}

pub fn History.counters(self, pool: Id) -> Counters {
  claim are_left_by(result, @pools, @draws, pool)

  @tally.of(position_of(@pools, pool))
}

fn History.add_draw(edit self, batch: Id, at: Size, outcome: Outcome) {
  require at < @pools.size
  proved require @pools.find_where(pool => pool.id == @pools[at].id) == at
  spec rules = (old @pools)[at].rules
  spec counters = (old @tally).of(at)
  claim @pools == old @pools
  claim @tally.of(at) == rules.after(counters, outcome)
  claim @draws
    == old @draws + [
      Draw {
        batch,
        pool: @pools[at].id,
        before: counters,
        odds: rules.odds(counters),
        outcome,
        earned_gift: rules.earns_gift(counters),
      },
    ]

  // A draw never costs the player her progress in a pool that doesn't share it.
  claim every other in 0..@pools.size {
    (@tally.misses.is_shared(at, other) or @tally.of(other).misses == (old @tally).of(other).misses)
      and (@tally.losses.is_shared(at, other)
        or @tally.of(other).losses == (old @tally).of(other).losses)
      and (@tally.points.is_shared(at, other)
        or @tally.of(other).points == (old @tally).of(other).points)
  }

  pool = @pools[at]
  before = @tally.of(at)
  odds = pool.rules.odds(before)
  earned_gift = pool.rules.earns_gift(before)
  @draws.push(Draw { batch, pool: pool.id, before, odds, outcome, earned_gift })
  @tally.set(at, pool.rules.after(before, outcome))
}

// What the player entered about some draws: the batch, the pool and the outcome of each.
pub spec fn as_entered(draws: [Draw]) -> [(Id, Id, Outcome)] {
  draws.map(draw => (draw.batch, draw.pool, draw.outcome))
}

pub spec fn Batch.entries(self) -> [(Id, Id, Outcome)] {
  @outcomes.map(outcome => (@id, @pool, outcome))
}

pub fn History.add(edit self, batch: Batch) {
  claim @pools == old @pools and (old @draws).is_prefix_of(@draws)
  claim as_entered(@draws) == as_entered(old @draws) + batch.entries()

  at = position_of(@pools, batch.pool)
  for outcome in batch.outcomes { @add_draw(batch.id, at, outcome) }
}

pub fn History.featured_copies(self) -> Int {
  @draws.count(draw => draw.outcome == :featured) + @draws.count(draw => draw.earned_gift)
}

pub fn History.draws_by_batch(self) -> Map<Id, List<Draw>> {
  var grouped = Map<Id, List<Draw>>()
  for draw in @draws { grouped.get_or_insert(draw.batch, []).push(draw) }

  grouped
}

// Batches are played by date, and within a day in the order in which they were logged.
fn Batch.order(self) -> (Int, Int) { (@date.day_number(), @id) }

pub spec fn Batch.comes_before(self, other: Batch) -> Bool {
  @date < other.date or (@date == other.date and @id < other.id)
}

pub fn in_order(batches: [Batch]) -> List<Batch> {
  claim is_permutation(result, batches)
  claim every at in 1..result.size { not result[at].comes_before(result[at - 1]) }

  batches.sorted_by(batch => batch.order())
}

pub spec fn entries_of(batches: [Batch]) -> [(Id, Id, Outcome)] {
  batches.flat_map(batch => batch.entries())
}

pub fn replay(pools: [Pool], batches: [Batch]) -> History {
  claim result.pools == pools and as_entered(result.draws) == entries_of(in_order(batches))

  var history = History(pools)
  for batch in in_order(batches) { history.add(batch) }

  history
}

// The history as it stood just before `batch`, which may be a new one or a corrected one.
pub fn replay_before(pools: [Pool], batches: [Batch], batch: Batch) -> History {
  spec earlier = batches.filter(other => other.id != batch.id and other.comes_before(batch))
  claim result.pools == pools and as_entered(result.draws) == entries_of(in_order(earlier))

  replay(pools, batches.filter(other => other.id != batch.id and other.order() < batch.order()))
}
