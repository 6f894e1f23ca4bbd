import time
import ./history { Batch, max_batch_size }
import ./money { Pack }
import ./odds { Outcome, Ramp, Reset, Rules }
import ./pool { Carry, Counter, HeadStart, Id, Pool }
import ./record { Record, unsaved }

pub fn day(text: Str) -> time.Date { time.Date.parse(text) else panic("that's not a date") }

pub fn misses(count: Size) -> List<Outcome> { List.filled(count, Outcome.miss) }

// Misses, apart from a featured prize at each of these places, which count from 1.
pub fn prizes_on(places: [Int], count: Size) -> List<Outcome> {
  List.filled_by(count, at => if places.has(at + 1) { Outcome.featured } else { Outcome.miss })
}

// The pools get their ids in order, from 1.
pub fn record_of(pools: [Pool], log: [(Id, List<Outcome>)]) -> Record {
  var record = Record()
  date = day("2026-03-01")
  {
    for pool in pools { record.save_pool(Pool { ..pool, id: unsaved }) }
    for (pool, drawn) in log {
      for outcomes in drawn.chunks(max_batch_size) {
        record.save_batch(Batch { id: unsaved, pool, date, outcomes })
      }
    }
  } catch _ {
    panic("that's not one of the pools")
  }

  record
}

pub const rising = Rules {
  base: 0.6,
  ramp: Ramp { from: 74, step: 6 },
  guarantee: 90,
  featured_share: 50,
  loss_limit: 1,
}

pub const usual_packs: List<Pack> = [Pack { draws: 1, price: 2 }, Pack { draws: 10, price: 15 }]

// The pools get the ids 1 and 2, and the batches 3 and 4.
pub fn two_pools() -> Record {
  first = Pool { id: 1, name: "First", rules: rising }
  second = Pool { ..first, name: "Second", carry: Carry { from: 1, counters: [:misses] } }
  record_of([first, second], [(1, misses(10)), (2, misses(5))])
}

pub type Few = Int where 1 <= it <= 4

// Rules with runs so short that a handful of draws reaches every guarantee.
pub data SmallRules {
  base_quarters: Few,
  ramp_from: Few?,
  guarantee: Few?,
  reset: Reset,
  featured_quarters: Few,
  loss_limit: Few?,
  gift_every: Few?,
}

pub fn SmallRules.rules(self) -> Rules {
  quarter: odds.Percent = 25
  Rules {
    base: quarter * @base_quarters,
    ramp: @ramp_from.map(from => Ramp { from, step: 30 }),
    guarantee: @guarantee.map(draw => draw),
    reset: @reset,
    featured_share: quarter * @featured_quarters,
    loss_limit: @loss_limit.map(limit => limit),
    gift_every: @gift_every.map(price => price + 2),
  }
}

pub type Slot = Int where 0 <= it <= 2

pub data SmallPool {
  rules: SmallRules,
  from: Slot,
  carried: List<Counter>,
  misses: Slot,
  losses: Slot,
}

// Each pool's id is its position.
pub fn small_pools(drawn: [SmallPool]) -> List<Pool> {
  var pools = List<Pool>()
  for id, small in drawn {
    carry = if small.from < id {
      some(Carry { from: small.from, counters: small.carried })
    } else {
      none
    }

    head_start = HeadStart { misses: small.misses, losses: small.losses, points: 2 }
    pools.push(Pool { id, name: "", rules: small.rules.rules(), carry, head_start })
  }

  pools
}
