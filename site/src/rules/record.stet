// Everything that the player has entered, which is all that's saved.
import json { Json }
import time
import ./budget { Limit, Purchase }
import ./history { Batch, History, as_entered, entries_of, in_order, replay }
import ./money { Currency }
import ./pool { Id, Pool }
import ./refusal { Refusal }
import ./tax { TaxRate }
import ./wishes { FreeDraws, Wish, days_until, max_days_ahead, max_wishes }

part record_changes

// What's read from storage or from a backup is held to these claims too.
pub type Record {
  pub readonly pools: List<Pool> = [],
  pub readonly batches: List<Batch> = [],
  pub readonly purchases: List<Purchase> = [],
  pub readonly limit: Limit = Limit {},
  pub readonly currency: Currency = :usd,
  pub readonly tax_rate: TaxRate = 0,
  pub readonly wishes: List<Wish> = [],
  pub readonly free_draws: FreeDraws = FreeDraws {},
  pub is_sample: Bool = false,
  pub readonly next_id: Id,
}
  claim are_rising(@pools.map(pool => pool.id), @next_id)
  claim are_rising(@batches.map(batch => batch.id), @next_id)
  claim are_rising(@purchases.map(purchase => purchase.id), @next_id)
  // No batch loses its pool, and no pool loses the earlier one that it carries on from.
  // allow(slow-guard): a player has dozens of pools at most.
  claim every batch in @batches { has_pool(@pools, batch.pool) }
  claim every pool in @pools { has_source(@pools, pool) }
  claim @next_id < unsaved
  // There are five wishes at most, each for a pool of its own.
  claim are_rising(@wishes.map(wish => wish.id), @next_id) and @wishes.size <= max_wishes
  // allow(slow-guard): the claim above keeps the list short.
  claim every wish in @wishes { has_pool(@pools, wish.pool) }
  // allow(slow-guard): likewise.
  claim every later in 0..@wishes.size {
    every at in 0..later { @wishes[at].pool != @wishes[later].pool }
  }

// Like storage, a backup says which version of each type it has.
pub Record is Json { is_saved = true }

fn are_rising(ids: [Id], next_id: Id) -> Bool {
  (ids.all(id => id < next_id)) and (every at in 1..ids.size { ids[at - 1] < ids[at] })
}

fn has_pool(pools: [Pool], id: Id) -> Bool { pools.any(pool => pool.id == id) }

fn has_source(pools: [Pool], pool: Pool) -> Bool {
  carry = pool.carry else return true
  carry.from < pool.id and has_pool(pools, carry.from)
}

pub fn Record.new() -> Record { Record { next_id: 1 } }

// Whether she'd lose nothing if it were replaced. A field counts unless it's let off here, so a new
// one can't be missed. The currency and the period mean nothing until there's an amount.
pub fn Record.has_nothing_to_lose(self) -> Bool {
  claim result
    == (@pools.is_empty()
      and @purchases.is_empty()
      and @limit.amount is none
      and @tax_rate == 0
      and @free_draws == FreeDraws {})

  self == Record {
    currency: @currency,
    limit: Limit { period: @limit.period },
    is_sample: @is_sample,
    next_id: @next_id,
  }
}

pub fn Record.pool(self, id: Id) -> Pool? {
  claim if result is some(pool) {
    pool.id == id and @pools.has(pool)
  } else {
    not has_pool(@pools, id)
  }

  @pools.first_where(pool => pool.id == id)
}

pub fn Record.history(self) -> History {
  claim result.pools == @pools and as_entered(result.draws) == entries_of(in_order(@batches))

  replay(@pools, @batches)
}

// An item that has this id is new, and gets an id of its own when it's saved.
pub const unsaved: Id = 1 << 50

// Wherever a record came from, a correction is never taken for a new item.
pub proof fn nothing_saved_looks_new(record: Record) {
  claim every pool in record.pools { pool.id < unsaved }
  claim every batch in record.batches { batch.id < unsaved }
  claim every purchase in record.purchases { purchase.id < unsaved }
  claim every wish in record.wishes { wish.id < unsaved }
}
