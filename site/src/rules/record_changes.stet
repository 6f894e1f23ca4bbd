// The ways to change a record. Each does just what was asked, or is refused and does nothing.
//
// Every save follows one rule. It's given `seen`, which is what a form or a question showed her,
// and is refused if the record now has something else there. An id alone doesn't say that, since
// the item may have been changed, and Undo, erasing and restoring all hand ids out again. A new
// item has the id `unsaved`, and needs no `seen`. Deleting a pool follows the rule too.
part of record

fn id_after(id: Id) -> Id {
  if id + 1 < unsaved { id + 1 } else { panic("no player makes this many entries") }
}

pub fn Record.save_pool(edit self, pool: Pool, seen: read Pool? = none) -> ignorable Id {
  spec was = old self
  spec is_new = pool.id == unsaved
  spec can_carry = if pool.carry is some(carry) {
    any source in was.pools { source.id == carry.from and (is_new or source.id < pool.id) }
  }

  claim succeeds
    == (can_carry and (is_new or any it in was.pools { it.id == pool.id and seen == it }))
  claim if fails { identical(self, was) }
  claim if succeeds and is_new {
    result == was.next_id and @pools == was.pools + [Pool { ..pool, id: result }]
  }

  claim if succeeds and not is_new {
    result == pool.id and @pools == was.pools.map(it => if it.id == pool.id { pool } else { it })
  }

  claim every it in was.pools { seen == it or @pools.has(it) }
  claim identical(self, Record { ..was, pools: @pools, next_id: @next_id })
  claim @next_id >= was.next_id

  id = if pool.id == unsaved { @next_id } else { pool.id }
  saved = Pool { ..pool, id }
  if not has_source(@pools, saved) { fail Refusal.pool_gone }
  if pool.id == unsaved {
    @pools.push(saved)
    @next_id = id_after(@next_id)
  } else {
    at = @pools.find_where(it => it.id == id) else fail Refusal.gone
    if seen != @pools[at] { fail Refusal.changed }
    @pools[at] = saved
  }

  id
}

// The pool's batches and its wish go with it. Money that was spent stays spent.
pub fn Record.remove_pool(edit self, seen: Pool) {
  claim fails == any pool in old @pools {
    (pool.id == seen.id and pool != seen) or (pool.carry is some(carry) and carry.from == seen.id)
  }

  claim if fails { identical(self, old self) }
  claim if succeeds {
    @batches == (old @batches).filter(batch => batch.pool != seen.id)
  }

  claim if succeeds { @pools == (old @pools).filter(pool => pool.id != seen.id) }
  claim if succeeds {
    @wishes == (old @wishes).filter(wish => wish.pool != seen.id)
  }

  claim every it in old @pools { seen == it or @pools.has(it) }
  claim identical(self, Record { ..old self, pools: @pools, batches: @batches, wishes: @wishes })

  id = seen.id
  if @pools.any(pool => pool.id == id and pool != seen) { fail Refusal.changed }
  if @pools.first_where(pool => pool.carry?.from == id) is some(heir) {
    fail Refusal.carried_on(heir.name)
  }

  // Every two ids are in order, and not just neighbors, so removing some leaves the rest in order.
  prove every later in 0..@pools.size {
    every at in 0..later { @pools[at].id < @pools[later].id }
  }

  prove every later in 0..@batches.size {
    every at in 0..later { @batches[at].id < @batches[later].id }
  }

  @batches.retain(batch => batch.pool != id)
  @wishes.retain(wish => wish.pool != id)
  @pools.retain(pool => pool.id != id)
}

pub fn Record.save_batch(edit self, batch: Batch, seen: read Batch? = none) {
  spec was = old self
  spec is_new = batch.id == unsaved
  claim succeeds
    == ((any pool in was.pools { pool.id == batch.pool })
      and (is_new or any it in was.batches { it.id == batch.id and seen == it }))
  claim if fails { identical(self, was) }
  claim if succeeds and is_new {
    @batches == was.batches + [Batch { ..batch, id: was.next_id }]
  }

  claim if succeeds and not is_new {
    @batches == was.batches.map(it => if it.id == batch.id { batch } else { it })
  }

  claim every it in was.batches { seen == it or @batches.has(it) }
  claim identical(self, Record { ..was, batches: @batches, next_id: @next_id })
  claim @next_id >= was.next_id

  if not has_pool(@pools, batch.pool) { fail Refusal.pool_gone }
  if batch.id == unsaved {
    @batches.push(Batch { ..batch, id: @next_id })
    @next_id = id_after(@next_id)
  } else {
    at = @batches.find_where(it => it.id == batch.id) else fail Refusal.gone
    if seen != @batches[at] { fail Refusal.changed }
    @batches[at] = batch
  }
}

pub fn Record.remove_batch(edit self, id: Id) {
  claim @batches == (old @batches).filter(batch => batch.id != id)
  claim identical(self, Record { ..old self, batches: @batches })

  @batches.retain(batch => batch.id != id)
}

// A purchase that goes over the limit is still recorded, since it did happen.
pub fn Record.save_purchase(edit self, purchase: Purchase, seen: read Purchase? = none) {
  spec was = old self
  spec is_new = purchase.id == unsaved
  claim if purchase.id == unsaved { never fails }
  claim if not is_new {
    succeeds == any it in was.purchases { it.id == purchase.id and seen == it }
  }

  claim if fails { identical(self, was) }
  claim if is_new {
    @purchases == was.purchases + [Purchase { ..purchase, id: was.next_id }]
  }

  claim if succeeds and not is_new {
    @purchases == was.purchases.map(it => if it.id == purchase.id { purchase } else { it })
  }

  claim every it in was.purchases { seen == it or @purchases.has(it) }
  claim identical(self, Record { ..was, purchases: @purchases, next_id: @next_id })
  claim @next_id >= was.next_id

  if purchase.id == unsaved {
    @purchases.push(Purchase { ..purchase, id: @next_id })
    @next_id = id_after(@next_id)
  } else {
    at = @purchases.find_where(it => it.id == purchase.id) else fail Refusal.gone
    if seen != @purchases[at] { fail Refusal.changed }
    @purchases[at] = purchase
  }
}

pub fn Record.remove_purchase(edit self, id: Id) {
  claim @purchases == (old @purchases).filter(purchase => purchase.id != id)
  claim identical(self, Record { ..old self, purchases: @purchases })

  @purchases.retain(purchase => purchase.id != id)
}

pub fn Record.save_limit(edit self, limit: Limit, currency: Currency, seen: (Limit, Currency)) {
  claim succeeds == (seen == (old @limit, old @currency))
  claim identical(self, if fails { old self } else { Record { ..old self, limit, currency } })

  if seen != (@limit, @currency) { fail Refusal.changed }
  (@limit, @currency) = (limit, currency)
}

// The prices and the purchases that she typed stay as they are.
pub fn Record.save_tax_rate(edit self, tax_rate: TaxRate, seen: TaxRate) {
  claim succeeds == (seen == old @tax_rate)
  claim identical(self, if fails { old self } else { Record { ..old self, tax_rate } })

  if seen != @tax_rate { fail Refusal.changed }
  @tax_rate = tax_rate
}

// A corrected wish keeps its id, and so its place among those with the same last day.
pub fn Record.save_wish(edit self, wish: Wish, today: time.Date, seen: read Wish? = none) {
  spec was = old self
  spec is_new = wish.id == unsaved
  spec days = wish.last_day.day_number() - today.day_number()
  claim succeeds
    == (0 <= days <= 365
      and (any pool in was.pools { pool.id == wish.pool and not pool.has_ended })
      and (every it in was.wishes { it.id == wish.id or it.pool != wish.pool })
      and if is_new {
        was.wishes.size < 5
      } else {
        any it in was.wishes { it.id == wish.id and seen == it }
      })

  claim if fails { identical(self, was) }
  claim if succeeds and is_new { @wishes == was.wishes + [Wish { ..wish, id: was.next_id }] }

  claim if succeeds and not is_new {
    @wishes == was.wishes.map(it => if it.id == wish.id { wish } else { it })
  }

  claim every it in was.wishes { seen == it or @wishes.has(it) }
  claim identical(self, Record { ..was, wishes: @wishes, next_id: @next_id })
  claim @next_id >= was.next_id

  if wish.id == unsaved {
    if @wishes.size >= max_wishes { fail Refusal.too_many_wishes }
    @check_wish(wish, today)
    @wishes.push(Wish { ..wish, id: @next_id })
    @next_id = id_after(@next_id)
  } else {
    at = @wishes.find_where(it => it.id == wish.id) else fail Refusal.gone
    if seen != @wishes[at] { fail Refusal.changed }
    @check_wish(wish, today)
    @wishes[at] = wish
  }
}

fn Record.check_wish(self, wish: Wish, today: time.Date) {
  if not has_pool(@pools, wish.pool) { fail Refusal.pool_gone }
  if not @pools.any(pool => pool.id == wish.pool and not pool.has_ended) { fail Refusal.pool_ended }
  if @wishes.any(it => it.id != wish.id and it.pool == wish.pool) { fail Refusal.pool_has_a_wish }
  if not (0 <= days_until(wish.last_day, today) <= max_days_ahead) { fail Refusal.day_out_of_range }
}

pub fn Record.remove_wish(edit self, id: Id) {
  claim @wishes == (old @wishes).filter(wish => wish.id != id)
  claim identical(self, Record { ..old self, wishes: @wishes })

  @wishes.retain(wish => wish.id != id)
}

pub fn Record.save_free_draws(edit self, free_draws: FreeDraws, seen: FreeDraws) {
  claim succeeds == (seen == old @free_draws)
  claim identical(self, if fails { old self } else { Record { ..old self, free_draws } })

  if seen != @free_draws { fail Refusal.changed }
  @free_draws = free_draws
}
