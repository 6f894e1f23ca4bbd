// A pool as it stands in its form, where anything may be blank or half filled in.
import unicode
import ./money { Pack, PackSize, Price }
import ./odds { Chance, DrawNumber, LossLimit, Percent, Ramp, Reset, Rules }
import ./pool { Carry, Count, Counter, HeadStart, Id, Pool }

pub data Problem { message: Text }

// A Chance in a field. It's a float, since a field would show a Decimal's 0.6 as 0.6000.
pub type TypedChance = F64
  where 0.0 < it <= 100.0 and (it * 1e4).round() / 1e4 == it,
    "Enter a percentage above 0, up to 100, with four decimals at most."

fn as_typed(chance: Chance) -> TypedChance { F64(chance.units) / 1e4 }

fn as_stated(typed: TypedChance) -> Chance {
  Percent.from_float(typed, :half_up) else panic("it's at most 100")
}

pub data RulesDraft {
  base: TypedChance?,
  ramp_from: DrawNumber?,
  ramp_step: TypedChance?,
  guarantee: DrawNumber?,
  reset: Reset,
  featured_share: TypedChance?,
  loss_limit: LossLimit?,
  gift_every: DrawNumber?,
}

pub data PackDraft { draws: PackSize? = none, price: Price? = none }

pub data CounterDraft { key counter: Counter, is_carried: Bool, head_start: Count? }

pub data PoolDraft {
  name: Text,
  featured_name: Text,
  rules: RulesDraft,
  carry_from: Id?,
  counters: List<CounterDraft>,
  packs: List<PackDraft>,
}

pub fn RulesDraft.new(rules: Rules) -> RulesDraft {
  RulesDraft {
    base: as_typed(rules.base),
    ramp_from: rules.ramp?.from,
    ramp_step: rules.ramp.map(ramp => as_typed(ramp.step)),
    guarantee: rules.guarantee,
    reset: rules.reset,
    featured_share: as_typed(rules.featured_share),
    loss_limit: rules.loss_limit,
    gift_every: rules.gift_every,
  }
}

pub fn RulesDraft.finish(self) -> Rules fails Problem {
  base = @base else fail Problem { message: "Enter the chance of a prize." }
  featured_share = @featured_share
    else fail Problem { message: "Enter the chance that a prize is the featured one." }
  ramp: Ramp? = match (@ramp_from, @ramp_step) {
    (some(from), some(step)) => Ramp { from, step: as_stated(step) }
    (none, none) => none
    else => fail Problem { message: "For rising odds, enter both the first draw and the rise." }
  }

  if @ramp_from is some(from) and @guarantee is some(last) and from > last {
    fail Problem { message: "The odds can't start to rise after the guarantee." }
  }

  Rules {
    base: as_stated(base),
    ramp,
    guarantee: @guarantee,
    reset: @reset,
    featured_share: as_stated(featured_share),
    loss_limit: @loss_limit,
    gift_every: @gift_every,
  }
}

pub fn PoolDraft.new(pool: Pool) -> PoolDraft {
  PoolDraft {
    name: pool.name,
    featured_name: pool.featured_name,
    rules: RulesDraft(pool.rules),
    carry_from: pool.carry?.from,
    counters: Counter.all.map(counter => CounterDraft {
      counter,
      // Points seldom carry, so they start unticked.
      is_carried: pool.carry?.counters.has(counter) else (counter != :points),
      head_start: pool.head_start.of(counter),
    }),
    packs: if pool.packs.is_empty() {
      [PackDraft {}]
    } else {
      pool.packs.map(pack => PackDraft { draws: pack.draws, price: pack.price })
    },
  }
}

// `original` gives what the form doesn't show, and `pools` has the names that are taken.
pub fn PoolDraft.finish(self, original: Pool, pools: [Pool]) -> Pool fails Problem {
  name = unicode.trim(@name)
  if name.is_empty() { fail Problem { message: "Give the pool a name." } }
  if pools.any(
    pool => pool.id != original.id and unicode.name_key(pool.name) == unicode.name_key(name)
  ) {
    fail Problem { message: "Another pool already has that name." }
  }

  Pool {
    ..original,
    name,
    featured_name: unicode.trim(@featured_name),
    rules: @rules.finish(),
    carry: @carry(),
    head_start: HeadStart {
      misses: @head_start(:misses),
      losses: @head_start(:losses),
      points: @head_start(:points),
    },
    packs: @finished_packs(),
  }
}

fn PoolDraft.carry(self) -> Carry? fails Problem {
  from = try @carry_from
  counters = @counters.filter(it => it.is_carried).map(it => it.counter)
  if counters.is_empty() {
    fail Problem { message: "Tick what carries over, or choose no pool." }
  }

  Carry { from, counters }
}

fn PoolDraft.head_start(self, counter: Counter) -> Count {
  @counters[Int(counter)].head_start else 0
}

fn PoolDraft.finished_packs(self) -> List<Pack> fails Problem {
  var packs = List<Pack>()
  for pack in @packs {
    match (pack.draws, pack.price) {
      (some(draws), some(price)) => packs.push(Pack { draws, price })
      (none, none) => {}
      else => fail Problem { message: "Each pack needs both its draws and its price." }
    }
  }

  packs
}

test "a pool that's opened and saved is unchanged" (
  rules: Rules,
  head_start: HeadStart,
  packs: List<Pack>,
) {
  pool = Pool {
    id: 2,
    name: "A",
    rules,
    head_start,
    packs,
    carry: Carry { from: 1, counters: [:losses, :points] },
    has_ended: true,
  }

  if rules.ramp is some(ramp) and rules.guarantee is some(last) and ramp.from > last {
    expect PoolDraft(pool).finish(pool, [pool]) fails Problem { .. }
  } else {
    expect PoolDraft(pool).finish(pool, [pool]) == pool
  }
}

test "every chance comes back from its field as it was" {
  set_time_limit(120s)
  for units in 1..=1_000_000 {
    expect as_stated(as_typed(Percent.units(units))).units == units
  }
}
