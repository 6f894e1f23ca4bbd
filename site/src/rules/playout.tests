import ./helpers { Few, Slot, SmallPool, rising, small_pools }
import ./history { History }
import ./odds { Rules }
import ./plain_play { Want, played, searched_totals, share_who }
import ./pool { Carry, Counter, HeadStart, Pool }
import ./presets { Preset }

fn goals_of(pools: [Pool], wants: [Want], most_draws: Size) -> List<Goal> {
  wants.map(want => Goal(pools[want.pool], History(pools), want.copies, most_draws))
}

fn expect_as_the_model(pools: [Pool], wants: [Want], supplies: [Size]) {
  goals = goals_of(pools, wants, supplies[supplies.size - 1])
  players = played(pools, wants, supplies.map(supply => Int(supply)))
  for at in 0..goals.size {
    found = prospect_of_last(goals[..at + 1], supplies[..at + 1])
    (chance, is_certain) = share_who(players, player => player.got[at])
    expect found.chance.is_near(chance, 1e-12) and found.is_guaranteed == is_certain
    expect (found.chance == 0.0) == (chance == 0.0)
  }

  all = prospect_of_all(goals, supplies)
  (chance, is_certain) = share_who(players, player => not player.got.has(false))
  expect all.chance.is_near(chance, 1e-12) and all.is_guaranteed == is_certain
}

type Gain = Int where 0 <= it <= 5
data SmallWish { pool: SmallPool, copies: Slot, gain: Gain, turn: Few }

// The wishes are played in any order, and each has `gain` more draws than the one before.
fn small_list(drawn: [SmallWish]) -> (List<Pool>, List<Want>, List<Size>) {
  order = List.filled_by(drawn.size, at => at).sorted_by(at => drawn[at].turn)
  (
    small_pools(drawn.map(it => it.pool)),
    order.map(pool => Want { pool, copies: max(1, drawn[pool].copies) }),
    List.filled_by(drawn.size, at => drawn[..at + 1].sum(it => it.gain)),
  )
}

test "wishes in separate pools have the chances of following every player" (
  a: SmallWish,
  b: SmallWish,
  c: SmallWish,
) {
  set_time_limit(120s)
  (pools, wants, supplies) = small_list([a, b, c])
  expect_as_the_model(pools.map(pool => Pool { ..pool, carry: none }), wants, supplies)
}

test "wishes whose pools share counters, in any way, have the chances of following every player" (
  a: SmallWish,
  b: SmallWish,
  c: SmallWish,
  d: SmallWish,
) {
  set_time_limit(120s)
  (pools, wants, supplies) = small_list([a, b, c, d])
  expect_as_the_model(pools, wants, supplies)
}

test "the worst totals agree with a search of every outcome" (
  a: SmallWish,
  b: SmallWish,
  c: SmallWish,
  supplied: Slot,
) {
  set_time_limit(120s)
  (pools, wants, supplies) = small_list([a, b, c])
  players = played(pools, wants, supplies[..supplied].map(supply => Int(supply)))
  expect worst_totals(goals_of(pools, wants, 200), supplies[..supplied])
    == searched_totals(pools, players, wants[supplied..])
}

fn pools_with(rules: [Rules]) -> List<Pool> {
  List.filled_by(rules.size, id => Pool { id, name: "", rules: rules[id] })
}

const one_of_each = [Want { pool: 0, copies: 1 }, Want { pool: 1, copies: 1 }]

test "luck that's too rare for a float still stops a wish from being guaranteed" {
  var pools = pools_with([Rules { base: 99.9999, guarantee: 1000 }, rising])
  pools[1].carry = each(none, some(Carry { from: 0, counters: [:misses] }))
  goals = goals_of(pools, one_of_each, 1180)
  expect not prospect_of_last(goals, [1179, 1179]).is_guaranteed
  expect prospect_of_last(goals, [1180, 1180]).is_guaranteed
}

test "a wish that ends with a gift hands on whichever counters are worst for the next" {
  gifted = Rules { base: 3, featured_share: 25, gift_every: 200 }
  var pools = pools_with([gifted, Rules { ..gifted, gift_every: 100 }])
  pools[1].carry = Carry { from: 0, counters: [:points] }
  expect worst_totals(goals_of(pools, one_of_each, 0), []) == [some(200), some(300)]

  // A gift on draw 200 leaves the second pool's run wherever it stands, and at worst that's new.
  pools[1] = Pool { ..pools[1], rules: rising, carry: Carry { from: 0, counters: [:misses] } }
  expect worst_totals(goals_of(pools, one_of_each, 0), []) == [some(200), some(380)]
}

test "over long runs of the presets, a carried wish agrees with following every player" {
  set_time_limit(120s)
  var pools = pools_with([
    Preset.long_run.rules(),
    Rules { ..each(Preset.all).rules(), gift_every: 30 },
    rising,
  ])
  pools[0].head_start = HeadStart { misses: 60, points: 5 }
  pools[1].carry = Carry { from: 0, counters: Counter.all }
  pools[2].carry = Carry { from: 1, counters: [:misses] }
  expect_as_the_model(pools, one_of_each + [Want { pool: 2, copies: 1 }], [10, 40, 60])
}
