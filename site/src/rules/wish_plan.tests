import time
import ./budget { Limit, Period, Purchase }
import ./helpers { Few, Slot, SmallPool, day, small_pools }
import ./money { Pack }
import ./plain_play { Want, searched_totals, share_who }
import ./tax { TaxRate }
import ./wishes { FreeDraws, Wish, entries }

const today = day("2027-11-29")

// Two of these are in the present month, and one is in the next year.
const last_days = [today, day("2027-11-30"), day("2027-12-06"), day("2028-01-03")]

const shops: List<List<Pack>> = [
  [],
  [Pack { draws: 1, price: 1 }],
  [Pack { draws: 1, price: 2 }, Pack { draws: 3, price: 3 }],
  [Pack { draws: 2, price: 1 }],
]

// The tax on $1 is just under half a cent at the first rate, and just that at the second.
const rates: List<TaxRate> = [0.499, 0.5, 8.25, 30]

data SmallWish { pool: SmallPool, shop: Few, copies: Few, last_day: Few }

data SmallFunds {
  in_hand: Slot,
  weekly: Slot,
  limit: Few?,
  period: Period,
  spent_on: Few?,
  rate: Few?,
}

fn SmallFunds.funds(self) -> Funds {
  Funds {
    free_draws: FreeDraws { in_hand: @in_hand, weekly: @weekly },
    limit: Limit { amount: @limit.map(amount => Money.units(100 * amount)), period: @period },
    purchases: if @spent_on is some(at) {
      [Purchase { id: 9, date: last_days[at - 1], amount: 1 }]
    } else {
      []
    },
    tax_rate: if @rate is some(at) { rates[at - 1] } else { 0 },
    today,
  }
}

// Each pool's id is its position.
fn small_list(drawn: [SmallWish]) -> (History, List<Entry>) {
  var pools = small_pools(drawn.map(it => it.pool)), wishes = List<Wish>()
  for id, small in drawn {
    pools[id].packs = shops[small.shop - 1]
    copies = [1, 1, 1, 2][small.copies - 1]
    wishes.push(Wish { id, pool: id, copies, last_day: last_days[small.last_day - 1] })
  }

  (History(pools), entries(wishes, History(pools), today))
}

// README.md's rules for wishes, by trying every purchase and following every player.
data Model { pools: List<Pool>, packs: List<Pack>, funds: Funds }

fn Model.period_starts(self, last_day: time.Date) -> List<time.Date> {
  period = @funds.limit.period
  today.through(last_day).filter(
    it => it == today or (it.day == 1 and (period == :month or (period == :year and it.month == 1)))
  )
}

fn Model.cents_charged(self, pack: Pack) -> Int {
  price = pack.price.mul_div(100_000 + @funds.tax_rate.units, 100_000, :half_up)
  price?.units else panic("these prices are small")
}

// The price and the draws of each choice of packs for up to `cents`, cheapest first. No pack is
// under a dollar.
fn Model.offers(self, cents: Int) -> List<(Int, Int)> {
  var offers = Set.of([(0, 0)])
  for _ in 0..cents / 100 {
    for (price, draws) in copy offers {
      for pack in @packs {
        offers.add((price + @cents_charged(pack), draws + pack.draws))
      }
    }
  }

  var within = List<(Int, Int)>()
  for offer in offers {
    if offer.0 <= cents { within.push(offer) }
  }

  within.sorted_by(it => (it.0, -it.1))
}

fn Model.cents_on(self, start: time.Date) -> Int {
  @funds.limit.left(@funds.purchases, start).units
}

fn Model.most_for(self, cents: Int) -> (Int, Int) {
  @offers(cents).min_by(it => (-it.1, it.0)) else panic("she can always buy nothing")
}

fn wants_of(list: [Wish]) -> List<Want> {
  list.map(it => Want { pool: it.pool, copies: it.copies })
}

// `bought` has the draws that each period buys, and later periods buy none.
fn Model.players(self, list: [Wish], bought: [Int]) -> plain_play.Players {
  supplies = list.map(wish => {
    days = today.through(wish.last_day).size - 1
    in_time = min(bought.size, @period_starts(wish.last_day).size)
    @funds.free_draws.in_hand + days * @funds.free_draws.weekly / 7 + bought[..in_time].sum()
  })

  plain_play.played(@pools, wants_of(list), supplies)
}

fn Model.is_enough(self, list: [Wish], bought_today: Int) -> Bool {
  share_who(@players(list, [bought_today]), player => not player.got.has(false)).1
}

fn Model.within_reach(self, open: [Entry]) -> List<Wish> {
  var list = List<Wish>()
  for entry in open {
    most = @period_starts(entry.wish.last_day).map(start => @most_for(@cents_on(start)).1)
    players = @players(list + [entry.wish], most)
    if share_who(players, player => player.got[list.size]).0 >= 0.001 - 1e-12 {
      list.push(entry.wish)
    }
  }

  list
}

// The price and the draws of each period's packs.
fn Model.purchases(self, list: [Wish]) -> List<(Int, Int)> {
  var made = List<(Int, Int)>()
  for start in @period_starts(list.last()?.last_day else return []) {
    over = list.count(wish => wish.last_day < start)
    enough = @offers(@cents_on(start)).first_where(offer => {
      players = @players(list, made.map(it => it.1) + [offer.1])
      share_who(players, player => not player.got[over..].has(false)).1
    })

    made.push(enough else @most_for(@cents_on(start)))
  }

  made
}

fn expect_near(found: Prospect, expected: (F64, Bool)) {
  expect found.chance.is_near(expected.0, 1e-12) and found.is_guaranteed == expected.1
}

test "a list's plan agrees with a plain model, and its chances are for just the packs it lists" (
  drawn: (SmallWish, SmallWish, SmallWish),
  small: SmallFunds,
) {
  set_time_limit(120s)
  (history, open) = small_list([drawn.0, drawn.1, drawn.2])
  plan = WishPlan(open, history, small.funds())
  model = Model { pools: history.pools, packs: open[0].pool.packs, funds: small.funds() }
  list = model.within_reach(open)
  expect plan.played.map(it => it.entry.wish) == list

  listed = plan.outlays.map(it => (price_of(it.basket).units, draws_in(it.basket)))
  expect listed == model.purchases(list)
  (spending, saving) = (model.players(list, listed.map(it => it.1)), model.players(list, []))
  for at, wish in plan.played {
    expect_near(wish.with_purchases, share_who(spending, player => player.got[at]))
    expect_near(wish.without_spending, share_who(saving, player => player.got[at]))
  }

  expect_near(plan.all, share_who(spending, player => not player.got.has(false)))
}

test "the worst case costs the least that guarantees every played wish" (
  drawn: (SmallWish, SmallWish),
  small: SmallFunds,
) {
  set_time_limit(120s)
  (history, open) = small_list([drawn.0, drawn.1])
  plan = WishPlan(open, history, small.funds())
  model = Model { pools: history.pools, packs: open[0].pool.packs, funds: small.funds() }
  list = plan.played.map(it => it.entry.wish)
  totals = searched_totals(history.pools, model.players([], []), wants_of(list))
  expect plan.worst_case?.draws == (totals.last() else some(0))
  worst = plan.worst_case else return
  cost = worst.cost else {
    expect model.packs.is_empty() and not model.is_enough(list, 0)
    return
  }

  expect model.is_enough(list, model.most_for(cost.units).1)
  expect cost == 0 or not model.is_enough(list, model.most_for(cost.units - 1).1)
}

test "adding a later wish changes nothing about an earlier one" (
  drawn: (SmallWish, SmallWish, SmallWish, SmallWish),
  small: SmallFunds,
) {
  (history, open) = small_list([drawn.0, drawn.1, drawn.2, drawn.3])
  whole = WishPlan(open, history, small.funds())
  for count in 1..open.size {
    expect whole.played.filter(it => open[..count].has(it.entry))
      == WishPlan(open[..count], history, small.funds()).played
  }
}

test "a last day that's centuries off, as in an edited backup, is refused" {
  history = History([Pool { id: 0, name: "", rules: helpers.rising }])
  wish = Wish { id: 1, pool: 0, copies: 1, last_day: day("9999-12-31") }
  funds = Funds {
    free_draws: FreeDraws {},
    limit: Limit { amount: 60 },
    purchases: [],
    tax_rate: 0,
    today,
  }

  expect WishPlan(entries([wish], history, today), history, funds) fails TooLarge {}
}
