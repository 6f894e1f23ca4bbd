import ./helpers { rising }
import ./money { Pack }
import ./odds { Rules }

const five = Pack { draws: 5, price: 10 }
const twenty = Pack { draws: 20, price: 30 }
const banner = Pool { id: 1, name: "", rules: rising, packs: [five, twenty] }
const owed = Counters { misses: 60, losses: 1 }

test "a plan keeps to the allowance, however much she's willing to spend" {
  plan = Outlook(banner, owed, Request { in_hand: 3 }, 29.99, 0).plan(1000)
  expect plan.basket == at_checkout([five, five], 0) and plan.cost() == 20 and plan.draws == 13
  expect plan.chance.is_near(1.0 - 0.994.powi(13), 1e-12) and not plan.is_guaranteed
}

test "a plan stops buying at the guarantee" {
  outlook = Outlook(banner, owed, Request { in_hand: 6 }, 1000, 0)
  expect outlook.worst_case() == WorstCase { draws: 30, cost: 40 }
  expect outlook.plan(1000).cost() == 40 and outlook.plan(1000).is_guaranteed
  expect outlook.plan(39).cost() == 30 and not outlook.plan(39).is_guaranteed
}

test "with enough draws in hand, there's nothing to buy" {
  outlook = Outlook(Pool { ..banner, packs: [] }, owed, Request { in_hand: 99 }, 1000, 0)
  expect outlook.worst_case() == WorstCase { draws: 30, cost: 0 }
  expect outlook.plan(1000).basket.is_empty() and outlook.plan(1000).is_guaranteed
}

test "a pool with no packs has a worst case, but no price for it" {
  outlook = Outlook(Pool { ..banner, packs: [] }, owed, Request {}, 1000, 0)
  expect outlook.worst_case() == WorstCase { draws: 30, cost: none }
}

test "no budget makes a prize certain in a pool with no guarantee" {
  outlook = Outlook(Pool { ..banner, rules: Rules { base: 3 } }, owed, Request {}, 1_000_000_000, 0)
  expect outlook.worst_case() is none and not outlook.plan(1_000_000_000).is_guaranteed
}

test "the longest stated guarantee is priced" {
  rules = Rules { base: 0.0001, guarantee: 1000, featured_share: 50, loss_limit: 5 }
  outlook = Outlook(Pool { ..banner, rules }, Counters {}, Request { copies: 7 }, 50, 0)
  expect outlook.worst_case() == WorstCase { draws: 42_000, cost: 63_000 }
}

test "a plan's price with tax has to fit the allowance" {
  expect Outlook(banner, owed, Request {}, 32.48, 8.25).plan(1000).draws == 20
  expect Outlook(banner, owed, Request {}, 32.47, 8.25).plan(1000).draws == 10
}

// As listed, the pack of ten is the cheaper. With tax it's 0.64, and a single is still 0.06.
test "the cheapest packs are chosen by their prices with tax" {
  pool = Pool { ..banner, packs: [Pack { draws: 1, price: 0.06 }, Pack { draws: 10, price: 0.59 }] }
  expect Outlook(pool, owed, Request {}, 5, 0).plan(5).cost() == 1.77
  expect Outlook(pool, owed, Request {}, 5, 8.25).plan(5).cost() == 1.8
}

test "the dearest pack that can be listed is taxed in full" {
  pool = Pool { ..banner, packs: [Pack { draws: 1, price: 1_000_000_000 }] }
  outlook = Outlook(pool, owed, Request {}, 1_000_000_000, 30)
  expect outlook.worst_case()?.cost == some(39_000_000_000) and outlook.stops() == [0]
}
