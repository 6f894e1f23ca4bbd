import ./helpers { rising }
import ./odds { Rules }

const five = Pack { draws: 5, price: 10 }
const twenty = Pack { draws: 20, price: 30 }
const banner = Pool { id: 1, name: "", rules: rising, packs: [five, twenty] }
const owed = Counters { misses: 60, losses: 1 }

test "a plan keeps to the allowance, however much she's willing to spend" {
  plan = Outlook(banner, owed, Wish { in_hand: 3 }, 29.99).plan(1000)
  expect plan.basket == [five, five] and plan.cost() == 20 and plan.draws == 13
  expect plan.chance.is_near(1.0 - 0.994.powi(13), 1e-12) and not plan.is_guaranteed
}

test "a plan stops buying at the guarantee" {
  outlook = Outlook(banner, owed, Wish { in_hand: 6 }, 1000)
  expect outlook.worst_case() == WorstCase { draws: 30, cost: 40 }
  expect outlook.plan(1000).cost() == 40 and outlook.plan(1000).is_guaranteed
  expect outlook.plan(39).cost() == 30 and not outlook.plan(39).is_guaranteed
}

test "with enough draws in hand, there's nothing to buy" {
  outlook = Outlook(Pool { ..banner, packs: [] }, owed, Wish { in_hand: 99 }, 1000)
  expect outlook.worst_case() == WorstCase { draws: 30, cost: 0 }
  expect outlook.plan(1000).basket.is_empty() and outlook.plan(1000).is_guaranteed
}

test "a pool with no packs has a worst case, but no price for it" {
  outlook = Outlook(Pool { ..banner, packs: [] }, owed, Wish {}, 1000)
  expect outlook.worst_case() == WorstCase { draws: 30, cost: none }
}

test "no budget makes a prize certain in a pool with no guarantee" {
  outlook = Outlook(Pool { ..banner, rules: Rules { base: 3 } }, owed, Wish {}, 1_000_000_000)
  expect outlook.worst_case() is none and not outlook.plan(1_000_000_000).is_guaranteed
}

test "the longest stated guarantee is priced" {
  rules = Rules { base: 0.0001, guarantee: 1000, featured_share: 50, loss_limit: 5 }
  outlook = Outlook(Pool { ..banner, rules }, Counters {}, Wish { copies: 7 }, 50)
  expect outlook.worst_case() == WorstCase { draws: 42_000, cost: 63_000 }
}
