// Today is March 1, 2027.
import test_tabs { BrowserTab, css, open_tab, wait }
import ../helpers {
  add_wish, headline, log_purchase, open_record, open_sample, restore_on_a_phone, set_currency,
  set_draws, set_tax_rate, wish_column, worst_case,
}
import ../rules/budget { Limit }
import ../rules/helpers as logs { day, prizes_on, record_of, rising, usual_packs }
import ../rules/money { Pack }
import ../rules/odds { Outcome, Ramp, Rules }
import ../rules/pool { Carry, Counter, Pool }
import ../rules/presets { Preset }
import ../rules/record { Record, unsaved }
import ../rules/wishes { FreeDraws }

with test_tabs

const a = Pool { id: 1, name: "A", rules: rising, packs: usual_packs }

const b = Pool { ..a, name: "B" }

fn following(pool: Pool, from: Id, counters: List<Counter> = [:misses, :losses]) -> Pool {
  Pool { ..pool, carry: Carry { from, counters } }
}

// Each wish is its pool's place from 1, its copies, and its last day in 2027.
fn open_list(
  pools: [Pool],
  listed: [(Id, Int, Str)],
  in_hand: Int = 0,
  weekly: Int = 0,
  limit: Limit = Limit { amount: 60 },
  log: [(Id, List<Outcome>)] = [],
) -> BrowserTab {
  var record = record_of(pools, log)
  record.save_limit(limit, :usd, (record.limit, record.currency))
  record.save_free_draws(FreeDraws { in_hand, weekly }, record.free_draws)
  for (pool, copies, last_day) in listed {
    wish = Wish { id: unsaved, pool, copies, last_day: day("2027-{last_day}") }
    record.save_wish(wish, day("2027-03-01"))
  }

  tab = open_record(record)
  tab.click("Wishes")
  tab
}

// Each wish's pool and chance, and in brackets its chance without spending.
fn chances(tab: BrowserTab) -> List<Text> {
  (pools, figures, without) = (wish_column(tab, 1), wish_column(tab, 4), wish_column(tab, 5))
  List.filled_by(pools.size, at => "{pools[at]} {figures[at]} ({without[at]})".replace(" ()", ""))
}

// Each period's row, and then the total or the reason that nothing is bought.
fn to_buy(tab: BrowserTab) -> List<Text> {
  tab.texts(css(".shopping td")).chunks(4).map(row => row.join(" | "))
    + tab.texts(css(".shopping p:not(.muted)"))
}

// A is wanted by March 10 and B by March 20, with 120 draws in hand and $60 to spend.
fn expect_a_and_b_to_share_120_draws(tab: BrowserTab) {
  expect chances(tab) == ["A 98.5% (70.4%)", "B 37.6% (14.6%)"]
  expect headline(tab) == "37.6% chance of getting A and B, for $60.00"
  expect to_buy(tab) == ["March 2027 | 4 × 10 draws | 40 | $60.00", "Total: $60.00"]
  expect worst_case(tab)[0] == "360 draws, costing $360.00"
}

// A is wanted in March, when half of the limit has been spent, and the second pool in April.
fn open_march_and_april(second: Pool) -> BrowserTab {
  tab = open_list([a, second], [(2, 1, "04-20"), (1, 1, "03-11")], in_hand: 50, weekly: 10)
  log_purchase(tab, "30")
  tab
}

// --- Sharing draws and counters ---

test "one wish is as in Plan, and a second shares its draws, even after a reload or a backup" {
  tab = open_list([a, b], [])
  set_draws(tab, 120)
  add_wish(tab, "A", "2027-03-10")
  expect chances(tab) == ["A 98.5% (70.4%)"]
  expect to_buy(tab) == ["March 2027 | 4 × 10 draws | 40 | $60.00", "Total: $60.00"]
  expect worst_case(tab)[0] == "180 draws, costing $90.00"
  add_wish(tab, "B", "2027-03-20")
  expect_a_and_b_to_share_120_draws(tab)
  tab.reload()
  expect_a_and_b_to_share_120_draws(tab)
  phone = restore_on_a_phone(tab)
  phone.click("Wishes")
  expect_a_and_b_to_share_120_draws(phone)
}

test "the sample's two wishes share the $44.97 that Plan quotes for each" {
  tab = open_sample(screen: "Wishes")
  expect headline(tab)
    == "31% chance of getting Kaede (Ember Waltz) and Dawnbreaker (Starforged Arms), for $44.97"
  expect wish_column(tab, 2) == ["1 × Kaede", "2 × Dawnbreaker, 1 logged"]
  expect chances(tab) == ["Ember Waltz 79.8% (0%)", "Starforged Arms 31% (0%)"]
  expect worst_case(tab)[0].starts_with("122 draws")
}

test "a wish that falls short still moves the counters that the next one carries" {
  tab = open_march_and_april(following(b, 1))
  expect chances(tab) == ["A 56.6% (18.8%)", "B 83.8% (61.2%)"]
  expect headline(tab).starts_with("40.5% ")
}

test "with no limit nothing is bought, and gift points carry if the rules say so" {
  first = Pool { ..a, rules: Preset.exchange.rules() }
  second = Pool { ..first, name: "B" }
  (pool, chance) = each(
    (second, "B 44.2% (44.2%)"),
    (following(second, 1, counters: [:points]), "B 77.6% (77.6%)"),
  )
  tab = open_list([first, pool], [(1, 1, "03-10"), (2, 1, "03-20")], in_hand: 200, limit: Limit {})
  expect to_buy(tab) == ["Nothing, since no limit is set."]
  expect chances(tab) == ["A 100% (100%)", chance]
  expect worst_case(tab)[0] == "400 draws, costing $300.00"
}

// --- Wishes that aren't played ---

test "a wish that's out of reach takes no draws" {
  tab = open_list([a, b], [(1, 7, "03-10"), (2, 1, "03-20")], in_hand: 40)
  expect chances(tab) == ["A Out of reach", "B 51% (11.9%)"]
  expect headline(tab) == "51% chance of getting B, for $60.00"
  expect worst_case(tab)[0] == "180 draws, costing $210.00"
  expect tab.is_visible("All your wishes use the packs of A.")
}

test "a wish that's out of reach takes no money" {
  tab = open_list([a, b], [(1, 1, "03-10"), (2, 7, "03-20")], in_hand: 180)
  expect chances(tab) == ["A 100% (100%)", "B Out of reach"]
  expect headline(tab) == "100% chance of getting A, spending nothing"
  expect to_buy(tab).last() == "Total: $0.00"
}

test "a wish that she has got, or that has ended, leaves its draws to the next" {
  tab = open_list([a, b], [(1, 1, "03-10"), (2, 1, "03-20")], in_hand: 120)
  tab.click("Pools")
  tab.click("Log draws in A")
  tab.click("Draw 10: miss")
  tab.click("Save draws")
  tab.click("Wishes")
  expect chances(tab) == ["A Got it", "B 98.5% (70.4%)"]
  expect tab.is_visible("All your wishes use the packs of B.")
  tab.click("Undo")
  expect_a_and_b_to_share_120_draws(tab)
  tab.close()

  wait(24h * 10)
  later = open_tab("/wishes")
  expect chances(later) == ["A Ended", "B 98.5% (70.4%)"]
  later.click("Pools")
  later.click("More for A")
  later.click("Delete")
  expect later.has_text(css("dialog"), "Its wish and its draws go too")
  later.click("Delete pool")
  later.click("Wishes")
  expect chances(later) == ["B 98.5% (70.4%)"]
  later.click("Undo")
  expect chances(later) == ["A Ended", "B 98.5% (70.4%)"]
}

test "with nothing within reach, or nothing open, there's no headline and nothing is bought" {
  tab = open_list([a], [(1, 7, "03-01")])
  expect chances(tab) == ["A Out of reach"] and headline(tab) == "" and worst_case(tab).is_empty()
  expect to_buy(tab) == ["Nothing, since no wish is within reach."]
  tab.close()
  wait(24h)
  later = open_tab("/wishes")
  expect later.is_visible("No wish is open, so there's nothing to plan.")
    and to_buy(later).is_empty()
}

// --- What each period buys ---

test "each month buys what's left of its own limit, and a limit in total buys once" {
  tab = open_march_and_april(b)
  expect chances(tab) == ["A 56.6% (18.8%)", "B 67.5% (22.9%)"]
  expect headline(tab) == "40.5% chance of getting A and B, for $90.00"
  expect to_buy(tab) == [
    "March 2027 | 2 × 10 draws | 20 | $30.00",
    "April 2027 | 4 × 10 draws | 40 | $60.00",
    "Total: $90.00",
  ]
  expect worst_case(tab)[0] == "360 draws, costing $360.00"
  tab.click("Change limit")
  tab.type("Period", "in total")
  tab.click("Save limit")
  expect to_buy(tab) == ["Now | 2 × 10 draws | 20 | $30.00", "Total: $30.00"]
  expect wish_column(tab, 4) == ["56.6%", "26.7%"] and headline(tab).starts_with("19.4% ")
}

test "a later month buys only what guarantees the wishes still ahead" {
  tab = open_list([a, b], [(1, 1, "03-01"), (2, 1, "05-10")], weekly: 14, limit: Limit {
    amount: 150,
  })

  expect to_buy(tab) == [
    "March 2027 | 10 × 10 draws | 100 | $150.00",
    "April 2027 | 4 × 10 draws | 40 | $60.00",
    "May 2027 | Nothing. More draws wouldn't change a chance. | 0 | $0.00",
    "Total: $210.00",
  ]
  expect chances(tab) == ["A 63.4% (0%)", "B 100% (76.4%)"] and headline(tab).starts_with("63.4% ")
  expect worst_case(tab)[0] == "360 draws, costing $330.00"
}

test "a year that's spent buys nothing, and the next has its own limit" {
  tab = open_list([a], [], limit: Limit { amount: 60, period: :year })
  log_purchase(tab, "59")
  add_wish(tab, "A", "2028-01-01")
  expect to_buy(tab) == [
    "2027 | Nothing. No pack fits what your limit has left. | 0 | $0.00",
    "2028 | 4 × 10 draws | 40 | $60.00",
    "Total: $60.00",
  ]
  expect chances(tab) == ["A 11.9% (0%)"]
}

test "with no packs in the first open wish's pool, nothing is bought or priced" {
  tab = open_list([Pool { ..a, packs: [] }, b], [(1, 1, "03-10"), (2, 1, "03-20")], in_hand: 120)
  expect to_buy(tab) == ["Nothing, since A has no prices. Add the shop's packs"]
  expect chances(tab) == ["A 70.4% (70.4%)", "B 14.6% (14.6%)"]
  expect worst_case(tab)[0] == "360 draws"
    and tab.is_visible("Add prices to see what that would cost.")
}

test "with no ceiling, Wishes buys no more draws than it looks at, and is never 100%" {
  flat = Pool { ..a, rules: Preset.flat.rules() }
  tab = open_list([flat], [(1, 1, "04-01")], in_hand: 4979, limit: Limit { amount: 1000 })
  expect to_buy(tab) == [
    "March 2027 | 1 × 1 draw, 2 × 10 draws | 21 | $32.00",
    "April 2027 | Nothing. More draws wouldn't change a chance. | 0 | $0.00",
    "Total: $32.00",
  ]
  expect chances(tab) == ["A 99.9% (99.9%)"] and worst_case(tab)[0] == "No ceiling"
  expect tab.is_visible("A plan looks no further than 5,000 draws in all.")
}

test "a period's draws are written with commas" {
  tab = open_list([a, b], [(1, 7, "03-10")], limit: Limit { amount: 5000 })
  set_tax_rate(tab, "8.25")
  tab.click("Wishes")
  expect to_buy(tab) == ["March 2027 | 126 × 10 draws | 1,260 | $2,046.24", "Total: $2,046.24"]
}

test "a period's count of packs is written with commas" {
  singles = Pool { ..a, packs: [Pack { draws: 1, price: 2 }] }
  tab = open_list([singles], [(1, 7, "03-10")], limit: Limit { amount: 5000 })
  expect to_buy(tab)[0] == "March 2027 | 1,260 × 1 draw | 1,260 | $2,520.00"
}

// --- Tax and currencies ---

test "with a tax rate, every price includes it, and the screen says so" {
  listed: List<(Id, Int, Str)> = [(1, 1, "03-10"), (2, 1, "03-20")]
  tab = open_list([a, b], listed, in_hand: 120, limit: Limit { amount: 5000 })
  expect not tab.screen().contains("tax")
  set_tax_rate(tab, "8.25")
  tab.click("Wishes")
  expect chances(tab) == ["A 100% (70.4%)", "B 100% (14.6%)"]
  expect headline(tab) == "100% chance of getting A and B, for $389.76"
  expect to_buy(tab) == ["March 2027 | 24 × 10 draws | 240 | $389.76", "Total: $389.76"]
  expect worst_case(tab)[0] == "360 draws, costing $389.76"
  expect tab.is_visible("Prices include 8.25% tax.")
}

test "each month's packs fit its limit with their tax" {
  tab = open_march_and_april(b)
  set_tax_rate(tab, "8.25")
  tab.click("Wishes")
  expect to_buy(tab) == [
    "March 2027 | 6 × 1 draw, 1 × 10 draws | 16 | $29.26",
    "April 2027 | 5 × 1 draw, 3 × 10 draws | 35 | $59.57",
    "Total: $88.83",
  ]
}

test "in won, a price with tax keeps its hundredths" {
  tab = open_list([a], [(1, 1, "03-10")], in_hand: 120, limit: Limit { amount: 5000 })
  set_currency(tab, "KRW")
  set_tax_rate(tab, "8.25")
  tab.click("Wishes")
  expect headline(tab) == "100% chance of getting A, for ₩97.44"
  expect to_buy(tab) == ["March 2027 | 6 × 10 draws | 60 | ₩97.44", "Total: ₩97.44"]
  expect worst_case(tab)[0] == "180 draws, costing ₩97.44"
}

// --- Large lists ---

fn five_pools(rules: Rules = rising) -> List<Pool> {
  ["A", "B", "C", "D", "E"].map(name => Pool { ..a, name, rules })
}

// C follows A, D follows B, and E follows C.
fn in_two_chains(take pools: List<Pool>) -> List<Pool> {
  for at in 2..5 { pools[at] = following(pools[at], at - 1) }

  pools
}

const longest = Rules { base: 0.6, guarantee: 1000, featured_share: 50, loss_limit: 5 }

test "five wishes in two chains of pools are worked out, and a sixth is refused" {
  set_time_limit(120s)
  listed: List<(Id, Int, Str)> = [
    (1, 1, "03-20"), (2, 1, "03-20"), (3, 2, "04-30"), (4, 1, "05-31"), (5, 1, "07-15"),
  ]
  tab = open_list(
    in_two_chains(five_pools()) + [Pool { ..a, name: "F" }],
    listed,
    in_hand: 100,
    weekly: 14,
  )
  expect chances(tab) == [
    "A 99.9% (75.8%)",
    "B 47.6% (20.3%)",
    "C 25.6% (10.2%)",
    "D 79.3% (45.3%)",
    "E 99.9% (84.8%)",
  ]
  expect headline(tab) == "14.7% chance of getting A, B, C, D and E, for $300.00"
  months = ["March", "April", "May", "June", "July"]
  expect to_buy(tab)
    == months.map(it => "{it} 2027 | 4 × 10 draws | 40 | $60.00") + ["Total: $300.00"]
  expect worst_case(tab)[0] == "1,080 draws, costing $1,065.00"
  add_wish(tab, "F", "2027-07-20")
  expect tab.is_visible("The list holds up to 5 wishes. Delete one to make room.")
  expect wish_column(tab, 1).size == 5
}

test "the largest list whose pools share nothing is worked out" {
  set_time_limit(120s)
  listed: List<(Id, Int, Str)> = [
    (1, 7, "04-01"), (2, 7, "06-01"), (3, 7, "08-01"), (4, 7, "10-01"), (5, 7, "12-01"),
  ]
  tab = open_list(five_pools(rules: Rules { ..longest, base: 1.5 }), listed, in_hand: 5000)
  expect wish_column(tab, 4).all(chance => chance.ends_with("%"))
  expect worst_case(tab)[0] == "210,000 draws" and tab.is_visible("That's too many draws to price.")
}

test "a list that's too large is refused, and can still be edited" {
  set_time_limit(120s)
  pools = in_two_chains(five_pools(rules: longest))
  tab = open_list(
    pools,
    [(1, 1, "03-01"), (2, 1, "03-08"), (3, 1, "03-15")],
    in_hand: 500,
    weekly: 500,
  )
  expect tab.has_text(css(".alert"), "too large to work out") and to_buy(tab).is_empty()
  expect wish_column(tab, 4) == ["Not worked out", "Not worked out", "Not worked out"]
  tab.click("Delete the wish in B")
  expect headline(tab).contains("chance of getting A and C")
}

// --- Beside the other screens ---

test "Plan and Wishes list the same packs and worst case, each with its own remark" {
  singles = Pool { ..a, packs: [Pack { draws: 1, price: 2 }] }
  tab = open_list([singles], [(1, 7, "03-10")], limit: Limit { amount: 5000 })
  figure: Text = "1,260 draws, costing $2,520.00"
  expect to_buy(tab)[0] == "March 2027 | 1,260 × 1 draw | 1,260 | $2,520.00"
  expect worst_case(tab)
    == [figure, "That's the least that guarantees it if paid today, whatever your limit."]
  tab.click("Plan")
  tab.type("Copies wanted", "7")
  expect tab.texts(css(".shopping li")) == ["1260 × 1 draw $2,520.00"]
  expect worst_case(tab) == [figure, "That's within your limit."]
}

test "Plan and Wishes give the same chance, and the same reason for a worst case with no price" {
  set_time_limit(120s)
  flat = Pool { ..a, rules: Preset.flat.rules() }
  slow = Pool { ..flat, rules: Rules { ..flat.rules, ramp: Ramp { from: 1, step: 0.001 } } }
  no_packs = "Add prices to see what that would cost."
  no_ceiling = "Nothing in these rules guarantees it, however much you spend."
  (pool, chance, cost, figure, reason) = each(
    (Pool { ..a, packs: [] }, "11.9%", "spending nothing", "180 draws", no_packs),
    (flat, "55.2%", "for $60.00", "No ceiling", no_ceiling),
    (slow, "56.6%", "for $60.00", "99,000 draws", "That's too many draws to price."),
  )

  tab = open_list([pool], [(1, 1, "03-10")], in_hand: 40)
  for screen in ["Wishes", "Plan"] {
    tab.click(screen)
    if screen == "Plan" { tab.type("Draws in hand", "40") }
    expect headline(tab).starts_with("{chance} ") and headline(tab).ends_with(", {cost}")
    expect worst_case(tab) == [figure, reason]
  }
}

test "Wishes, Plan and Luck all follow a run that only the featured prize ends" {
  set_time_limit(120s)
  first = Pool { ..a, rules: Preset.long_run.rules() }
  var outcomes = prizes_on([100], 300)
  outcomes[249] = :other
  tab = open_list(
    [first, following(Pool { ..first, name: "B" }, 1, counters: [:misses])],
    [(1, 2, "03-10"), (2, 1, "04-20")],
    in_hand: 50,
    log: [(1, outcomes)],
  )
  expect chances(tab) == ["A 51.4% (33%)", "B 74.4% (6%)"]
  expect headline(tab) == "25.9% chance of getting A and B, for $120.00"
  expect worst_case(tab)[0] == "460 draws, costing $615.00"
  tab.click("Plan")
  tab.type("Draws in hand", "50")
  expect headline(tab) == "51.4% chance of the featured prize within 90 draws, for $60.00"
  tab.click("Luck")
  expect tab.is_visible(
    "You won 2 prizes in 300 draws, not counting guarantees. The odds predict 3.0."
  )
  expect tab.is_visible("Luckier than about 31% of fair players who make the same draws.")
}
