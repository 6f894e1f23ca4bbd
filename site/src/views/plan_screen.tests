import test_tabs { BrowserTab, css, open_tab }
import ../helpers {
  headline, log_purchase, open_record, open_sample, restore_on_a_phone, set_currency,
  set_first_limit, set_tax_rate, worst_case,
}
import ../rules/helpers as logs { record_of, usual_packs }
import ../rules/money { Money, Pack }
import ../rules/odds { Rules }
import ../rules/presets { Preset }

with test_tabs

// The plan for a new pool. The limit and the rate are set through their forms, as she would.
fn open_plan(
  limit: Int? = none,
  rules: Rules = Preset.coin_flip.rules(),
  packs: [Pack] = usual_packs,
  tax_rate: Str? = none,
  in_hand: Int? = none,
) -> BrowserTab {
  tab = open_record(record_of([Pool { id: 1, name: "New", rules, packs }], []))
  if limit is some(amount) { set_first_limit(tab, "{amount}") }
  if tax_rate is some(rate) { set_tax_rate(tab, rate) }
  go_to_plan(tab, in_hand: in_hand)
  tab
}

// Draws in hand aren't saved, so they're typed at each visit.
fn go_to_plan(tab: BrowserTab, in_hand: Int? = none) {
  tab.click("Plan")
  if in_hand is some(draws) { tab.type("Draws in hand", "{draws}") }
}

// The packs that are listed, or else the reason that there are none.
fn to_buy(tab: BrowserTab) -> List<Text> { tab.texts(css(".shopping :is(li, p:not(.muted))")) }

// Presses an arrow key on the slider, and gives the price that it then stands at.
fn slide(tab: BrowserTab, key: Str) -> Text {
  tab.press_in("Spend up to", key)
  price = tab.attribute("Spend up to", "aria-valuetext") else panic("a screen reader is told it")
  expect tab.is_visible(css("label", text: "Spend up to {price}"))
  price
}

fn expect_certain_for(tab: BrowserTab, price: Str) {
  expect headline(tab) == "100% chance of the featured prize within 180 draws, for {price}"
}

// --- The chance and the plan ---

// Ember Waltz is at 58 misses with Kaede owed. So 15 more draws are at 0.6%, and then they rise.
test "the plan buys the most draws that what's left of the limit allows" {
  tab = open_sample(screen: "Plan")

  // That's 1 − 0.994¹⁵ × 0.934 × 0.874 × 0.814 × 0.754 × 0.694 × 0.634.
  expect headline(tab) == "79.8% chance of Kaede within 21 draws, for $44.97"
  expect tab.is_visible(
    "Without spending, it's 0%. The risk of paying it all and falling short is 20.2%."
  )
  expect tab.texts(css(".shopping li")) == ["3 × 7 draws $44.97"]
  expect worst_case(tab)
    == ["32 draws, costing $69.94", "That's $24.93 more than your limit has left."]
  expect tab.attribute(css(".planned"), "points")?.ends_with(" 65.63,20.14") == true
}

test "with no open pool there's nothing to plan for, and a link adds one" {
  tab = open_tab("/plan")
  expect tab.is_visible("There's no open pool to plan for.")
  tab.click("Add a pool")
  expect tab.address() == "/new-pool"
}

test "draws in hand lower the worst-case cost, until nothing needs buying" {
  tab = open_sample(screen: "Plan")
  tab.type("Draws in hand", "16")
  expect tab.has_text(css(".headline"), "Without spending, it's 14.6%.")
  tab.type("Draws in hand", "25")
  expect headline(tab) == "100% chance of Kaede within 32 draws, for $14.99"
  expect worst_case(tab) == ["32 draws, costing $14.99", "That's within your limit."]
  tab.type("Draws in hand", "500")
  expect headline(tab) == "100% chance of Kaede within 32 draws, spending nothing"
  expect tab.is_visible("Nothing. You have enough draws.")
}

test "draws in hand that are refused get just their range, and count as none" {
  tab = open_sample(screen: "Plan")
  tab.type("Draws in hand", "25")
  expect headline(tab) == "100% chance of Kaede within 32 draws, for $14.99"
  expect tab.is_visible("Without spending, it's 98.9%. With this plan, your rules guarantee it.")
  tab.type("Draws in hand", each("5001", "5,001", "\u{200b}"))
  expect tab.texts(css(".field-error")) == ["Enter a whole number from 0 to 5000."]
  expect headline(tab) == "79.8% chance of Kaede within 21 draws, for $44.97"
}

test "more copies take a whole new run, and another for a loss" {
  tab = open_sample(screen: "Plan")
  tab.type("Copies wanted", "2")
  expect worst_case(tab)[0] == "212 draws, costing $429.90"
  expect tab.has_text(css(".headline"), "2 copies of Kaede")
}

test "with flat odds, the plan is the same after more misses, until a gift is near" {
  tab = open_sample(screen: "Plan")
  tab.type("Pool to plan for", "Harbor Idols")

  // That's 1 − (1 − 3% × 25%)²².
  expect headline(tab) == "15.2% chance of Mina within 22 draws, for $44.96"
  expect worst_case(tab)[0] == "70 draws, costing $139.93"
  tab.click("Pools")
  for _ in 0..4 { tab.click("+10 misses in Harbor Idols") }
  tab.click("Plan for Harbor Idols")
  expect headline(tab) == "15.2% chance of Mina within 22 draws, for $44.96"
  tab.type("Draws in hand", "10")
  expect headline(tab) == "100% chance of Mina within 30 draws, for $39.98"
}

test "a pool with no guarantee and no prices promises nothing" {
  tab = open_tab("/plan")
  tab.click("Add a pool")
  tab.type("Name", "Flat")
  tab.click("Flat odds, no guarantee")
  tab.click("Save pool")
  tab.click("Plan")
  tab.type("Draws in hand", "5000")
  expect headline(tab) == "99.9% chance of the featured prize within 5,000 draws, spending nothing"
  expect tab.texts(css(".marker")) == ["5,000 draws: 99.9%"]
  expect worst_case(tab)[0] == "No ceiling" and tab.is_visible("Add the shop's packs")
}

test "one draw short of the worst case is never 100%, however near it comes" {
  tab = open_sample(screen: "Plan")
  log_purchase(tab, "100")
  tab.type("Draws in hand", "31")
  expect headline(tab) == "99.9% chance of Kaede within 31 draws, spending nothing"
  expect tab.texts(css(".marker")) == ["31 draws: 99.9%"]
  tab.type("Draws in hand", "32")
  expect headline(tab) == "100% chance of Kaede within 32 draws, spending nothing"
  expect tab.texts(css(".marker")) == ["32 draws: 100%"]
}

test "a plan that's left open follows what another tab draws and spends" {
  tab = open_sample(screen: "Plan")
  other = open_tab("/")
  other.click("+10 misses in Ember Waltz")
  expect worst_case(tab)[0].starts_with("22 draws")
  other.click("Spending")
  log_purchase(other, "45.01")
  expect headline(tab) == "0% chance of Kaede within 0 draws, spending nothing"
}

// --- The worst case ---

test "a worst case that takes the last cent of the limit is within it" {
  tab = open_sample(screen: "Plan")
  log_purchase(tab, "30.02")
  tab.type("Draws in hand", "25")
  expect worst_case(tab) == ["32 draws, costing $14.99", "That's within your limit."]
}

test "with no limit set, the worst case isn't compared with one" {
  tab = open_plan(packs: [Pack { draws: 10, price: 15 }])
  expect worst_case(tab) == ["180 draws, costing $270.00", "No limit is set."]
  tab.type("Draws in hand", "180")
  expect worst_case(tab) == ["180 draws, costing $0.00", "No limit is set."]
  set_first_limit(tab, "0")
  expect worst_case(tab)[1] == "That's within your limit."
  tab.type("Draws in hand", "170")
  expect worst_case(tab)[1] == "That's $15.00 more than your limit has left."
}

// --- As far as a plan looks ---

test "the largest plan is worked out without freezing the page" {
  tab = open_tab("/plan")
  tab.store(
    :local,
    "record",
    """
      \{"next_id": 2, "limit": \{"amount": 100000}, "pools": [\{"id": 1, "name": "Long",
      "rules": \{"base": 0.6, "guarantee": 1000, "featured_share": 50, "loss_limit": 5},
      "packs": [\{"draws": 50, "price": 40}]}]}
      """,
  )
  tab.type("Copies wanted", "7")
  expect headline(tab).ends_with("within 5,000 draws, for $4,000.00")
  expect worst_case(tab)[0] == "42,000 draws, costing $33,600.00"
}

test "a guarantee that's further off than a plan looks isn't shown as 100%" {
  tab = open_tab("/plan")
  tab.store(
    :local,
    "record",
    """
      \{"next_id": 2, "limit": \{"amount": 9000}, "pools": [\{"id": 1, "name": "Long",
      "rules": \{"base": 0.0001, "guarantee": 1000, "featured_share": 50, "loss_limit": 5},
      "head_start": \{"misses": 990}, "packs": [\{"draws": 100, "price": 100}]}]}
      """,
  )
  tab.type("Draws in hand", "50")

  // The last pack takes her past the worst case. But 5,000 draws nearly always give just five
  // 50/50s, and that's 1 − 0.5⁵.
  expect worst_case(tab)[0] == "5,010 draws, costing $5,000.00"
  expect headline(tab) == "96.8% chance of the featured prize within 5,000 draws, for $5,000.00"
  expect tab.has_text(css(".headline"), "A plan looks no further ahead than this.")
}

// --- Why nothing is bought ---

const ten_for_a_dollar: List<Pack> = [Pack { draws: 10, price: 1 }]

test "with all the draws that a plan looks at in hand, her budget isn't blamed" {
  tab = open_plan(limit: 100, rules: Rules { base: 0.01 }, packs: ten_for_a_dollar, in_hand: 5000)
  expect tab.texts(css(".shopping p")) == ["Nothing. You have as many draws as a plan looks at."]
}

test "her budget is blamed just when it's what stops her" {
  set_time_limit(120s)
  guarantee: odds.DrawNumber? = each(none, some(10), some(1000))
  (limit, in_hand) = (each(0, 1), each(0, 4999, 5000))
  rules = Rules { base: 0.01, guarantee, featured_share: 50, loss_limit: 5 }
  could_use_more = in_hand < 5000 and in_hand < 6 * (guarantee else 1000)
  tab = open_plan(limit: limit, rules: rules, packs: ten_for_a_dollar, in_hand: in_hand)
  expect tab.is_visible("Nothing. No pack fits that budget.") == (limit == 0 and could_use_more)
}

test "draws that can't give the prize aren't bought, unless those in hand make them count" {
  tab = open_plan(limit: 10)
  tab.type("Copies wanted", "7")
  expect headline(tab)
    == "0% chance of 7 copies of the featured prize within 0 draws, spending nothing"
  expect to_buy(tab) == ["Nothing. Even with 5 draws, for $10.00, the chance is 0%."]
  expect worst_case(tab)[0] == "1,260 draws, costing $1,890.00"
  tab.type("Draws in hand", "20")
  expect headline(tab)
    == "under 0.1% chance of 7 copies of the featured prize within 20 draws, spending nothing"
  expect to_buy(tab) == ["Nothing. Even with 25 draws, for $10.00, the chance is under 0.1%."]
  tab.type("Draws in hand", "600")
  expect headline(tab)
    == "33.7% chance of 7 copies of the featured prize within 605 draws, for $10.00"
  expect to_buy(tab) == ["5 × 1 draw $10.00"]
}

test "draws that leave the chance under 0.1% aren't bought" {
  tab = open_plan(limit: 100)
  tab.type("Copies wanted", "7")
  expect to_buy(tab) == ["Nothing. Even with 65 draws, for $100.00, the chance is under 0.1%."]
  expect tab.is_disabled("Spend up to") and tab.is_visible("Spend up to $0.00")
}

test "the sample has no shopping list for 7 copies" {
  tab = open_sample(screen: "Plan")
  tab.type("Copies wanted", "7")
  expect to_buy(tab) == ["Nothing. Even with 21 draws, for $44.97, the chance is under 0.1%."]
}

test "a chance of just 0.1% is bought" {
  tab = open_plan(limit: 2, rules: Rules { base: 0.1 })
  expect headline(tab) == "0.1% chance of the featured prize within 1 draw, for $2.00"
  expect to_buy(tab) == ["1 × 1 draw $2.00"]
}

test "a chance of 0.09% isn't bought" {
  expect to_buy(open_plan(limit: 2, rules: Rules { base: 0.09 }))
    == ["Nothing. Even with 1 draw, for $2.00, the chance is under 0.1%."]
}

// --- The slider ---

test "she can choose to spend less than her limit allows" {
  tab = open_sample(screen: "Plan")

  // The slider's places are $0.00, $4.99, $9.98, $14.97, $14.99 and so on.
  tab.type("Spend up to", "4")
  expect headline(tab) == "4.1% chance of Kaede within 7 draws, for $14.99"
  tab.type("Spend up to", "0")
  expect headline(tab) == "0% chance of Kaede within 0 draws, spending nothing"
}

test "a purchase shrinks the plan at once, whatever the slider said" {
  tab = open_sample(screen: "Plan")
  expect slide(tab, "left") == "$44.95"
  log_purchase(tab, "30.03")
  expect headline(tab) == "3.5% chance of Kaede within 6 draws, for $14.97"
  log_purchase(tab, "100")
  expect tab.is_visible("Nothing. No pack fits that budget.") and tab.is_disabled("Spend up to")
}

test "in won, one press of the slider gives the next cheaper plan" {
  tab = open_plan(limit: 100_000, packs: [
    Pack { draws: 1, price: 3000 },
    Pack { draws: 10, price: 25_000 },
  ])
  set_currency(tab, "KRW")
  expect headline(tab) == "11.9% chance of the featured prize within 40 draws, for ₩100,000"
  expect slide(tab, "left") == "₩99,000"
  expect headline(tab) == "11.3% chance of the featured prize within 38 draws, for ₩99,000"
  expect slide(tab, "left") == "₩96,000"
  expect headline(tab) == "11% chance of the featured prize within 37 draws, for ₩96,000"
}

test "the slider passes over the plans that are hopeless" {
  tab = open_plan(limit: 100)
  tab.type("Copies wanted", "3")
  expect headline(tab)
    == "0.1% chance of 3 copies of the featured prize within 65 draws, for $100.00"
  for price in ["$98.00", "$96.00", "$94.00"] { expect slide(tab, "left") == price }
  expect headline(tab)
    == "0.1% chance of 3 copies of the featured prize within 62 draws, for $94.00"
  expect slide(tab, "left") == "$0.00"
  expect to_buy(tab) == ["Nothing. No pack fits that budget."]
  expect slide(tab, "right") == "$94.00"
}

// Tries every basket of two packs, for the prices at which she gets more draws than for any less.
fn prices_worth_paying(small: Pack, large: Pack, limit: Money, fewest_draws: Int) -> List<Money> {
  var baskets = List<(Money, Int)>()
  for smalls in 0..=limit.units / small.price.units {
    for larges in 0..=limit.units / large.price.units {
      price = small.price * smalls + large.price * larges
      if price <= limit {
        baskets.push((price, small.draws * smalls + large.draws * larges))
      }
    }
  }

  var prices: List<Money> = [0], most = fewest_draws - 1
  for (price, draws) in baskets.sorted_by(it => (it.0, -it.1)) {
    if draws > most { prices.push(price) }
    most = max(most, draws)
  }

  prices
}

test "whatever the shop, each press of the slider gives the next plan that may be listed" {
  set_time_limit(120s)
  small = each(Pack { draws: 1, price: 0.45 }, Pack { draws: 2, price: 1 })
  large = each(Pack { draws: 3, price: 1 }, Pack { draws: 5, price: 2.99 })
  in_hand = each(0, 3)
  tab = open_plan(limit: 3, rules: Rules { base: 0.03 }, packs: [small, large], in_hand: in_hand)

  // At 0.03% a draw, it takes four to reach 0.1%.
  prices = prices_worth_paying(small, large, 3, 4 - in_hand)
  for price in reverse prices[..prices.size - 1] {
    expect slide(tab, "left") == "${price}"
    expect headline(tab).ends_with(if price == 0 { "spending nothing" } else { "for ${price}" })
  }

  for price in prices[1..] { expect slide(tab, "right") == "${price}" }
}

test "when the stops change, the slider takes the dearest that's within what she chose" {
  tab = open_plan(limit: 100)
  for price in ["$98.00", "$96.00", "$94.00", "$92.00"] { expect slide(tab, "left") == price }
  tab.type("Copies wanted", "3")
  expect to_buy(tab) == ["Nothing. No pack fits that budget."]
  tab.type("Draws in hand", "2")
  expect headline(tab).ends_with("within 63 draws, for $92.00") and tab.value("Spend up to") == "2"

  // The plan that's turned down is the one for her whole limit.
  tab.type("Copies wanted", "7")
  expect to_buy(tab) == ["Nothing. Even with 67 draws, for $100.00, the chance is under 0.1%."]
  tab.type("Copies wanted", "1")
  expect slide(tab, "right") == "$94.00"
}

// --- The chart ---

test "the chart reads out the chance under the pointer" {
  tab = open_sample(screen: "Plan")
  width = tab.bounding_box(css(".probe")).width
  tab.point_at(css(".probe"), width / 2.0, 20.0)
  expect tab.texts(css(".marker")) == ["16 draws: 14.6%"]
  tab.hover("Copies wanted")
  expect tab.texts(css(".marker")) == ["21 draws: 79.8%"]

  // A plan that's certain doesn't make its earlier draws so.
  tab.type("Draws in hand", "32")
  tab.point_at(css(".probe"), width / 2.0, 20.0)
  expect tab.texts(css(".marker")) == ["16 draws: 14.6%"]
}

test "the chart shades the draws in hand, and then those that are bought" {
  tab = open_sample(screen: "Plan")
  tab.type("Draws in hand", "8")

  // Of the 32 draws across the chart, 8 are in hand and 21 are bought.
  expect tab.attribute(css("polygon.in-hand"), "points")?.ends_with(" 25,100 0,100") == true
  expect tab.attribute(css("polygon.bought"), "points")?.ends_with(" 90.63,100 25,100") == true
}

// --- Tax and currencies ---

test "once she saves a rate, the plan's prices include tax, and it says so" {
  tab = open_plan(limit: 5000, in_hand: 120)
  expect_certain_for(tab, "$90.00")
  expect not tab.screen().contains("tax")
  set_tax_rate(tab, "8.25")
  go_to_plan(tab, in_hand: 120)
  expect_certain_for(tab, "$97.44")
  expect to_buy(tab) == ["6 × 10 draws $97.44"]
  expect worst_case(tab) == ["180 draws, costing $97.44", "That's within your limit."]
  expect tab.is_visible("Prices include 8.25% tax.")
}

test "each pack is taxed by itself, in the list and on the slider" {
  tab = open_plan(limit: 5000, tax_rate: "8.25", in_hand: 117)
  expect to_buy(tab) == ["3 × 1 draw $6.51", "6 × 10 draws $97.44"]
  expect_certain_for(tab, "$103.95")
  expect slide(tab, "right") == "$103.95"
  tab.type("Spend up to", "0")
  expect slide(tab, "right") == "$2.17"
}

test "with no limit set, the worst case still includes tax" {
  tab = open_plan(tax_rate: "8.25")
  expect worst_case(tab) == ["180 draws, costing $292.32", "No limit is set."]
}

test "tax can put a plan past her limit, and is in the price of one that's turned down" {
  tab = open_plan(limit: 90, tax_rate: "8.25", in_hand: 120)
  expect to_buy(tab) == ["4 × 1 draw $8.68", "5 × 10 draws $81.20"]
  expect worst_case(tab)[1] == "That's $7.44 more than your limit has left."
  tab.type("Draws in hand", "0")
  tab.type("Copies wanted", "7")
  expect to_buy(tab) == ["Nothing. Even with 54 draws, for $89.88, the chance is under 0.1%."]
}

test "the tax rate can be undone and redone, and outlasts a reload and a backup" {
  tab = open_plan(limit: 5000, tax_rate: "8.25", in_hand: 120)
  tab.click("Undo")
  expect_certain_for(tab, "$90.00")
  tab.click("Redo")
  expect_certain_for(tab, "$97.44")
  tab.reload()
  go_to_plan(tab, in_hand: 120)
  expect_certain_for(tab, "$97.44")
  phone = restore_on_a_phone(tab)
  go_to_plan(phone, in_hand: 120)
  expect_certain_for(phone, "$97.44")
}

test "the pool form keeps the listed prices, and a purchase is just what she paid" {
  tab = open_plan(limit: 5000, tax_rate: "8.25", in_hand: 120)
  for form in ["/new-pool?after=1", "/pools/1"] {
    tab.visit(form)
    expect [tab.value("Price of pack 1"), tab.value("Price of pack 2")] == ["2.00", "15.00"]
  }

  tab.click("Save pool")
  go_to_plan(tab, in_hand: 120)
  expect_certain_for(tab, "$97.44")
  log_purchase(tab, "30")
  tab.click("Spending")
  expect tab.is_visible("Correct $30.00 on Mar 1, 2027") and tab.is_visible("$4,970.00 left")
}

test "the plan follows each new rate, and a blank one takes the tax off" {
  tab = open_plan(limit: 5000)
  for (rate, price) in [("8.875", "$97.98"), ("30", "$117.00"), ("", "$90.00")] {
    set_tax_rate(tab, rate)
    go_to_plan(tab, in_hand: 120)
    expect_certain_for(tab, price)
    expect if rate == "" {
      not tab.screen().contains("tax.")
    } else {
      tab.is_visible("Prices include {rate}% tax.")
    }
  }
}

test "in yen, a price keeps its hundredths, with tax or without" {
  tab = open_plan(limit: 1039, packs: [Pack { draws: 10, price: 160.25 }])
  set_currency(tab, "JPY")
  go_to_plan(tab, in_hand: 120)
  expect_certain_for(tab, "¥961.50")
  set_tax_rate(tab, "8.25")
  go_to_plan(tab, in_hand: 120)
  expect headline(tab).ends_with("for ¥867.35") and to_buy(tab) == ["5 × 10 draws ¥867.35"]
  expect worst_case(tab)
    == ["180 draws, costing ¥1,040.82", "That's ¥1.82 more than your limit has left."]
  expect slide(tab, "left") == "¥693.88"
  tab.type("Spend up to", "0")
  expect tab.is_visible("Spend up to ¥0")
}

test "in won, a price keeps its hundredths, and a whole price has none" {
  tab = open_plan(limit: 1000, packs: [Pack { draws: 1, price: 160.50 }])
  set_currency(tab, "KRW")
  for _ in 0..2 { log_purchase(tab, "173.20", currency: "KRW") }

  expect to_buy(tab) == ["4 × 1 draw ₩642"]
  expect worst_case(tab)
    == ["180 draws, costing ₩28,890", "That's ₩28,236.40 more than your limit has left."]
  tab.type("Spend up to", "0")
  expect slide(tab, "right") == "₩160.50"
}
