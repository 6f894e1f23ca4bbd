import test_tabs { BrowserTab, css, open_tab, wait }
import ../helpers {
  days_ago, limit_bar, log_purchase, open_in_german, open_in_honolulu, open_sample, restore_backup,
  restore_on_a_phone, set_currency, set_first_limit, set_tax_rate,
}
import ../rules/money { Currency }

with test_tabs

// --- Purchases ---

test "the totals, the months and the table all show the purchases" {
  tab = open_sample(screen: "Spending")
  expect limit_bar(tab) == ["$45.01 left", "$14.99 spent this month, of $60.00"]
  expect tab.texts(css(".stats dd")) == ["$189.92", "6", "$31.65"]
  expect tab.texts(css(".months .amount"))
    == ["$29.99", "$4.99", "$79.98", "$39.98", "$19.99", "$14.99"]
  expect tab.texts(css(".months li:has(.over) small")) == ["Dec"]
  expect tab.has_text(css(".months li:last-child"), "Mar")
  expect tab.attribute(css(".months li:last-child .bar"), "style")?.contains("18.7%") == true
  expect tab.attribute(css(".months li:last-child .line"), "style")?.contains("75%") == true
  expect tab.attribute(css("progress"), "value") == "1499"
    and tab.attribute(css("progress"), "max") == "6000"
  expect tab.texts(css("tbody tr:nth-of-type(1) td"))[..3]
    == ["Mar 1, 2027", "Crystals for Kaede", "$14.99"]
}

test "a purchase over the limit is pointed out, and still recorded" {
  tab = open_sample(screen: "Spending")
  tab.click("Log a purchase")
  tab.type("Amount (USD)", "45.01")
  expect tab.count(css("dialog .alert")) == 0
  tab.type("Amount (USD)", "50")
  expect tab.is_visible("With this, you're $4.99 over your limit.")
  tab.click("Save purchase")
  expect limit_bar(tab) == ["$4.99 over your limit", "$64.99 spent this month, of $60.00"]
}

test "a corrected purchase isn't counted twice, and can move to another month" {
  tab = open_sample(screen: "Spending")
  tab.click("Correct $14.99 on Mar 1, 2027")
  tab.type("Amount (USD)", "61")
  expect tab.is_visible("With this, you're $1.00 over your limit.")
  tab.type("Date", days_ago(1))
  tab.click("Save purchase")
  expect limit_bar(tab)[0] == "$60.00 left"
  tab.click("Delete $61.00 on Feb 28, 2027")
  expect tab.texts(css(".stats dd"))[0] == "$174.93"
}

test "a purchase with no amount, or one that can't be read, isn't saved" {
  tab = open_tab("/spending")
  tab.click("Log a purchase")
  for amount in ["", "0", "-5", "1.2345", "lots"] {
    tab.type("Amount (USD)", amount)
    tab.click("Save purchase")
  }

  tab.click("Cancel")
  expect tab.is_visible("You haven't logged any purchases.")
}

// --- The limit ---

test "the limit can be for a year, and in another currency" {
  tab = open_sample(screen: "Spending")
  tab.click("Change limit")
  tab.type("At most", "100")
  tab.type("Period", "each year")
  tab.type("Currency", "EUR")
  tab.click("Save limit")
  expect limit_bar(tab) == ["€25.04 left", "€74.96 spent this year, of €100.00"]
}

test "whatever limit she saves, each part of the page says that she's over it just when she is" {
  set_time_limit(120s)
  limit = Money.units(each(0, 1, 499))
  period = each(budget.Period.all)
  tab = open_tab("/spending")
  tab.click("Set a limit")
  tab.type("At most", "{limit}")
  tab.type("Period", period.label)
  tab.click("Save limit")
  expect limit_bar(tab)[0] == "${limit} left" and tab.is_visible("Change limit")

  var spent: Money = 0
  for cents in [1, 498, 1] {
    spent += Money.units(cents)
    is_over = spent > limit
    standing = if is_over { "${spent - limit} over your limit" } else { "${limit - spent} left" }
    tab.click("Log a purchase")
    tab.type("Amount (USD)", "{Money.units(cents)}")
    expect tab.texts(css("dialog .alert")).join("")
      == if is_over { "With this, you're {standing}." } else { "" }
    tab.click("Save purchase")
    expect limit_bar(tab) == [standing, "${spent} spent {period.current}, of ${limit}"]
    expect tab.is_visible(css(".limit.over")) == is_over
    is_full = tab.attribute(css("progress"), "value") == tab.attribute(css("progress"), "max")
    expect is_full == (spent >= limit) and tab.attribute(css("progress"), "value") != "0"
    expect tab.is_visible(css(".months li:last-child .line")) == (period == :month)
    expect tab.is_visible(css(".months .over")) == (is_over and period == :month)
  }
}

test "nothing is over a limit until she saves one, or once she undoes that" {
  tab = open_tab("/spending")
  tab.click("Log a purchase")
  tab.type("Amount (USD)", "4.99")
  expect tab.count(css("dialog .alert")) == 0
  tab.click("Save purchase")
  unset: List<Text> = ["No limit is set, so plans buy nothing", "$4.99 spent this month"]
  expect limit_bar(tab) == unset and tab.count(css(".over, .line, progress")) == 0
  set_first_limit(tab, "0")
  expect limit_bar(tab)[0] == "$4.99 over your limit"
  tab.click("Undo")
  expect limit_bar(tab) == unset and tab.count(css(".over, .line, progress")) == 0
  tab.reload()
  tab.click("Set a limit")
  expect tab.value("At most") == ""
}

fn expect_over_a_limit_of_zero(tab: BrowserTab) {
  tab.click("Spending")
  expect limit_bar(tab) == ["$4.99 over your limit", "$4.99 spent this month, of $0.00"]
  expect tab.texts(css(".months li:has(.over) small")) == ["Mar"]
  tab.click("Change limit")
  expect tab.value("At most") == "0.00"
  tab.click("Cancel")
}

test "a purchase is over a limit of zero, and still is after a reload or from a backup" {
  tab = open_tab("/spending")
  set_first_limit(tab, "0")
  tab.click("Log a purchase")
  tab.type("Amount (USD)", "4.99")
  expect tab.is_visible("With this, you're $4.99 over your limit.")
  tab.click("Save purchase")
  expect_over_a_limit_of_zero(tab)
  tab.reload()
  expect_over_a_limit_of_zero(tab)

  phone = restore_on_a_phone(tab)
  expect_over_a_limit_of_zero(phone)
}

test "a limit of zero is drawn at the foot of a chart whose months are all empty" {
  tab = open_tab("/spending")
  set_first_limit(tab, "0")
  tab.click("Log a purchase")
  tab.type("Amount (USD)", "4.99")
  tab.type("Date", days_ago(400))
  expect tab.count(css("dialog .alert")) == 0
  tab.click("Save purchase")
  expect tab.attribute(css(".months li:last-child .line"), "style")?.contains(" 0%") == true
}

test "in an older record or backup, zero means that no limit is set, and any other amount is set" {
  (amount, standing) =
    each(("0.00", "No limit is set, so plans buy nothing"), ("60.00", "$55.01 left"))
  older = """
    \{"pools":[],"batches":[],"purchases":[\{"id":1,"date":"2027-03-01","amount":4.99,"note":""}],
    "limit":\{"amount":{amount},"period":"month"},"currency":"usd","is_sample":false,"next_id":2}
    """
  tab = open_tab("/")
  is_backup = each(false, true)
  if is_backup { restore_backup(tab, older) } else { tab.store(:local, "record", older) }
  tab.click("Spending")
  expect limit_bar(tab)[0] == standing and tab.is_visible("Correct $4.99 on Mar 1, 2027")
  tab.reload()
  expect limit_bar(tab)[0] == standing
}

// --- The tax rate ---

fn tax_rate(tab: BrowserTab) -> Text { tab.texts(css(".tax-rate strong")).join("") }

test "the tax rate starts at 0, is shown without trailing zeros, and is 0 again if left blank" {
  tab = if each(false, true) { open_sample(screen: "Spending") } else { open_tab("/spending") }
  expect tax_rate(tab) == "0% sales tax"
  set_tax_rate(tab, "8.250")
  expect tax_rate(tab) == "8.25% sales tax"
  tab.click("Change tax rate")
  expect tab.value("Tax rate (%)") == "8.25"
  tab.type("Tax rate (%)", "")
  tab.click("Save tax rate")
  expect tax_rate(tab) == "0% sales tax"
}

test "a tax rate that isn't allowed is refused with the range, and the saved one stays" {
  tab = open_tab("/")
  set_tax_rate(tab, "8.875")
  tab.click("Change tax rate")
  for typed in ["30.001", "-1", "8.2505", "lots"] {
    tab.type("Tax rate (%)", typed)
    expect tab.count(css("dialog .alert")) == 0
    tab.click("Save tax rate")
    expect tab.is_visible("Enter a percentage from 0 to 30, with up to three decimals.")
  }

  tab.click("Cancel")
  expect tax_rate(tab) == "8.875% sales tax"
}

test "a rate with three decimals can be typed where the decimal mark is a comma" {
  tab = open_in_german("/")
  set_tax_rate(tab, each("8,875", "8.875"))
  expect tax_rate(tab) == "8.875% sales tax"
}

// --- Currencies ---

test "in yen, what's spent and what's left add up" {
  set_time_limit(120s)
  tab = open_tab("/spending")
  set_first_limit(tab, "1000")
  set_currency(tab, "JPY")
  set_tax_rate(tab, "8.25")
  for _ in 0..2 { log_purchase(tab, "173.20", currency: "JPY") }

  expect tab.texts(css("tbody td:nth-child(3)")) == ["¥173.20", "¥173.20"]
  expect limit_bar(tab) == ["¥653.60 left", "¥346.40 spent this month, of ¥1,000"]
  (amount, warning, standing, spent) = each(
    ("653.60", "", "¥0 left", "¥1,000"),
    ("654", "With this, you're ¥0.40 over your limit.", "¥0.40 over your limit", "¥1,000.40"),
  )

  tab.click("Log a purchase")
  tab.type("Amount (JPY)", amount)
  expect tab.texts(css("dialog .alert")).join("") == warning
  tab.click("Save purchase")
  expect limit_bar(tab) == [standing, "{spent} spent this month, of ¥1,000"]
}

// The amount in a text that has just one, as a reader would take it.
fn amount_in(text: Str) -> Money? {
  Money.read(text.bytes.filter(byte => byte is '0'..='9' | '.').utf8_lossy())
}

test "in every currency, each amount reads as just what it is, and what's left can be spent" {
  set_time_limit(240s)
  (limit, paid): (Money, Money) =
    each((1000, 346.40), (999.99, 0.49), (1_000_000_000, 999_999_999.01), (20.50, 0.50))
  tab = open_tab("/spending")
  set_first_limit(tab, "{limit}")
  log_purchase(tab, "{paid}")
  for currency in Currency.all {
    code = currency.name.upper_ascii()
    set_currency(tab, code)
    (spent, of) = limit_bar(tab)[1].cut_text(", of")
    left = amount_in(limit_bar(tab)[0]) else panic("it says what's left")
    expect left == limit - paid and amount_in(spent) == paid and amount_in(of else "") == limit
    for place in [".stats dd", ".months .amount", "tbody td:nth-child(3)"] {
      expect amount_in(tab.texts(css(place))[0]) == paid
    }

    tab.click("Log a purchase")
    tab.type("Amount ({code})", "{left}")
    expect tab.count(css("dialog .alert")) == 0
    tab.click("Cancel")
  }
}

// --- When the date changes ---

test "a page that's left open gets the new month's limit" {
  wait(24h * 30)
  tab = open_sample(screen: "Spending")
  expect limit_bar(tab)[0] == "$45.01 left"
  wait(24h)
  expect limit_bar(tab)[0] == "$60.00 left"
}

test "a purchase that's logged before the page has noticed the new month counts in it" {
  open_sample().close()
  wait(24h * 30 + 15h - 5s)
  tab = open_tab("/spending")
  wait(10s)
  log_purchase(tab, "50")
  wait(1m)
  expect limit_bar(tab)[0] == "$10.00 left"
}

test "after she flies west, a purchase that's now dated tomorrow can be corrected and keep its date" {
  _ = open_sample()
  landed = open_in_honolulu("/spending")
  landed.click("Correct $14.99 on Mar 1, 2027")
  landed.type("Amount (USD)", "20")
  landed.click("Save purchase")
  expect landed.is_visible("Correct $20.00 on Mar 1, 2027")
}

// --- Two tabs ---

test "a form that was left open doesn't put back a purchase that another tab corrected" {
  tab = open_sample(screen: "Spending")
  other = open_tab("/spending")
  tab.click("Correct $14.99 on Mar 1, 2027")
  other.click("Correct $14.99 on Mar 1, 2027")
  other.type("Amount (USD)", "49.99")
  other.click("Save purchase")
  tab.type("Note", "Crystals")
  tab.click("Save purchase")
  expect limit_bar(other)[0] == "$10.01 left"
}

test "a form that was left open doesn't put back a limit that another tab lowered" {
  tab = open_sample(screen: "Spending")
  other = open_tab("/spending")
  tab.click("Change limit")
  other.click("Change limit")
  other.type("At most", "20")
  other.click("Save limit")
  tab.click("Save limit")
  expect limit_bar(other)[0] == "$5.01 left"
}

test "a form that was opened with no limit doesn't replace a zero that another tab saved" {
  tab = open_tab("/spending")
  other = open_tab("/spending")
  tab.click("Set a limit")
  set_first_limit(other, "0")
  tab.type("At most", "60")
  tab.click("Save limit")
  expect limit_bar(other)[0] == "$0.00 left"
}

test "a form that was left open doesn't replace a rate that another tab saved" {
  tab = open_tab("/spending")
  other = open_tab("/spending")
  tab.click("Change tax rate")
  set_tax_rate(other, "5")
  tab.type("Tax rate (%)", "8.25")
  tab.click("Save tax rate")
  expect tab.has_text(css(".toast[data-kind=error]"), "has changed since you opened it")
  expect tax_rate(other) == "5% sales tax"
}
