// The player's purchases, and what they leave of her spending limit.
import time
import ./money { Amount, Money, Price }
import ./pool { Id }

pub data Purchase { key id: Id, date: time.Date, amount: Price, note: Text = "" }

pub table Period | label: Str   | current: Str {
  month          | "each month" | "this month"
  year           | "each year"  | "this year"
  ever           | "in total"   | "in total"
}

// Until she sets a limit it's zero, so no plan spends anything.
pub data Limit { amount: Amount = 0, period: Period = :month }

// A purchase that's dated after the period still counts, so that a slow clock can't free up money.
fn Period.counts(self, date: time.Date, today: time.Date) -> Bool {
  match self {
    :month => (date.year, date.month) >= (today.year, today.month)
    :year => date.year >= today.year
    :ever => true
  }
}

pub fn total(purchases: [Purchase]) -> Money { purchases.sum(purchase => purchase.amount) }

pub fn Limit.spent(self, purchases: [Purchase], today: time.Date) -> Money {
  claim result >= 0
  claim result.units
    == purchases.sum(it => if is_in_period(@period, it.date, today) { it.amount.units } else { 0 })

  var spent: Money = 0
  for purchase in purchases {
    if @period.counts(purchase.date, today) { spent += purchase.amount }
  }

  spent
}

spec fn is_in_period(period: Period, date: time.Date, today: time.Date) -> Bool {
  period == :ever
    or date.year > today.year
    or (date.year == today.year and (period == :year or date.month >= today.month))
}

pub fn Limit.left(self, purchases: [Purchase], today: time.Date) -> Amount {
  claim result.units == max(0, @amount.units - @spent(purchases, today).units)

  spent = @spent(purchases, today)
  if spent >= @amount { 0 } else { @amount - spent }
}

pub data MonthTotal { key month: time.YearMonth, amount: Money }

// What was spent in each of the last `count` months, oldest first.
pub fn by_month(purchases: [Purchase], today: time.Date, count: Size) -> List<MonthTotal> {
  var totals = List<MonthTotal>()
  for months_ago in reverse 0..count {
    month = today.year_month().plus_months(-months_ago) else continue
    totals.push(MonthTotal {
      month,
      amount: total(purchases.filter(it => it.date.year_month() == month)),
    })
  }

  totals
}
