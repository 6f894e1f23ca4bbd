// The player's purchases, and what they leave of her spending limit.
import json { Json }
import time
import ./money { Amount, Money, Price }
import ./pool { Id }

pub data Purchase { key id: Id, date: time.Date, amount: Price, note: Text = "" }

pub table Period | label: Str   | current: Str {
  month          | "each month" | "this month"
  year           | "each year"  | "this year"
  ever           | "in total"   | "in total"
}

// Until she sets a limit it has no amount. Then no plan spends anything, and nothing is over it.
pub data Limit { amount: Amount? = none, period: Period = :month }

pub Limit is Json {
  version = 2
  fn upgrade(take saved: LimitV1) -> Limit {
    Limit { amount: if saved.amount == 0 { none } else { saved.amount }, period: saved.period }
  }
}

// Older records and backups have this, in which zero means that no limit is set.
data LimitV1 { amount: Amount = 0, period: Period = :month }
pub LimitV1 is Json

// A purchase that's dated after the period still counts, so that a slow clock can't free up money.
fn Period.counts(self, date: time.Date, today: time.Date) -> Bool {
  match self {
    :month => (date.year, date.month) >= (today.year, today.month)
    :year => date.year >= today.year
    :ever => true
  }
}

// How many periods after the present one a day falls.
pub fn Period.number_of(self, day: time.Date, today: time.Date) -> Int {
  claim if day >= today { result >= 0 }

  match self {
    :month => 12 * (Int(day.year) - today.year) + day.month - today.month
    :year => Int(day.year) - today.year
    :ever => 0
  }
}

// No two periods have the same number, and none has two.
pub proof fn periods_are_numbered_in_order(
  period: Period,
  one: time.Date,
  later: time.Date,
  today: time.Date,
) {
  require one <= later
  claim period.number_of(one, today) <= period.number_of(later, today)
  claim (period.number_of(one, today) == period.number_of(later, today))
    == (period == :ever
      or (one.year == later.year and (period == :year or one.month == later.month)))
}

// The first day of the period with that number, or today for the present one.
pub fn Period.start_of(self, number: Size, today: time.Date) -> time.Date {
  claim @number_of(result, today) == number
  claim if number == 0 {
    result == today
  } else {
    result.day == 1 and (self == :month or result.month == 1)
  }

  if number == 0 { return today }
  months = today.month - 1 + number
  start = match self {
    :month => time.Date.of(today.year + months / 12, months % 12 + 1, 1)
    :year => time.Date.of(today.year + number, 1, 1)
    :ever => none
  }

  start else panic("only the periods up to some day's are asked for")
}

pub fn total(purchases: [Purchase]) -> Money { purchases.sum(purchase => purchase.amount) }

pub fn Limit.spent(self, purchases: [Purchase], today: time.Date) -> Money {
  claim result >= 0
  claim result.units
    == purchases.sum(it => if is_in_period(@period, it.date, today) { it.amount.units } else { 0 })

  var spent: Money = 0
  for purchase in purchases {
    if @period.counts(purchase.date, today) { spent += purchase.amount }
  }

  spent
}

spec fn is_in_period(period: Period, date: time.Date, today: time.Date) -> Bool {
  period == :ever
    or date.year > today.year
    or (date.year == today.year and (period == :year or date.month >= today.month))
}

pub fn Limit.left(self, purchases: [Purchase], today: time.Date) -> Amount {
  claim result.units == max(0, (@amount?.units else 0) - @spent(purchases, today).units)

  amount = @amount else return 0
  spent = @spent(purchases, today)
  if spent >= amount { 0 } else { amount - spent }
}

// How far `spent` is over the limit, if it is.
pub fn Limit.excess(self, spent: Money) -> Money? {
  amount = try @amount
  if spent > amount { spent - amount } else { none }
}

// How far over the limit a new or corrected purchase leaves her, if it has a part in that.
pub fn Limit.excess_with(self, purchase: Purchase, logged: [Purchase], today: time.Date) -> Money? {
  spec cents =
    @spent(logged.filter(it => it.id != purchase.id), today).units + purchase.amount.units
  claim if @amount is some(most)
      and cents > most.units
      and is_in_period(@period, purchase.date, today) {
    result?.units == cents - most.units
  } else {
    result is none
  }

  // If she has sworn off spending, whatever she buys today is pointed out.
  claim if @amount == some(0) and purchase.date == today { result is not none }

  // Spending just what's left never takes her over.
  claim if purchase.amount <= @left(logged.filter(it => it.id != purchase.id), today) {
    result is none
  }

  if not @period.counts(purchase.date, today) { return none }
  @excess(@spent(logged.filter(it => it.id != purchase.id), today) + purchase.amount)
}

pub data MonthTotal { key month: time.YearMonth, amount: Money }

// What was spent in each of the last `count` months, oldest first.
pub fn by_month(purchases: [Purchase], today: time.Date, count: Size) -> List<MonthTotal> {
  var totals = List<MonthTotal>()
  for months_ago in reverse 0..count {
    month = today.year_month().plus_months(-months_ago) else continue
    totals.push(MonthTotal {
      month,
      amount: total(purchases.filter(it => it.date.year_month() == month)),
    })
  }

  totals
}
