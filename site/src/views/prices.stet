// Writes amounts of money, in the record's currency.
import locale
import ../rules/money { Money }
import ../store/store

pub live currency_code = store.record.currency.name.upper_ascii()

// Any amount can have hundredths, even in yen, and the currency's usual form would round them away.
pub fn price(amount: Money) -> Text {
  if amount.units % 100 == 0 { return locale.money(amount, @currency_code) }
  locale.money(amount, @currency_code, decimals: 2)
}
