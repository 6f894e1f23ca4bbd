// Sales tax, which the store adds to each pack at checkout.
import unicode

pub type TaxPercent = Decimal(3)

// A percentage, with up to three decimals.
pub type TaxRate = TaxPercent where 0 <= it <= 30

// Blank means 0. No rate has thousands, so a comma can only be a decimal mark.
pub fn read_rate(typed: Str) -> TaxRate? {
  if unicode.trim(typed).is_empty() { return 0 }
  TaxRate.of(try TaxPercent.read(unicode.trim(typed).replace(",", ".")))
}
