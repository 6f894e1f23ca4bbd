// Sales tax, which the store adds to each pack at checkout.
import unicode
import ./money { Money, Pack, PackSize, Price }

pub type TaxPercent = Decimal(3)

pub type TaxRate = TaxPercent
  where 0 <= it <= 30, "Enter a percentage from 0 to 30, with up to three decimals."

// Blank means 0. No rate has thousands, so a comma can only be a decimal mark.
pub fn read_rate(typed: Str) -> TaxRate? {
  if unicode.trim(typed).is_empty() { return 0 }
  TaxRate.of(try TaxPercent.read(unicode.trim(typed).replace(",", ".")))
}

// The highest price that can be listed comes to this at the highest rate.
pub type Charge = Money where 0 < it <= 1_300_000_000

// What the store charges for one pack.
pub fn with_tax(listed: Price, rate: TaxRate) -> Charge {
  // It's the nearest hundredth to the exact amount, and the higher one if two are as near.
  spec exact = listed.units * 100_000 + listed.units * rate.units
  claim -50_000 < result.units * 100_000 - exact <= 50_000

  // Tax never lowers a price, and with no tax she pays just what's listed.
  claim result >= listed and if rate == 0 { result == listed }

  Money.units(listed.units + (listed.units * rate.units + 50_000) / 100_000)
}

// A pack at the price that she'd pay. Plans buy only these and pools keep only Packs, so neither
// price can be taken for the other.
pub data TaxedPack { draws: PackSize, price: Charge }

pub fn at_checkout(packs: [Pack], rate: TaxRate) -> List<TaxedPack> {
  claim result.size == packs.size
  claim every at, pack in packs {
    result[at].draws == pack.draws and result[at].price == with_tax(pack.price, rate)
  }

  packs.map(pack => TaxedPack { draws: pack.draws, price: with_tax(pack.price, rate) })
}
