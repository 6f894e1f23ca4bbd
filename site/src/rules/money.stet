// Real money. An amount has no currency of its own, since a record keeps to one.

pub type Money = Decimal(2)

// A field shows these messages just as they are. They can't name a constant, so each is kept beside
// its range.
pub type Amount = Money
  where 0 <= it <= 1_000_000_000,
    "Enter an amount from 0 to 1,000,000,000. Use digits, with two decimals at most."

pub type Price = Money
  where 0 < it <= 1_000_000_000,
    "Enter an amount above 0, up to 1,000,000,000. Use digits, with two decimals at most."

pub type PackSize = Int where 1 <= it <= 1000

// Something that the game's shop sells, any number of times.
pub data Pack { draws: PackSize, price: Price }

// These codes are ISO 4217's, in lower case.
pub type Currency =
  | usd
  | eur
  | gbp
  | jpy
  | aud
  | brl
  | cad
  | chf
  | cny
  | idr
  | inr
  | krw
  | mxn
  | php
  | pln
  | sek
  | sgd
  | thb
  | twd
