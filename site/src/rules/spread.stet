// How wins are spread among fair players.

// A number of wins that's less likely than this is dropped, which is too little to change a figure.
pub const negligible_share = 1e-12

// The share of players with `least` wins, then with one more, and so on.
pub data Spread { least: Int, shares: List<F64> }

pub const no_wins = Spread { least: 0, shares: [1.0] }

pub fn Spread.new(least: Int, shares: [F64]) -> Spread {
  first = shares.find_where(share => share >= negligible_share) else panic("the shares add up to 1")
  last = shares.find_last_where(share => share >= negligible_share) else first
  Spread { least: least + first, shares: shares[first..last + 1] }
}

pub fn Spread.share_with(self, wins: Int) -> F64 { @shares.get(wins - @least) else 0.0 }

pub fn Spread.share_below(self, wins: Int) -> F64 {
  @shares[..(wins - @least).clamp(0, @shares.size)].sum()
}

// Without the rounding, a float's error could leave an average of 5 just under a verdict's
// threshold.
pub fn Spread.average(self) -> F64 {
  var total = F64(@least)
  for more, share in @shares { total += F64(more) * share }

  total.round_to(7)
}

// The spread of the total of two numbers of wins that don't depend on each other.
pub fn Spread.plus(self, other: Spread) -> Spread {
  var shares = List.filled(@shares.size + other.shares.size - 1, 0.0)
  for at, share in @shares {
    for more, other_share in other.shares { shares[at + more] += share * other_share }
  }

  Spread(@least + other.least, shares)
}

test "one or two wins, plus three or five" {
  total = Spread(0, [0.0, 0.5, 0.5, 0.0]).plus(Spread(3, [0.75, 0.0, 0.25]))
  expect total == Spread { least: 4, shares: [0.375, 0.375, 0.125, 0.125] }
  expect total.average() == 5.0
}
