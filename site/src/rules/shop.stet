// The cheapest way to buy a number of draws, from packs that are each sold any number of times.
import ./money { Money }
import ./tax { TaxedPack }

pub fn price_of(basket: [TaxedPack]) -> Money {
  claim result.units == cents_in(basket)

  Money.units(basket.sum(pack => pack.price.units))
}

pub spec fn cents_in(basket: [TaxedPack]) -> Int { basket.sum(pack => pack.price.units) }

pub fn draws_in(basket: [TaxedPack]) -> Int { basket.sum(pack => pack.draws) }

// How many of each pack a basket has, smallest first.
pub fn counted(basket: [TaxedPack]) -> Map<TaxedPack, Int> {
  var counts = Map<TaxedPack, Int>()
  for pack in basket.sorted_by(pack => pack.draws) { counts.get_or_insert(pack, 0) += 1 }

  counts
}

fn still_needed(draws: Size, pack: TaxedPack) -> Size { max(0, draws - pack.draws) }

// For each number of draws, `cents` has the least that buys at least that many, and `choices` has
// the position of a pack in a basket that does so.
pub type Prices { pub readonly packs: List<TaxedPack>, cents: List<Int>, choices: List<Size> }
  claim @cents.size == @choices.size > 0 and @cents[0] == 0
  claim every draws in 1..@cents.size {
    @choices[draws] < @packs.size
      and @cents[draws] == total_with(@cents, draws, @packs[@choices[draws]])
  }
  claim every draws in 1..@cents.size {
    every pack in @packs { @cents[draws] <= total_with(@cents, draws, pack) }
  }

// What it costs to buy `pack`, and then the rest of the draws as cheaply as possible.
fn total_with(cents: [Int], draws: Size, pack: TaxedPack) -> Int {
  pack.price.units + cents[still_needed(draws, pack)]
}

pub fn Prices.new(packs: [TaxedPack], most_draws: Size) -> Prices {
  claim result.packs == packs
  claim result.most_draws() == if packs.is_empty() { 0 } else { most_draws }

  var cents: List<Int> = [0], choices: List<Size> = [0]
  if packs.is_empty() { return Prices { packs, cents, choices } }
  for draws in 1..=most_draws {
    choice = best_choice(packs, cents, draws)
    cents.push(total_with(cents, draws, packs[choice]))
    choices.push(choice)
  }

  Prices { packs, cents, choices }
}

fn best_choice(packs: [TaxedPack], cents: [Int], draws: Size) -> Size {
  require not packs.is_empty() and 0 < draws <= cents.size
  claim result < packs.size
  claim every pack in packs {
    total_with(cents, draws, packs[result]) <= total_with(cents, draws, pack)
  }

  var best: Size = 0
  for at, pack in packs {
    if total_with(cents, draws, pack) < total_with(cents, draws, packs[best]) { best = at }
  }

  best
}

pub fn Prices.most_draws(self) -> Size { @cents.size - 1 }

pub fn Prices.cost(self, draws: Size) -> Money { Money.units(@cents[draws]) }

pub fn Prices.basket(self, draws: Size) -> List<TaxedPack> {
  require draws <= @most_draws()
  claim cents_in(result) == @cost(draws).units
  claim result.sum(pack => pack.draws) >= draws
  claim every pack in result { @packs.has(pack) }

  var basket = List<TaxedPack>(), needed = draws
  while needed > 0 {
    invariant cents_in(basket) + @cents[needed] == @cents[draws]

    pack = @packs[@choices[needed]]
    basket.push(pack)
    needed = still_needed(needed, pack)
  }

  basket
}

// The player is never told to pay more than she has to.
pub proof fn no_basket_is_cheaper(prices: Prices, draws: Size, basket: [TaxedPack]) {
  require draws <= prices.most_draws() and basket.sum(pack => pack.draws) >= draws
  require every pack in basket { prices.packs.has(pack) }
  claim cents_in(basket) >= prices.cost(draws).units

  if draws > 0 {
    no_basket_is_cheaper(prices, still_needed(draws, basket[0]), basket[1..])
  }
}

pub proof fn more_draws_never_cost_less(prices: Prices, fewer: Size, more: Size) {
  require fewer <= more <= prices.most_draws()
  claim prices.cost(fewer) <= prices.cost(more)
  claim more == 0 or prices.cost(more) > 0
  decreases more

  if more > 0 {
    pack = prices.packs[prices.choices[more]]
    more_draws_never_cost_less(prices, still_needed(fewer, pack), still_needed(more, pack))
  }
}

// The most draws that `budget` buys, up to `wanted`.
pub fn Prices.affordable(self, budget: Money, wanted: Size) -> Size {
  require budget >= 0
  claim result <= min(wanted, @most_draws()) and @cost(result) <= budget
  claim every more in result + 1..=min(wanted, @most_draws()) { @cost(more) > budget }

  var draws = min(wanted, @most_draws())
  while @cost(draws) > budget { draws -= 1 }

  draws
}
