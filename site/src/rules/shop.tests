const single = TaxedPack { draws: 1, price: 2 }
const six = TaxedPack { draws: 6, price: 9 }
const ten = TaxedPack { draws: 10, price: 14 }

test "the pack with the best price for each draw isn't always in the cheapest basket" {
  prices = Prices([single, six, ten], 30)
  expect prices.basket(12) == [single, single, ten] and prices.cost(12) == 18
  expect Prices([six, ten], 30).basket(12) == [six, six]
}

test "it can be cheaper to buy more draws than are needed" {
  expect Prices([single, six, ten], 30).basket(9) == [ten]
}

test "a budget buys whole packs, to the cent" {
  prices = Prices([six, ten], 30)
  expect prices.affordable(8.99, 30) == 0
  expect prices.affordable(22.99, 30) == 12
  expect prices.affordable(23, 30) == 16
  expect prices.affordable(23, 4) == 4
}

test "an empty shop sells nothing" { expect Prices([], 30).affordable(100, 30) == 0 }
