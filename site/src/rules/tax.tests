import ./words

test "a rate is from 0 to 30, with up to three decimals, and blank means 0" {
  expect read_rate("0") == some(0) and read_rate("30") == some(30)
  expect read_rate(" 8.875 ") == some(8.875) and read_rate("8,875") == some(8.875)
  expect read_rate(each("", "  ")) == some(0)
  expect read_rate(each("30.001", "-1", "-0.001", "8.2505", "8.2.5", "1,000.5", ".", "lots"))
    is none
}

test "every rate is read back as it's shown" {
  for units in 0..=30_000 {
    shown = words.tax_rate(TaxPercent.units(units))
    expect read_rate(shown.replace("%", ""))?.units == units
  }
}

test "a price with tax is rounded to the nearest hundredth, halves up" {
  expect with_tax(14.99, 8.25) == 16.23 and with_tax(15, 8.25) == 16.24
  expect with_tax(2, 8.25) == 2.17 and with_tax(2, 8.249) == 2.16
  expect with_tax(0.01, 30) == 0.01 and with_tax(1_000_000_000, 30) == 1_300_000_000
}
