import ./helpers { rising }
import ./presets { Preset }

expect percent(0.6) == "0.6%" and percent(100) == "100%" and percent(0.0125) == "0.0125%"

test "a chance is never rounded up, least of all to a guarantee" {
  expect chance(0.4567, false) == "45.6%" and chance(0.5 - 1e-15, false) == "50%"
  expect chance(1.0, false) == "99.9%" and chance(0.9999, true) == "100%"
  expect chance(0.0004, false) == "under 0.1%" and chance(0.0, false) == "0%"
}

test "every tenth of a percent is shown as itself, and anything short of it as the one below" {
  for tenths in 2..=999 {
    exact = F64(tenths) / 1000.0
    expect chance(exact, false) == percent(Percent.units(tenths * 1000))
    expect chance(exact - 1e-11, false) == percent(Percent.units((tenths - 1) * 1000))
    expect risk(exact) == percent(Percent.units((1000 - tenths) * 1000))
  }
}

test "a risk is never rounded down, least of all to nothing" {
  expect risk(0.4567) == "54.4%" and risk(1.0) == "0.1%" and risk(0.0004) == "100%"
}

test "a stated chance is shown exactly" (stated: odds.Chance) {
  expect Percent.read(percent(stated).strip_suffix("%") else "") == stated
}

test "the rules are read back in sentences" {
  expect describe(Pool { id: 1, name: "", featured_name: "Kaede", rules: rising }) == [
    "Each draw has a 0.6% chance of a prize.",
    "From draw 74 of a run, each draw adds 6% to that.",
    "Draw 90 of a run always gives a prize.",
    "A run starts over when you draw a prize.",
    "A prize has a 50% chance of being Kaede.",
    "After any other prize, the next is Kaede.",
  ]
  expect describe(Pool { id: 1, name: "", rules: Preset.exchange.rules() }) == [
    "Each draw has a 3% chance of a prize.",
    "Misses never improve that chance.",
    "A prize has a 25% chance of being the featured prize.",
    "Every 200 draws, you're given the featured prize. That resets nothing else.",
  ]
}
