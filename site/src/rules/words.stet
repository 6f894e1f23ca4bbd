// Puts rules and chances into words.
import ./odds { Outcome, Percent, Rules, certain }
import ./pool { Counter, Pool }
import ./tax { TaxRate }

// A stated percentage, with no trailing zeros.
pub fn percent(value: Percent) -> Text {
  var digits = value.text()
  while digits.ends_with("0") { digits.truncate(digits.size - 1) }

  "{digits.strip_suffix(".") else digits}%"
}

pub fn tax_rate(rate: TaxRate) -> Text { percent(Percent.units(10 * rate.units)) }

// A worked-out chance. It's rounded down, and only a guarantee is ever shown as 100%.
pub fn chance(fraction: F64, is_guaranteed: Bool) -> Text {
  claim (result == "100%") == is_guaranteed
  claim if not is_guaranteed {
    tenths = whole_tenths(fraction)
    if tenths == 0 and fraction > 0.0 { result == "under 0.1%" } else { spells(result, tenths) }
  }

  if is_guaranteed { return "100%" }
  tenths = whole_tenths(fraction)
  if tenths == 0 and fraction > 0.0 { "under 0.1%" } else { in_tenths(tenths) }
}

// Whether a chance that isn't guaranteed is shown as less than 0.1%.
pub fn is_under_a_tenth(fraction: F64) -> Bool {
  claim result == (chance(fraction, false) is "0%" | "under 0.1%")
  claim result or fraction >= 0.000_999_999_998

  whole_tenths(fraction) == 0
}

// What a chance that's shown leaves of 100%.
pub fn risk(fraction: F64) -> Text {
  claim spells(result, 1000 - whole_tenths(fraction))

  in_tenths(1000 - whole_tenths(fraction))
}

// Without the nudge, a float's error could turn 50% into 49.9%.
fn whole_tenths(fraction: F64) -> Int {
  claim 0 <= result <= 999
  claim if 0.0 <= fraction <= 1.0 {
    F64(result) <= fraction * 1000.0 + 2e-9
      and (result == 999 or fraction * 1000.0 < F64(result) + 1.0)
  }

  (fraction * 1000.0 + 1e-9).floor().to_int_clamped(0, 999)
}

fn in_tenths(tenths: Int) -> Text {
  if tenths % 10 == 0 { "{tenths / 10}%" } else { "{tenths / 10}.{tenths % 10}%" }
}

// Whether a reader would take `text` for this many tenths of a percent.
spec fn spells(text: Str, tenths: Int) -> Bool {
  any digit in 0..=9 {
    whole = (tenths - digit) / 10
    whole * 10 + digit == tenths
      and text == if digit == 0 { "{whole}%" } else { "{whole}.{digit}%" }
  }
}

pub fn draws(count: Int) -> Text { count.with_noun("draw", "draws") }

pub fn featured(pool: Pool) -> Text {
  if pool.featured_name.is_empty() { "the featured prize" } else { pool.featured_name }
}

pub table outcome_name(outcome: Outcome) -> Str {
  :miss     => "miss"
  :featured => "featured prize"
  :other    => "other prize"
}

pub fn counter_name(counter: Counter) -> Str {
  match counter {
    :misses => "misses"
    :losses => "featured guarantee"
    :points => "gift points"
  }
}

// The rules in sentences, for the player to check against her game's.
pub fn describe(pool: Pool) -> List<Text> {
  rules = pool.rules
  var lines = describe_run(rules, featured(pool))
  if rules.featured_share < certain {
    lines.push("A prize has a {percent(rules.featured_share)} chance of being {featured(pool)}.")
    if rules.loss_limit is some(limit) {
      others = if limit == 1 { "any other prize" } else { "{limit} other prizes in a row" }
      lines.push("After {others}, the next is {featured(pool)}.")
    }
  }

  if rules.gift_every is some(price) {
    lines.push("Every {draws(price)}, you're given {featured(pool)}. That resets nothing else.")
  }

  lines
}

fn describe_run(rules: Rules, featured_name: Str) -> List<Text> {
  var lines: List<Text> = ["Each draw has a {percent(rules.base)} chance of a prize."]
  if rules.ramp is none and rules.guarantee is none {
    return lines + ["Misses never improve that chance."]
  }

  (ender, given) = match rules.reset {
    :any_prize => ("a prize", "a prize")
    :featured_prize => (featured_name, featured_name)
  }

  if rules.ramp is some(ramp) {
    lines.push("From draw {ramp.from} of a run, each draw adds {percent(ramp.step)} to that.")
  }

  if rules.guarantee is some(last) { lines.push("Draw {last} of a run always gives {given}.") }
  lines + ["A run starts over when you draw {ender}."]
}
