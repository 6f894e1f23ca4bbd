import time
import ./odds { Outcome, Ramp, Reset, Rules }

pub fn day(text: Str) -> time.Date { time.Date.parse(text) else panic("that's not a date") }

pub fn misses(count: Size) -> List<Outcome> { List.filled(count, Outcome.miss) }

pub const rising = Rules {
  base: 0.6,
  ramp: Ramp { from: 74, step: 6 },
  guarantee: 90,
  featured_share: 50,
  loss_limit: 1,
}

pub type Few = Int where 1 <= it <= 4

// Rules with runs so short that a handful of draws reaches every guarantee.
pub data SmallRules {
  base_quarters: Few,
  ramp_from: Few?,
  guarantee: Few?,
  reset: Reset,
  featured_quarters: Few,
  loss_limit: Few?,
  gift_every: Few?,
}

pub fn SmallRules.rules(self) -> Rules {
  quarter: odds.Percent = 25
  Rules {
    base: quarter * @base_quarters,
    ramp: @ramp_from.map(from => Ramp { from, step: 30 }),
    guarantee: @guarantee.map(draw => draw),
    reset: @reset,
    featured_share: quarter * @featured_quarters,
    loss_limit: @loss_limit.map(limit => limit),
    gift_every: @gift_every.map(price => price + 2),
  }
}
