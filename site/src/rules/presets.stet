// Common shapes of rules, for a new pool to start from.
import ./odds { Ramp, Rules }

pub table Preset | label: Str {
  coin_flip      | "Rising odds, then a 50/50"
  ramp_only      | "Rising odds, nothing else"
  exchange       | "Flat odds, with a gift"
  long_run       | "Flat odds, featured by draw 330"
  flat           | "Flat odds, no guarantee"
}

pub fn Preset.rules(self) -> Rules {
  match self {
    :coin_flip => Rules {
      base: 0.6,
      ramp: Ramp { from: 74, step: 6 },
      guarantee: 90,
      featured_share: 50,
      loss_limit: 1,
    }
    :ramp_only => Rules { base: 2, ramp: Ramp { from: 51, step: 2 }, featured_share: 50 }
    :exchange => Rules { base: 3, featured_share: 25, gift_every: 200 }
    :long_run => Rules { base: 1, guarantee: 330, reset: :featured_prize, featured_share: 80 }
    :flat => Rules { base: 1 }
  }
}
