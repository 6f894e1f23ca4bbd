// A run of misses drawn as a ring of rays, one for each draw up to the guarantee. A ray's length
// shows that draw's chance, so a pool whose odds never rise has an even ring.
import ../rules/odds { Counters, Rules, fraction }
import ../rules/worst_case { certain_draw }

// A longer run gets a ray for every few draws.
const max_rays = 110

const inner_radius = 58.0

data Ray { key draw: Int, angle: F64, length: F64, is_past: Bool, is_raised: Bool }

fn rays(rules: Rules, misses: Size) -> List<Ray> {
  run = certain_draw(rules)
  count = min(run else 60, max_rays)
  List.filled_by(count, at => {
    draw = (at + 1) * (run else count) / count
    chance = rules.prize_chance(draw - 1)
    Ray {
      draw,
      angle: 360.0 * F64(at + 1) / F64(count),
      length: 10.0 + 28.0 * fraction(chance),
      is_past: run is not none and draw <= misses,
      is_raised: chance > rules.base,
    }
  })
}

pub view Dial(rules: Rules, counters: Counters) {
  live run = certain_draw(rules)

  <div class="dial">
    <svg viewBox="-100 -100 200 200" aria-hidden="true">
      for ray in rays(rules, counters.misses) {
        <line
          class="ray"
          class.past={ray.is_past}
          class.raised={ray.is_raised}
          y1={-inner_radius}
          y2={-inner_radius - ray.length}
          transform="rotate({ray.angle.to_fixed(2)})"
        />
      }
    </svg>
    <p>
      <strong class="misses">"{counters.misses}"</strong>
      <small>
        if counters.misses == 1 { "miss" } else { "misses" }
        if @run is some(last) { " of {last}" }
      </small>
    </p>
  </div>
}
