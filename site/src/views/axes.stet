// Maps a chart's values onto a drawing that's 100 by 100, with y running down.

pub data Axes { x_max: F64, y_min: F64, y_max: F64 }

pub fn Axes.x(self, value: F64) -> F64 { (100.0 * value / max(@x_max, 1.0)).round_to(2) }

pub fn Axes.y(self, value: F64) -> F64 {
  (100.0 * (@y_max - value) / (@y_max - @y_min)).round_to(2)
}

// The `points` of a polyline or a polygon.
pub fn Axes.points(self, values: [(F64, F64)]) -> Text {
  values.map(((x, y)) => "{@x(x)},{@y(y)}").join(" ")
}

const max_ticks = 6.0

// Round whole numbers from `low` to `high`, a step of 1, 2 or 5 times a power of ten apart.
pub fn ticks(low: F64, high: F64) -> List<Int> {
  step = tick_step(high - low)
  first = (low / F64(step)).ceil().to_int_clamped()
  last = (high / F64(step)).floor().to_int_clamped()
  List.filled_by(last - first + 1, at => (first + at) * step)
}

fn tick_step(span: F64) -> Int {
  var power = 1
  loop {
    for factor in [1, 2, 5] {
      if span / F64(factor * power) <= max_ticks { return factor * power }
    }

    power *= 10
  }
}

const max_points = 600

// The numbers from 0 to `last` that are worth drawing, which always include both ends.
pub fn spaced_out(last: Size) -> List<Size> {
  count = min(last, max_points)
  List.filled_by(count + 1, at => at * last / max(count, 1))
}

expect ticks(0.0, 180.0) == [0, 50, 100, 150] and ticks(-4.5, 4.5) == [-4, -2, 0, 2, 4]

expect Axes { x_max: 200.0, y_min: -1.0, y_max: 3.0 }.points([(0.0, 0.0), (50.0, 3.0)])
  == "0,75 25,0"

expect spaced_out(0) == [0] and spaced_out(2) == [0, 1, 2] and spaced_out(6001).last() == 6001
