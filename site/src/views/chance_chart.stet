// The chance of her copies against the number of draws, with the plan's part of it filled in.
import ../rules/plan { Outlook, Plan }
import ../rules/words
import ./axes { Axes, spaced_out }
import ./plot { Plot }

pub view ChanceChart(outlook: Outlook, chosen: Plan) {
  // How far across the chart the pointer is, from 0 to 1.
  var pointer: F64? = none

  live last = outlook.horizon()
  live scale = Axes { x_max: F64(@last), y_min: 0.0, y_max: 100.0 }
  live free = min(outlook.request.in_hand, @last)
  live marked =
    @pointer.map(across => (across * F64(@last)).round().to_int_clamped(0, @last)) else chosen.draws

  <Plot
    axes={@scale}
    label="The chance after each number of draws"
    x_title="Draws from now"
    y_label={percent_label}
  >
    <polygon class="in-hand" points={@scale.points(area(outlook, 0, @free))}/>
    <polygon class="bought" points={@scale.points(area(outlook, @free, chosen.draws))}/>
    <polyline class="beyond" points={@scale.points(curve(outlook, chosen.draws, @last))}/>
    <polyline class="planned" points={@scale.points(curve(outlook, 0, chosen.draws))}/>
    view marks() {
      chance = outlook.chances[@marked]
      left = @scale.x(F64(@marked))
      <div class="marker" style.left="{left}%" style.top="{@scale.y(100.0 * chance)}%">
        <span style.translate="{-left}% 0">
          "{words.draws(@marked)}: {words.chance(chance, outlook.worst_draws == @marked)}"
        </span>
      </div>
      <div
        class="probe"
        on.pointermove={@pointer = event.x / max(event.width, 1.0)}
        on.pointerleave={@pointer = none}
      ></div>
    }
  </Plot>
  <ul class="legend">
    <li class="in-hand">"In hand"</li>
    <li class="bought">"Bought"</li>
    <li class="beyond">"Beyond this plan"</li>
  </ul>
}

fn percent_label(tick: Int) -> Text { "{tick}%" }

fn curve(outlook: Outlook, from: Size, to: Size) -> List<(F64, F64)> {
  spaced_out(to - from).map(step => (F64(from + step), 100.0 * outlook.chances[from + step]))
}

fn area(outlook: Outlook, from: Size, to: Size) -> List<(F64, F64)> {
  curve(outlook, from, to) + [(F64(to), 0.0), (F64(from), 0.0)]
}
