// The frame of a line chart. The drawing stretches to fit, so its labels are laid over it as text.
import ./axes { Axes, ticks }

pub view Plot(
  axes: Axes,
  label: Str,
  x_title: Str,
  y_label: fn(Int) -> Text,
  children: view(),
  marks: view(),
) {
  <figure>
    <div class="plot">
      for tick in ticks(axes.y_min, axes.y_max) {
        <div
          class="grid"
          class.zero={tick == 0}
          style.top="{axes.y(F64(tick))}%"
          aria-hidden="true"
        >
          <span>{y_label(tick)}</span>
        </div>
      }
      for tick in ticks(0.0, axes.x_max) {
        <span class="tick" style.left="{axes.x(F64(tick))}%" aria-hidden="true">
          {tick.with_commas()}
        </span>
      }
      <svg viewBox="0 0 100 100" preserveAspectRatio="none" role="img" aria-label={label}>
        children()
      </svg>
      marks()
    </div>
    <figcaption>{x_title}</figcaption>
  </figure>
}
