// The frame of a chart. Its marks are stretched to fit, but its words are HTML, so they stay the
// same size on a phone.
import ./axes { Axes, Tick }

pub view Plot(
  label: Str,
  axes: Axes,
  x_ticks: [Tick] = [],
  y_ticks: [Tick] = [],
  children: view(),
  overlay: view() = view() {},
  ...div,
) {
  <div class="plot" class.has-x-ticks={not x_ticks.is_empty()} ...>
    <div class="plot-area">
      <svg viewBox="0 0 100 100" preserveAspectRatio="none" role="img" aria-label={label}>
        <path class="gridline" d={y_ticks.map(tick => axes.rule(tick.at)).join("")}/>
        children()
      </svg>
      for tick in y_ticks {
        <span class="y-tick" aria-hidden="true" style.top="{axes.y(tick.at)}%">{tick.label}</span>
      }
      <div aria-hidden="true" class.crowded={x_ticks.size > 7}>
        for tick in x_ticks {
          <span class="x-tick" style.left="{axes.x(tick.at)}%">{tick.label}</span>
        }
      </div>
      overlay()
    </div>
  </div>
}

// Names a level at the left-hand end of its line.
pub view RuleLabel(axes: Axes, at: Int, children: view(), ...span) {
  <span class="rule-label" style.top="{axes.y(at)}%" ...>children()</span>
}

// Lies over a plot, and moves `cursor` along its x axis by pointer or by the arrow keys.
pub view Cursor(label: Str, axes: Axes, edit cursor: Int, reading: Str) {
  fn point_at(pointer: PointerEvent) {
    @cursor = (pointer.x / pointer.width * F64(axes.width)).round().to_int_clamped(0, axes.width)
  }

  fn nudge(by: Int) { @cursor = (@cursor + by).clamp(0, axes.width) }

  <div
    class="cursor"
    role="slider"
    tabindex="0"
    aria-label={label}
    aria-valuemin="0"
    aria-valuemax={axes.width}
    aria-valuenow={@cursor}
    aria-valuetext={reading}
    on.pointerdown={point_at(event)}
    on.pointermove={point_at(event)}
    on.keydown.left.prevent={nudge(-1)}
    on.keydown.right.prevent={nudge(1)}
    on.keydown.down.prevent={nudge(-7)}
    on.keydown.up.prevent={nudge(7)}
  >
    <div style.left="{axes.x(@cursor)}%"></div>
  </div>
}

pub view Key(tone: HtmlName, kind: HtmlName = "block", children: view()) {
  <span class="key tone-{tone}"><i class="key-{kind}"></i>children()</span>
}
