import time
import ./axes { Axes, month_ticks, round_ticks }
import ./plot { Plot }

// The counts begin tomorrow.
pub view PeoplePlot(today: time.Date, counts: [Int], ...Plot) {
  live axes = Axes { width: counts.size, high: max(counts.max() else 0, 1) }

  <Plot
    label="People staying"
    axes={@axes}
    x_ticks={month_ticks(today, @axes.width)}
    y_ticks={round_ticks(0, @axes.high, most: 3)}
    ...
  >
    <path class="area solid headcount tone-people" d={@axes.skyline(counts)}/>
  </Plot>
}
