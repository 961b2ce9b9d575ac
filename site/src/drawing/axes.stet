// Turns figures into paths and ticks. A plot is 100 units each way, and is stretched to fit.
import time
import ../rules/timeline { later }
import ../words

// x runs from 0 to `width`, and y from `low` to `high`.
pub data Axes { width: Int, low: Int = 0, high: Int }

pub fn Axes.x(self, value: Int) -> F64 { 100.0 * F64(value) / F64(max(@width, 1)) }
pub fn Axes.y(self, value: Int) -> F64 { 100.0 * F64(@high - value) / F64(max(@high - @low, 1)) }

fn Axes.point(self, x: Int, y: Int) -> Text { "{@x(x).to_fixed(2)} {@y(y).to_fixed(2)}" }

pub fn Axes.line(self, points: [(Int, Int)]) -> Text {
  if points.is_empty() { "" } else { "M{points.map(((x, y)) => @point(x, y)).join("L")}" }
}

// Draws the values one unit apart, beginning at x = 0.
pub fn Axes.series(self, values: [Int]) -> Text { @line(numbered(values)) }

pub fn Axes.band(self, lows: [Int], highs: [Int]) -> Text {
  "{@line(numbered(highs) + numbered(lows).reversed())}z"
}

// A dot is a line of no length, whose round cap stays round however the plot is stretched.
pub fn Axes.dots(self, points: [(Int, Int)]) -> Text {
  points.map(((x, y)) => "M{@point(x, y)}h0").join("")
}

pub fn Axes.spikes(self, points: [(Int, Int)]) -> Text {
  points.map(((x, y)) => @line([(x, 0), (x, y)])).join("")
}

// Draws each value as a column that's one unit wide.
pub fn Axes.skyline(self, values: [Int]) -> Text {
  corners = numbered(values).flat_map(((x, y)) => [(x, y), (x + 1, y)])
  "{@line([(0, 0)] + corners + [(values.size, 0)])}z"
}

pub fn Axes.rule(self, y: Int) -> Text { @line([(0, y), (@width, y)]) }

pub fn numbered(values: [Int]) -> List<(Int, Int)> {
  List.filled_by(values.size, i => (Int(i), values[i]))
}

pub data Tick { key at: Int, label: Text }

// Returns the round numbers from `low` to `high`, of which there are at most `most` steps.
pub fn round_ticks(low: Int, high: Int, most: Int = 6) -> List<Tick> {
  step = round_step((high - low).ceil_div(most))
  var ticks = List<Tick>()
  for n in low.ceil_div(step)..=high.floor_div(step) {
    ticks.push(Tick { at: n * step, label: (n * step).with_commas().replace("-", "−") })
  }

  ticks
}

fn round_step(at_least: Int) -> Int {
  var power = 1
  loop {
    for factor in [1, 2, 5] {
      if factor * power >= at_least { return factor * power }
    }

    power *= 10
  }
}

// Marks the first of the month, for a plot of `days` days from `first`. January shows its year.
pub fn month_ticks(first: time.Date, days: Int, most: Int = 12) -> List<Tick> {
  least_apart = days.ceil_div(31 * most)
  months_apart =
    [1, 2, 3, 6].first_where(months => months >= least_apart) else (12 * least_apart.ceil_div(12))
  var ticks = List<Tick>()
  for at in 0..days {
    date = later(first, at)
    if date.day == 1 and (12 * date.year + date.month - 1) % months_apart == 0 {
      ticks.push(Tick {
        at,
        label: if date.month == 1 { "{date.year}" } else { words.month(date) },
      })
    }
  }

  ticks
}
