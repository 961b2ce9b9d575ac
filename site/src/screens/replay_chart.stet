// The coming year's level, with one line for each past year's rain. Today is at x = 0.
import time
import ../drawing/axes { Axes, round_ticks }
import ../drawing/people_plot { PeoplePlot }
import ../drawing/plot { Cursor, Key, Plot, RuleLabel }
import ../rules/outlook { Outlook }
import ../store
import ../words { full_date, liters, people }

pub view ReplayChart(ahead: Outlook) {
  var shows_loads = true
  var picked: Text? = none
  var cursor = 0

  live axes = Axes { width: ahead.days.size, high: ahead.terms.capacity }
  live closed = closed_spells(ahead, @axes)
  live lines = levels(ahead, @shows_loads)
  live lows = List.filled_by(@axes.width + 1, x => @lines.map(line => line[x]).min() else 0)
  live highs = List.filled_by(@axes.width + 1, x => @lines.map(line => line[x]).max() else 0)
  live picked_at = ahead.replays.find_where(replay => replay.label == @picked)
  live reading = match @picked_at {
    some(y) =>
      describe(ahead, @cursor, "{liters(@lines[y][@cursor])} with {ahead.replays[y].label}'s rain")
    none => describe(ahead, @cursor, between(@lows[@cursor], @highs[@cursor]))
  }

  <section class="panel replay">
    <header class="row">
      <hgroup>
        <h2>"Your bookings, in each past year's rain"</h2>
        <p>"Liters in the cistern over the next twelve months."</p>
      </hgroup>
      <div class="segmented end" role="group" aria-label="Loads to show">
        <button aria-pressed={@shows_loads} on.click={@shows_loads = true}>
          "With suggested loads"
        </button>
        <button aria-pressed={not @shows_loads} on.click={@shows_loads = false}>"Without"</button>
      </div>
    </header>
    <div>
      <Plot label="The coming year's level" axes={@axes} y_ticks={round_ticks(0, @axes.high)}>
        if not @closed.is_empty() {
          <path class="area closed tone-plain" d={@closed.join("")}/>
        }
        <path class="area tone-water" d={@axes.band(@lows, @highs)}/>
        if ahead.advice is :order(suggestion) {
          <path
            class="area window tone-tanker"
            d={window(@axes, suggestion.earliest, suggestion.day)}
          />
        }
        for y, line in @lines key y {
          <path
            class="trace year tone-water"
            class.picked={y == @picked_at}
            class.dimmed={@picked_at is not none}
            d={@axes.series(line)}
          />
        }
        for limit in limits(ahead) {
          <path class="limit tone-{limit.tone}" d={@axes.rule(limit.at)}/>
        }
        <path class="dots loads tone-tanker" d={@axes.dots(load_marks(ahead, @shows_loads))}/>
        view overlay() {
          for limit in limits(ahead) {
            <RuleLabel axes={@axes} at={limit.at} class="tone-{limit.tone}">{limit.name}</RuleLabel>
          }
          <Cursor
            label="Day of the coming year"
            axes={@axes}
            cursor={edit @cursor}
            reading={@reading}
          />
        }
      </Plot>
      <PeoplePlot
        today={ahead.today}
        counts={ahead.days.map(day => Int(day.people))}
        class="strip"
      />
    </div>
    <p class="readout">{@reading}</p>
    <div class="row">
      <div class="keys">
        <Key tone="water" kind="line">"One year's rain"</Key>
        <Key tone="tanker" kind="dot">"A load"</Key>
        if ahead.advice is :order(_) {
          <Key tone="tanker" kind="wash">"The next load fits, and is in time"</Key>
        }
        if not @closed.is_empty() { <Key tone="plain" kind="wash">"The tanker is closed"</Key> }
        <Key tone="people">"People"</Key>
      </div>
      if ahead.replays.size > 1 {
        <div class="row years end" role="group" aria-label="Follow one year">
          for replay in ahead.replays {
            <button
              class="small"
              aria-pressed={@picked == replay.label}
              on.click={@picked = if @picked == replay.label { none } else { some(replay.label) }}
            >
              {replay.label}
            </button>
          }
        </div>
      }
    </div>
  </section>
}

fn levels(ahead: Outlook, with_loads: Bool) -> List<List<Int>> {
  ahead.replays.map(replay => {
    steps = if with_loads { replay.planned.steps[..] } else { replay.idle.steps[..] }
    [Int(ahead.level)] + steps.map(step => Int(step.closing))
  })
}

data Limit { key name: Text, tone: HtmlName, at: Int }

fn limits(ahead: Outlook) -> List<Limit> {
  terms = ahead.terms
  all: List<Limit> = [
    Limit { name: "Full", tone: "plain", at: terms.capacity },
    Limit { name: "A load fits below here", tone: "tanker", at: terms.capacity - terms.load },
    Limit { name: "Reserve", tone: "loss", at: terms.reserve },
  ]

  all.filter(limit => 0 <= limit.at <= terms.capacity)
}

// A day runs from the level that it opens with to the one that it closes with.
fn window(axes: Axes, first_day: Int, last_day: Int) -> Text {
  (left, right) = (first_day, last_day + 1)
  "{axes.line([(left, 0), (left, axes.high), (right, axes.high), (right, 0)])}z"
}

// Returns a window for each spell that has any of the chart's days.
fn closed_spells(ahead: Outlook, axes: Axes) -> List<Text> {
  store.book.timetable.spells.filter_map(spell => {
    first = max(time.days_between(ahead.date(0), spell.first), 0)
    last = min(time.days_between(ahead.date(0), spell.last), ahead.days.size - 1)
    if first <= last { some(window(axes, first, last)) } else { none }
  })
}

fn load_marks(ahead: Outlook, with_suggested: Bool) -> List<(Int, Int)> {
  shown = ahead.arrivals().filter(arrival => arrival.is_ordered or with_suggested)
  shown.map(arrival => (arrival.day + 1, 0))
}

fn between(low: Int, high: Int) -> Text {
  if low == high { liters(low) } else { "{low.with_commas()} to {liters(high)}" }
}

fn describe(ahead: Outlook, x: Int, amount: Str) -> Text {
  day = ahead.days.get(x - 1)
    else return "Today: {liters(ahead.level)}. Point at the chart to read any day."
  "{full_date(ahead.date(x - 1))}: {amount}, {people(day.people)} staying"
}
