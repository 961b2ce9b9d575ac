// The dips, with the level that the learned rates expect from each one to the next.
import time
import ../drawing/axes { Axes, month_ticks, round_ticks }
import ../drawing/plot { Cursor, Key, Plot }
import ../rules/ledger { Dip }
import ../rules/logbook { Entry }
import ../rules/study { Account }
import ../rules/timeline { later }
import ../store
import ../words { full_date, liters }
import ./entry_form { summary }

const fewest_days = 60

pub view HistoryChart() {
  var shows_all = false

  live dips = store.findings.dips.filter(dip => {
    @shows_all or time.days_between(dip.date, store.today) <= 365
  })

  <section class="panel history">
    <header class="row">
      <hgroup>
        <h2>"The water so far"</h2>
        <p>"Liters at each dip, and millimeters of rain."</p>
      </hgroup>
      <div class="segmented end" role="group" aria-label="Time to show">
        <button aria-pressed={not @shows_all} on.click={@shows_all = false}>"Last year"</button>
        <button aria-pressed={@shows_all} on.click={@shows_all = true}>"All dips"</button>
      </div>
    </header>
    if @dips.first() is some(oldest) {
      first = min(oldest.date, later(store.today, -fewest_days))
      <Chart key={first} first={first} dips={@dips}/>
    } else {
      <p class="empty">"Your dips will be drawn here."</p>
    }
  </section>
}

view Chart(first: time.Date, dips: [Dip]) {
  var cursor = time.days_between(first, store.today)

  live axes = Axes {
    width: time.days_between(first, store.today),
    high: store.book.house.cistern.capacity(),
  }

  live accounts = store.findings.accounts.filter(account => account.interval.from.date >= first)
  live showers = logged(first, entry => entry.rain.map(rain => rain.to_int(:half_up)))
  live rain_axes = Axes { ..@axes, high: max(@showers.map(shower => shower.1).max() else 0, 10) }
  live reading = describe(later(first, @cursor))

  <div>
    <Plot label="The level at each dip" axes={@axes} y_ticks={round_ticks(0, @axes.high)}>
      <path class="limit tone-plain" d={@axes.rule(@axes.high)}/>
      <path
        class="trace expected tone-water"
        d={@accounts.map(account => @axes.line(expected(account, first))).join("")}
      />
      <path
        class="dots dips tone-water"
        d={@axes.dots(dips.map(dip => (time.days_between(first, dip.date), Int(dip.volume))))}
      />
      <path
        class="dots loads tone-tanker"
        d={@axes.dots(logged(first, entry => entry.delivery.map(_ => 0)))}
      />
      view overlay() {
        <Cursor label="Day of the log" axes={@axes} cursor={edit @cursor} reading={@reading}/>
      }
    </Plot>
    <Plot
      class="strip"
      label="Rainfall"
      axes={@rain_axes}
      x_ticks={month_ticks(first, @axes.width)}
      y_ticks={round_ticks(0, @rain_axes.high, most: 3)}
    >
      <path class="spikes tone-rain" d={@rain_axes.spikes(@showers)}/>
    </Plot>
  </div>
  <p class="readout">{@reading}</p>
  <div class="keys">
    <Key tone="water" kind="dot">"A dip"</Key>
    <Key tone="water" kind="line">"Expected until the next"</Key>
    <Key tone="tanker" kind="dot">"A load"</Key>
    <Key tone="rain">"Rain"</Key>
  </div>
}

// Returns one figure from each entry that has it, from `first` to today.
fn logged(first: time.Date, figure: fn(Entry) -> Int?) -> List<(Int, Int)> {
  store.book.entries_in_order().filter_map(((date, entry)) => {
    if not first <= date <= store.today { return none }
    some((time.days_between(first, date), try figure(entry)))
  })
}

fn expected(account: Account, first: time.Date) -> List<(Int, Int)> {
  start = time.days_between(first, account.interval.from.date)
  levels = [Int(account.balance.opening)] + account.levels
  List.filled_by(levels.size, i => (start + i, levels[i]))
}

fn describe(date: time.Date) -> Text {
  entry = store.book.entries.get(date) else return "{full_date(date)}: nothing logged"
  depth = entry.depth else return "{full_date(date)}: {summary(entry)}"
  "{full_date(date)}: {summary(entry)} ({liters(store.book.house.cistern.volume(depth))} at the dip)"
}
