import fields
import icons { Icon }
import time
import extra/data_table
import ../rules/standing { Standing }
import ../rules/study { Account }
import ../store
import ../words { signed, span }
import ./findings { Findings }
import ./statement { Statement }

pub view LedgerScreen() {
  // This is the closing date of the interval that's shown. With none, it's the latest.
  var chosen: time.Date? = none

  live accounts = store.findings.accounts
  live at =
    @accounts.find_where(account => account.interval.to.date == @chosen) else (@accounts.size - 1)

  fn step(by: Int) {
    if @accounts.get(@at + by) is some(account) { @chosen = account.interval.to.date }
  }

  <Findings/>
  if @accounts.get(@at) is some(account) {
    <section class="panel" id="balance">
      <header class="row">
        <hgroup>
          <h2>"Where the water went"</h2>
          <p class="period">{span(account.interval.from.date, account.interval.to.date)}</p>
        </hgroup>
        <div class="row end">
          <button disabled={@at == 0} on.click={step(-1)}>
            <Icon name={icons.chevron_left}/>"Earlier"
          </button>
          <button disabled={@at == @accounts.size - 1} on.click={step(1)}>
            "Later"<Icon name={icons.chevron_right}/>
          </button>
        </div>
      </header>
      <Statement account={account}/>
    </section>
    <Intervals
      on.choose={
        @chosen = value
        Window.scroll_into_view("balance")
      }
    />
  } else {
    <p class="panel empty">
      "After your second dip, every liter between the two is accounted for here."
    </p>
  }
}

// The table sorts by this, so all that are near full stay together.
type Note = taught | brimming | dry | odd | unlogged | forgotten

table note_for(standing: Standing) -> Note {
  :taught                               => :taught
  :brimming or :brimming_with_late_rain => :brimming
  :dry                                  => :dry
  :odd                                  => :odd
  :unlogged                             => :unlogged
  :forgotten                            => :forgotten
}

data IntervalRow {
  from: time.Date,
  to: time.Date,
  opening: Int,
  rain: Int,
  delivered: Int,
  used: Int,
  lost: Int,
  unexplained: Int,
  closing: Int,
  overflowed: Int,
  note: Note,
}

IntervalRow is fields.Fields

fn interval_row(account: Account) -> IntervalRow {
  (balance, flow) = (account.balance, account.balance.flow)
  IntervalRow {
    from: account.interval.from.date,
    to: account.interval.to.date,
    opening: balance.opening,
    rain: flow.rain_stored,
    delivered: flow.delivery_stored,
    used: flow.used,
    lost: flow.lost,
    unexplained: balance.unexplained,
    closing: balance.closing,
    overflowed: flow.rain_overflowed,
    note: note_for(account.standing),
  }
}

view Intervals(on.choose: time.Date) {
  var query = data_table.Query { page_size: 10 }

  live rows = store.findings.accounts.map(interval_row)
  live columns = [
    data_table.column("to", "Interval"),
    data_table.column("opening", "Opening"),
    data_table.column("rain", "Rain"),
    data_table.column("delivered", "Tanker"),
    data_table.column("used", "Used"),
    data_table.column("lost", "Lost"),
    data_table.column("unexplained", "Unexplained"),
    data_table.column("closing", "Closing"),
    data_table.column("overflowed", "Overflowed"),
    data_table.column("note", "Note"),
  ]
  live table = data_table.table(
    @rows,
    row => "{row.to}",
    @columns,
    @query,
    default_sort: "-to",
    on.query: @query = value,
  )

  <section class="panel intervals">
    <hgroup>
      <h2>"Every interval"</h2>
      <p>
        "In liters. Each row adds up exactly from opening to closing. What overflowed was never in the cistern."
      </p>
    </hgroup>
    <data_table.Table table={@table} label="Intervals">
      view cell(row, field) {
        match field {
          "to" => <button class="link" on.click={on.choose(row.to)}>
            {span(row.from, row.to)}
          </button>
          "note" => <Badge note={row.note}/>
          else => "{figure(row, field)}"
        }
      }
    </data_table.Table>
    <data_table.Footer table={@table}/>
  </section>
}

view Badge(note: Note) {
  match note {
    :taught => ""
    :brimming => <span class="badge primary">"Near full"</span>
    :dry => <span class="badge danger">"Ran dry"</span>
    :odd => <span class="badge warning">"Check this"</span>
    :unlogged => <span class="badge">"Not logged"</span>
    :forgotten => <span class="badge">"Old"</span>
  }
}

fn figure(row: IntervalRow, field: Str) -> Text {
  match field {
    "opening" => row.opening.with_commas()
    "rain" => signed(row.rain)
    "delivered" => signed(row.delivered)
    "used" => signed(-row.used)
    "lost" => signed(-row.lost)
    "unexplained" => signed(row.unexplained)
    "closing" => row.closing.with_commas()
    else => row.overflowed.with_commas()
  }
}
