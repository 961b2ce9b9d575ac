// The rest of the season: every load that's coming, and how each past year would turn out.
import fields
import icons { Icon }
import time
import extra/data_table
import ../rules/advice
import ../rules/cistern { Tenths }
import ../rules/logbook { LogDate }
import ../rules/outlook { Arrival, Outlook, Replay }
import ../store
import ../words { day_and_month, full_date, liters }
import ./once_button { OnceButton }

pub view Loads(ahead: Outlook) {
  live arrivals = ahead.arrivals()

  <section class="panel">
    <hgroup>
      <h2>"The season's loads"</h2>
      <p>
        if ahead.first_shortfall() is none { "These would see you through the hardest year. " }
        "Expect fewer, and later, as rain is logged."
      </p>
    </hgroup>
    if @arrivals.is_empty() { <p class="empty">"None is ordered or suggested."</p> }
    <ol class="arrivals" tabindex="-1">
      for arrival in @arrivals key (arrival.day, arrival.is_ordered) {
        <Ticket arrival={arrival} date={ahead.date(arrival.day)}/>
      }
    </ol>
    // The verdict warns of the days before a tanker could come.
    if ahead.first_shortfall(from: ahead.terms.first_day) is some(day) {
      <p class="alert warning shortfall">
        "On {full_date(ahead.date(day))}"
        if not ahead.terms.is_open(day) { ", when the tanker doesn't come," }
        " the hardest year still falls below the reserve"
        if ahead.order_behind(day) is some(order_day) {
          ", since there isn't room for both another load and the one that's ordered for "
          "{full_date(ahead.date(order_day))}."
        } else if ahead.has_load[day] {
          ", even with that day's load."
        } else if ahead.terms.is_open(day) {
          ", since no whole load is sure to fit in time."
        } else {
          "."
        }
      </p>
    }
  </section>
}

view Ticket(arrival: Arrival, date: time.Date) {
  <li class.ordered={arrival.is_ordered}>
    <strong>{day_and_month(date)}</strong>
    if arrival.is_ordered and LogDate.of(date) is some(day) {
      <small>"{liters(arrival.liters)} ordered"</small>
      <OnceButton
        class="icon small ghost"
        aria-label="Cancel the order for {full_date(date)}"
        on.press={store.cancel_order(day)}
      >
        <Icon name={icons.x}/>
      </OnceButton>
    } else {
      <small>"suggested"</small>
    }
  </li>
}

data YearRow { year: Text, rain: Tenths, overflow: Int, low_on: time.Date?, loads: Int }
YearRow is fields.Fields

fn year_row(ahead: Outlook, replay: Replay) -> YearRow {
  YearRow {
    year: replay.label,
    rain: replay.rain,
    overflow: replay.hindsight.runs[0].total.rain_overflowed,
    low_on: advice.first_low(replay.idle, 0, ahead.terms).map(day => ahead.date(day)),
    loads: replay.hindsight.has_load.count(comes => comes),
  }
}

pub view Years(ahead: Outlook) {
  live rows = ahead.replays.map(replay => year_row(ahead, replay))
  live columns = [
    data_table.column("year", "Rain of"),
    data_table.column("rain", "Rain"),
    data_table.column("overflow", "Overflows"),
    data_table.column("low_on", "Lasts until", numeric: true),
    data_table.column("loads", "More loads"),
  ]
  live table = data_table.table(@rows, row => row.year, @columns, is_paged: false)

  <section class="panel past-years">
    <hgroup>
      <h2>"If that year came again"</h2>
      <p>
        "How long you'd stay above the reserve with only what's ordered, and how many more loads you'd buy."
      </p>
    </hgroup>
    <data_table.Table table={@table} label="Past years">
      view cell(row, field) {
        match field {
          "rain" => "{row.rain.to_int(:half_up)} mm"
          "overflow" => "{liters(row.overflow)}"
          "low_on" => if row.low_on is some(date) { "{full_date(date)}" } else { "All year" }
          else => "{@table.cell_text(row, field)}"
        }
      }
    </data_table.Table>
  </section>
}
