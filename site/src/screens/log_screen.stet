import fields
import icons { Icon }
import extra/data_table
import ../rules/cistern { Cistern, Depth }
import ../rules/logbook { Entry, LogDate, Rainfall }
import ../store
import ../words { full_date, liters, tenths }
import ./entry_form { EditEntry, NewEntry }
import ./history_chart { HistoryChart }

pub view LogScreen() {
  <div class="pair">
    <NewEntry/>
    <HistoryChart/>
  </div>
  <Entries/>
}

data EntryRow {
  date: LogDate,
  depth: Depth?,
  volume: Int?,
  rain: Rainfall?,
  delivery: Int?,
  people: Int?,
}

EntryRow is fields.Fields

fn entry_row(date: LogDate, entry: Entry, cistern: Cistern) -> EntryRow {
  EntryRow {
    date,
    depth: entry.depth,
    volume: entry.depth.map(depth => Int(cistern.volume(depth))),
    rain: entry.rain,
    delivery: entry.delivery,
    people: entry.household,
  }
}

view Entries() {
  var editing: LogDate? = none
  var query = data_table.Query { page_size: 10 }

  live rows =
    store.book.entries.map((date, entry) => entry_row(date, entry, store.book.house.cistern))
  live columns = [
    data_table.column("date", "Date"),
    data_table.column("depth", "Dipstick"),
    data_table.column("volume", "Volume"),
    data_table.column("rain", "Rain"),
    data_table.column("delivery", "Delivery"),
    data_table.column("people", "People"),
    data_table.actions_column("Change"),
  ]
  live table = data_table.table(
    @rows,
    row => "{row.date}",
    @columns,
    @query,
    default_sort: "-date",
    on.query: @query = value,
  )

  <section class="panel entries">
    <h2>"The log"</h2>
    <data_table.Table table={@table} label="The log" empty="Nothing is logged yet.">
      view cell(row, field) {
        match field {
          "date" => "{full_date(row.date)}"
          "depth" => if row.depth is some(depth) { "{tenths(depth)} cm" }
          "volume" => if row.volume is some(volume) { "{liters(volume)}" }
          "rain" => if row.rain is some(rain) { "{tenths(rain)} mm" }
          "delivery" => if row.delivery is some(load) {
            if row.date > store.today { <span class="badge warning">"ordered"</span> " " }
            "{liters(load)}"
          }
          "people" => if row.people is some(count) { "{count}" }
          else => <button
            class="icon small ghost"
            aria-label="Change {full_date(row.date)}"
            on.click={@editing = row.date}
          >
            <Icon name={icons.pencil}/>
          </button>
        }
      }
    </data_table.Table>
    <data_table.Footer table={@table}/>
  </section>
  if @editing is some(date) {
    <EditEntry key={date} date={date} on.close={@editing = none}/>
  }
}
