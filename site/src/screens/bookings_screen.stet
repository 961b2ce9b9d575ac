import fields
import icons { Icon }
import time
import extra/data_table
import ../drawing/people_plot { PeoplePlot }
import ../rules/logbook { Booking }
import ../rules/rain_years { days_ahead }
import ../rules/timeline
import ../store
import ../words { full_date, liters }
import ./booking_form { EditBooking, NewBooking, water_for }

pub view BookingsScreen() {
  <div class="pair">
    <NewBooking/>
    <Occupancy/>
  </div>
  <Bookings/>
}

view Occupancy() {
  live counts = timeline.days_after(store.book, store.today, days_ahead).map(day => Int(day.people))
  live nights = @counts.sum()

  <section class="panel occupancy">
    <hgroup>
      <h2>"People in the next twelve months"</h2>
      <p>
        "With those who stay without a booking, that's {@nights.with_commas()} nights, "
        "or about {liters(@nights * store.findings.rates.use_per_person)}."
      </p>
    </hgroup>
    <PeoplePlot today={store.today} counts={@counts} style.--plot-height="11rem"/>
  </section>
}

data BookingRow {
  id: Text,
  name: Text,
  arrives: time.Date,
  leaves: time.Date,
  guests: Int,
  nights: Int,
  water: Int,
}

BookingRow is fields.Fields

fn booking_row(id: Str, booking: Booking) -> BookingRow {
  BookingRow {
    id,
    name: booking.name,
    arrives: booking.arrives,
    leaves: booking.leaves,
    guests: booking.guests,
    nights: booking.nights(),
    water: water_for(booking),
  }
}

view Bookings() {
  var shows_past = false
  var editing: Text? = none

  live rows = store.book.bookings.map((id, booking) => booking_row(id, booking))

  <section class="panel bookings">
    <header class="row">
      <h2>"Bookings"</h2>
      <div class="segmented end" role="group" aria-label="Bookings to show">
        <button aria-pressed={not @shows_past} on.click={@shows_past = false}>
          "Here or coming"
        </button>
        <button aria-pressed={@shows_past} on.click={@shows_past = true}>"Past"</button>
      </div>
    </header>
    <BookingTable
      key={@shows_past}
      rows={@rows.filter(row => (row.leaves <= store.today) == @shows_past)}
      order={if @shows_past { "-arrives" } else { "arrives" }}
      on.choose={@editing = value}
    />
  </section>
  if @editing is some(id) and store.book.bookings.get(id) is some(booking) {
    <EditBooking key={id} id={id} booking={booking} on.close={@editing = none}/>
  }
}

view BookingTable(rows: List<BookingRow>, order: Str, on.choose: Text) {
  var query = data_table.Query { page_size: 10 }

  live columns = [
    data_table.column("name", "Name"),
    data_table.column("arrives", "Arrives"),
    data_table.column("leaves", "Leaves"),
    data_table.column("guests", "Guests"),
    data_table.column("nights", "Nights"),
    data_table.column("water", "Water"),
    data_table.actions_column("Change"),
  ]
  live table = data_table.table(
    rows,
    row => row.id,
    @columns,
    @query,
    default_sort: order,
    on.query: @query = value,
  )

  <data_table.DataTable table={@table} label="Bookings" empty="There are no bookings here.">
    view cell(row, field) {
      match field {
        "arrives" => "{full_date(row.arrives)}"
        "leaves" => "{full_date(row.leaves)}"
        "water" => "{liters(row.water)}"
        "actions" => <button
          class="icon small ghost"
          aria-label="Change {row.name}, {full_date(row.arrives)}"
          on.click={on.choose(row.id)}
        >
          <Icon name={icons.pencil}/>
        </button>
        else => "{@table.cell_text(row, field)}"
      }
    }
  </data_table.DataTable>
}
