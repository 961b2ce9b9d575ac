// Adds a booking, or changes one.
import page
import unicode
import widgets/dialog
import ../rules/logbook { Booking, Guests, LogDate }
import ../store
import ../words { liters, span }

data Draft {
  name: Text = "",
  arrives: LogDate? = none,
  leaves: LogDate? = none,
  guests: Guests? = 2,
}

fn Draft.of(booking: Booking) -> Draft {
  Draft {
    name: booking.name,
    arrives: booking.arrives,
    leaves: booking.leaves,
    guests: booking.guests,
  }
}

fn Draft.booking(self) -> Booking? {
  (arrives, leaves, guests) = (try @arrives, try @leaves, try @guests)
  if leaves <= arrives { return none }
  Booking {
    name: if @name.is_blank() { "Guests" } else { unicode.trim(@name) },
    arrives,
    leaves,
    guests,
  }
}

pub view NewBooking() {
  var draft = Draft {}

  fn add() -> Bool {
    booking = @draft.booking() else return false
    if not store.save_booking(page.uuid(), none, booking) { return false }
    store.report_success("Booked {booking.name} for {span(booking.arrives, booking.leaves)}.")
    @draft = Draft {}
    true
  }

  // Without a reset, the browser would mark the emptied fields as ones that were left out.
  <form class="panel" aria-label="Add a booking" on.submit={if add() { form.reset() }}>
    <h1>"Add a booking"</h1>
    <BookingFields draft={edit @draft}/>
    <button class="primary">"Add booking"</button>
  </form>
}

pub view EditBooking(id: Str, booking: Booking, on.close) {
  var seen = booking
  var draft = Draft.of(booking)

  fn save() {
    store.save_booking(id, @seen, @draft.booking() else return)
    on.close()
  }

  <dialog.Dialog aria-label="Change a booking" on.close={on.close()}>
    <form class="stack" on.submit={save()}>
      <h2>"Change a booking"</h2>
      <BookingFields draft={edit @draft}/>
      <footer>
        <button
          type="button"
          class="danger"
          on.click={
            store.remove_booking(id)
            on.close()
          }
        >
          "Remove"
        </button>
        <button type="button" on.click={on.close()}>"Cancel"</button>
        <button class="primary">"Save"</button>
      </footer>
    </form>
  </dialog.Dialog>
}

view BookingFields(edit draft: Draft) {
  <div class="fields">
    <label>
      "Name" <input name="name" autocomplete="off" maxlength="60" value={edit @draft.name}/>
    </label>
    <label>
      "Guests" <input name="guests" inputmode="numeric" required value={edit @draft.guests}/>
    </label>
    <label>
      "Arrives" <input name="arrives" type="date" required value={edit @draft.arrives}/>
    </label>
    <label>"Leaves" <input name="leaves" type="date" required value={edit @draft.leaves}/></label>
  </div>
  if @draft.booking() is some(booking) {
    <p class="muted estimate">
      "{booking.nights().with_noun("night", "nights")}, and about {liters(water_for(booking))} of water."
    </p>
  } else if @draft.arrives is some(arrives)
      and @draft.leaves is some(leaves)
      and leaves <= arrives {
    <p class="alert danger" role="alert">"They have to leave after the day that they arrive."</p>
  }
}

pub fn water_for(booking: Booking) -> Int {
  booking.nights() * booking.guests * store.findings.rates.use_per_person
}
