// The fields of a day's line, for both logging a day and correcting one.
import widgets/dialog
import ../rules/logbook { Entry, LogDate, Mistake }
import ../store
import ../words { full_date, liters, tenths }

pub view NewEntry() {
  var date = LogDate.of(store.today)
  var offered_date = LogDate.of(store.today)
  var entry = Entry {}
  var problem: Text? = none

  live came_after_dip = if @date is some(day) {
    store.book.entry(day).came_after_dip
  } else {
    false
  }

  // A checkbox can't be left empty, so it starts as the day has it.
  task follow_the_day {
    restart on @came_after_dip

    @entry.came_after_dip = @came_after_dip
  }

  // At midnight the form moves on to the new day, unless another has been chosen.
  task follow_the_calendar {
    restart on store.today

    if @date == @offered_date { @date = LogDate.of(store.today) }
    @offered_date = LogDate.of(store.today)
  }

  fn submit() {
    day = @date else return
    @problem = check(@entry, day)
    if @problem is not none { return }
    if not store.add_entry(day, @entry, "Logged for {full_date(day)}.") { return }
    @entry = Entry { came_after_dip: @came_after_dip }
  }

  <form class="panel" aria-label="Log a day" on.submit={submit()} on.input={@problem = none}>
    <h1>"Log a day"</h1>
    <label>
      "Date"
      <input type="date" required value={edit @date}/>
    </label>
    if @date is some(day) and not store.book.entry(day).is_blank() {
      <p class="alert already">
        "This day already has {summary(store.book.entry(day))}. A field that you fill in replaces what's there."
      </p>
    }
    <EntryFields entry={edit @entry}/>
    if @entry.delivery is not none
        and @date is some(day)
        and store.book.delivery_near(day) is some(other) {
      <div class="alert warning twice">
        <div class="stack">
          <p>
            "A load is also down for {full_date(other)}. If this is the same one, it would count twice."
          </p>
          // The second click of a double click would remove the next nearest load.
          <button
            type="button"
            class="small"
            on.click={if event.click_count < 2 { store.cancel_order(other) }}
          >
            "Remove that load"
          </button>
        </div>
      </div>
    }
    if @problem is some(message) { <p class="alert danger" role="alert">{message}</p> }
    <button class="primary">"Add to the log"</button>
  </form>
}

pub view EditEntry(date: LogDate, on.close) {
  var seen = store.book.entry(date)
  var entry = store.book.entry(date)
  var problem: Text? = none

  fn save() {
    @problem = check(@entry, date)
    if @problem is not none { return }
    store.replace_entry(date, @seen, @entry, "Changed {full_date(date)}.")
    on.close()
  }

  fn delete() {
    store.replace_entry(date, @seen, Entry {}, "Deleted {full_date(date)}.")
    on.close()
  }

  <dialog.Dialog aria-label="Change a day" on.close={on.close()}>
    <form class="stack" on.submit={save()}>
      <h2>{full_date(date)}</h2>
      <EntryFields entry={edit @entry}/>
      if @problem is some(message) { <p class="alert danger" role="alert">{message}</p> }
      <footer>
        <button type="button" class="danger" on.click={delete()}>"Delete"</button>
        <button type="button" on.click={on.close()}>"Cancel"</button>
        <button class="primary">"Save"</button>
      </footer>
    </form>
  </dialog.Dialog>
}

view EntryFields(edit entry: Entry) {
  live house = store.book.house

  <div class="fields">
    <label>
      "Dipstick (cm)"
      <input aria-label="Dipstick (cm)" inputmode="decimal" value={edit @entry.depth}/>
      <small class="as-liters">
        if @entry.depth is some(depth) {
          "That's {liters(@house.cistern.volume(depth))}"
        } else {
          "The wet length"
        }
      </small>
    </label>
    <label>
      "Rain (mm)"
      <input aria-label="Rain (mm)" inputmode="decimal" value={edit @entry.rain}/>
      <small>"Fallen before the dip"</small>
    </label>
    <label>
      "Delivery (L)"
      <input aria-label="Delivery (L)" inputmode="numeric" value={edit @entry.delivery}/>
      <small>"A full load is {liters(@house.load)}"</small>
    </label>
    <label>
      "People staying"
      <input aria-label="People staying" inputmode="numeric" value={edit @entry.household}/>
      <small>"From this day on, besides bookings"</small>
    </label>
  </div>
  if @entry.depth is not none or @entry.delivery is not none {
    <label>
      <input type="checkbox" checked={edit @entry.came_after_dip}/>
      "A tanker came after this day's dip"
    </label>
  }
}

fn check(entry: Entry, date: LogDate) -> Text? {
  cistern = store.book.house.cistern
  match try entry.mistake(date, store.today, cistern) {
    :nothing_entered => "Fill in at least one of the four fields."
    :not_yet_measured => "A dip or a rainfall can't be logged for a day that's still to come."
    :deeper_than_cistern =>
      "The cistern overflows at {cistern.height} cm, so a dip can't be deeper."
  }
}

pub fn summary(entry: Entry) -> Text {
  var parts = List<Text>()
  if entry.depth is some(depth) { parts.push("a dip of {tenths(depth)} cm") }
  if entry.rain is some(rain) { parts.push("{tenths(rain)} mm of rain") }
  if entry.delivery is some(load) {
    parts.push(
      "a delivery of {liters(load)}{if entry.came_after_dip { " after the dip" } else { "" }}"
    )
  }

  if entry.household is some(count) { parts.push("a headcount of {count}") }
  parts.join(" and ")
}
