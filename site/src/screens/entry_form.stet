// The fields of a day's line, for both logging a day and correcting one.
import widgets/dialog
import ../rules/cistern { Depth, Tenths }
import ../rules/logbook { Entry, LogDate, Mistake, Rainfall, Timing }
import ../store
import ../words { full_date, liters, tenths }
import ./once_button { OnceButton }

pub view NewEntry() {
  var date = LogDate.of(store.today)
  var offered_date = LogDate.of(store.today)
  var entry = Entry {}
  var chosen: Timing? = none
  var problem: Text? = none

  live logged = if @date is some(day) { store.book.entry(day) } else { Entry {} }
  live asks_timing = (@entry.depth is not none or @entry.delivery is not none)
    and @logged.plus(@entry).has_dip_and_load()
  live timing = if @chosen is none { @logged.timing() } else { @chosen }

  // A choice is about one day, and says nothing of the next that's picked.
  task forget_the_choice {
    restart on @date

    @chosen = none
  }

  // At midnight the form moves on to the new day, unless another has been chosen.
  task follow_the_calendar {
    restart on store.today

    if @date == @offered_date { @date = LogDate.of(store.today) }
    @offered_date = LogDate.of(store.today)
  }

  fn submit() {
    day = @date else return
    @problem = check(@entry, day, lacks_timing: @asks_timing and @timing is none)
    if @problem is not none { return }
    chosen_here = if @asks_timing { @chosen } else { none }
    if not store.add_entry(day, @entry, chosen_here, "Logged for {full_date(day)}.") { return }
    (@entry, @chosen) = (Entry {}, none)
  }

  <form class="panel" aria-label="Log a day" on.submit={submit()} on.input={@problem = none}>
    <h1>"Log a day"</h1>
    <label>
      "Date"
      <input type="date" required value={edit @date}/>
    </label>
    if not @logged.is_blank() {
      <p class="alert already">
        "This day already has {summary(@logged)}. A field that you fill in replaces what's there."
      </p>
    }
    <EntryFields entry={edit @entry}/>
    if @asks_timing {
      <TimingChoice timing={@timing} on.choose={@chosen = value}/>
    }
    if @entry.delivery is not none
        and @date is some(day)
        and store.book.delivery_near(day) is some(other) {
      <div class="alert warning twice">
        <div class="stack">
          <p>
            "A load is also down for {full_date(other)}. If this is the same one, it would count twice."
          </p>
          <OnceButton class="small" on.press={store.cancel_order(other)}>
            "Remove that load"
          </OnceButton>
        </div>
      </div>
    }
    if @problem is some(message) { <p class="alert danger" role="alert">{message}</p> }
    <button class="primary">"Add to the log"</button>
  </form>
}

pub view EditEntry(date: LogDate, on.close) {
  var seen = store.book.entry(date)
  var entry = store.book.entry(date)
  var timing = store.book.entry(date).timing()
  var problem: Text? = none

  fn save() {
    @problem = check(@entry, date, lacks_timing: @entry.has_dip_and_load() and @timing is none)
    if @problem is not none { return }
    store.replace_entry(date, @seen, @entry, @timing, "Changed {full_date(date)}.")
    on.close()
  }

  fn delete() {
    store.replace_entry(date, @seen, Entry {}, none, "Deleted {full_date(date)}.")
    on.close()
  }

  <dialog.Dialog aria-label="Change a day" on.close={on.close()}>
    <form class="stack" on.submit={save()} on.input={@problem = none}>
      <h2>{full_date(date)}</h2>
      <EntryFields entry={edit @entry}/>
      if @entry.has_dip_and_load() {
        <TimingChoice timing={@timing} on.choose={@timing = value}/>
      }
      if @problem is some(message) { <p class="alert danger" role="alert">{message}</p> }
      <footer>
        <button type="button" class="danger" on.click={delete()}>"Delete"</button>
        <button type="button" on.click={on.close()}>"Cancel"</button>
        <button class="primary">"Save"</button>
      </footer>
    </form>
  </dialog.Dialog>
}

view EntryFields(edit entry: Entry) {
  live house = store.book.house

  <div class="fields">
    <label>
      "Dipstick (cm)"
      <input
        aria-label="Dipstick (cm)"
        inputmode="decimal"
        value={edit @entry.depth}
        on.change={@entry.depth = Depth.of(with_decimal_comma(value) else return)}
      />
      <small class="as-liters">
        if @entry.depth is some(depth) {
          "That's {liters(@house.cistern.volume(depth))}"
        } else {
          "The wet length"
        }
      </small>
    </label>
    <label>
      "Rain (mm)"
      <input
        aria-label="Rain (mm)"
        inputmode="decimal"
        value={edit @entry.rain}
        on.change={@entry.rain = Rainfall.of(with_decimal_comma(value) else return)}
      />
      <small>"Log it on the day that it fell, and rain after a dip on the next day"</small>
    </label>
    <label>
      "Delivery (L)"
      <input aria-label="Delivery (L)" inputmode="numeric" value={edit @entry.delivery}/>
      <small>"A full load is {liters(@house.load)}"</small>
    </label>
    <label>
      "People staying"
      <input aria-label="People staying" inputmode="numeric" value={edit @entry.household}/>
      <small>"From this day on, besides bookings"</small>
    </label>
  </div>
}

// A field only takes a decimal comma in a language that has one. But a comma before a single last
// digit can't be marking thousands, so once such an entry is finished, this reads it in any
// language.
fn with_decimal_comma(text: Str) -> Tenths? {
  (whole, some(tenth)) = text.trim().cut_last(',') else return none
  if tenth.size == 1 { Tenths.read("{whole}.{tenth}") } else { none }
}

view TimingChoice(timing: Timing?, on.choose: Timing) {
  <fieldset class="timing">
    <legend>"This day has a dip and a load. When did the tanker come?"</legend>
    for choice in Timing.all {
      <label>
        <input type="radio" name="timing" checked={timing == choice} on.change={on.choose(choice)}/>
        {wording(choice)}
      </label>
    }
  </fieldset>
}

table wording(timing: Timing) -> Str {
  :before_dip => "Before the dip"
  :after_dip  => "After the dip, or still to come"
}

fn check(entry: Entry, date: LogDate, lacks_timing: Bool) -> Text? {
  cistern = store.book.house.cistern
  mistake = entry.mistake(date, store.today, cistern) else {
    if not lacks_timing { return none }
    return "Choose whether the tanker came before or after the dip, since the level depends on it."
  }

  match mistake {
    :nothing_entered => "Fill in at least one of the four fields."
    :not_yet_measured => "A dip or a rainfall can't be logged for a day that's still to come."
    :deeper_than_cistern =>
      "The cistern overflows at {cistern.height} cm, so a dip can't be deeper."
  }
}

pub fn summary(entry: Entry) -> Text {
  var parts = List<Text>()
  if entry.depth is some(depth) { parts.push("a dip of {tenths(depth)} cm") }
  if entry.rain is some(rain) { parts.push("{tenths(rain)} mm of rain") }
  if entry.delivery is some(load) {
    when = if entry.timing() == Timing.after_dip { " after the dip" } else { "" }
    parts.push("a delivery of {liters(load)}{when}")
  }

  if entry.household is some(count) { parts.push("a headcount of {count}") }
  parts.join(" and ")
}
