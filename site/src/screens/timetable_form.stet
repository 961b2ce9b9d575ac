// The tanker's weekdays, and the spells when it doesn't come at all.
import icons { Icon }
import ../rules/logbook { LogDate }
import ../rules/timetable { Spell, Weekday, Weekdays }
import ../store
import ../words { span, weekday_name }
import ./once_button { OnceButton }

pub view WeekdaysForm() {
  var ticked: Set<Weekday> = store.book.timetable.weekdays

  live saved = store.book.timetable.weekdays

  // A backup or another tab can replace the weekdays while their form is open.
  task follow_the_timetable {
    restart on @saved

    @ticked = @saved
  }

  fn submit() {
    weekdays = Weekdays.of(@ticked) else return
    if store.save_weekdays(weekdays) { store.report_success("Saved the tanker's weekdays.") }
  }

  <form class="panel weekdays" on.submit={submit()}>
    <h2>"The tanker's weekdays"</h2>
    <fieldset>
      <legend>"Loads are only suggested on the days that are ticked."</legend>
      for weekday in Weekday.all {
        <label>
          <input
            type="checkbox"
            checked={@ticked.has(weekday)}
            on.change={if checked { @ticked.add(weekday) } else { @ticked.swap_remove(weekday) }}
          />
          {weekday_name(Int(weekday) + 1)}
        </label>
      }
    </fieldset>
    if @ticked.is_empty() {
      <p class="alert danger" role="alert">
        "Tick at least one weekday, or the tanker could never come."
      </p>
    }
    <button>"Save the weekdays"</button>
  </form>
}

pub view Spells() {
  var first: LogDate? = none
  var last: LogDate? = none

  live spells = store.book.timetable.spells.keys().sorted_by(it => (it.first, it.last))
  live is_backward = @first is some(first) and @last is some(last) and last < first

  fn add() -> Bool {
    (some(from), some(to)) = (@first, @last) else return false
    if to < from or not store.add_spell(Spell { first: from, last: to }) { return false }
    store.report_success("The tanker is closed for {span(from, to)}.")
    (@first, @last) = (none, none)
    true
  }

  // Without a reset, the browser would mark the emptied fields as ones that were left out.
  <form class="panel spells" on.submit={if add() { form.reset() }}>
    <h2>"Closed spells"</h2>
    <p>"The tanker doesn't come from a spell's first day to its last, both included."</p>
    <ul class="list" tabindex="-1">
      for spell in @spells key (spell.first, spell.last) {
        <li>
          <div>{span(spell.first, spell.last)}</div>
          <OnceButton
            class="icon small ghost"
            aria-label="Remove the spell {span(spell.first, spell.last)}"
            on.press={store.remove_spell(spell)}
          >
            <Icon name={icons.x}/>
          </OnceButton>
        </li>
      }
    </ul>
    if @spells.is_empty() { <p class="muted">"There are none."</p> }
    <div class="fields">
      <label>"First day" <input type="date" required value={edit @first}/></label>
      <label>"Last day" <input type="date" required value={edit @last}/></label>
    </div>
    if @is_backward {
      <p class="alert danger" role="alert">"A spell can't end before it begins."</p>
    }
    <button>"Add the spell"</button>
  </form>
}
