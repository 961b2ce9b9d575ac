// The page's state: today's date, the saved logbook, and what's worked out from the two.
import locale
import storage
import time
import widgets/toasts
import ./rules/change { Change, Refusal }
import ./rules/logbook { Booking, Entry, House, Load, LogDate, Logbook, People, Timing }
import ./rules/rain_file
import ./rules/sample
import ./rules/study { Study }
import ./rules/timetable { Spell, Weekdays }
import ./words { day_and_month, full_date, liters, span }

pub var today = local_today()

// The page may be left open on the kitchen table for days.
task follow_the_calendar {
  loop {
    await sleep(1m)
    now = local_today()
    if now != @today { @today = now }
  }
}

fn local_today() -> time.Date { locale.local_date(Clock.now()) else time.date(Clock.now()) }

// The area `:unsent` is the one that outlasts a crash of the browser.
live saved = storage.slot("logbook", sample.logbook(@today), area: :unsent)

pub live book = @saved.value
pub live is_unreadable = @saved.is_unreadable

// The latest change didn't reach storage. The slot keeps it, and includes it in the next save.
pub live is_unsaved = @saved.has_failed

pub live findings = Study.of(@book, @today)

// This and the edits below that return a Bool return false if they were refused.
pub fn add_entry(date: LogDate, entry: Entry, chosen: Timing?, notice: Str) -> Bool {
  before = @book.entry(date)
  if not save(:add_entry(date, entry, chosen)) { return false }
  offer_undo(date, before, notice)
  true
}

pub fn replace_entry(date: LogDate, seen: Entry, entry: Entry, chosen: Timing?, notice: Str) {
  if save(:replace_entry(date, seen, entry, chosen)) { offer_undo(date, seen, notice) }
}

// Undo leaves alone a day that has been changed again since.
action offer_undo(date: LogDate, before: Entry, notice: Text) {
  overlap if running

  after = @book.entry(date)
  if await wants_undo(notice) { save(:replace_entry(date, after, before, before.timing())) }
}

pub fn order(date: LogDate) -> Bool { save(:order(date)) }

pub fn order_part(date: LogDate, amount: Load) {
  if is_out_of_date() { return refuse(:changed_meanwhile) }

  before = @book.entry(date)
  if not save(:order_part(date, before, amount)) { return }
  offer_undo(date, before, "{liters(amount)} for {day_and_month(date)} is in the log as ordered.")
}

pub fn cancel_order(date: LogDate) {
  seen = @book.entry(date)
  without_load = Entry { ..seen, delivery: none, came_after_dip: false }
  replace_entry(date, seen, without_load, none, "Removed the load for {full_date(date)}.")
}

pub action move_order(from: LogDate, to: LogDate) {
  overlap if running

  if is_out_of_date() { return refuse(:changed_meanwhile) }

  before = (@book.entry(from), @book.entry(to))
  if not save(:move_order(from, to, before, none)) { return }
  after = (@book.entry(to), @book.entry(from))
  if await wants_undo("Moved the order to {full_date(to)}.") {
    save(:move_order(to, from, after, before.0.timing()))
  }
}

pub action remove_booking(id: Text) {
  overlap if running

  removed = copy @book.bookings.get(id) else return
  if not save(:remove_booking(id)) { return }
  if await wants_undo("Removed the booking for {removed.name}.") { save_booking(id, none, removed) }
}

pub fn save_booking(id: Str, seen: Booking?, booking: Booking) -> ignorable Bool {
  save(:save_booking(id, seen, booking))
}

pub fn save_house(house: House) -> Bool { save(:save_house(house)) }

pub fn save_weekdays(weekdays: Weekdays) -> Bool { save(:save_weekdays(weekdays)) }

pub fn add_spell(spell: Spell) -> ignorable Bool { save(:add_spell(spell)) }

pub action remove_spell(spell: Spell) {
  overlap if running

  if not save(:remove_spell(spell)) { return }
  if await wants_undo("Removed the spell {span(spell.first, spell.last)}.") { add_spell(spell) }
}

// Returns how many days were added, or none if the saved log can't be read.
pub fn add_rain(readings: [rain_file.Reading]) -> Int? {
  if is_readable() { write_rain(readings) } else { none }
}

fn save(wanted: Change) -> ignorable Bool {
  if not is_readable() {
    report_error("The saved log couldn't be read, so nothing was changed.")
    return false
  }

  refusal = write(wanted) else return true
  refuse(refusal)
  false
}

fn refuse(refusal: Refusal) { toasts.show(reason(refusal), kind: :warning) }

table reason(refusal: Refusal) -> Str {
  :changed_meanwhile => "That was changed meanwhile, so it's been left as it is."
  :timing_not_chosen => "That day would have a dip and a load. Say which came first in “Log a day”."
}

pub fn report_success(notice: Str) {
  if not @is_unsaved { toasts.show(notice, kind: :success) }
}

pub fn report_error(notice: Str) { toasts.show(notice, kind: :error) }

// Reports a change that was saved, and waits to see whether Undo is pressed.
fn wants_undo(notice: Str) -> Bool {
  not @is_unsaved and await toasts.show_with_button(notice, "Undo")
}

// The sample stands in for a log that can't be read, so an edit would save the sample in its place.
fn is_readable() -> Bool {
  @saved.read_again()
  not @saved.is_unreadable
}

// A part load and an order's new day are chosen for the log and the date that are shown, and either
// may have moved on. This brings both up to date, and tells whether one had.
fn is_out_of_date() -> Bool {
  (shown, shown_on) = (copy @book, @today)
  @today = local_today()
  is_readable() and (@book != shown or @today != shown_on)
}

// Tells whether nothing is saved, or else just the sample as it comes.
pub fn has_nothing_to_lose() -> Bool {
  is_readable() and (@saved.found is none or sample.is_untouched(@book, @today))
}

// The functions from here on are the only ones that write. app.stet claims when each may be called.

fn write(wanted: Change) -> Refusal? { @saved.change(it => wanted.apply(edit it)) }

fn write_rain(readings: [rain_file.Reading]) -> Int {
  date = @today
  @saved.change(it => rain_file.merge(edit it, readings, date))
}

pub fn start_log(house: House, household: People) {
  date = LogDate.of(@today) else panic("the device's clock is wrong")
  @saved.change(it => it.start(house, household, date))
}

pub fn replace_book(other: Logbook) { @saved.set(other) }
