// The edits that the owner makes without being asked for a yes. Each touches just one thing.
import ./logbook { Booking, Entry, House, Load, LogDate, Logbook, Timing, max_load }
import ./timetable { Spell, Weekdays }

// `seen` is the day or booking as the owner had it in front of them, which is none for a new one.
// A move has both of its days there. `chosen` is the timing that they picked, if they picked one.
pub type Change =
  | add_entry(date: LogDate, added: Entry, chosen: Timing?)
  | replace_entry(date: LogDate, seen: Entry, entry: Entry, chosen: Timing?)
  | order(LogDate)
  | order_part(date: LogDate, seen: Entry, liters: Load)
  | move_order(from: LogDate, to: LogDate, seen: (Entry, Entry), chosen: Timing?)
  | save_booking(id: Text, seen: Booking?, booking: Booking)
  | remove_booking(id: Text)
  | save_house(House)
  | save_weekdays(Weekdays)
  | add_spell(Spell)
  | remove_spell(Spell)

pub type Refusal = changed_meanwhile | timing_not_chosen

// Returns none if the change was made.
pub fn Change.apply(self, edit book: Logbook) -> ignorable Refusal? {
  spec is_made = result is none

  // A day or a booking is only ever written over by someone who has seen what it holds.
  spec is_seen = match self {
    :replace_entry(date, seen, _, _) => (old book).entry(date) == seen
    :order_part(date, seen, liters) =>
      (old book).entry(date) == seen and (seen.delivery else 0) + liters <= 1_000_000
    :move_order(from, to, seen, _) => ((old book).entry(from), (old book).entry(to)) == seen
      and seen.0.delivery is not none
      and seen.1.delivery is none
    :save_booking(id, seen, _) => (old book).bookings.get(id) == seen
    else => true
  }

  // The only other refusal is of a day that would newly have a dip and a load, with no choice made.
  claim (result == Refusal.changed_meanwhile) == not is_seen
  claim is_made == (is_seen and (@chosen() is not none or not @brings_dip_and_load(old book)))
  claim if not is_made { identical(book, old book) }

  // Nothing is lost but the days, booking, house or part of the timetable that are named.
  claim every date: LogDate {
    @day() == date
      or @day_moved_from() == date
      or book.entries.get(date) == (old book).entries.get(date)
  }

  claim every id: Text {
    @booking_id() == id or book.bookings.get(id) == (old book).bookings.get(id)
  }

  claim book.house == (if self is :save_house(house) { house } else { (old book).house })
  claim book.is_sample == (old book).is_sample
  claim book.timetable.weekdays
    == (if self is :save_weekdays(weekdays) { weekdays } else { (old book).timetable.weekdays })

  claim every spell: Spell {
    book.timetable.spells.has(spell) == match self {
      :add_spell(added) if added == spell => true
      :remove_spell(removed) if removed == spell => false
      else => (old book).timetable.spells.has(spell)
    }
  }

  claim if is_made and self is :save_booking(id, _, booking) { book.bookings.get(id) == booking }
  claim if self is :remove_booking(id) { not book.bookings.has(id) }
  claim if is_made and self is :replace_entry(date, _, entry, _) {
    spec now = book.entry(date)
    if entry.has_dip_and_load() {
      now == Entry { ..entry, came_after_dip: now.came_after_dip }
    } else {
      now == (if entry.is_blank() { Entry {} } else { entry })
    }
  }

  // Adding to a day keeps each field that was left empty.
  claim if is_made and self is :add_entry(date, added, _) {
    spec (was, now) = ((old book).entry(date), book.entry(date))
    now.depth == (if added.depth is none { was.depth } else { added.depth })
      and now.rain == (if added.rain is none { was.rain } else { added.rain })
      and now.delivery == (if added.delivery is none { was.delivery } else { added.delivery })
      and now.household == (if added.household is none { was.household } else { added.household })
  }

  // A timing is never guessed. It's the one that the owner chose, or else the one that the day had.
  claim if is_made and @day() is some(date) and book.entry(date).timing() is some(timing) {
    if @chosen() is some(chosen) {
      timing == chosen
    } else {
      (old book).entry(date).timing() == timing
    }
  }

  // A day may already have a load on order, and then a new one comes as well.
  claim if is_made and self is :order(date) {
    spec was = (old book).entry(date)
    book.entry(date) == Entry { ..was, delivery: book.entry(date).delivery }
      and book.entry(date).delivery == min((was.delivery else 0) + book.house.load, 1_000_000)
  }

  // A part load adds just its own liters to its day.
  claim if is_made and self is :order_part(date, _, liters) {
    spec (was, now) = ((old book).entry(date), book.entry(date))
    now == Entry { ..was, delivery: now.delivery }
      and now.delivery == (was.delivery else 0) + liters
  }

  // A move takes all of one day's liters to a day that had none, and nothing else goes with them.
  claim if is_made and self is :move_order(from, to, seen, _) {
    spec (left, reached) = (book.entry(from), book.entry(to))
    left == Entry { ..seen.0, delivery: none, came_after_dip: false }
      and reached
        == Entry { ..seen.1, delivery: seen.0.delivery, came_after_dip: reached.came_after_dip }
  }

  match self {
    :add_entry(date, added, chosen) => {
      return write_day(edit book, date, book.entry(date).plus(added), chosen)
    }
    :replace_entry(date, seen, entry, chosen) => {
      if book.entry(date) != seen { return :changed_meanwhile }
      return write_day(edit book, date, entry, chosen)
    }
    :order(date) => {
      var entry = book.entry(date)
      entry.delivery = min((entry.delivery else 0) + book.house.load, max_load)
      return write_day(edit book, date, entry, none)
    }
    :order_part(date, seen, liters) => {
      if book.entry(date) != seen { return :changed_meanwhile }

      // No part load is suggested that the day can't hold, so such a one was for another log.
      delivery = Load.of((seen.delivery else 0) + liters) else return :changed_meanwhile
      return write_day(edit book, date, Entry { ..seen, delivery }, none)
    }
    :move_order(from, to, seen, chosen) => {
      (source, target) = seen
      if (book.entry(from), book.entry(to)) != seen { return :changed_meanwhile }
      if source.delivery is none or target.delivery is not none { return :changed_meanwhile }
      refusal = write_day(edit book, to, Entry { ..target, delivery: source.delivery }, chosen)
      if refusal is not none { return refusal }
      book.replace(from, Entry { ..source, delivery: none, came_after_dip: false })
    }
    :save_booking(id, seen, booking) => {
      if book.bookings.get(id) != seen { return :changed_meanwhile }
      book.bookings[id] = booking
    }
    :remove_booking(id) => _ = book.bookings.swap_remove(id)
    :save_house(house) => book.house = house
    :save_weekdays(weekdays) => book.timetable.weekdays = weekdays
    :add_spell(spell) => book.timetable.spells.add(spell)
    :remove_spell(spell) => book.timetable.spells.swap_remove(spell)
  }

  none
}

fn write_day(edit book: Logbook, date: LogDate, entry: Entry, chosen: Timing?) -> Refusal? {
  var timed = entry
  if entry.has_dip_and_load() {
    timing = chosen else (book.entry(date).timing() else return :timing_not_chosen)
    timed.came_after_dip = timing == :after_dip
  }

  book.replace(date, timed)
  none
}

// The change would leave its day with both a dip and a load, and the day didn't have both.
spec fn Change.brings_dip_and_load(self, book: Logbook) -> Bool {
  date = @day() else return false
  was = book.entry(date)
  (has_dip, has_load) = (was.depth is not none, was.delivery is not none)
  not (has_dip and has_load) and match self {
    :add_entry(_, added, _) =>
      (has_dip or added.depth is not none) and (has_load or added.delivery is not none)
    :replace_entry(_, _, entry, _) => entry.depth is not none and entry.delivery is not none
    :order(_) | :order_part(_, _, _) | :move_order(_, _, _, _) => has_dip
    else => false
  }
}

spec fn Change.day(self) -> LogDate? {
  match self {
    :add_entry(date, _, _) | :replace_entry(date, _, _, _) | :order(date) => some(date)
    :order_part(date, _, _) => some(date)
    :move_order(_, to, _, _) => some(to)
    else => none
  }
}

spec fn Change.day_moved_from(self) -> LogDate? {
  if self is :move_order(from, _, _, _) { some(from) } else { none }
}

spec fn Change.chosen(self) -> Timing? {
  match self {
    :add_entry(_, _, chosen) | :replace_entry(_, _, _, chosen) => chosen
    :move_order(_, _, _, chosen) => chosen
    else => none
  }
}

spec fn Change.booking_id(self) -> Text? {
  match self {
    :save_booking(id, _, _) | :remove_booking(id) => some(id)
    else => none
  }
}
