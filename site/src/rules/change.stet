// The edits that the owner makes without being asked for a yes. Each touches just one thing.
import ./logbook { Booking, Entry, House, LogDate, Logbook, Timing, max_load }

// `seen` is the day or booking as the owner had it in front of them, which is none for a new one.
// `chosen` is the timing that they picked, if they picked one.
pub type Change =
  | add_entry(date: LogDate, added: Entry, chosen: Timing?)
  | replace_entry(date: LogDate, seen: Entry, entry: Entry, chosen: Timing?)
  | order(LogDate)
  | save_booking(id: Text, seen: Booking?, booking: Booking)
  | remove_booking(id: Text)
  | save_house(House)

// Returns false if the change was refused.
pub fn Change.apply(self, edit book: Logbook) -> ignorable Bool {
  // A day or a booking is only ever written over by someone who has seen what it holds.
  claim result == match self {
    :replace_entry(date, seen, _, _) => (old book).entry(date) == seen
    :save_booking(id, seen, _) => (old book).bookings.get(id) == seen
    else => true
  }

  claim if not result { identical(book, old book) }

  // Nothing is lost but the one day, booking or house that's named.
  claim every date: LogDate {
    @day() == date or book.entries.get(date) == (old book).entries.get(date)
  }

  claim every id: Text {
    @booking_id() == id or book.bookings.get(id) == (old book).bookings.get(id)
  }

  claim book.house == (if self is :save_house(house) { house } else { (old book).house })
  claim book.is_sample == (old book).is_sample

  claim if result and self is :save_booking(id, _, booking) { book.bookings.get(id) == booking }
  claim if self is :remove_booking(id) { not book.bookings.has(id) }
  claim if result and self is :replace_entry(date, _, entry, _) {
    book.entry(date) == (if entry.is_blank() { Entry {} } else { entry })
  }

  // Adding to a day keeps each field that was left empty.
  claim if self is :add_entry(date, added, _) {
    spec (was, now) = ((old book).entry(date), book.entry(date))
    now.depth == (if added.depth is none { was.depth } else { added.depth })
      and now.rain == (if added.rain is none { was.rain } else { added.rain })
      and now.delivery == (if added.delivery is none { was.delivery } else { added.delivery })
      and now.household == (if added.household is none { was.household } else { added.household })
  }

  // Whether the tanker came after the dip is only asked, and only changes, with one of the two.
  claim if self is :add_entry(date, added, _) and not added.is_blank() {
    spec is_asked = added.depth is not none or added.delivery is not none
    book.entry(date).came_after_dip
      == (if is_asked { added.came_after_dip } else { (old book).entry(date).came_after_dip })
  }

  // A timing is never guessed. It's the one that the owner chose, or else the one that the day had.
  claim if result and @day() is some(date) and book.entry(date).timing() is some(timing) {
    if @chosen() is some(chosen) {
      timing == chosen
    } else {
      (old book).entry(date).timing() == timing
    }
  }

  // A day may already have a load on order, and then a new one comes as well.
  claim if self is :order(date) {
    spec was = (old book).entry(date)
    book.entry(date) == Entry { ..was, delivery: book.entry(date).delivery }
      and book.entry(date).delivery == min((was.delivery else 0) + book.house.load, 1_000_000)
  }

  match self {
    :add_entry(date, entry, _) => book.add(date, entry)
    :replace_entry(date, seen, entry, _) => {
      if book.entry(date) != seen { return false }
      book.replace(date, entry)
    }
    :order(date) => {
      var entry = book.entry(date)
      entry.delivery = min((entry.delivery else 0) + book.house.load, max_load)
      book.replace(date, entry)
    }
    :save_booking(id, seen, booking) => {
      if book.bookings.get(id) != seen { return false }
      book.bookings[id] = booking
    }
    :remove_booking(id) => _ = book.bookings.swap_remove(id)
    :save_house(house) => book.house = house
  }

  true
}

spec fn Change.day(self) -> LogDate? {
  match self {
    :add_entry(date, _, _) | :replace_entry(date, _, _, _) | :order(date) => some(date)
    else => none
  }
}

spec fn Change.chosen(self) -> Timing? {
  match self {
    :add_entry(_, _, chosen) | :replace_entry(_, _, _, chosen) => chosen
    else => none
  }
}

spec fn Change.booking_id(self) -> Text? {
  match self {
    :save_booking(id, _, _) | :remove_booking(id) => some(id)
    else => none
  }
}
