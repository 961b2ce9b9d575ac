import time
import ./cistern { Cistern }
import ./logbook { Booking, Entry, Guests, House, LogDate, Logbook }
import ./timetable { Spell }

pub fn on(text: Str) -> LogDate {
  LogDate.of(time.Date.parse(text) else panic("not a date")) else panic("out of range")
}

// Its floor is 10 m², so each centimeter is 100 liters, and it holds 30,000.
pub fn empty_book() -> Logbook {
  cistern = Cistern { shape: :box(500, 200), height: 300 }
  Logbook {
    house: House {
      name: "Test",
      cistern,
      roof_area: 125,
      load: 10_000,
      reserve: 3000,
      notice_days: 2,
    },
  }
}

pub fn booking(arrives: Str, leaves: Str, guests: Guests) -> Booking {
  Booking { name: "Guests", arrives: on(arrives), leaves: on(leaves), guests }
}

pub fn spell(first: Str, last: Str) -> Spell { Spell { first: on(first), last: on(last) } }

// Logs 0 mm on the first of each month, which shows that the months between were really dry.
pub fn log_dry_months(edit book: Logbook, first: Str, last: Str) {
  for date in on(first).through(on(last)) {
    if date.day == 1 { book.add(date, Entry { rain: 0 }) }
  }
}
