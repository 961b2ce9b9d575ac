import time
import ./cistern { Cistern, Tenths }
import ./logbook { Booking, Entry, Guests, House, Load, LogDate, Logbook, People }
import ./timetable { Spell }

pub fn on(text: Str) -> LogDate {
  LogDate.of(time.Date.parse(text) else panic("not a date")) else panic("out of range")
}

// Its floor is 10 m², so each centimeter is 100 liters, and it holds 30,000.
pub fn empty_book() -> Logbook {
  cistern = Cistern { shape: :box(500, 200), height: 300 }
  Logbook {
    house: House {
      name: "Test",
      cistern,
      roof_area: 125,
      load: 10_000,
      reserve: 3000,
      notice_days: 2,
    },
  }
}

pub fn booking(arrives: Str, leaves: Str, guests: Guests) -> Booking {
  Booking { name: "Guests", arrives: on(arrives), leaves: on(leaves), guests }
}

pub fn spell(first: Str, last: Str) -> Spell { Spell { first: on(first), last: on(last) } }

// Logs 0 mm on the first of each month, which shows that the months between were really dry.
pub fn log_dry_months(edit book: Logbook, first: Str, last: Str) {
  for date in on(first).through(on(last)) {
    if date.day == 1 { book.add(date, Entry { rain: 0 }) }
  }
}

// An exact log from 4 May 2026, with a dip each Monday that's rounded down. The roof gives 250
// liters a millimeter, and a person uses 100 a day. In summer the headcount goes 2, 4, 6, 8, and in
// winter there's 30 mm each Tuesday. While there's no rain, the tanker comes if the water is low.
pub data Year {
  leak: Int = 0,
  leaks_from: LogDate = on("2026-05-05"),
  winter_from: LogDate = on("2026-11-03"),
  dry_from: LogDate = on("2027-03-02"),
  winter_people: People = 2,
  tanker_weekday: Int = 4,
}

pub fn Year.log(self, until: Str = "2027-03-01") -> Logbook {
  var book = empty_book(), level = 15_000
  book.house.roof_area = 340
  book.add(on("2026-05-04"), Entry { depth: 150, household: 2 })
  for day, date in on("2026-05-05").through(on(until)).list() {
    is_wet = @winter_from <= date < @dry_from
    people = if date >= @winter_from { @winter_people } else { 2 + day / 7 % 4 * 2 }
    is_tanker_day = not is_wet and date.weekday() == @tanker_weekday
    load = if is_tanker_day and level < 8000 { 10_000 } else { 0 }
    level = max(level + load - 100 * people - if date >= @leaks_from { @leak } else { 0 }, 0)

    var entry = Entry { delivery: Load.of(load) }
    if date.weekday() == 2 { entry.household = people }
    if date.weekday() == 2 and is_wet {
      entry.rain = 30
      level = min(level + 30 * 250, 30_000)
    }

    if date.weekday() == 1 { entry.depth = Tenths.units(level / 100 * 10) }
    book.add(date, entry)
  }

  book
}

// Returns the log of an owner who only reads the gauge when taking a dip.
pub fn with_rain_at_dips(book: Logbook) -> Logbook {
  var lumped = book, in_gauge = Tenths.units(0)
  for (date, entry) in book.entries_in_order() {
    in_gauge += (entry.rain else 0)
    lumped.replace(date, Entry { ..entry, rain: none })
    if entry.depth is not none and in_gauge > 0 {
      lumped.add(date, Entry { rain: replace(edit in_gauge, 0) })
    }
  }

  lumped
}
