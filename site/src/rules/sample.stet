// An invented guesthouse for the first visit. Its log is written by simulating a house whose true
// rates are known, so it also shows that the page can find them.
import random
import time
import ./cistern { Cistern, Tenths }
import ./logbook { Booking, Entry, House, Logbook }
import ./rates { Rates }
import ./timeline { later }
import ./water

pub const true_rates = Rates { roof_yield: 265, use_per_person: 110, loss: 120 }
pub const leak_age_days = 130

const days_of_rain = 7 * 366
const days_of_dips = 2 * 364

// These are for January to December, and are roughly those of the Cyclades.
const wet_day_chance = [0.33, 0.3, 0.22, 0.12, 0.06, 0.02, 0.0, 0.005, 0.04, 0.13, 0.22, 0.33]
const check_in_chance = [0.0, 0.005, 0.01, 0.05, 0.12, 0.25, 0.6, 0.8, 0.25, 0.07, 0.005, 0.01]

const wetness_of_winters = [1.1, 0.8, 1.0, 1.5, 1.3, 0.9, 1.2]

const surnames: List<Text> = [
  "Andersen", "Bianchi", "Costa", "Dubois", "Eriksson", "Fischer", "Georgiou", "Haddad", "Ivanova",
  "Jansen", "Kowalski", "Lindqvist", "Moreau", "Nikolaou", "Okafor", "Papadaki", "Quinn", "Rossi",
  "Sato", "Tanaka", "Urban", "Vlachos", "Weber",
]

pub fn logbook(today: time.Date) -> Logbook {
  house = House {
    name: "Meltemi Rooms",
    cistern: Cistern { shape: :jar(480, 250, 110), height: 400 },
    roof_area: 340,
    load: 12_000,
    reserve: 6000,
    notice_days: 4,
  }

  var book = Logbook { house, is_sample: true }
  start = later(today, -days_of_dips - 2)
  add_rain(edit book, later(today, -days_of_rain), today)
  for room in 0..4 { add_bookings(edit book, room, start, later(today, 300)) }

  add_dips(edit book, start)
  book
}

// Tells whether a book is the sample just as it came, today or on some earlier day.
pub fn is_untouched(book: Logbook, today: time.Date) -> Bool {
  first = book.entries.keys().min() else return false
  made_on = later(first, days_of_rain)
  made_on <= today and book == logbook(made_on)
}

// Each date has its own seed, so the weather of a given day is the same on every visit.
fn add_rain(edit book: Logbook, first: time.Date, today: time.Date) {
  book.add(first, Entry { rain: 0 })
  for date in first.through(today) {
    var rng = random.new(date.day_number())
    if not rng.chance(wet_day_chance[date.month - 1]) { continue }
    winter = if date.month >= 8 { date.year + 1 } else { date.year }
    mean = 7.0 * wetness_of_winters[winter % wetness_of_winters.size]
    millimeters = -mean * (1.0 - rng.float()).ln()
    book.add(date, Entry { rain: Tenths.units((millimeters * 10.0).to_int_clamped(2, 900)) })
  }
}

fn add_bookings(edit book: Logbook, room: Int, first: time.Date, last: time.Date) {
  var free_from = first
  for date in first.through(last) {
    var rng = random.stream(date.day_number(), room + 1)
    if date < free_from or not rng.chance(check_in_chance[date.month - 1] * 0.5) { continue }
    free_from = later(date, 4 + rng.below(8))
    name = surnames[rng.below(surnames.size)]
    guests = [2, 2, 2, 1, 3, 4][rng.below(6)]
    book.bookings["{date}/{room}"] = Booking { name, arrives: date, leaves: free_from, guests }
  }
}

// The owner dips once a week, to the nearest centimeter, and calls the tanker when it's low.
fn add_dips(edit book: Logbook, start: time.Date) {
  (house, capacity) = (copy book.house, book.house.cistern.capacity())
  var rng = random.new(1), level = capacity / 2
  book.add(start, Entry { depth: dip(house.cistern, level), household: 2 })

  for at, facts in timeline.days_after(book, start, days_of_dips) {
    var day = true_rates.apply(facts), entry = Entry {}
    day.demand = day.demand * rng.between(85, 115) / 100
    if at < days_of_dips - leak_age_days { day.loss = 0 }
    if level < house.reserve + 3000 { (day.delivery, entry.delivery) = (house.load, house.load) }

    // Once, a hose is left running, which gives the ledger something that it can't explain.
    if at == days_of_dips - 290 { day.demand += 3500 }

    level = water.pass_day(level, day, capacity).closing
    if at % 7 == 6 { entry.depth = dip(house.cistern, level) }
    book.add(later(start, at + 1), entry)
  }
}

fn dip(cistern: Cistern, level: Int) -> Tenths { Tenths.units(10 * cistern.depth_holding(level)) }
