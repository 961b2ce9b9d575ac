// Everything that the owner has written down. This is what's saved, and all else is derived from
// it.
import json { Json }
import time
import ./cistern { Cistern, Depth, Liters, Tenths }
import ./timetable { Timetable }

pub const max_load = 1_000_000

pub type LogDate = time.Date where 1950 <= it.year <= 2099, "Enter a date from 1950 to 2099."
pub type Rainfall = Tenths where 0 <= it <= 2000, "Enter 0 to 2,000 mm."
pub type Load = Int where 1 <= it <= max_load, "Enter 1 to 1,000,000 liters."
pub type Reserve = Int where 0 <= it <= 1_000_000, "Enter 0 to 1,000,000 liters."
pub type People = Int where 0 <= it <= 500, "Enter 0 to 500 people."
pub type Guests = Int where 1 <= it <= 500, "Enter 1 to 500 guests."
pub type RoofArea = Int where 1 <= it <= 20_000, "Enter 1 to 20,000 m²."
pub type Notice = Int where 1 <= it <= 60, "Enter 1 to 60 days."

pub data House {
  name: Text,
  cistern: Cistern,
  roof_area: RoofArea,
  load: Load,
  reserve: Reserve,
  notice_days: Notice,
}

// One day's line in the log. The dip closes the day, so it includes the day's rain, and also its
// delivery unless `came_after_dip` is set. A delivery on a day that's still to come is an order.
// `household` counts the people who stay without a booking, and stands until it's next logged.
pub data Entry {
  depth: Depth? = none,
  rain: Rainfall? = none,
  delivery: Load? = none,
  came_after_dip: Bool = false,
  household: People? = none,
}

pub fn Entry.is_blank(self) -> Bool {
  @depth is none and @rain is none and @delivery is none and @household is none
}

pub fn Entry.has_dip_and_load(self) -> Bool { @depth is not none and @delivery is not none }

// When a day's tanker came. One that's still to come is after the dip.
pub type Timing = before_dip | after_dip

pub fn Entry.timing(self) -> Timing? {
  claim (result is none) == (@depth is none or @delivery is none)
  claim (result == Timing.after_dip) == (@delivery_after_dip() > 0)

  if not @has_dip_and_load() { return none }
  if @came_after_dip { :after_dip } else { :before_dip }
}

pub fn Entry.delivery_after_dip(self) -> Liters {
  if @came_after_dip and @depth is not none { @delivery else 0 } else { 0 }
}

// Adds to a day's line, so that the morning's rain isn't lost when the evening's dip is logged.
pub fn Entry.plus(self, added: Entry) -> Entry {
  var entry = self
  if added.depth is not none { entry.depth = added.depth }
  if added.rain is not none { entry.rain = added.rain }
  if added.household is not none { entry.household = added.household }
  if added.delivery is not none { entry.delivery = added.delivery }
  if added.depth is not none or added.delivery is not none {
    entry.came_after_dip = added.came_after_dip
  }

  entry
}

pub type Mistake = nothing_entered | not_yet_measured | deeper_than_cistern

// A delivery or a headcount can be logged ahead of time, but a dip or a rainfall can't.
pub fn Entry.mistake(self, date: time.Date, today: time.Date, cistern: Cistern) -> Mistake? {
  if @is_blank() { return :nothing_entered }
  if date > today and (@depth is not none or @rain is not none) { return :not_yet_measured }
  if (@depth else 0).units > 10 * cistern.height { :deeper_than_cistern } else { none }
}

// Guests are counted on each day whose night they spend here, which leaves out the day they go.
pub data Booking { name: Text, arrives: LogDate, leaves: LogDate, guests: Guests }
  where arrives < leaves

pub fn Booking.nights(self) -> Int { time.days_between(@arrives, @leaves) }

pub data Logbook {
  house: House,
  entries: Map<LogDate, Entry> = Map(),
  bookings: Map<Text, Booking> = Map(),
  timetable: Timetable = Timetable {},
  is_sample: Bool = false,
}

pub Logbook is Json

pub fn Logbook.entry(self, date: LogDate) -> Entry { @entries.get(date) else Entry {} }

pub fn Logbook.entries_in_order(self) -> List<(LogDate, Entry)> {
  claim every date, entry in @entries { result.has((date, entry)) }
  claim every (date, entry) in result { @entries.get(date) == entry }
  claim every j in 0..result.size {
    every i in 0..j { result[i].0.day_number() < result[j].0.day_number() }
  }

  @entries.map((date, entry) => (date, entry)).sorted_by(((date, _)) => date)
}

pub fn Logbook.days_with(self, has: fn(Entry) -> Bool) -> List<time.DayNumber> {
  claim every date, entry in @entries {
    if has(entry) { result.has(date.day_number()) }
  }

  claim every day in result {
    any date, entry in @entries { has(entry) and date.day_number() == day }
  }

  claim every j in 0..result.size {
    every i in 0..j { result[i] < result[j] }
  }

  days =
    @entries.filter_map((date, entry) => if has(entry) { some(date.day_number()) } else { none })
  prove every j in 0..days.size {
    every i in 0..j { days[i] != days[j] }
  }

  days.sorted()
}

// An order counts as delivered once its day has passed. So if the tanker came a little early or
// late, this finds the order that would otherwise be counted as a second load.
pub fn Logbook.delivery_near(self, date: LogDate) -> LogDate? {
  loads = @entries.filter_map((other, entry) => {
    entry.delivery.map(_ => (time.days_between(date, other).abs(), other))
  })

  loads.filter(((days, _)) => 1 <= days <= 4).min().map(((_, other)) => other)
}

// A blank entry removes the day's line.
pub fn Logbook.replace(edit self, date: LogDate, entry: Entry) {
  if entry.is_blank() { @entries.swap_remove(date) } else { @entries[date] = entry }
}

pub fn Logbook.add(edit self, date: LogDate, added: Entry) {
  @replace(date, @entry(date).plus(added))
}

// Puts a new log in the sample's place.
pub fn Logbook.start(edit self, house: House, household: People, today: LogDate) {
  // Another tab may have started a real log meanwhile, and then that's kept.
  claim if not old @is_sample { identical(self, old self) }

  // Nothing that was invented stays in the owner's log.
  claim if old @is_sample {
    @house == house
      and not @is_sample
      and @bookings.is_empty()
      and @timetable == Timetable {}
      and @entries.size == 1
      and @entry(today) == Entry { household }
  }

  if not @is_sample { return }
  self = Logbook { house }
  @add(today, Entry { household })
}
