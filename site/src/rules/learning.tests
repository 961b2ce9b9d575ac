import ./cistern { Tenths }
import ./helpers { empty_book, on, with_rain_at_dips }
import ./logbook { Entry, Logbook }
import ./rates { Rates }
import ./standing { Standing }
import ./timeline { later }

const truth = Rates { roof_yield: 80, use_per_person: 100, loss: 0 }

// Logs thirty weeks of an exact house, with a dip every seventh day. The level is worked out here,
// without the code under test.
fn weekly_log(storm_in: fn(Int) -> Int) -> Logbook {
  var book = empty_book(), level = 15_000
  start = on("2026-01-01")
  book.add(start, Entry { depth: 150, household: 1 })
  for day in 1..=210 {
    week = (day - 1) / 7
    people = 1 + week % 4
    rain = if day % 7 == 2 { storm_in(week) } else { 0 }
    level = min(level - 100 * people + 80 * rain, 30_000)
    var entry = Entry { household: people, rain: Tenths.units(rain * 10) }
    if day % 7 == 0 { entry.depth = Tenths.units(level / 10) }
    book.add(later(start, day), entry)
  }

  book
}

fn showers(week: Int) -> Int { week % 3 * 20 }

fn study(book: Logbook) -> (Rates, List<(Int, Standing)>) {
  all = ledger.intervals(book, ledger.dips(book, on("2040-01-01")))
  learned = learn(book.house, all)
  weeks = List.filled_by(all.size, week => (week, standing.of(all[week], all, book.house, learned)))
  (learned.model.rates_from(on("2040-01-01")), weeks.filter(((_, found)) => found != :taught))
}

test "with nothing logged, the rates are the first guesses" {
  expect study(empty_book()) == (Rates { roof_yield: 100, use_per_person: 150, loss: 0 }, [])
}

test "an exact log gives the true rates" { expect study(weekly_log(showers)) == (truth, []) }

test "storms that overflow between dips change none of the rates" {
  book = weekly_log(week => if week == 9 or week == 21 { 400 } else { week % 2 * 20 })
  expect study(book) == (truth, [(9, :brimming), (21, :brimming)])
}

test "a misread dip is set aside with the interval on each side of it" {
  var book = weekly_log(showers)
  book.add(on("2026-03-12"), Entry { depth: 40 })
  expect study(book) == (truth, [(9, :odd), (10, :odd)])
}

test "a load that was logged but never came is set aside" {
  var book = weekly_log(showers)
  book.add(on("2026-03-10"), Entry { delivery: 6000 })
  expect study(book) == (truth, [(9, :odd)])
}

test "a load that never came is questioned even if drawing it would have emptied the cistern" {
  // The log ends at 11,900 liters, and two people take 1,400 in the week after it.
  var book = weekly_log(showers)
  book.add(on("2026-08-06"), Entry { depth: 105, delivery: 15_000 })
  expect study(book) == (truth, [(30, :odd)])
}

test "an interval that ends empty says nothing about use" {
  var book = weekly_log(showers)
  book.add(on("2027-06-01"), Entry { depth: 0 })
  expect study(book) == (truth, [(30, :dry)])
}

test "intervals that ended over three years before the last dip are forgotten" {
  var book = weekly_log(showers)
  book.add(on("2029-01-10"), Entry { depth: 0 })
  expect study(book) == (truth, [(0, :forgotten), (30, :dry)])
}

test "a storm that comes within a hair of the overflow isn't trusted either" {
  // The log ends at 11,900 liters, and this storm takes it to 29,940.
  var book = weekly_log(showers)
  book.add(on("2026-07-31"), Entry { rain: 228 })
  book.add(on("2026-08-01"), Entry { depth: 297.4 })
  expect study(book) == (truth, [(30, :brimming)])
}

test "a storm that would overflow if the roof gave an eighth more isn't trusted" {
  // This one takes the level to 28,500 liters, which is 1,500 short of the brim.
  var book = weekly_log(showers)
  book.add(on("2026-07-31"), Entry { rain: 210 })
  book.add(on("2026-08-01"), Entry { depth: 283 })
  expect study(book) == (truth, [(30, :brimming)])
}

test "a storm that the gauge understated may have overflowed, if the dip finds the cistern full" {
  // By the gauge, the level only reaches 23,700 liters.
  var book = weekly_log(showers)
  book.add(on("2026-07-31"), Entry { rain: 150 })
  book.add(on("2026-08-01"), Entry { depth: 298 })
  expect study(book) == (truth, [(30, :brimming)])
}

test "an interval that ran dry before the tanker came says nothing about use" {
  // Two people finish the 11,900 liters in September.
  var book = weekly_log(showers)
  book.add(on("2026-11-01"), Entry { delivery: 10_000 })
  book.add(on("2026-11-02"), Entry { depth: 96 })
  expect study(book) == (truth, [(30, :dry)])
}

test "a house that uses less than the first guess isn't taken to run dry every week" {
  // Ten people use 7,000 liters a week. The tanker comes on the sixth day, with 1,000 left.
  var book = empty_book()
  start = on("2026-06-01")
  book.add(start, Entry { depth: 60, household: 10 })
  for week in 0..12 {
    book.add(later(start, 7 * week + 6), Entry { delivery: 7000 })
    book.add(later(start, 7 * week + 7), Entry { depth: 60 })
  }

  (rates, set_aside) = study(book)
  expect set_aside == [] and rates.use_per_person == 100
}

test "a house that uses more than the first guess and runs dry isn't said to be near full" {
  // Four people use 1,000 liters a day, so there's none on the fifth. The guess leaves 1,000.
  var book = empty_book()
  book.add(on("2026-06-01"), Entry { depth: 40, household: 4 })
  book.add(on("2026-06-07"), Entry { delivery: 6000 })
  book.add(on("2026-06-08"), Entry { depth: 40 })
  expect study(book).1 == [(0, :dry)]
}

// A house in which a load only just fits, with rates from a third of the guesses to twice them.
data TightHouse { use: Tens, roof: Tens, is_dipped_weekly: Bool, first_week: u8 }
type Tens = Int where 5 <= it <= 30

// The least and the most that the cistern would have held in an interval, with no floor or brim.
data Extremes { least: Int, most: Int }

// Logs 24 exact weeks, with a storm in every fifth. The owner calls the tanker just in time, except
// that in week 9 it comes too early, and in week 15 it doesn't come.
fn TightHouse.log(self) -> (Logbook, List<Extremes>) {
  var book = empty_book(), level = 6000, found = List<Extremes>()
  var extremes = Extremes { least: level, most: level }
  (book.house.cistern.height, book.house.roof_area) = (120, 200)
  start = on("2026-05-01")
  book.add(start, Entry { depth: 60 })
  for day in 1..=168 {
    week = (day - 1) / 7
    people = 4 + (week + Int(@first_week)) % 4 * 2
    demand = 10 * @use * people
    var entry = Entry { household: people }
    if (level < demand + 1000 and week != 15) or (week == 9 and day % 7 == 3) {
      entry.delivery = 7000
      level += 7000
    }

    extremes.most = max(extremes.most, level)
    level = min(level, 12_000) - demand
    extremes.least = min(extremes.least, level)
    level = max(level, 0)
    if day % 35 == 18 {
      entry.rain = 12
      level += 12 * 10 * @roof
    }

    extremes.most = max(extremes.most, level)
    level = min(level, 12_000)
    if day % (if @is_dipped_weekly { 7 } else { 14 }) == 0 {
      entry.depth = Tenths.units(level / 10)
      found.push(replace(edit extremes, Extremes { least: level, most: level }))
    }

    book.add(later(start, day), entry)
  }

  (book, found)
}

test "whatever the true rates, what happened decides which intervals teach them" (
  house: TightHouse,
) {
  (book, extremes) = house.log()
  (rates, set_aside) = study(book)
  for at, it in extremes {
    is_taught = not set_aside.any(((other, _)) => other == at)
    if it.least >= 500 and it.most <= 11_000 { expect is_taught }
    if it.least < -500 or it.most > 12_500 { expect not is_taught }
  }

  expect (rates.use_per_person - 10 * house.use).abs() <= house.use
}

// A house whose water comes from one storm a fortnight, on a roof of 340 m² that's guessed to give
// 272 liters a millimeter. The storm falls on `storm_day` of its week.
data StormFed { roof: Tens, use: Tens, people: Few, has_visitors: Bool, storm_day: Few }
type Few = Int where 1 <= it <= 6
type LaterWeek = Int where 3 <= it <= 19

// Logs twenty exact weeks from a level of 20,000 liters, with the overflow `height` cm up. From
// week `leak_week`, `leak` liters go each day. A storm brings `surplus` liters more than a
// fortnight takes. Returns the most that each week would have held with no brim.
fn StormFed.log(
  self,
  height: Int,
  surplus: Int = 0,
  leak: Int = 0,
  leak_week: Int = 0,
) -> (Logbook, List<Int>) {
  var book = empty_book(), level = 20_000, peaks = List.filled(20, 0)
  (book.house.cistern.height, book.house.roof_area) = (height, 340)
  start = on("2026-10-12")
  book.add(start, Entry { depth: 200 })
  for day in 1..=140 {
    week = (day - 1) / 7
    people = @people + if @has_visitors { [0, 2, 1, 1][week % 4] } else { 0 }
    level -= 10 * @use * people + if week >= leak_week { leak } else { 0 }
    var entry = Entry { household: people }
    if day % 14 == @storm_day {
      tenths = (14 * (@usual_draw() + leak) + surplus) / @roof
      entry.rain = Tenths.units(tenths)
      level += tenths * @roof
    }

    peaks[week] = max(peaks[week], level)
    level = level.clamp(0, 100 * height)
    if day % 7 == 0 { entry.depth = Tenths.units(level / 10) }
    book.add(later(start, day), entry)
  }

  (book, peaks)
}

fn StormFed.usual_draw(self) -> Int { 10 * @use * (@people + Int(@has_visitors)) }

test "whatever a roof gives, it's learned if the water stays well below the top" (house: StormFed) {
  // The overflow is 20 cm and a week's use above the most that the cistern ever holds.
  highest = house.log(5000).1.max() else 0
  (book, _) = house.log((highest + 7 * house.usual_draw()) / 100 + 20)
  (rates, set_aside) = study(book)
  expect set_aside == [] and (rates.roof_yield - 10 * house.roof).abs() <= house.roof
}

test "storms that overflow aren't taken for a poor roof, even once a leak keeps the dips low" (
  house: StormFed,
  leak: Tens,
  leak_week: LaterWeek,
) {
  (book, peaks) = house.log(210, surplus: 2000, leak: 30 * leak, leak_week: leak_week)
  (_, set_aside) = study(book)
  for week, peak in peaks {
    if peak > 21_500 { expect set_aside.any(((other, _)) => other == week) }
  }
}

test "nor is one storm in whose week a tap was left on" {
  house = StormFed { roof: 25, use: 10, people: 2, has_visitors: true, storm_day: 1 }
  var book = house.log(210, surplus: 6000).0
  for monday in [on("2026-12-14"), on("2026-12-21")] {
    depth = book.entry(monday).depth else panic("it's dipped")
    book.add(monday, Entry { depth: depth - 30 })
  }

  (rates, set_aside) = study(book)
  expect rates.roof_yield == 272
    and set_aside == List.filled_by(10, storm => (2 * storm, Standing.brimming))
}

test "a storm that overflowed teaches nothing, even if it's logged with the next dip" (
  house: StormFed,
  surplus: Tens,
) {
  (book, peaks) = house.log(210, surplus: 100 * surplus)
  (_, set_aside) = study(with_rain_at_dips(book))
  for week, peak in peaks {
    if peak > 21_000 { expect set_aside.has((week, :brimming_with_late_rain)) }
  }
}

test "a gap of over 45 winter days or 240 in all isn't learned from, unless a rainfall breaks it" {
  (from, to, is_too_long) = each(
    ("2026-12-01", "2027-01-16", false),
    ("2026-12-01", "2027-01-17", true),
    ("2026-03-20", "2026-11-15", false),
    ("2026-03-20", "2026-11-16", true),
  )

  var book = empty_book()
  book.add(on(from), Entry { depth: 200, household: 0 })
  book.add(on(to), Entry { depth: 199 })

  // A load or a headcount may have been logged ahead of time, so it doesn't show that anyone was.
  book.add(later(on(from), 20), Entry { delivery: 100, household: 0 })
  expect study(book).1 == if is_too_long { [(0, :unlogged)] } else { [] }

  book.add(later(on(from), 20), Entry { rain: 0 })
  expect study(book).1 == []
}
