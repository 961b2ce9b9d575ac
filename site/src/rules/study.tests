import ./advice { Advice }
import ./cistern { Tenths }
import ./helpers { Year, empty_book, log_dry_months, on }
import ./logbook { Booking, Entry, House }
import ./timeline { later }
import ./timetable { Spell, Weekdays }

data Stay { starts: u8, nights: u8, guests: u8 }

// The days are five apart, so the log covers up to three and a half years around today.
test "any log at all can be studied, and every interval adds up" (
  house: House,
  lines: List<(u8, Entry)>,
  stays: List<Stay>,
) {
  set_time_limit(120s)
  (first, today) = (on("2024-01-01"), on("2026-12-01"))
  var book = Logbook { house }
  for (day, entry) in lines { book.add(later(first, 5 * Int(day)), entry) }
  for i, stay in stays {
    arrives = later(first, 5 * Int(stay.starts))
    leaves = later(arrives, Int(stay.nights) + 1)
    book.bookings["{i}"] = Booking { name: "", arrives, leaves, guests: Int(stay.guests) + 1 }
  }

  found = Study.of(book, today)
  expect (found.outlook is none) == found.dips.is_empty()
  for account in found.accounts {
    (balance, flow) = (account.balance, account.balance.flow)
    gained = flow.rain_stored + flow.delivery_stored - flow.used - flow.lost + balance.unexplained
    expect account.interval.to.volume - account.interval.from.volume == gained
    if flow.rain_overflowed > 0 { expect account.standing != :taught }
  }
}

fn low_day(given: Advice) -> Size? {
  match given {
    :enough => none
    :order(suggestion) => suggestion.low_day
    :no_room(day, _, _) | :order_too_late(day, _, _) | :cannot_come(day, _) => day
  }
}

test "a timetable never changes the ledger, the rates, today's level or the low day" (
  weekdays: Weekdays,
  spells: List<(u8, u8)>,
  ordered_in: u8,
) {
  set_time_limit(120s)
  today = on("2027-03-01")
  var book = empty_book()
  log_dry_months(edit book, "2025-02-01", "2027-02-01")
  book.add(on("2026-03-20"), Entry { rain: 150 })
  book.add(on("2027-02-13"), Entry { depth: 60, household: 2 })
  book.add(on("2027-02-20"), Entry { depth: 120, delivery: 8000 })
  book.add(on("2027-02-25"), Entry { delivery: 1000 })
  book.add(later(today, 1 + Int(ordered_in)), Entry { delivery: 12_000 })
  usual = Study.of(book, today)

  book.timetable.weekdays = weekdays
  for (starts, lasts) in spells {
    first = later(today, Int(starts) - 20)
    book.timetable.spells.add(Spell { first, last: later(first, Int(lasts)) })
  }

  timed = Study.of(book, today)
  expect timed.accounts == usual.accounts and timed.rates == usual.rates
  (some(ahead), some(usually)) = (timed.outlook, usual.outlook) else panic("there's a dip")
  expect ahead.level == usually.level and low_day(ahead.advice) == low_day(usually.advice)
}

test "water is reported missing only if each of the last three intervals lacks over 100 L a day" {
  // Each of the winter's dips is 288 cm when nothing is missing, and 7 cm is 100 liters a day.
  (depths, report) = each(
    ([2809, 2809, 2809], LeakReport.missing(2130)),
    ([2810, 2809, 2809], :unlikely),
    ([2700, 2810, 2700], :unlikely),
    ([2700, 2700, 2810], :unlikely),
  )

  var book = Year {}.log()
  for week, depth in depths {
    book.add(later(on("2027-02-15"), 7 * week), Entry { depth: Tenths.units(depth) })
  }

  expect Study.of(book, on("2027-03-01")).leak_report() == report
}
