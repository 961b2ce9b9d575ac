import ./helpers { empty_book, log_dry_months, on }
import ./logbook { Entry }

fn with_showers_in(years: [Int]) -> Logbook {
  var book = empty_book()
  for year in years {
    for day in ["01-01", "02-15", "04-10", "10-20", "11-25", "12-31"] {
      book.add(on("{year}-{day}"), Entry { rain: 5 })
    }
  }

  book
}

fn labels(book: Logbook, today: Str) -> List<Text> {
  past_years(book, on(today)).map(year => year.label)
}

test "a year is replayed only if the log had begun by its first day" {
  book = with_showers_in([2024, 2025, 2026])
  expect labels(book, "2026-12-31") == ["2024", "2025", "2026"]
  expect labels(book, "2026-10-01") == ["2024–25", "2025–26"]
  expect labels(book, "2024-12-30").is_empty()
  expect labels(empty_book(), "2026-12-31").is_empty()
}

test "years in which nobody logged aren't taken for droughts" {
  expect labels(with_showers_in([2019, 2020, 2025]), "2026-12-31") == ["2019", "2020", "2025"]
}

test "a past shower falls on the same date in the coming year" {
  [year] = past_years(with_showers_in([2025, 2026]), on("2026-04-08")) else panic("one year")
  expect year.rain[..3] == [0, 5, 0]
  expect year.rain.count(rain => rain > 0) == 6
}

// Rain is logged on every day of the year up to today, but for those after `from` and before `to`.
fn is_replayed_with_silence(from: Str, to: Str, today: Str) -> Bool {
  var book = empty_book()
  for date in timeline.later(on(today), -366).through(timeline.later(on(today), -1)) {
    // Dips don't show that anyone was logging the rain, and nor does rain that's dated ahead.
    is_silent = on(from) < date < on(to)
    book.add(date, if is_silent { Entry { depth: 100 } } else { Entry { rain: 0 } })
  }

  book.add(on("2030-01-01"), Entry { rain: 0 })
  labels(book, today).size == 1
}

// Each limit is met and then passed, first between two rainfalls and then up to today.
test is_replayed_with_silence {
  "2026-03-20", "2026-11-15", "2026-12-31" => true
  "2026-03-20", "2026-11-16", "2026-12-31" => false
  "2026-03-20", "2026-11-15", "2026-11-15" => true
  "2026-03-20", "2026-11-16", "2026-11-16" => false
  "2026-02-14", "2026-10-01", "2026-12-31" => true
  "2026-02-13", "2026-10-01", "2026-12-31" => false
  "2026-06-01", "2026-12-16", "2026-12-31" => true
  "2026-06-01", "2026-12-17", "2026-12-31" => false
  "2027-01-14", "2027-03-01", "2027-03-01" => true
  "2027-01-13", "2027-03-01", "2027-03-01" => false
  "2028-01-14", "2028-03-01", "2028-03-01" => false
}

test "only the last thirty years are replayed" {
  book = with_showers_in(List.filled_by(40, year => 1987 + year))
  expect labels(book, "2026-12-31") == List.filled_by(30, year => "{1997 + year}")
}

// Walks the calendar a day at a time, and returns each date on which nobody was logging.
fn unlogged_days(rainfalls: [time.Date], today: time.Date) -> List<time.Date> {
  var found = List<time.Date>(), silent = List<time.Date>()
  for date in (rainfalls.min() else today).through(today) {
    if date != today and not rainfalls.has(date) {
      silent.push(date)
      continue
    }

    if silent.size >= 240 or silent.count(it => it.month >= 11 or it.month <= 3) > 45 {
      found.extend(silent)
    }

    silent.clear()
  }

  found
}

type Month = Int where 0 <= it <= 47
type Shift = Int where 0 <= it <= 29

// There's a rainfall every 30 days for four years, but for some that are moved or missing.
test "a year is replayed just when somebody was logging on each of its days" (
  moved: List<(Month, Shift)>,
  missing: List<(Month, Shift)>,
  today_is: Month,
) {
  var days = List.filled_by(48, month => some(30 * month))
  for (month, shift) in moved { days[month] = 30 * month + shift }
  for (month, count) in missing { days[month..min(month + count % 10, 48)].fill(none) }
  rainfalls = days.filter_map(day => day.map(it => timeline.later(on("2023-01-01"), it)))
  var book = empty_book()
  for date in rainfalls { book.add(date, Entry { rain: 0 }) }

  today = timeline.later(on("2027-01-31"), -11 * today_is)
  unlogged = unlogged_days(rainfalls, today)
  var expected = List<Text>()
  for years_ago in reverse 1..=5 {
    first = timeline.later(today.plus_months(-12 * years_ago) else panic("no such date"), 1)
    has_hole = unlogged.any(date => 0 <= time.days_between(first, date) < 365)
    if rainfalls.any(date => date <= first) and not has_hole { expected.push(label(first)) }
  }

  expect past_years(book, today).map(year => year.label) == expected
}

// Returns what's lost from a log of dry months since 2024, which lacks those in each of `holes`.
fn lost_with(holes: [(Str, Str)]) -> List<Text> {
  var book = empty_book()
  log_dry_months(edit book, "2024-01-01", "2027-02-01")
  book.entries.retain((date, _) => not holes.any(((from, to)) => on(from) <= date <= on(to)))
  lost_to_winter(book, on("2027-03-01")).flat_map(year => {
    year.silences.map(it => "{year.label}: {it.first_date()} to {it.last_date()}")
  })
}

test "each year that's lost to a winter's silence is named, with each silence in it" {
  expect lost_with([]).is_empty()
  expect lost_with([("2025-03-01", "2025-03-01"), ("2025-12-01", "2025-12-01")]) == [
    "2024–25: 2025-02-02 to 2025-03-31",
    "2025–26: 2025-02-02 to 2025-03-31",
    "2025–26: 2025-11-02 to 2025-12-31",
  ]
}

test "a year isn't named if it would be left out anyway, or has none of the silence's days" {
  expect lost_with([("2025-04-01", "2025-11-01"), ("2026-01-01", "2026-01-01")]).is_empty()
  expect lost_with([("2024-02-01", "2024-02-01")]).is_empty()
  expect lost_with([("2024-01-01", "2024-04-01"), ("2024-12-01", "2024-12-01")]).is_empty()
}
