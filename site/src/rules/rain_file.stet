// Reads a weather station's rainfall, so that there are years to replay from the first day.
import csv
import time
import ./cistern { Tenths }
import ./gaps { Gap }
import ./logbook { Entry, LogDate, Logbook, Rainfall }

pub data Reading { date: LogDate, rain: Rainfall }

// Why a file is refused.
pub type Flaw =
  | unreadable(line: Int)
  | before_1950(line: Int)
  | two_amounts(date: LogDate, first_line: Int, second_line: Int)

// Each row is a date and its millimeters, and the first may be a heading. A file with more columns
// is refused, since there's no telling which of them is the rain. Equal rows count as one.
pub fn read(text: Str) -> List<Reading> fails Flaw {
  var rows = csv.reader(text, csv.guess_separator(text))
  var found = Map<LogDate, (Rainfall, Int)>()
  while rows.next() catch error { fail Flaw.unreadable(error.line) } {
    [date_cell, rain_cell] = rows.row else fail Flaw.unreadable(rows.line)
    written = read_date(date_cell.trim()) else {
      is_heading = rows.row_number == 1 and read_rain(rain_cell.trim()) is none
      if is_heading { continue }
      fail Flaw.unreadable(rows.line)
    }

    if written.year < 1950 { fail Flaw.before_1950(rows.line) }
    date = LogDate.of(written) else fail Flaw.unreadable(rows.line)

    // A station leaves a day blank when its gauge was out of order.
    if rain_cell.is_blank() { continue }
    rain = read_rain(rain_cell.trim()) else fail Flaw.unreadable(rows.line)
    (first_rain, first_line) = found.get_or_insert(date, (rain, rows.line))
    if first_rain != rain { fail Flaw.two_amounts(date, first_line, rows.line) }
  }

  found.map((date, (rain, _)) => Reading { date, rain })
}

// Takes 2024-01-31, or 31/1/2024 as it's written in Greece. 31/1/24 doesn't tell its century.
fn read_date(cell: Str) -> time.Date? {
  if cell.split('/').list() is [day, month, year] and year.size >= 4 {
    return time.Date.of(try year.to_int(), try month.to_int(), try day.to_int())
  }

  time.Date.parse(cell)
}

fn read_rain(cell: Str) -> Rainfall? {
  millimeters = try cell.replace(",", ".").to_float()
  Rainfall.of(try Tenths.from_float(millimeters, :half_up))
}

// The owner's own gauge is closer to the roof, so a day that has rain already is left alone. So is
// one that the log shows to be dry, since a station may date the same storm differently. Returns
// how many days were added.
pub fn merge(edit book: Logbook, readings: [Reading], today: time.Date) -> Int {
  // A file never changes a day whose rain the log already tells, even if only by its silence.
  claim every date: LogDate {
    if (old book).entry(date).rain is not none or is_covered(old book, date) {
      book.entry(date) == (old book).entry(date)
    }
  }

  // Every other day in the file has rain afterwards, unless it's still to come.
  claim every reading in readings {
    if reading.date <= today and not is_covered(old book, reading.date) {
      book.entry(reading.date).rain is not none
    }
  }

  // A file changes nothing but rain: not the house, a booking, a dip, a delivery or a headcount.
  claim identical(book, Logbook { ..old book, entries: book.entries })
  claim every date: LogDate {
    book.entry(date) == Entry { ..(old book).entry(date), rain: book.entry(date).rain }
  }

  // A day's rain only changes to an amount that the file gives for it, and never ahead of time.
  claim every date: LogDate {
    if book.entry(date).rain != (old book).entry(date).rain {
      date <= today and any reading in readings {
        reading.date == date and book.entry(date).rain == reading.rain
      }
    }
  }

  claim result == rain_days_in(book) - rain_days_in(old book)

  // This comes first, so that the file's own days don't cover each other.
  fresh = outside_log(book, readings)

  var added = 0
  for at, reading in fresh {
    invariant every done in fresh[..at] {
      done.date > today or book.entry(done.date).rain is not none
    }

    if reading.date > today or book.entry(reading.date).rain is not none { continue }
    book.add(reading.date, Entry { rain: reading.rain })
    added += 1
  }

  added
}

fn outside_log(book: Logbook, readings: [Reading]) -> List<Reading> {
  claim every reading in result { readings.has(reading) and not is_covered(book, reading.date) }
  claim every reading in readings {
    book.entry(reading.date).rain is not none
      or is_covered(book, reading.date)
      or result.has(reading)
  }

  first_dip = book.days_with(entry => entry.depth is not none).first() else return readings
  rain_days = book.days_with(entry => entry.rain is not none)

  // The claims speak of the log, and is_in_dry_spell of this list.
  prove every day: time.DayNumber { rain_days.has(day) == gaps.has_rain(book, day) }
  prove every from: time.DayNumber {
    every to: time.DayNumber {
      gaps.has_no_rain_between(book, from, to)
        == every other in rain_days { other <= from or to <= other }
    }
  }

  var fresh = List<Reading>()
  for reading in readings {
    day = reading.date.day_number()
    prove gaps.has_rain(book, day) == (book.entry(reading.date).rain is not none)
    if day <= first_dip or not is_in_dry_spell(day, rain_days) {
      prove not is_covered(book, reading.date)
      fresh.push(reading)
    } else {
      prove book.entry(reading.date).rain is not none or is_covered(book, reading.date)
    }
  }

  fresh
}

// Tells whether the day is in a silence between two rainfalls in which somebody was logging.
fn is_in_dry_spell(day: time.DayNumber, rain_days: [time.DayNumber]) -> Bool {
  proved require every j in 0..rain_days.size {
    every i in 0..j { rain_days[i] <= rain_days[j] }
  }

  claim result == any from in rain_days {
    any to in rain_days {
      from < day <= to
        and (every other in rain_days { other <= from or to <= other })
        and not gaps.nobody_was_logging(from, to)
    }
  }

  next = rain_days.partition_point(other => other < day)
  0 < next < rain_days.size
    and not Gap { from: rain_days[next - 1], to: rain_days[next] }.is_unlogged()
}

// The day is after a dip, and in a silence between two rainfalls in which somebody was logging.
spec fn is_covered(book: Logbook, date: LogDate) -> Bool {
  day = date.day_number()
  is_after_a_dip = any dipped, entry in book.entries {
    entry.depth is not none and dipped.day_number() < day
  }

  is_after_a_dip and any from: time.DayNumber {
    any to: time.DayNumber {
      from < day < to
        and gaps.has_rain(book, from)
        and gaps.has_rain(book, to)
        and gaps.has_no_rain_between(book, from, to)
        and not gaps.nobody_was_logging(from, to)
    }
  }
}

spec fn rain_days_in(book: Logbook) -> Int {
  book.entries.values().count(entry => entry.rain is not none)
}
