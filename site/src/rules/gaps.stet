// A gap is the days strictly between two dates. It's unlogged if it's too long to have just been
// dry, so that nobody can have been logging. There are two kinds:
// - A silence runs from one logged rainfall to the next, or to today. Only some are unlogged.
// - An absence is an unlogged gap from one dip or rainfall to the next of either.
import time { DayNumber }
import ./logbook { Logbook }

// An island summer can go half a year without rain, but a winter can't go long.
pub const longest_dry_spell = 240
pub const most_dry_winter_days = 45

// `from` and `to` are the days on either side of it.
pub data Gap { from: DayNumber, to: DayNumber }

pub fn Gap.first_date(self) -> time.Date { time.Date.from_day_number(@from + 1) }
pub fn Gap.last_date(self) -> time.Date { time.Date.from_day_number(@to - 1) }

pub fn Gap.is_too_long(self) -> Bool { @to - @from > longest_dry_spell }

pub fn Gap.is_unlogged(self) -> Bool {
  claim result == nobody_was_logging(@from, @to)

  if @is_too_long() { return true }
  var winter_days = 0
  for day in @from + 1..@to {
    month = time.Date.from_day_number(day).month
    if month >= 11 or month <= 3 { winter_days += 1 }
  }

  winter_days > most_dry_winter_days
}

// Returns the silences up to today in which nobody was logging, oldest first.
pub fn unlogged_silences(book: Logbook, today: time.Date) -> List<Gap> {
  claim every it: Gap {
    result.has(it)
      == (is_silence(it, book, today.day_number()) and nobody_was_logging(it.from, it.to))
  }

  between(silence_ends(book, today.day_number())).filter(it => it.is_unlogged())
}

// Returns the absences, oldest first.
pub fn absences(book: Logbook) -> List<Gap> {
  claim every it: Gap { result.has(it) == is_absence(it, book) }

  measured = book.days_with(entry => entry.depth is not none or entry.rain is not none)
  prove every day: DayNumber { measured.has(day) == is_measured(book, day) }
  between(measured).filter(it => it.is_unlogged())
}

// Silences lie between these days: each one before today that has rain logged, and then today.
fn silence_ends(book: Logbook, today: DayNumber) -> List<DayNumber> {
  claim every day: DayNumber {
    result.has(day) == (day == today or (day < today and has_rain(book, day)))
  }

  claim every j in 0..result.size {
    every i in 0..j { result[i] < result[j] }
  }

  book.days_with(entry => entry.rain is not none).filter(day => day < today) + [today]
}

fn between(days: [DayNumber]) -> List<Gap> {
  proved require every j in 0..days.size {
    every i in 0..j { days[i] < days[j] }
  }

  claim every it in result {
    it.from < it.to
      and days.has(it.from)
      and days.has(it.to)
      and every day in days { day <= it.from or it.to <= day }
  }

  claim every from in days {
    every to in days {
      if from < to and every day in days { day <= from or to <= day } {
        result.has(Gap { from, to })
      }
    }
  }

  List.filled_by(max(days.size - 1, 0), i => Gap { from: days[i], to: days[i + 1] })
}

// The rest of this file says what the claims about gaps mean.

pub spec fn is_silence(it: Gap, book: Logbook, today: Int) -> Bool {
  it.from < it.to
    and has_rain(book, it.from)
    and (it.to == today or (it.to < today and has_rain(book, it.to)))
    and has_no_rain_between(book, it.from, it.to)
}

// An absence is the days between one dip or rainfall and the next, if nobody was logging in them.
pub spec fn is_absence(it: Gap, book: Logbook) -> Bool {
  it.from < it.to
    and is_measured(book, it.from)
    and is_measured(book, it.to)
    and (every day: DayNumber { not (it.from < day < it.to and is_measured(book, day)) })
    and nobody_was_logging(it.from, it.to)
}

spec fn is_measured(book: Logbook, day: Int) -> Bool {
  any date, entry in book.entries {
    (entry.depth is not none or entry.rain is not none) and date.day_number() == day
  }
}

pub spec fn has_rain(book: Logbook, day: Int) -> Bool {
  any date, entry in book.entries { entry.rain is not none and date.day_number() == day }
}

pub spec fn has_no_rain_between(book: Logbook, from: Int, to: Int) -> Bool {
  every date, entry in book.entries { entry.rain is none or not (from < date.day_number() < to) }
}

pub spec fn nobody_was_logging(from: DayNumber, to: DayNumber) -> Bool {
  opaque
  to - from > 240 or range_list(from + 1, to).count(day => is_november_to_march(day)) > 45
}

spec fn is_november_to_march(day: Int) -> Bool {
  number = DayNumber.of(day) else return false
  time.Date.from_day_number(number).month is 11 | 12 | 1 | 2 | 3
}
