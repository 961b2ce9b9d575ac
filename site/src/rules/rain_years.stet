// Finds the past years whose rain can stand in for the coming one's.
import time
import ./logbook { Logbook, Rainfall }
import ./silence
import ./timeline

pub const days_ahead = 365
const most_years = 30

// An island summer can go half a year without rain. A longer silence means that nobody was logging.
pub const longest_dry_spell = 240

// `rain` begins on the anniversary of tomorrow.
pub data RainYear { label: Text, rain: List<Rainfall> }

// Returns the years that the log covers from end to end, oldest first.
pub fn past_years(book: Logbook, today: time.Date) -> List<RainYear> {
  // No year is replayed that has any day of a silence in which nobody was logging.
  claim every year in result {
    any years_ago in 1..=30 {
      today.plus_months(-12 * years_ago) is some(eve)
        and is_recorded(book, today, eve)
        and identical(year, year_after(book, eve))
    }
  }

  // Each of the last thirty years that's recorded is replayed.
  claim every years_ago in 1..=30 {
    if today.plus_months(-12 * years_ago) is some(eve) and is_recorded(book, today, eve) {
      result.has(year_after(book, eve))
    }
  }

  logged = book.entries.filter_map((date, entry) => {
    if date <= today and entry.rain is not none { some(date.day_number()) } else { none }
  })

  marks = logged.sorted() + [today.day_number()]
  var years = List<RainYear>()
  for years_ago in reverse 1..=most_years {
    eve = today.plus_months(-12 * years_ago) else continue
    if not covers(marks, eve.day_number() + 1, eve.day_number() + days_ahead) { continue }
    years.push(year_after(book, eve))
  }

  years
}

fn year_after(book: Logbook, eve: time.Date) -> RainYear {
  rain = timeline.days_after(book, eve, days_ahead).map(day => day.rain)
  RainYear { label: label(timeline.later(eve, 1)), rain }
}

// Stands in for the past until the log has a whole year.
pub fn rainless_year() -> RainYear {
  RainYear { label: "No rain", rain: List.filled(days_ahead, 0) }
}

fn covers(marks: [time.DayNumber], first: Int, last: Int) -> Bool {
  if marks[0] > first { return false }
  for i in 1..marks.size {
    is_silence = marks[i] - marks[i - 1] > longest_dry_spell
    if is_silence and marks[i - 1] < last and marks[i] > first { return false }
  }

  true
}

fn label(first: time.Date) -> Text {
  if first.month == 1 {
    "{first.year}"
  } else {
    "{first.year}–{((first.year + 1) % 100).zero_pad(2)}"
  }
}

// The rain log had begun by the day after `eve`, and somebody was logging on all 365 from then.
spec fn is_recorded(book: Logbook, today: time.Date, eve: time.Date) -> Bool {
  (first, last, now) = (eve.day_number() + 1, eve.day_number() + 365, today.day_number())
  has_begun = any date, entry in book.entries {
    entry.rain is not none and date.day_number() <= first
  }

  has_begun and every from: time.DayNumber {
    every to: time.DayNumber {
      if silence.has_rain(book, from)
          and (to == now or (to < now and silence.has_rain(book, to)))
          and silence.has_no_rain_between(book, from, to)
          and silence.nobody_was_logging(from, to) {
        to <= first or last <= from
      }
    }
  }
}
