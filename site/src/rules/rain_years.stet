// Finds the past years whose rain can stand in for the coming one's.
import time
import ./gaps { Gap }
import ./logbook { Logbook, Rainfall }
import ./timeline

pub const days_ahead = 365
const most_years = 30

// `rain` begins on the anniversary of tomorrow.
pub data RainYear { label: Text, rain: List<Rainfall> }

// Returns the years that the log covers from end to end, oldest first.
pub fn past_years(book: Logbook, today: time.Date) -> List<RainYear> {
  claim result == recorded_eves(book, today).map(eve => year_after(book, eve))

  recorded_eves(book, today).map(eve => year_after(book, eve))
}

// Returns the day before each of those years.
fn recorded_eves(book: Logbook, today: time.Date) -> List<time.Date> {
  // No year is replayed that has any day of a silence in which nobody was logging.
  claim every eve in result { is_recorded(book, today, eve) }

  // Each of the last thirty years that's recorded is replayed.
  claim every years_ago in 1..=30 {
    if today.plus_months(-12 * years_ago) is some(eve) and is_recorded(book, today, eve) {
      result.has(eve)
    }
  }

  unlogged = gaps.unlogged_silences(book, today)
  eves_since_first_rain(book, today).filter(eve => not unlogged.any(it => is_in_year(it, eve)))
}

// A year that would be replayed, but for silences that have too much of a winter in them.
pub data LostYear { key label: Text, silences: List<Gap> }

pub fn lost_to_winter(book: Logbook, today: time.Date) -> List<LostYear> {
  unlogged = gaps.unlogged_silences(book, today)
  eves_since_first_rain(book, today)
    .map(eve => LostYear {
      label: label(timeline.later(eve, 1)),
      silences: unlogged.filter(it => is_in_year(it, eve)),
    })
    .filter(year => not year.silences.is_empty() and not year.silences.any(it => it.is_too_long()))
}

// Returns the day before each past year that the rain log had begun by, oldest first.
fn eves_since_first_rain(book: Logbook, today: time.Date) -> List<time.Date> {
  claim every eve in result { has_begun(book, eve) }
  claim every years_ago in 1..=30 {
    if today.plus_months(-12 * years_ago) is some(eve) and has_begun(book, eve) { result.has(eve) }
  }

  first_rain = book.days_with(entry => entry.rain is not none).first() else return []
  var eves = List<time.Date>()
  for years_ago in reverse 1..=most_years {
    eve = today.plus_months(-12 * years_ago) else continue
    if first_rain <= eve.day_number() + 1 { eves.push(eve) }
  }

  eves
}

fn is_in_year(it: Gap, eve: time.Date) -> Bool {
  it.from < eve.day_number() + days_ahead and it.to > eve.day_number() + 1
}

fn year_after(book: Logbook, eve: time.Date) -> RainYear {
  rain = timeline.days_after(book, eve, days_ahead).map(day => day.rain)
  RainYear { label: label(timeline.later(eve, 1)), rain }
}

// Stands in for the past until the log has a whole year.
pub fn rainless_year() -> RainYear {
  RainYear { label: "No rain", rain: List.filled(days_ahead, 0) }
}

fn label(first: time.Date) -> Text {
  if first.month == 1 {
    "{first.year}"
  } else {
    "{first.year}–{((first.year + 1) % 100).zero_pad(2)}"
  }
}

// The rain log had begun by the day after `eve`, and somebody was logging on all 365 from then.
spec fn is_recorded(book: Logbook, today: time.Date, eve: time.Date) -> Bool {
  (first, last, now) = (eve.day_number() + 1, eve.day_number() + 365, today.day_number())
  has_begun(book, eve) and every it: Gap {
    if gaps.is_silence(it, book, now) and gaps.nobody_was_logging(it.from, it.to) {
      it.to <= first or last <= it.from
    }
  }
}

spec fn has_begun(book: Logbook, eve: time.Date) -> Bool {
  any date, entry in book.entries {
    entry.rain is not none and date.day_number() <= eve.day_number() + 1
  }
}
