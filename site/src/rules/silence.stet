// A silence is the days strictly between one logged rainfall and the next, or today. It was either
// dry, or else nobody was logging.
import time { DayNumber }
import ./logbook { Logbook }

// The rest of this file says what the claims about silences mean.

pub spec fn has_rain(book: Logbook, day: Int) -> Bool {
  any date, entry in book.entries { entry.rain is not none and date.day_number() == day }
}

pub spec fn has_no_rain_between(book: Logbook, from: Int, to: Int) -> Bool {
  every date, entry in book.entries { entry.rain is none or not (from < date.day_number() < to) }
}

pub spec fn nobody_was_logging(from: DayNumber, to: DayNumber) -> Bool {
  to - from > 240 or range_list(from + 1, to).count(day => is_november_to_march(day)) > 45
}

spec fn is_november_to_march(day: Int) -> Bool {
  number = DayNumber.of(day) else return false
  time.Date.from_day_number(number).month is 11 | 12 | 1 | 2 | 3
}
