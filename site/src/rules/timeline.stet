// The logbook laid out as one line for every day, whether or not anything was written on it.
import time
import ./cistern { Liters }
import ./logbook { Booking, Entry, LogDate, Logbook, People, Rainfall }

pub data DayFacts { rain: Rainfall = 0, delivery: Liters = 0, people: Size = 0 }

// Returns the facts of `count` days, the first of which is the one after `date`.
pub fn days_after(book: Logbook, date: time.Date, count: Size) -> List<DayFacts> {
  claim result.size == count
  claim every at, facts in result { is_as_logged(facts, book, date.day_number() + 1 + at) }

  first = date.day_number() + 1
  var days = List.filled(count, DayFacts {})
  for logged_on, entry in book.entries {
    invariant every done, facts in days {
      facts.delivery + delivered_on(first + done, _rest.entry_list())
        == delivered_on(first + done, book.entries.entry_list())
    }

    at = logged_on.day_number() - first
    if edit days.get(at) is some(day) { day.rain = entry.rain else 0 }

    // A load that came after the dip belongs to the interval that the dip opens.
    delivered_at = if entry.delivery_after_dip() > 0 { at + 1 } else { at }
    if edit days.get(delivered_at) is some(day) { day.delivery += (entry.delivery else 0) }
  }

  add_household(book, first, edit days)
  add_guests(book, first, edit days)
  days
}

fn add_household(book: Logbook, first: Int, edit days: List<DayFacts>) {
  claim days.size == (old days).size
  claim every at, day in days {
    spec was = (old days)[at]
    day == DayFacts { ..was, people: day.people }
      and is_household(day.people - was.people, book, first + at)
  }

  counts = headcounts(book)
  for index, (counted_on, people) in counts {
    invariant days.size == (old days).size
    invariant every at, day in days {
      spec was = (old days)[at]
      spec is_done = index > 0 and (index == counts.size or first + at < counts[index].0)
      day == DayFacts { ..was, people: day.people }
        and if is_done {
          is_household(day.people - was.people, book, first + at)
        } else {
          day == was
        }
    }

    until = if counts.get(index + 1) is some((next, _)) { next - first } else { days.size }

    // The first count also stands for the days before it, since nothing better is known of them.
    start = if index == 0 { 0 } else { max(counted_on - first, 0) }
    prove every at in start..min(until, days.size) { is_household(people, book, first + at) }
    for at in start..min(until, days.size) { days[at].people += people }
  }
}

// Returns each headcount with its day number, oldest first.
fn headcounts(book: Logbook) -> List<(time.DayNumber, People)> {
  claim every date, entry in book.entries {
    if entry.household is some(people) { result.has((date.day_number(), people)) }
  }

  claim every (day, people) in result {
    any date, entry in book.entries { date.day_number() == day and entry.household == people }
  }

  claim every j in 0..result.size {
    every i in 0..j { result[i].0 < result[j].0 }
  }

  var found = List<(time.DayNumber, People)>()
  for (date, entry) in book.entries_in_order() {
    if entry.household is some(people) { found.push((date.day_number(), people)) }
  }

  found
}

fn add_guests(book: Logbook, first: Int, edit days: List<DayFacts>) {
  claim days.size == (old days).size
  claim every at, day in days {
    spec was = (old days)[at]
    day == DayFacts { ..was, people: day.people }
      and day.people - was.people == guests_on(book, first + at)
  }

  for _, booking in book.bookings {
    from = max(booking.arrives.day_number() - first, 0)
    until = min(booking.leaves.day_number() - first, days.size)
    for at in from..until { days[at].people += booking.guests }
  }
}

pub fn later(date: time.Date, days: Int) -> time.Date {
  date.plus_days(days) else panic("the log's dates are far from the ends of the calendar")
}

// The rest of this file says what the log tells of a day, which is given by its day number.

pub spec fn is_as_logged(facts: DayFacts, book: Logbook, day: Int) -> Bool {
  is_rain(facts.rain, book, day)
    and facts.delivery == delivered_on(day, book.entries.entry_list())
    and is_household(facts.people - guests_on(book, day), book, day)
}

// A day with no rain logged was dry.
spec fn is_rain(rain: Rainfall, book: Logbook, day: Int) -> Bool {
  (rain == 0 or any date, _ in book.entries { date.day_number() == day })
    and every date, entry in book.entries {
      date.day_number() != day or rain == (entry.rain else 0)
    }
}

// Each load counts on just one day: its own, or the next if it came after a dip.
spec fn delivered_on(day: Int, lines: [MapEntry<LogDate, Entry>]) -> Int {
  lines.sum(line => {
    delay = if line.value.came_after_dip and line.value.depth is not none { 1 } else { 0 }
    if line.key.day_number() + delay == day { line.value.delivery else 0 } else { 0 }
  })
}

spec fn guests_on(book: Logbook, day: Int) -> Int {
  book.bookings.values().sum(booking => staying_on(day, booking))
}

spec fn staying_on(day: Int, booking: Booking) -> Int {
  if booking.arrives.day_number() <= day < booking.leaves.day_number() { booking.guests } else { 0 }
}

// It's the last headcount up to that day, or else the first of all, or else nobody.
spec fn is_household(people: Int, book: Logbook, day: Int) -> Bool {
  if every _, entry in book.entries { entry.household is none } { return people == 0 }
  any date, entry in book.entries {
    entry.household == people and every other, rival in book.entries {
      (counted, recounted) = (date.day_number(), other.day_number())
      rival.household is none
        or (if counted <= day {
          recounted <= counted or recounted > day
        } else {
          counted <= recounted
        })
    }
  }
}
