// The logbook laid out as one line for every day, whether or not anything was written on it.
import time
import ./cistern { Liters }
import ./logbook { Logbook, Rainfall }

pub data DayFacts { rain: Rainfall = 0, delivery: Liters = 0, people: Size = 0 }

// Returns the facts of `count` days, the first of which is the one after `date`.
pub fn days_after(book: Logbook, date: time.Date, count: Size) -> List<DayFacts> {
  first = date.day_number() + 1
  var days = List.filled(count, DayFacts {})
  for logged_on, entry in book.entries {
    at = logged_on.day_number() - first
    if edit days.get(at) is some(day) { day.rain = entry.rain else 0 }

    // A load that came after the dip belongs to the interval that the dip opens.
    delivered_at = if entry.delivery_after_dip() > 0 { at + 1 } else { at }
    if edit days.get(delivered_at) is some(day) { day.delivery += (entry.delivery else 0) }
  }

  add_household(book, first, edit days)
  add_guests(book, first, edit days)
  days
}

fn add_household(book: Logbook, first: Int, edit days: List<DayFacts>) {
  counts = book.entries_in_order()
    .filter_map(((date, entry)) => { some((date.day_number() - first, try entry.household)) })

  for index, (from, people) in counts {
    until = counts.get(index + 1)?.0 else days.size

    // The first count also stands for the days before it, since nothing better is known of them.
    start = if index == 0 { 0 } else { max(from, 0) }
    for at in start..min(until, days.size) { days[at].people += people }
  }
}

fn add_guests(book: Logbook, first: Int, edit days: List<DayFacts>) {
  for _, booking in book.bookings {
    from = max(booking.arrives.day_number() - first, 0)
    until = min(booking.leaves.day_number() - first, days.size)
    for at in from..until { days[at].people += booking.guests }
  }
}

pub fn later(date: time.Date, days: Int) -> time.Date {
  date.plus_days(days) else panic("the log's dates are far from the ends of the calendar")
}
