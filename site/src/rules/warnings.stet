// Decides which warnings go with the headline. screens/warning_list.stet words them.
import time
import ./learning { Learned }
import ./logbook { Logbook }
import ./outlook { Arrival, Outlook }

// After this long, the level is more of a guess than a measurement.
const stale_dip_days = 21

// With fewer intervals than this to learn from, the rates are still largely the first guesses.
const fewest_trusted_intervals = 4

// Returns the first low day, if it's sooner than the notice allows a load.
pub fn low_day_before_notice(ahead: Outlook) -> Size? {
  day = try ahead.first_shortfall()
  if day < ahead.terms.first_day { day } else { none }
}

pub fn orders_that_may_spill(ahead: Outlook) -> List<Arrival> {
  ahead.arrivals().filter(arrival => arrival.is_ordered and arrival.spill > 0)
}

pub fn is_dip_stale(ahead: Outlook) -> Bool {
  time.days_between(ahead.last_dip.date, ahead.today) > stale_dip_days
}

pub type Guessed = nothing | roof | all_rates

// The roof's yield only matters to the outlook if there's past rain to replay.
pub fn still_guessed(learned: Learned, ahead: Outlook) -> Guessed {
  if learned.taught_by.size < fewest_trusted_intervals { return :all_rates }
  is_all_dry = learned.taught_by.all(interval => interval.rain() == 0)
  if ahead.has_history and is_all_dry { :roof } else { :nothing }
}

// The headline's day is in time, so a second button could only offer the same or a worse one.
pub fn is_moved_by_headline(ahead: Outlook, order_day: Size) -> Bool {
  ahead.advice is :order_too_late(_, _, offer)
    and offer.order_day == order_day
    and offer.new_day is not none
}

pub fn lacks_headcount(book: Logbook) -> Bool {
  book.entries.all((_, entry) => entry.household is none)
}
