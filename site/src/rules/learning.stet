// Chooses the intervals that are fit to learn from, and learns the rates from them. Water that
// overflowed leaves no trace on the dipstick, so learning from such an interval would blame the
// guests, the roof or a leak for it.
import time
import ./edges
import ./ledger { Interval }
import ./logbook { House }
import ./model { Lesson, Model }
import ./outliers
import ./poor_roof
import ./water

// Habits and gutters change, so only the last three years are learned from.
pub const memory_days = 3 * 365

// `odd` has the first day of each interval that's too far from its neighbors to be believed.
pub data Learned { model: Model, taught_by: List<Interval>, odd: List<time.Date> }

pub fn Learned.was_taught_by(self, interval: Interval) -> Bool {
  @taught_by.any(taught => taught.from.date == interval.from.date)
}

pub fn Learned.found_odd(self, interval: Interval) -> Bool { @odd.has(interval.from.date) }

pub fn learn(house: House, intervals: [Interval]) -> Learned {
  claim every interval in result.taught_by { has_room(house, interval, result.model) }
  claim every interval in result.taught_by { intervals.has(interval) and has_no_hole(interval) }

  usable =
    intervals.filter(interval => has_no_hole(interval) and not is_forgotten(interval, intervals))
  learned = learn_from(house, usable, Model.of(model.guesses(house), []))

  // A usable interval that's neither learned from nor odd was left out as near full or dry.
  at_an_edge = usable.filter(interval => {
    interval.rain() > 0 and not learned.was_taught_by(interval) and not learned.found_odd(interval)
  })

  guess = poor_roof.better_guess(house, learned, at_an_edge) else return learned
  retried = learn_from(house, usable, guess)
  if retried.taught_by.size > learned.taught_by.size { retried } else { learned }
}

// Whatever the rates are, nothing can be learned from an interval whose log has a hole in it.
fn has_no_hole(interval: Interval) -> Bool {
  interval.absences.is_empty() and not interval.rose_by_itself()
}

fn learn_from(house: House, intervals: [Interval], guess: Model) -> Learned {
  claim every interval in result.taught_by { has_room(house, interval, result.model) }
  claim every interval in result.taught_by { intervals.has(interval) }

  // Whether an interval overflowed depends on the rates, so a rough fit comes first.
  likely_clear = intervals.filter(interval => edges.by_dips(house, interval, guess).is_clear())
  first = model.rough_fit(house, likely_clear, guess)

  // A misread dip or a load that never came can seem to touch an edge. Such an interval is kept if
  // it's clear at these rates, so that it's flagged as odd below.
  clear = intervals.filter(interval => {
    edges.by_dips(house, interval, first).is_clear()
      or edges.at_rates(house, interval, first).is_clear()
  })

  rough = model.rough_fit(house, clear, first)

  // A leak that starts partway makes good intervals look odd, so they're judged a second time once
  // its date is known.
  candidates = Lesson.of_each(clear, house, rough)
  suspects = outliers.find(candidates, rough)
  dated = fit_without(house, candidates, suspects)
  odd = outliers.find(candidates, dated)
  changes = if odd == suspects {
    dated.changes
  } else {
    fit_without(house, candidates, odd).changes
  }

  // Leaving out an interval moves the rates, which can make another one overflow.
  var taught_by = clear.filter(interval => not odd.has(interval.from.date))
  loop {
    invariant every interval in taught_by { intervals.has(interval) }

    fitted = model.fit(house, Lesson.of_each(taught_by, house, rough), changes)
    if taught_by.all(interval => edges.at_rates(house, interval, fitted).is_clear()) {
      return Learned { model: fitted, taught_by, odd }
    }

    taught_by = taught_by.filter(interval => edges.at_rates(house, interval, fitted).is_clear())
  }
}

pub fn is_forgotten(interval: Interval, all: [Interval]) -> Bool {
  newest = all.last() else return false
  time.days_between(interval.to.date, newest.to.date) > memory_days
}

fn fit_without(house: House, all: [Lesson], odd: [time.Date]) -> Model {
  kept = all.filter(lesson => not odd.has(lesson.from))
  model.fit(house, kept, model.find_changes(house, kept))
}

// Nothing goes over the top at these rates, even if rain that may have fallen sooner did.
spec fn has_room(house: House, interval: Interval, assumed: Model) -> Bool {
  (rates, capacity) = (assumed.rates_from(interval.from.date), house.cistern.capacity())
  is_all_kept(interval.run(rates, capacity).total)
    and if interval.with_rain_first() is some(sooner) {
      is_all_kept(sooner.run(rates, capacity).total)
    }
}

spec fn is_all_kept(flow: water.Flow) -> Bool {
  flow.rain_overflowed == 0 and flow.delivery_spilled == 0
}
