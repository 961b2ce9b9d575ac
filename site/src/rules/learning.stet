// Chooses the intervals that are fit to learn from. Water that overflowed leaves no trace on the
// dipstick, so learning from such an interval would blame the guests, the roof or a leak for it.
import time
import ./edges { Trial }
import ./ledger { Interval }
import ./logbook { House }
import ./model { Lesson, Model }
import ./rates { Rates }
import ./regression
import ./water

// Habits and gutters change, so only the last three years are learned from.
const memory_days = 3 * 365

// `odd` has the first day of each interval that's too far from its neighbors to be believed.
pub data Learned { model: Model, taught_by: List<Interval>, odd: List<time.Date> }

pub fn learn(house: House, intervals: [Interval]) -> Learned {
  claim every interval in result.taught_by { has_room(house, interval, result.model) }
  claim every interval in result.taught_by { intervals.has(interval) and has_no_hole(interval) }

  usable =
    intervals.filter(interval => has_no_hole(interval) and not is_forgotten(interval, intervals))
  learned = learn_from(house, usable, Model.of(model.guesses(house), []))

  // A roof that gives far less than the guess makes storms seem to overflow, and then few or none
  // are left to correct it. If any may have been left out for that, a better guess is tried.
  left_out = usable.filter(interval => {
    interval.rain() > 0 and learned.standing(house, interval, usable) is :brimming | :dry
  })

  signs = learned.signs_of_a_poorer_roof(house, left_out)
  is_any_clear = left_out.any(interval => edges.at_rates(house, interval, learned.model).is_clear())
  if signs.is_empty() and not is_any_clear { return learned }

  retried = learn_from(house, usable, rough_fit(house, learned.taught_by + signs, learned.model))
  if retried.taught_by.size > learned.taught_by.size { retried } else { learned }
}

// Whatever the rates are, nothing can be learned from an interval whose log has a hole in it.
fn has_no_hole(interval: Interval) -> Bool {
  interval.absences.is_empty() and not interval.rose_by_itself()
}

fn learn_from(house: House, intervals: [Interval], guess: Model) -> Learned {
  claim every interval in result.taught_by { has_room(house, interval, result.model) }
  claim every interval in result.taught_by { intervals.has(interval) }

  // Whether an interval overflowed depends on the rates, so a rough fit comes first.
  likely_clear = intervals.filter(interval => edges.by_dips(house, interval, guess).is_clear())
  first = rough_fit(house, likely_clear, guess)

  // A misread dip or a load that never came can seem to touch an edge. Such an interval is kept if
  // it's clear at these rates, so that it's flagged as odd below.
  clear = intervals.filter(interval => {
    edges.by_dips(house, interval, first).is_clear()
      or edges.at_rates(house, interval, first).is_clear()
  })

  rough = rough_fit(house, clear, first)

  // A leak that starts partway makes good intervals look odd, so they're judged a second time once
  // its date is known.
  candidates = lessons(house, clear, rough)
  odd = find_odd(candidates, fit_without(house, candidates, find_odd(candidates, rough)))
  changes = fit_without(house, candidates, odd).changes

  // Leaving out an interval moves the rates, which can make another one overflow.
  var taught_by = clear.filter(interval => not odd.has(interval.from.date))
  loop {
    invariant every interval in taught_by { intervals.has(interval) }

    fitted = model.fit(house, lessons(house, taught_by, rough), changes)
    if taught_by.all(interval => edges.at_rates(house, interval, fitted).is_clear()) {
      return Learned { model: fitted, taught_by, odd }
    }

    taught_by = taught_by.filter(interval => edges.at_rates(house, interval, fitted).is_clear())
  }
}

// Returns those of the rainy intervals whose dips show that the roof gives less than was learned.
fn Learned.signs_of_a_poorer_roof(self, house: House, rainy: [Interval]) -> List<Interval> {
  var signs = List<Interval>(), judged = 0
  for interval in rainy {
    if @standing(house, interval, rainy) != :brimming { continue }

    // A new leak lowers the dips as a poor roof does. Only the intervals next to it can tell which.
    neighbors = @taught_by.filter(it => it.to == interval.from or it.from == interval.to)
    if neighbors.is_empty() { continue }
    judged += 1
    if shows_a_poorer_roof(house, interval, neighbors, @model) { signs.push(interval) }
  }

  // One alone may be a tap that was left on, so it only counts if there's no other to judge by.
  if signs.size < min(judged, 2) { [] } else { signs }
}

// Plays an interval with far more drawn than is likely, and just the yield that then leads to its
// closing dip. If even that leaves room for all the rain, the roof gave less than was assumed.
fn shows_a_poorer_roof(
  house: House,
  interval: Interval,
  neighbors: [Interval],
  assumed: Model,
) -> Bool {
  (rates, capacity) = (assumed.rates_from(interval.from.date), house.cistern.capacity())
  shortages = neighbors.map(it => -it.balance(rates, capacity).unexplained / it.days.size)
  loss = (rates.loss + max(shortages.max() else 0, 0)) * 3 / 2 + 100
  use_per_person =
    rates.use_per_person + max(rates.use_per_person / 2, model.doubt(assumed.use_per_person))

  drawn = interval.nights() * use_per_person + interval.days.size * loss
  collected = max(interval.to.volume - interval.from.volume - interval.delivered() + drawn, 0)
  roof_yield = (10 * collected).ceil_div(interval.rain().units)
  generous = Rates { roof_yield, use_per_person, loss }
  interval.balance(rates, capacity).unexplained < 0
    and not Trial.of(interval, it => it.run(generous, capacity)).overflows_with_soonest_rain()
}

pub type Standing = taught | brimming | dry | odd | unlogged | forgotten

// Says whether an interval was learned from, and if it wasn't, why.
pub fn Learned.standing(self, house: House, interval: Interval, all: [Interval]) -> Standing {
  claim (result == :taught) == any taught in @taught_by { taught.from.date == interval.from.date }
  claim if result != :taught and interval.rose_by_itself() and all.last() is some(newest) {
    spec age = newest.to.date.day_number() - interval.to.date.day_number()
    result == (if age > memory_days { Standing.forgotten } else { Standing.odd })
  }

  date = interval.from.date
  if @taught_by.any(taught => taught.from.date == date) { return :taught }
  if is_forgotten(interval, all) { return :forgotten }
  if @odd.has(date) or interval.rose_by_itself() { return :odd }

  // A cistern that was found empty ran dry, whether or not anybody was logging.
  if not interval.absences.is_empty() and interval.to.volume > 0 { return :unlogged }
  if edges.at_rates(house, interval, @model).nearest_edge() == :floor { :dry } else { :brimming }
}

fn is_forgotten(interval: Interval, all: [Interval]) -> Bool {
  newest = all.last() else return false
  time.days_between(interval.to.date, newest.to.date) > memory_days
}

fn lessons(house: House, intervals: [Interval], rough: Model) -> List<Lesson> {
  intervals.map(interval => Lesson.of(interval, house, rough))
}

fn rough_fit(house: House, intervals: [Interval], rough: Model) -> Model {
  samples = model.samples(lessons(house, intervals, rough))
  Model.of(regression.robust_fit(samples, model.guesses(house)), [])
}

fn fit_without(house: House, all: [Lesson], odd: [time.Date]) -> Model {
  kept = all.filter(lesson => not odd.has(lesson.from))
  model.fit(house, kept, model.find_changes(house, kept))
}

// A misread dip or a load that nobody logged stands out from the intervals on both sides of it. A
// new leak doesn't, since they're off in the same direction, and so it's kept.
fn find_odd(all: [Lesson], assumed: Model) -> List<time.Date> {
  estimates = [assumed.roof_yield, assumed.use_per_person] + assumed.losses
  surprises = model.samples(all, assumed.changes).map(sample => sample.surprise(estimates))
  usual = usual_surprise(surprises)
  daily = List.filled_by(all.size, i => surprises[i] * all[i].spread / all[i].days)

  var odd = List<time.Date>()
  for i, surprise in surprises {
    neighbors = [daily.get(i - 1) else 0.0, daily.get(i + 1) else 0.0]
    has_company = neighbors.any(neighbor => neighbor * daily[i] > daily[i] * daily[i] / 3.0)
    if surprise.abs() > 5.0 * usual and not has_company { odd.push(all[i].from) }
  }

  odd
}

// For normal noise, the standard deviation is about one and a half times the median size.
fn usual_surprise(surprises: [F64]) -> F64 {
  var sizes = surprises.map(surprise => surprise.abs())
  sizes.sort_with((a, b) => a < b)
  max(1.5 * (sizes.get(sizes.size / 2) else 0.0), 1.0)
}

// Nothing goes over the top at these rates, even if rain that may have fallen sooner did.
spec fn has_room(house: House, interval: Interval, assumed: Model) -> Bool {
  (rates, capacity) = (assumed.rates_from(interval.from.date), house.cistern.capacity())
  is_all_kept(interval.run(rates, capacity).total)
    and if interval.with_rain_first() is some(sooner) {
      is_all_kept(sooner.run(rates, capacity).total)
    }
}

spec fn is_all_kept(flow: water.Flow) -> Bool {
  flow.rain_overflowed == 0 and flow.delivery_spilled == 0
}
