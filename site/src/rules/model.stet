// What the log says about this house, and how that's worked out from a set of intervals.
import time
import ./cistern { Liters, to_float }
import ./ledger { Interval }
import ./logbook { House }
import ./rates { Rates }
import ./regression { Estimate, Sample }

// A leak can start or be mended, so the steady loss has a rate from each of `changes` on, and one
// for the time before the first of them.
pub data Model {
  roof_yield: Estimate,
  use_per_person: Estimate,
  losses: List<Estimate>,
  changes: List<time.Date>,
}

pub fn Model.rates_from(self, date: time.Date) -> Rates {
  Rates {
    roof_yield: whole(@roof_yield),
    use_per_person: whole(@use_per_person),
    loss: whole(@losses[period_of(date, @changes)]),
  }
}

pub fn Model.latest_loss(self) -> Estimate { @losses[@changes.size] }

pub fn whole(estimate: Estimate) -> Liters {
  estimate.value.round().to_int_clamped(0, 1_000_000_000)
}

// How far off an estimate may be, which is two standard errors.
pub fn doubt(estimate: Estimate) -> Liters {
  whole(Estimate { ..estimate, value: 2.0 * estimate.error })
}

fn period_of(date: time.Date, changes: [time.Date]) -> Size {
  changes.count(change => change <= date)
}

pub fn Model.of(estimates: [Estimate], changes: [time.Date]) -> Model {
  Model { roof_yield: estimates[0], use_per_person: estimates[1], losses: estimates[2..], changes }
}

// Until the log says otherwise, a roof collects four fifths of its rain, a person uses 150 liters a
// day, and nothing leaks.
pub fn guesses(house: House, change_count: Size = 0) -> List<Estimate> {
  area = F64(house.roof_area)
  var all: List<Estimate> = [
    Estimate { value: 0.8 * area, error: 0.3 * area },
    Estimate { value: 150.0, error: 75.0 },
    Estimate { value: 0.0, error: 150.0 },
  ]

  // A loss that has just changed could be of any size.
  all.grow_by(change_count, Estimate { value: 0.0, error: 2000.0 })
  all
}

// An interval boiled down to the totals that the fit needs. `change` leaves out the deliveries.
pub data Lesson { from: time.Date, rain: F64, nights: F64, days: F64, change: F64, spread: F64 }

// The spread allows half a centimeter on each dip, and a little on everything that flowed.
pub fn Lesson.of(interval: Interval, house: House, rough: Model) -> Lesson {
  (rain, nights) = (to_float(interval.rain()), F64(interval.nights()))
  dip = 0.5 * max(F64(house.cistern.capacity()) / F64(house.cistern.height), 1.0)
  doubts = [
    dip,
    dip,
    0.06 * rain * rough.roof_yield.value,
    0.06 * nights * rough.use_per_person.value,
    0.02 * F64(interval.delivered()),
  ]

  Lesson {
    from: interval.from.date,
    rain,
    nights,
    days: F64(interval.days.size),
    change: F64(interval.to.volume - interval.from.volume - interval.delivered()),
    spread: doubts.sum(doubt => doubt * doubt).sqrt(),
  }
}

pub fn Lesson.of_each(intervals: [Interval], house: House, rough: Model) -> List<Lesson> {
  intervals.map(interval => Lesson.of(interval, house, rough))
}

pub fn samples(lessons: [Lesson], changes: [time.Date] = []) -> List<Sample> {
  lessons.map(lesson => {
    var inputs: List<F64> = [lesson.rain, -lesson.nights]
    inputs.grow_by(changes.size + 1, 0.0)
    inputs[2 + period_of(lesson.from, changes)] = -lesson.days
    Sample { inputs, output: lesson.change, spread: lesson.spread }
  })
}

pub fn fit(house: House, lessons: [Lesson], changes: [time.Date]) -> Model {
  Model.of(regression.fit(samples(lessons, changes), guesses(house, changes.size)), changes)
}

// This has just one loss, and gives little weight to an interval that's far out.
pub fn rough_fit(house: House, intervals: [Interval], rough: Model) -> Model {
  all = samples(Lesson.of_each(intervals, house, rough))
  Model.of(regression.robust_fit(all, guesses(house)), [])
}

const max_changes = 3
const max_dates_tried = 60
const fewest_lessons_in_a_period = 3

// A change has to explain as much as one result that's four standard errors out. The bar is high
// because so many dates are tried.
const least_improvement = 16.0

// Returns the dates on which the steady loss seems to have changed, in order.
pub fn find_changes(house: House, lessons: [Lesson]) -> List<time.Date> {
  var changes = List<time.Date>(), tried = List<time.Date>()
  for _ in 0..max_changes {
    best = with_best_change(house, lessons, tried) else break
    (before, _) = judge(house, lessons, tried)
    (after, scatter) = judge(house, lessons, best)
    bar = least_improvement * scatter * scatter
    if before - after >= bar { changes = best }

    // A mend explains less until the leak's return is dated too, so half the bar earns another try.
    if before - after < bar / 2.0 { break }
    tried = best
  }

  changes
}

fn with_best_change(house: House, lessons: [Lesson], changes: [time.Date]) -> List<time.Date>? {
  var best: List<time.Date>? = none, least_misfit = 0.0

  // The dates are tried from the newest back, since a fresh leak matters most.
  stride = max(lessons.size.ceil_div(max_dates_tried), 1)
  for back in fewest_lessons_in_a_period..lessons.size by stride {
    var tried: List<time.Date> = changes
    tried.push(lessons[lessons.size - back].from)
    tried.sort()
    if not leaves_enough_lessons(lessons, tried) { continue }

    (misfit, _) = judge(house, lessons, tried)
    if best is none or misfit < least_misfit { (best, least_misfit) = (some(tried), misfit) }
  }

  best
}

fn leaves_enough_lessons(lessons: [Lesson], changes: [time.Date]) -> Bool {
  var counts = List.filled(changes.size + 1, 0)
  for lesson in lessons { counts[period_of(lesson.from, changes)] += 1 }

  counts.all(count => count >= fewest_lessons_in_a_period)
}

// Returns the misfit and the scatter that are left when the loss may change on these dates.
fn judge(house: House, lessons: [Lesson], changes: [time.Date]) -> (F64, F64) {
  all = samples(lessons, changes)
  estimates = regression.fit(all, guesses(house, changes.size))
  (regression.misfit(all, estimates), regression.scatter(all, estimates))
}

pub type Leak = likely | unclear | unlikely

pub fn Model.leak(self) -> Leak {
  loss = @latest_loss()
  if loss.value >= 20.0 and loss.value >= 3.0 * loss.error { return :likely }
  if loss.value + 2.0 * loss.error <= 60.0 { :unlikely } else { :unclear }
}
