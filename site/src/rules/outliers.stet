// Finds the odd intervals. A misread dip or a load that nobody logged stands out from the intervals
// on both sides of it. A new leak doesn't, since they're off in the same direction, so it's kept.
import time
import ./model { Lesson, Model }

// An odd interval is over this many standard deviations out.
const most_deviations = 5.0

// For normal noise, the standard deviation is about one and a half times the median size.
const deviation_per_median = 1.5

// A surprise is measured in its lesson's spread, and no log is taken to be more exact than that.
const least_deviation = 1.0

// A neighbor keeps an interval company if it's off the same way, by over a third as much a day.
const company_divisor = 3.0

// Returns the first day of each odd interval.
pub fn find(all: [Lesson], assumed: Model) -> List<time.Date> {
  estimates = [assumed.roof_yield, assumed.use_per_person] + assumed.losses
  surprises = model.samples(all, assumed.changes).map(sample => sample.surprise(estimates))
  limit = most_deviations * deviation(surprises)
  daily = List.filled_by(all.size, i => surprises[i] * all[i].spread / all[i].days)

  var odd = List<time.Date>()
  for i, surprise in surprises {
    neighbors = [daily.get(i - 1) else 0.0, daily.get(i + 1) else 0.0]
    has_company =
      neighbors.any(neighbor => neighbor * daily[i] > daily[i] * daily[i] / company_divisor)
    if surprise.abs() > limit and not has_company { odd.push(all[i].from) }
  }

  odd
}

fn deviation(surprises: [F64]) -> F64 {
  var sizes = surprises.map(surprise => surprise.abs())
  sizes.sort_with((a, b) => a < b)
  max(deviation_per_median * (sizes.get(sizes.size / 2) else 0.0), least_deviation)
}
