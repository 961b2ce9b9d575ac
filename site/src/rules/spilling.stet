// Judges how much sooner or extra water a year can take before one of its orders spills more. A
// moved order and a part load both go by this.
import ./cistern { Liters }
import ./schedule { Terms }
import ./water { Day, Run, Step }

part proofs/spilling

// Returns the most that each day may open with, if no order is to spill more than it does in
// `steps`. The order for the day `removed`, if there is one, doesn't come. Working back from the
// year's end judges every day at once.
pub fn highest_levels(
  year: [Day],
  steps: [Step],
  terms: Terms,
  removed: Size? = none,
) -> List<Int> {
  require steps.size == year.size
  claim result.size == year.size + 1
  claim every at in 0..=year.size { is_highest(result[at], at, year, steps, removed, terms) }

  var highest = List.filled(year.size + 1, Int(terms.capacity))
  for at in reverse 0..year.size {
    day = if removed == at { Day { ..year[at], delivery: 0 } } else { year[at] }
    for_its_order = terms.capacity - day.delivery + steps[at].flow.delivery_spilled
    for_later_ones = highest_opening(day, highest[at + 1], terms.capacity)
    highest[at] = min(min(for_its_order, for_later_ones), terms.capacity)
  }

  highest
}

// Returns the most that a day may open with, if it's to close with no more than `limit`. That's
// below 0 if even an empty cistern would close with more.
fn highest_opening(day: Day, limit: Int, capacity: Liters) -> Int {
  if water.pass_day(capacity, day, capacity).closing <= limit { return capacity }
  if day.runoff > limit { -1 } else { limit - day.runoff + day.demand + day.loss - day.delivery }
}

// The rest of this file says what it means for an order to spill more.

// If day `at` opens at `level`, and nothing comes on the day `removed`, then no day from `at` on
// spills more than it does in `steps`.
pub spec fn spills_no_more(
  level: Int,
  at: Int,
  year: [Day],
  steps: [Step],
  removed: Size?,
  terms: Terms,
) -> Bool {
  decreases max(year.size - at, 0)

  (some(logged), some(step)) = (year.get(at), steps.get(at)) else return true
  day = if removed == at { Day { ..logged, delivery: 0 } } else { logged }
  level + day.delivery - terms.capacity <= step.flow.delivery_spilled
    and spills_no_more(schedule.next_level(level, day, terms), at + 1, year, steps, removed, terms)
}

spec fn is_highest(
  limit: Int,
  at: Int,
  year: [Day],
  steps: [Step],
  removed: Size?,
  terms: Terms,
) -> Bool {
  limit <= terms.capacity and every level in 0..=terms.capacity {
    (level <= limit) == spills_no_more(level, at, year, steps, removed, terms)
  }
}

// A load on `day` would make the order for `order_day` spill more in some year, and no earlier one.
pub spec fn is_first_spilled(
  order_day: Int,
  day: Int,
  years: [List<Day>],
  idle: [Run],
  terms: Terms,
) -> Bool {
  is_spilled = any y in 0..years.size {
    years[y][order_day].delivery > 0
      and schedule.spills_more(idle[y].steps[day].opening, years[y], day, order_day, terms)
  }

  is_spilled and every y in 0..years.size {
    every sooner in day..order_day {
      not schedule.spills_more(idle[y].steps[day].opening, years[y], day, sooner, terms)
    }
  }
}
