// Finds a sooner day for an order. Suggested loads play no part, since they may never be ordered.
import ./cistern { Liters }
import ./schedule { Terms }
import ./water { Day, Run, Step }

part proofs/moving

// `new_day` is none if there's no day that the order could be moved to.
pub data Offer { key order_day: Size, new_day: Size? }

// `idle` has each year's replay with the orders as they are. The new day is no later than `latest`.
pub fn offer(
  order_day: Size,
  latest: Size,
  years: [List<Day>],
  idle: [Run],
  terms: Terms,
) -> Offer {
  require idle.size == years.size
  require every y in 0..years.size {
    order_day < years[y].size and idle[y].steps.size == years[y].size
  }

  claim result.order_day == order_day and is_right(result, latest, years, idle, terms)

  highest =
    List.filled_by(years.size, y => highest_levels(years[y], idle[y].steps, order_day, terms))
  for day in reverse 0..min(order_day, latest + 1) {
    if terms.is_usable(day) and can_take(day, order_day, years, idle, highest) {
      return Offer { order_day, new_day: day }
    }
  }

  Offer { order_day, new_day: none }
}

fn can_take(
  day: Size,
  order_day: Size,
  years: [List<Day>],
  idle: [Run],
  highest: [List<Int>],
) -> Bool {
  for y, year in years {
    loaded = idle[y].steps[day].opening + year[order_day].delivery
    if year[day].delivery > 0 or loaded > highest[y][day] { return false }
  }

  true
}

// Returns the most that each day may open with, once the order is gone from `order_day`, if no
// other is to spill more than it does in `steps`. Working back from the year's end judges every day
// at once.
pub fn highest_levels(year: [Day], steps: [Step], order_day: Size, terms: Terms) -> List<Int> {
  require steps.size == year.size
  claim result.size == year.size + 1
  claim every at in 0..=year.size { is_highest(result[at], at, year, steps, order_day, terms) }

  var highest = List.filled(year.size + 1, Int(terms.capacity))
  for at in reverse 0..year.size {
    day = if at == order_day { Day { ..year[at], delivery: 0 } } else { year[at] }
    for_its_order = terms.capacity - day.delivery + steps[at].flow.delivery_spilled
    for_later_ones = highest_opening(day, highest[at + 1], terms.capacity)
    highest[at] = min(min(for_its_order, for_later_ones), terms.capacity)
  }

  highest
}

// Returns the most that a day may open with, if it's to close with no more than `limit`. That's
// below 0 if even an empty cistern would close with more.
fn highest_opening(day: Day, limit: Int, capacity: Liters) -> Int {
  if water.pass_day(capacity, day, capacity).closing <= limit { return capacity }
  if day.runoff > limit { -1 } else { limit - day.runoff + day.demand + day.loss - day.delivery }
}

// The rest of this file says what the claims above mean.

// The new day is the latest that would do.
pub spec fn is_right(
  it: Offer,
  latest: Int,
  years: [List<Day>],
  idle: [Run],
  terms: Terms,
) -> Bool {
  end = min(it.order_day, latest + 1)
  (if it.new_day is some(day) {
    day < end and would_do(day, it.order_day, years, idle, terms)
  })
    and every later in (it.new_day else -1) + 1..end {
      not would_do(later, it.order_day, years, idle, terms)
    }
}

// The day is usable and has no order. In every year, this one fits whole and no other spills more.
spec fn would_do(day: Int, order_day: Int, years: [List<Day>], idle: [Run], terms: Terms) -> Bool {
  terms.is_usable(day) and every y, year in years {
    loaded = idle[y].steps[day].opening + year[order_day].delivery
    year[day].delivery == 0
      and loaded <= terms.capacity
      and spills_no_more(loaded, day, year, idle[y].steps, order_day, terms)
  }
}

// If day `at` opens at `level`, and nothing comes on `order_day`, then no day from `at` on spills
// more than it does in `steps`.
pub spec fn spills_no_more(
  level: Int,
  at: Int,
  year: [Day],
  steps: [Step],
  order_day: Int,
  terms: Terms,
) -> Bool {
  decreases max(year.size - at, 0)

  (some(logged), some(step)) = (year.get(at), steps.get(at)) else return true
  day = if at == order_day { Day { ..logged, delivery: 0 } } else { logged }
  level + day.delivery - terms.capacity <= step.flow.delivery_spilled
    and spills_no_more(
      schedule.next_level(level, day, terms),
      at + 1,
      year,
      steps,
      order_day,
      terms,
    )
}

spec fn is_highest(
  limit: Int,
  at: Int,
  year: [Day],
  steps: [Step],
  order_day: Int,
  terms: Terms,
) -> Bool {
  limit <= terms.capacity and every level in 0..=terms.capacity {
    (level <= limit) == spills_no_more(level, at, year, steps, order_day, terms)
  }
}
