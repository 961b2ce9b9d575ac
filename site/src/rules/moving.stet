// Finds a sooner day for an order. Suggested loads play no part, since they may never be ordered.
import ./cistern { Liters }
import ./schedule { Terms }
import ./spilling
import ./water { Day, Run, Step }

part proofs/moving

// `new_day` is none if there's no day that the order could be moved to.
pub data Offer { key order_day: Size, new_day: Size? }

// `idle` has each year's replay with the orders as they are. The new day is no later than `latest`.
pub fn offer(
  order_day: Size,
  latest: Size,
  years: [List<Day>],
  idle: [Run],
  terms: Terms,
) -> Offer {
  require idle.size == years.size
  require every y in 0..years.size {
    order_day < years[y].size and idle[y].steps.size == years[y].size
  }

  claim result.order_day == order_day and is_right(result, latest, years, idle, terms)

  highest = List.filled_by(
    years.size,
    y => spilling.highest_levels(years[y], idle[y].steps, terms, removed: order_day),
  )
  for day in reverse 0..min(order_day, latest + 1) {
    if terms.is_usable(day) and can_take(day, order_day, years, idle, highest) {
      return Offer { order_day, new_day: day }
    }
  }

  Offer { order_day, new_day: none }
}

fn can_take(
  day: Size,
  order_day: Size,
  years: [List<Day>],
  idle: [Run],
  highest: [List<Int>],
) -> Bool {
  for y, year in years {
    loaded = idle[y].steps[day].opening + year[order_day].delivery
    if year[day].delivery > 0 or loaded > highest[y][day] { return false }
  }

  true
}

// The rest of this file says what the claims above mean.

// The new day is the latest that would do.
pub spec fn is_right(
  it: Offer,
  latest: Int,
  years: [List<Day>],
  idle: [Run],
  terms: Terms,
) -> Bool {
  end = min(it.order_day, latest + 1)
  (if it.new_day is some(day) {
    day < end and would_do(day, it.order_day, years, idle, terms)
  })
    and every later in (it.new_day else -1) + 1..end {
      not would_do(later, it.order_day, years, idle, terms)
    }
}

// The day is usable and has no order. In every year, this one fits whole and no other spills more.
spec fn would_do(day: Int, order_day: Size, years: [List<Day>], idle: [Run], terms: Terms) -> Bool {
  terms.is_usable(day) and every y, year in years {
    loaded = idle[y].steps[day].opening + year[order_day].delivery
    year[day].delivery == 0
      and loaded <= terms.capacity
      and spilling.spills_no_more(loaded, day, year, idle[y].steps, order_day, terms)
  }
}
