// Sizes a part load, for a day that may have too little room for a whole one. Suggested loads play
// no part, since they may never be ordered.
import ./cistern { Liters }
import ./logbook { Load, max_load }
import ./schedule { Terms }
import ./spilling
import ./water { Day, Run, Step }

part proofs/part_load

// The tanker sells part loads in multiples of this many liters.
pub const unit = 1000

// `liters` is none if not even one unit would do. If there's room for another unit but it would
// spill an order, `order_in_the_way` has that order's day.
pub data PartLoad { day: Size, liters: Load?, order_in_the_way: Size? }

// `idle` has each year's replay with the orders as they are.
pub fn suggest(day: Size, years: [List<Day>], idle: [Run], terms: Terms) -> PartLoad {
  require idle.size == years.size
  require every y in 0..years.size {
    day < years[y].size and years[y].size == years[0].size and idle[y].steps.size == years[y].size
  }

  claim result.day == day and is_right(result, years, idle, terms)
  claim if result.liters is some(liters) {
    every y in 0..years.size {
      idle[y].steps[day].opening + years[y][day].delivery + liters <= terms.capacity
    }
  }

  levels = idle.map(run => run.steps[day].opening)
  limits = List.filled_by(years.size, y => {
    highest = spilling.highest_levels(years[y], idle[y].steps, terms)[day]
    room = schedule.room(levels[y], years[y][day], terms)
    min(min(room, highest - levels[y]), max_load - years[y][day].delivery)
  })

  limit = limits.min() else panic("there's always a year to replay")
  liters = max(limit, 0) / unit * unit

  larger = Terms { ..terms, load: liters + unit }
  order_in_the_way = if schedule.fits_all(levels, years, day, larger) {
    schedule.first_order_spilled(levels, years, day, larger)
  } else {
    none
  }

  PartLoad { day, liters: Load.of(liters), order_in_the_way }
}

// The rest of this file says what the claims above mean.

// The amount is the largest number of thousands that would do. An order that's named is the first
// that another thousand would spill.
pub spec fn is_right(it: PartLoad, years: [List<Day>], idle: [Run], terms: Terms) -> Bool {
  opaque

  require idle.size == years.size
  require every y in 0..years.size {
    it.day < years[y].size and idle[y].steps.size == years[y].size
  }

  liters = it.liters else 0
  liters % 1000 == 0
    and (liters == 0 or would_do(liters, it.day, years, idle, terms))
    and (every more: Int {
      more < liters + 1000 or not would_do(more, it.day, years, idle, terms)
    })
    and if it.order_in_the_way is some(order_day) {
      larger = Terms { ..terms, load: liters + 1000 }
      (every year in years { it.day <= order_day < year.size })
        and spilling.is_first_spilled(order_day, it.day, years, idle, larger)
    }
}

// The log can hold the day's total. In every year, all of it fits and no later order spills more.
spec fn would_do(liters: Int, day: Int, years: [List<Day>], idle: [Run], terms: Terms) -> Bool {
  every y, year in years {
    total = year[day].delivery + liters
    opening = idle[y].steps[day].opening
    total <= 1_000_000
      and opening + total <= terms.capacity
      and spilling.spills_no_more(opening + liters, day, year, idle[y].steps, none, terms)
  }
}
