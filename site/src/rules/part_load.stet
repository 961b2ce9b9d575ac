// Sizes a part load, for a day that may have too little room for a whole one. Suggested loads play
// no part, since they may never be ordered.
import ./logbook { Load, max_load }
import ./moving
import ./schedule { Terms }
import ./water { Day, Run }

// The tanker sells part loads in multiples of this many liters.
pub const unit = 1000

// `liters` is none if not even one unit would do. If there's room for another unit but it would
// spill an order, `order_in_the_way` has that order's day.
pub data PartLoad { day: Size, liters: Load?, order_in_the_way: Size? }

// `idle` has each year's replay with the orders as they are.
pub fn suggest(day: Size, years: [List<Day>], idle: [Run], terms: Terms) -> PartLoad {
  require idle.size == years.size
  require every y in 0..years.size { day < years[y].size and idle[y].steps.size == years[y].size }

  levels = idle.map(run => run.steps[day].opening)
  limits = List.filled_by(years.size, y => {
    // With the day's own order taken away, this is the most that all of its loads may fill it to.
    highest = moving.highest_levels(years[y], idle[y].steps, day, terms)[day]
    min(highest - levels[y], max_load) - years[y][day].delivery
  })

  limit = limits.min() else panic("there's always a year to replay")
  liters = max(limit, 0) / unit * unit

  larger = Terms { ..terms, load: liters + unit }
  order_in_the_way = if schedule.fits_all(levels, years, day, larger) {
    schedule.first_order_spilled(levels, years, day, larger)
  } else {
    none
  }

  PartLoad { day, liters: Load.of(liters), order_in_the_way }
}
