// Turns the schedule into the one thing that the owner should do next.
import ./cistern { Liters }
import ./schedule { Schedule, Terms }
import ./water { Day, Run }

// The load fits on every day from `earliest` to `day`. Without it, the driest year is below the
// reserve on `low_day`. `spare_room` is what the wettest year has left once the load is in.
pub data Suggestion { day: Size, earliest: Size, low_day: Size, spare_room: Liters }

// `no_room` means that water will be needed before a whole load is sure to fit.
// `order_too_late` means that a load would fit then, but would spill the order for `order_day`.
pub type Advice =
  | enough
  | order(Suggestion)
  | no_room(low_day: Size, room: Liters)
  | order_too_late(low_day: Size, order_day: Size)

// `idle` has each year's replay without any suggested load.
pub fn advise(years: [List<Day>], idle: [Run], plan: Schedule, terms: Terms) -> Advice {
  claim if result is :order(suggestion) { plan.has_load.get(suggestion.day) == true }

  low_day = idle.filter_map(run => first_low(run, terms.first_day, terms)).min() else return :enough
  day = plan.has_load[..low_day + 1].find(true) else {
    if plan.order_in_the_way[low_day] is some(order_day) {
      return :order_too_late(low_day, order_day)
    }

    return :no_room(low_day, max(least_room(years, idle, low_day, terms), 0))
  }

  var earliest = day
  while earliest > terms.first_day and least_room(years, idle, earliest - 1, terms) >= terms.load {
    earliest -= 1
  }

  spare_room = least_room(years, idle, day, terms) - terms.load
  :order(Suggestion { day, earliest, low_day, spare_room })
}

pub fn first_low(run: Run, from: Size, terms: Terms) -> Size? {
  for day in from..run.steps.size {
    if schedule.is_low(run.steps[day], terms) { return day }
  }

  none
}

fn least_room(years: [List<Day>], runs: [Run], day: Size, terms: Terms) -> Int {
  rooms =
    List.filled_by(runs.size, y => schedule.room(runs[y].steps[day].opening, years[y][day], terms))
  rooms.min() else panic("there's always a year to replay")
}
