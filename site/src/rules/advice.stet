// Turns the schedule into the one thing that the owner should do next.
import ./cistern { Liters }
import ./moving { Offer }
import ./part_load { PartLoad }
import ./schedule { Schedule, Terms }
import ./spilling
import ./water { Day, Run }

part proofs/advice

// The load fits on every open day from `earliest` to `day`. Without it, the driest year is below
// the reserve on `low_day`. `spare_room` is what the wettest year has left once the load is in.
// `order_at_risk` is the last closed day in between whose order might spill if the load came first.
pub data Suggestion {
  day: Size,
  earliest: Size,
  low_day: Size,
  spare_room: Liters,
  order_at_risk: Size? = none,
}

// The last chance is the last usable day up to the low one. `no_room` means that a whole load isn't
// sure to fit then, and its part load is for that day. `order_too_late` means that it would fit,
// but would spill the order in its offer. `cannot_come` means that there's no such day.
pub type Advice =
  | enough
  | order(Suggestion)
  | no_room(low_day: Size, room: Liters, part: PartLoad)
  | order_too_late(low_day: Size, last_chance: Size, offer: Offer)
  | cannot_come(low_day: Size, first_usable: Size?)

// `idle` has each year's replay from `opening`, without any suggested load.
pub fn advise(
  opening: Liters,
  years: [List<Day>],
  idle: [Run],
  plan: Schedule,
  terms: Terms,
) -> Advice {
  proved require opening <= terms.capacity and idle.size == years.size
  proved require every y in 0..years.size {
    water.follows(idle[y].steps, opening, years[y], terms.capacity)
  }

  proved require schedule.keeps_the_rule(
    plan.has_load, plan.order_in_the_way, opening, years, terms,
  )
  claim if result is :order(suggestion) { plan.has_load.get(suggestion.day) == true }
  claim is_right(result, years, idle, plan.has_load, terms)

  // A low day that the notice allows is never passed over, whether or not it's open.
  claim every run in idle {
    every day in terms.first_day..run.steps.size {
      if schedule.is_low(run.steps[day], terms) { low_day_of(result) is some(told) and told <= day }
    }
  }

  // A part load is less than a load, and fits beside its day's order in every year.
  claim if result is :no_room(_, _, part) and part.liters is some(liters) {
    liters < terms.load
      and every y in 0..years.size { liters <= room_on(part.day, years[y], idle[y], terms) }
  }

  prove every day in 0..plan.has_load.size {
    if not has_load_before(plan.has_load, day) {
      agrees_with_idle(opening, years, idle, plan.has_load, day, terms)
    }
  } by {
    before_any_load(opening, years, idle, plan.has_load, day, terms)
  }

  low_day = first_low_of(idle, terms.first_day, terms) else return :enough
  day = plan.has_load[..low_day + 1].find(true) else {
    last_chance = terms.last_usable(low_day)
      else return :cannot_come(low_day, terms.first_usable(plan.has_load.size))

    proof needed_on_last_chance(opening, years, idle, last_chance, low_day, terms)
    if plan.order_in_the_way[last_chance] is some(order_day) {
      offer = moving.offer(order_day, low_day, years, idle, terms)
      return :order_too_late(low_day, last_chance, offer)
    }

    room = max(least_room(years, idle, last_chance, terms), 0)
    return :no_room(low_day, room, part_load.suggest(last_chance, years, idle, terms))
  }

  earliest = earliest_fit(day, years, idle, terms)
  spare_room = least_room(years, idle, day, terms) - terms.load
  order_at_risk = last_crowded_order(earliest, day, years, idle, terms)
  :order(Suggestion { day, earliest, low_day, spare_room, order_at_risk })
}

fn earliest_fit(day: Size, years: [List<Day>], idle: [Run], terms: Terms) -> Size {
  proved require idle.size == years.size
    and idle.all(run => day < run.steps.size)
    and years.all(year => day < year.size)
  proved require terms.is_usable(day) and fits_on(day, years, idle, terms)
  claim result <= day and fits_from(result, day, years, idle, terms)
  claim every sooner in 0..result { not fits_from(sooner, day, years, idle, terms) }

  var earliest = day
  for sooner in reverse terms.first_day..day {
    invariant sooner <= earliest <= day and fits_from(earliest, day, years, idle, terms)
    invariant every between in sooner..earliest { not terms.is_open(between) }

    if not terms.is_open(sooner) { continue }
    if least_room(years, idle, sooner, terms) < terms.load { break }
    earliest = sooner
  }

  earliest
}

// Returns the last day before `until`, and no sooner than `from`, whose order leaves no room for a
// load.
fn last_crowded_order(
  from: Size,
  until: Size,
  years: [List<Day>],
  idle: [Run],
  terms: Terms,
) -> Size? {
  proved require idle.size == years.size
    and idle.all(run => until < run.steps.size)
    and years.all(year => until < year.size)

  for day in reverse from..until {
    has_order = years.any(year => year[day].delivery > 0)
    if has_order and least_room(years, idle, day, terms) < terms.load { return day }
  }

  none
}

// Returns the first day, counting from `from`, on which any of the runs is low.
pub fn first_low_of(runs: [Run], from: Size, terms: Terms) -> Size? {
  claim if result is some(day) { is_first_low(day, from, runs, terms) }
  claim if result is none {
    every day: Size { day < from or not is_low_on(day, runs, terms) }
  }

  runs.filter_map(run => first_low(run, from, terms)).min()
}

pub fn first_low(run: Run, from: Size, terms: Terms) -> Size? {
  claim if result is some(day) {
    from <= day < run.steps.size and schedule.is_low(run.steps[day], terms)
  }

  claim every day in from..(result else run.steps.size) {
    not schedule.is_low(run.steps[day], terms)
  }

  for day in from..run.steps.size {
    if schedule.is_low(run.steps[day], terms) { return day }
  }

  none
}

fn least_room(years: [List<Day>], runs: [Run], day: Size, terms: Terms) -> Int {
  proved require runs.size == years.size
    and runs.all(run => day < run.steps.size)
    and years.all(year => day < year.size)
  claim is_least_room(result, day, years, runs, terms)

  rooms =
    List.filled_by(runs.size, y => schedule.room(runs[y].steps[day].opening, years[y][day], terms))
  rooms.min() else panic("there's always a year to replay")
}

// The rest of this file says what each piece of advice means.

pub spec fn is_right(
  advice: Advice,
  years: [List<Day>],
  idle: [Run],
  has_load: [Bool],
  terms: Terms,
) -> Bool {
  opaque

  require idle.size == years.size
  require every y in 0..years.size {
    years[y].size == has_load.size and idle[y].steps.size == has_load.size
  }

  // The owner is told of the first day, from when the notice allows, on which any year is low.
  low_day = low_day_of(advice)
    else return not has_load_before(has_load, has_load.size)
      and every day in terms.first_day..has_load.size { not is_low_on(day, idle, terms) }

  is_unserved = not has_load_before(has_load, low_day + 1)
  is_first_low(low_day, terms.first_day, idle, terms) and match advice {
    :enough => false
    :order(suggestion) => is_first_load(suggestion, years, idle, has_load, terms)
    :no_room(_, room, part) => is_unserved
      and is_last_usable(part.day, low_day, terms)
      and is_short_of_room(room, part.day, years, idle, terms)
      and part_load.is_right(part, years, idle, terms)
    :order_too_late(_, day, offer) => is_unserved
      and is_last_usable(day, low_day, terms)
      and fits_on(day, years, idle, terms)
      and day < offer.order_day < has_load.size
      and spilling.is_first_spilled(offer.order_day, day, years, idle, terms)
      and moving.is_right(offer, low_day, years, idle, terms)
    :cannot_come(_, first_usable) => is_unserved
      and (if first_usable is some(day) { low_day < day < has_load.size and terms.is_usable(day) })
      and every sooner in 0..(first_usable else has_load.size) { not terms.is_usable(sooner) }
  }
}

pub spec fn low_day_of(advice: Advice) -> Int? {
  match advice {
    :enough => none
    :order(suggestion) => some(suggestion.low_day)
    :no_room(low_day, _, _) | :order_too_late(low_day, _, _) => some(low_day)
    :cannot_come(low_day, _) => some(low_day)
  }
}

spec fn is_last_usable(day: Int, low_day: Int, terms: Terms) -> Bool {
  day <= low_day
    and terms.is_usable(day)
    and every later in day + 1..=low_day { not terms.is_usable(later) }
}

// It's the schedule's first load, which comes by the low day.
spec fn is_first_load(
  suggestion: Suggestion,
  years: [List<Day>],
  idle: [Run],
  has_load: [Bool],
  terms: Terms,
) -> Bool {
  (day, earliest) = (suggestion.day, suggestion.earliest)
  has_load.get(day) == true
    and not has_load_before(has_load, day)
    and earliest <= day <= suggestion.low_day
    and fits_from(earliest, day, years, idle, terms)
    and (every sooner in 0..earliest { not fits_from(sooner, day, years, idle, terms) })
    and is_least_room(terms.load + suggestion.spare_room, day, years, idle, terms)
}

// `first` is usable, and a load fits on every open day from then to `last`.
spec fn fits_from(first: Int, last: Int, years: [List<Day>], idle: [Run], terms: Terms) -> Bool {
  terms.is_usable(first)
    and every day in first..=last { not terms.is_open(day) or fits_on(day, years, idle, terms) }
}

// If an order overfills the cistern by itself, the room is given as 0.
spec fn is_short_of_room(
  room: Int,
  day: Int,
  years: [List<Day>],
  idle: [Run],
  terms: Terms,
) -> Bool {
  is_overfilled = any y in 0..years.size { room_on(day, years[y], idle[y], terms) < 0 }
  not fits_on(day, years, idle, terms)
    and (if is_overfilled { room == 0 } else { is_least_room(room, day, years, idle, terms) })
}

// Some year ends the day below the reserve, or can't give the guests all that they'd use.
pub spec fn is_low_on(day: Int, runs: [Run], terms: Terms) -> Bool {
  any run in runs {
    run.steps.get(day) is some(step) and (step.closing < terms.reserve or step.flow.unmet > 0)
  }
}

pub spec fn is_first_low(day: Int, from: Int, runs: [Run], terms: Terms) -> Bool {
  from <= day
    and is_low_on(day, runs, terms)
    and every sooner in from..day { not is_low_on(sooner, runs, terms) }
}

spec fn has_load_before(has_load: [Bool], day: Int) -> Bool {
  any sooner in 0..min(day, has_load.size) { has_load[sooner] }
}

spec fn fits_on(day: Int, years: [List<Day>], runs: [Run], terms: Terms) -> Bool {
  every y in 0..years.size { room_on(day, years[y], runs[y], terms) >= terms.load }
}

spec fn is_least_room(room: Int, day: Int, years: [List<Day>], runs: [Run], terms: Terms) -> Bool {
  (any y in 0..years.size { room_on(day, years[y], runs[y], terms) == room })
    and every y in 0..years.size { room_on(day, years[y], runs[y], terms) >= room }
}

spec fn room_on(day: Int, year: [Day], run: Run, terms: Terms) -> Int {
  terms.capacity - run.steps[day].opening - year[day].delivery
}
