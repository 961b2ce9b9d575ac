// Decides on which days a tanker should come. Each past year's rain gives one possible future, and
// they're all played side by side, since a date has to be chosen without knowing which will come.
import ./cistern { Liters }
import ./water { Day, Run, Step }

part proofs/schedule

// A load is called this many days early, in case the wind keeps the boat in port.
pub const days_in_hand = 3

// Days are counted from tomorrow, which is day 0.
// `first_day` is the first that the notice allows.
pub data Terms {
  capacity: Liters,
  load: Liters,
  reserve: Liters,
  first_day: Size,
  closed_days: Set<Int> = Set(),
}

pub fn Terms.is_open(self, day: Int) -> Bool { not @closed_days.has(day) }

pub fn Terms.is_usable(self, day: Int) -> Bool {
  claim result == (day >= @first_day and not @closed_days.has(day))

  day >= @first_day and @is_open(day)
}

pub fn Terms.last_usable(self, up_to: Size) -> Size? {
  claim if result is some(day) { day <= up_to and @is_usable(day) }
  claim every later in (result else -1) + 1..=up_to { not @is_usable(later) }

  for day in reverse 0..=up_to {
    if @is_usable(day) { return day }
  }

  none
}

pub fn Terms.first_usable(self, length: Size) -> Size? {
  claim if result is some(day) { day < length and @is_usable(day) }
  claim every sooner in 0..(result else length) { not @is_usable(sooner) }

  for day in 0..length {
    if @is_usable(day) { return day }
  }

  none
}

pub fn is_low(step: Step, terms: Terms) -> Bool {
  step.closing < terms.reserve or step.flow.unmet > 0
}

// Returns the room that's left for a load, after any that's already ordered for the day.
pub fn room(level: Liters, day: Day, terms: Terms) -> Int { terms.capacity - level - day.delivery }

// Returns, for each day, whether a load should come, and the order that's in its way.
fn choose_days(
  opening: Liters,
  years: [List<Day>],
  length: Size,
  terms: Terms,
) -> (List<Bool>, List<Size?>) {
  require opening <= terms.capacity and years.all(year => year.size == length)
  claim result.0.size == length and result.1.size == length

  // A load is suggested on just those usable days when it fits in every year, is needed in some
  // year, and makes no order spill more in any.
  claim every day in 0..length {
    result.0[day] == is_due(opening, years, result.0[..day], terms)
  }

  claim every day in 0..length {
    is_order_in_the_way(result.1[day], opening, years, result.0[..day], terms)
  }

  var has_load = List<Bool>(), order_in_the_way = List<Size?>()
  var levels = List.filled(years.size, opening)
  for day in 0..length {
    invariant has_load.size == day and order_in_the_way.size == day and levels.size == years.size
    invariant every y in 0..years.size {
      levels[y] == level_after(opening, years[y], has_load, terms)
    }

    invariant every past in 0..day {
      has_load[past] == is_due(opening, years, has_load[..past], terms)
    }

    invariant every past in 0..day {
      is_order_in_the_way(order_in_the_way[past], opening, years, has_load[..past], terms)
    }

    is_timely = terms.is_usable(day)
      and fits_all(levels, years, day, terms)
      and is_needed(levels, years, day, terms)

    order = if is_timely { first_order_spilled(levels, years, day, terms) } else { none }
    comes = is_timely and order is none

    levels = List.filled_by(years.size, y => {
      water.pass_day(levels[y], with_load(years[y][day], comes, terms), terms.capacity).closing
    })

    has_load.push(comes)
    order_in_the_way.push(order)
  }

  (has_load, order_in_the_way)
}

// Plays one year with a load on each of the chosen days.
pub fn replay(opening: Liters, year: [Day], has_load: [Bool], terms: Terms) -> Run {
  require opening <= terms.capacity and has_load.size == year.size
  claim is_replay(result.steps, opening, year, has_load, terms)

  var run = Run(opening, terms.capacity)
  for day, comes in has_load {
    invariant run.level == level_after(opening, year, has_load[..day], terms)

    run.pass(with_load(year[day], comes, terms))
  }

  run
}

// `runs` has each year's replay, with the suggested loads in it. On a day when a load is needed and
// would fit but isn't suggested, `order_in_the_way` has the day of the first order that it would
// spill.
pub data Schedule { has_load: List<Bool>, order_in_the_way: List<Size?>, runs: List<Run> }

pub fn make(opening: Liters, years: [List<Day>], length: Size, terms: Terms) -> Schedule {
  require opening <= terms.capacity and years.all(year => year.size == length)
  claim result.has_load.size == length and result.runs.size == years.size
  claim keeps_the_rule(result.has_load, result.order_in_the_way, opening, years, terms)
  claim every y in 0..years.size {
    is_replay(result.runs[y].steps, opening, years[y], result.has_load, terms)
  }

  claim every day in 0..length {
    if result.has_load[day] { terms.is_usable(day) }
  }

  // Whichever year's rain comes, all of a suggested load goes in, and nothing spills that day.
  claim every day in 0..length {
    every run in result.runs {
      spec flow = run.steps[day].flow
      if result.has_load[day] {
        flow.delivery_stored >= terms.load and flow.delivery_spilled == 0
      }
    }
  }

  // No order spills more than it would with no suggested loads.
  claim every y in 0..years.size {
    spec idle = water.run(opening, years[y], terms.capacity)
    every day in 0..length {
      result.runs[y].steps[day].flow.delivery_spilled <= idle.steps[day].flow.delivery_spilled
    }
  }

  (has_load, order_in_the_way) = choose_days(opening, years, length, terms)
  prove every y in 0..years.size {
    every day in 0..length {
      spill_on(level_after(opening, years[y], has_load[..day], terms), years[y], day, day, terms)
        <= water.run(opening, years[y], terms.capacity).steps[day].flow.delivery_spilled
    }
  } by {
    loads_add_no_spill(opening, years[y], has_load, day, day, terms)
    idle_spill(opening, years[y], 0, day, terms)
  }

  Schedule {
    has_load,
    order_in_the_way,
    runs: years.map(year => replay(opening, year, has_load, terms)),
  }
}

fn with_load(day: Day, comes: Bool, terms: Terms) -> Day {
  if comes { Day { ..day, delivery: day.delivery + terms.load } } else { day }
}

pub fn fits_all(levels: [Liters], years: [List<Day>], day: Size, terms: Terms) -> Bool {
  require levels.size == years.size and years.all(year => day < year.size)
  claim result == every y in 0..levels.size {
    levels[y] + years[y][day].delivery + terms.load <= terms.capacity
  }

  for y, level in levels {
    if room(level, years[y][day], terms) < terms.load { return false }
  }

  true
}

fn is_needed(levels: [Liters], years: [List<Day>], day: Size, terms: Terms) -> Bool {
  require levels.size == years.size and years.all(year => day < year.size)
  claim result
    == any y in 0..levels.size { later_loads_fall_short(levels[y], years[y], day, day, terms) }

  for y, level in levels {
    if runs_low(level, years[y], day, terms) { return true }
  }

  false
}

// Tells whether a year runs low if no load comes on `skipped`, though one comes for each later open
// day. A load that doesn't fit shows that they've caught up, and what follows is for a later day to
// decide.
fn runs_low(opening: Liters, year: [Day], skipped: Size, terms: Terms) -> Bool {
  require opening <= terms.capacity
  claim result == later_loads_fall_short(opening, year, skipped, skipped, terms)

  var level = opening
  for day in skipped..year.size {
    invariant later_loads_fall_short(level, year, skipped, day, terms)
      == later_loads_fall_short(opening, year, skipped, skipped, terms)

    comes = day - days_in_hand > skipped and terms.is_open(day - days_in_hand)
    if comes and room(level, year[day], terms) < terms.load { return false }
    step = water.pass_day(level, with_load(year[day], comes, terms), terms.capacity)
    if is_low(step, terms) { return true }
    level = step.closing
  }

  false
}

// Returns the day of the first order that would spill more, in any year, if a load came on `day`.
pub fn first_order_spilled(levels: [Liters], years: [List<Day>], day: Size, terms: Terms) -> Size? {
  require levels.size == years.size and levels.all(level => level + terms.load <= terms.capacity)
  claim (result is none)
    == every y in 0..levels.size { spares_orders(levels[y], years[y], day, terms) }

  claim if result is some(order) {
    (any y in 0..levels.size {
      day <= order < years[y].size and spills_more(levels[y], years[y], day, order, terms)
    })
      and every y in 0..levels.size {
        every sooner in day..min(order, years[y].size) {
          not spills_more(levels[y], years[y], day, sooner, terms)
        }
      }
  }

  orders = List.filled_by(levels.size, y => first_spilled_in(years[y], levels[y], day, terms))
  orders.filter_map(order => order).min()
}

fn first_spilled_in(year: [Day], level: Liters, from: Size, terms: Terms) -> Size? {
  require level + terms.load <= terms.capacity
  claim (result is none) == spares_orders(level, year, from, terms)
  claim if result is some(order) {
    from <= order < year.size
      and spills_more(level, year, from, order, terms)
      and every sooner in from..order { not spills_more(level, year, from, sooner, terms) }
  }

  last_order = year.find_last_where(day => day.delivery > 0) else return none
  var plain = level, loaded = level + terms.load
  for day in from..=last_order {
    invariant every later in day..year.size {
      spill_on(level, year, from, later, terms) == spill_on(plain, year, day, later, terms)
        and spill_on(level + terms.load, year, from, later, terms)
          == spill_on(loaded, year, day, later, terms)
    }

    // Once the cistern has overflowed or run dry either way, the load makes no more difference.
    if loaded == plain { return none }

    plain_step = water.pass_day(plain, year[day], terms.capacity)
    loaded_step = water.pass_day(loaded, year[day], terms.capacity)
    if loaded_step.flow.delivery_spilled > plain_step.flow.delivery_spilled { return day }
    (plain, loaded) = (plain_step.closing, loaded_step.closing)
  }

  none
}

// The rest of this file says in plain arithmetic what the claims above mean.

// A load comes on just the days when it's due, and each order that keeps one out is named.
pub spec fn keeps_the_rule(
  has_load: [Bool],
  order_in_the_way: [Size?],
  opening: Int,
  years: [List<Day>],
  terms: Terms,
) -> Bool {
  order_in_the_way.size == has_load.size
    and (every year in years { year.size == has_load.size })
    and every day in 0..has_load.size {
      has_load[day] == is_due(opening, years, has_load[..day], terms)
        and is_order_in_the_way(order_in_the_way[day], opening, years, has_load[..day], terms)
    }
}

// The steps are those of the year's days, with a load added on just the chosen ones.
pub spec fn is_replay(
  steps: [Step],
  opening: Int,
  year: [Day],
  has_load: [Bool],
  terms: Terms,
) -> Bool {
  steps.size == year.size and has_load.size == year.size and every day, step in steps {
    arriving = year[day].delivery + (if has_load[day] { terms.load } else { 0 })
    step.opening == level_after(opening, year, has_load[..day], terms)
      and step.closing == level_after(opening, year, has_load[..day + 1], terms)
      and step.flow.delivery_spilled == max(step.opening + arriving - terms.capacity, 0)
      and step.flow.delivery_stored + step.flow.delivery_spilled == arriving
      and step.flow.unmet == max(year[day].demand - step.opening - step.flow.delivery_stored, 0)
      and step.flow.rain_stored + step.flow.rain_overflowed == year[day].runoff
  }
}

// `so_far` says which of the earlier days had a load, so its size is the day in question.
spec fn is_due(opening: Int, years: [List<Day>], so_far: [Bool], terms: Terms) -> Bool {
  is_harmless = every year in years {
    spares_orders(level_after(opening, year, so_far, terms), year, so_far.size, terms)
  }

  fits_and_is_wanted(opening, years, so_far, terms) and is_harmless
}

pub spec fn fits_and_is_wanted(
  opening: Int,
  years: [List<Day>],
  so_far: [Bool],
  terms: Terms,
) -> Bool {
  day = so_far.size
  fits = every year in years {
    level_after(opening, year, so_far, terms) + year[day].delivery + terms.load <= terms.capacity
  }

  is_wanted = any year in years {
    later_loads_fall_short(level_after(opening, year, so_far, terms), year, day, day, terms)
  }

  terms.is_usable(day) and fits and is_wanted
}

// An order is named just when it alone keeps a load out, and it's the first that would spill more.
spec fn is_order_in_the_way(
  named: Size?,
  opening: Int,
  years: [List<Day>],
  so_far: [Bool],
  terms: Terms,
) -> Bool {
  is_timely = fits_and_is_wanted(opening, years, so_far, terms)
  order = named else return is_timely == is_due(opening, years, so_far, terms)
  day = so_far.size
  is_spilled = any year in years {
    day <= order < year.size
      and spills_more(level_after(opening, year, so_far, terms), year, day, order, terms)
  }

  is_first = every year in years {
    every sooner in day..min(order, year.size) {
      not spills_more(level_after(opening, year, so_far, terms), year, day, sooner, terms)
    }
  }

  is_timely and is_spilled and is_first
}

spec fn spares_orders(level: Int, year: [Day], day: Int, terms: Terms) -> Bool {
  every later in day..year.size { not spills_more(level, year, day, later, terms) }
}

// More spills on day `to` if a load comes on day `from`, which opens at `level`.
pub spec fn spills_more(level: Int, year: [Day], from: Int, to: Int, terms: Terms) -> Bool {
  spill_on(level + terms.load, year, from, to, terms) > spill_on(level, year, from, to, terms)
}

// What spills on day `to`, if day `from` opens at `level` and only the orders come.
spec fn spill_on(level: Int, year: [Day], from: Int, to: Int, terms: Terms) -> Int {
  claim if level <= terms.capacity and from <= to and year.get(to)?.delivery == 0 { result == 0 }

  day = year.get(from) else return 0
  if from >= to { return max(level + day.delivery - terms.capacity, 0) }
  spill_on(next_level(level, day, terms), year, from + 1, to, terms)
}

pub spec fn level_after(opening: Int, year: [Day], has_load: [Bool], terms: Terms) -> Int {
  comes = has_load.last() else return opening
  day = year.get(has_load.size - 1) else return opening
  before = level_after(opening, year, has_load[..has_load.size - 1], terms)
  next_level(before + (if comes { terms.load } else { 0 }), day, terms)
}

pub spec fn next_level(level: Int, day: Day, terms: Terms) -> Int {
  filled = min(level + day.delivery, terms.capacity)
  min(max(filled - day.demand - day.loss, 0) + day.runoff, terms.capacity)
}

// Day `at` opens at `level`, and a load arrives three days after each open day that's later than
// `skipped`. The year is low before the first of those that wouldn't fit whole.
pub spec fn later_loads_fall_short(
  level: Int,
  year: [Day],
  skipped: Int,
  at: Int,
  terms: Terms,
) -> Bool {
  decreases max(year.size - at, 0)

  day = year.get(at) else return false
  comes = at - 3 > skipped and not terms.closed_days.has(at - 3)
  loaded = level + (if comes { terms.load } else { 0 })
  if comes and loaded + day.delivery > terms.capacity { return false }
  next = next_level(loaded, day, terms)
  min(loaded + day.delivery, terms.capacity) < day.demand
    or next < terms.reserve
    or later_loads_fall_short(next, year, skipped, at + 1, terms)
}
