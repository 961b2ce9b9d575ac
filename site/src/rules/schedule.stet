// Decides on which days a tanker should come. Each past year's rain gives one possible future, and
// they're all played side by side, since a date has to be chosen without knowing which will come.
import ./cistern { Liters }
import ./water { Day, Run, Step }

// A load is called this many days early, in case the wind keeps the boat in port.
pub const days_in_hand = 3

// Days are counted from tomorrow, which is day 0.
pub data Terms { capacity: Liters, load: Liters, reserve: Liters, first_day: Size }

pub fn is_low(step: Step, terms: Terms) -> Bool {
  step.closing < terms.reserve or step.flow.unmet > 0
}

// Returns the room that's left for a load, after any that's already ordered for the day.
pub fn room(level: Liters, day: Day, terms: Terms) -> Int { terms.capacity - level - day.delivery }

// Returns, for each day, whether a load should come.
pub fn choose_days(opening: Liters, years: [List<Day>], length: Size, terms: Terms) -> List<Bool> {
  require opening <= terms.capacity and years.all(year => year.size == length)
  claim result.size == length

  // A load is suggested on just those days when it fits in every year and is needed in some year.
  claim every day in 0..length { result[day] == is_due(opening, years, result[..day], terms) }

  var has_load = List<Bool>(), levels = List.filled(years.size, opening)
  for day in 0..length {
    invariant has_load.size == day and levels.size == years.size
    invariant every y in 0..years.size {
      levels[y] == level_after(opening, years[y], has_load, terms)
    }

    invariant every past in 0..day {
      has_load[past] == is_due(opening, years, has_load[..past], terms)
    }

    comes = day >= terms.first_day
      and fits_all(levels, years, day, terms)
      and is_needed(levels, years, day, terms)

    levels = List.filled_by(years.size, y => {
      water.pass_day(levels[y], with_load(years[y][day], comes, terms), terms.capacity).closing
    })

    has_load.push(comes)
  }

  has_load
}

// Plays one year with a load on each of the chosen days.
pub fn replay(opening: Liters, year: [Day], has_load: [Bool], terms: Terms) -> Run {
  require opening <= terms.capacity and has_load.size == year.size
  claim result.steps.size == year.size
  claim every day in 0..year.size {
    spec step = result.steps[day]
    spec arriving = year[day].delivery + (if has_load[day] { terms.load } else { 0 })
    step.opening == level_after(opening, year, has_load[..day], terms)
      and step.flow.delivery_spilled == max(step.opening + arriving - terms.capacity, 0)
      and step.flow.delivery_stored + step.flow.delivery_spilled == arriving
  }

  var run = Run(opening, terms.capacity)
  for day, comes in has_load {
    invariant run.level == level_after(opening, year, has_load[..day], terms)

    run.pass(with_load(year[day], comes, terms))
  }

  run
}

// `runs` has each year's replay, with the suggested loads in it.
pub data Schedule { has_load: List<Bool>, runs: List<Run> }

pub fn make(opening: Liters, years: [List<Day>], length: Size, terms: Terms) -> Schedule {
  require opening <= terms.capacity and years.all(year => year.size == length)
  claim result.has_load.size == length and result.runs.size == years.size

  claim every day in 0..length {
    result.has_load[day] == is_due(opening, years, result.has_load[..day], terms)
  }

  // Whichever year's rain comes, all of a suggested load goes in, and nothing spills that day.
  claim every day in 0..length {
    every run in result.runs {
      spec flow = run.steps[day].flow
      if result.has_load[day] {
        flow.delivery_stored >= terms.load and flow.delivery_spilled == 0
      }
    }
  }

  has_load = choose_days(opening, years, length, terms)
  Schedule { has_load, runs: years.map(year => replay(opening, year, has_load, terms)) }
}

fn with_load(day: Day, comes: Bool, terms: Terms) -> Day {
  if comes { Day { ..day, delivery: day.delivery + terms.load } } else { day }
}

fn fits_all(levels: [Liters], years: [List<Day>], day: Size, terms: Terms) -> Bool {
  require levels.size == years.size and years.all(year => day < year.size)
  claim result == every y in 0..levels.size {
    levels[y] + years[y][day].delivery + terms.load <= terms.capacity
  }

  for y, level in levels {
    if room(level, years[y][day], terms) < terms.load { return false }
  }

  true
}

fn is_needed(levels: [Liters], years: [List<Day>], day: Size, terms: Terms) -> Bool {
  require levels.size == years.size and years.all(year => day < year.size)
  claim result == any y in 0..levels.size {
    touches_reserve(levels[y], years[y][day..min(day + days_in_hand + 1, years[y].size)], terms)
  }

  for y, level in levels {
    if runs_low(level, years[y][day..min(day + days_in_hand + 1, years[y].size)], terms) {
      return true
    }
  }

  false
}

fn runs_low(level: Liters, days: [Day], terms: Terms) -> Bool {
  require level <= terms.capacity
  claim result == touches_reserve(level, days, terms)

  step = water.pass_day(level, days.first() else return false, terms.capacity)
  is_low(step, terms) or runs_low(step.closing, days[1..], terms)
}

// The rest of this file says in plain arithmetic what the claims above mean.

// `so_far` says which of the earlier days had a load, so its size is the day in question.
spec fn is_due(opening: Int, years: [List<Day>], so_far: [Bool], terms: Terms) -> Bool {
  day = so_far.size
  fits = every year in years {
    level_after(opening, year, so_far, terms) + year[day].delivery + terms.load <= terms.capacity
  }

  is_wanted = any year in years {
    ahead = year[day..min(day + days_in_hand + 1, year.size)]
    touches_reserve(level_after(opening, year, so_far, terms), ahead, terms)
  }

  day >= terms.first_day and fits and is_wanted
}

spec fn level_after(opening: Int, year: [Day], has_load: [Bool], terms: Terms) -> Int {
  comes = has_load.last() else return opening
  day = year.get(has_load.size - 1) else return opening
  before = level_after(opening, year, has_load[..has_load.size - 1], terms)
  next_level(before + (if comes { terms.load } else { 0 }), day, terms)
}

spec fn next_level(level: Int, day: Day, terms: Terms) -> Int {
  filled = min(level + day.delivery, terms.capacity)
  min(max(filled - day.demand - day.loss, 0) + day.runoff, terms.capacity)
}

spec fn touches_reserve(level: Int, days: [Day], terms: Terms) -> Bool {
  day = days.first() else return false
  next = next_level(level, day, terms)
  min(level + day.delivery, terms.capacity) < day.demand
    or next < terms.reserve
    or touches_reserve(next, days[1..], terms)
}
