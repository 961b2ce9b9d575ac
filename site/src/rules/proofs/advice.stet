// The lemmas behind the advice's claims.
part of advice

// The timetable never hides a low day. `usual` is the advice with every day open.
pub proof fn low_day_ignores_the_timetable(
  given: Advice,
  has_load: [Bool],
  usual: Advice,
  has_usual_load: [Bool],
  years: [List<Day>],
  idle: [Run],
  terms: Terms,
) {
  require idle.size == years.size and has_usual_load.size == has_load.size
  require every y in 0..years.size {
    years[y].size == has_load.size and idle[y].steps.size == has_load.size
  }

  spec all_open = Terms { ..terms, closed_days: Set() }

  require is_right(given, years, idle, has_load, terms)
  require is_right(usual, years, idle, has_usual_load, all_open)

  claim low_day_of(given) == low_day_of(usual)

  prove every day: Int {
    is_low_on(day, idle, terms) == is_low_on(day, idle, all_open)
  }
}

// Up to its first load, the schedule goes by the same levels that the advice quotes.
proof fn before_any_load(
  opening: Liters,
  years: [List<Day>],
  idle: [Run],
  has_load: [Bool],
  day: Int,
  terms: Terms,
) {
  require idle.size == years.size and 0 <= day < has_load.size
  require every y in 0..years.size {
    years[y].size == has_load.size
      and water.follows(idle[y].steps, opening, years[y], terms.capacity)
  }

  require not has_load_before(has_load, day)
  claim agrees_with_idle(opening, years, idle, has_load, day, terms)

  prove every y in 0..years.size {
    schedule.level_after(opening, years[y], has_load[..day], terms) == idle[y].steps[day].opening
  } by {
    schedule.idle_level(idle[y].steps, opening, years[y], has_load[..day], terms)
  }

  prove every y in 0..years.size {
    if schedule.later_loads_fall_short(idle[y].steps[day].opening, years[y], day, day, terms) {
      any later in day..has_load.size { schedule.is_low(idle[y].steps[later], terms) }
    }
  } by {
    schedule.low_if_needed(
      idle[y].steps,
      opening,
      years[y],
      idle[y].steps[day].opening,
      day,
      day,
      terms,
    )
  }
}

// So if no load comes on the last usable day up to a low one, that's not for want of a need.
proof fn needed_on_last_chance(
  opening: Liters,
  years: [List<Day>],
  idle: [Run],
  day: Int,
  low_day: Int,
  terms: Terms,
) {
  require idle.size == years.size and is_last_usable(day, low_day, terms)
  require is_low_on(low_day, idle, terms)
  require every y in 0..years.size {
    low_day < years[y].size and water.follows(idle[y].steps, opening, years[y], terms.capacity)
  }

  claim any y in 0..years.size {
    schedule.later_loads_fall_short(idle[y].steps[day].opening, years[y], day, day, terms)
  }

  prove every y in 0..years.size {
    if schedule.is_low(idle[y].steps[low_day], terms) {
      schedule.later_loads_fall_short(idle[y].steps[day].opening, years[y], day, day, terms)
    }
  } by {
    schedule.needed_if_last(idle[y].steps, opening, years[y], day, day, low_day, terms)
  }
}

spec fn agrees_with_idle(
  opening: Liters,
  years: [List<Day>],
  idle: [Run],
  has_load: [Bool],
  day: Int,
  terms: Terms,
) -> Bool {
  has_same_levels = every y in 0..years.size {
    schedule.level_after(opening, years[y], has_load[..day], terms) == idle[y].steps[day].opening
  }

  is_needed = any y in 0..years.size {
    schedule.later_loads_fall_short(idle[y].steps[day].opening, years[y], day, day, terms)
  }

  is_low_later = any later in day..has_load.size { is_low_on(later, idle, terms) }
  is_timely = terms.is_usable(day) and fits_on(day, years, idle, terms) and is_needed
  has_same_levels
    and (not is_needed or is_low_later)
    and schedule.fits_and_is_wanted(opening, years, has_load[..day], terms) == is_timely
}
