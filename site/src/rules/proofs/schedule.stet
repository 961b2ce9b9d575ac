// The lemmas behind the schedule's claims.
part of schedule

// Each load was judged with none after it. Adding them one at a time shows that together they spill
// no more than no loads would.
proof fn loads_add_no_spill(
  opening: Int,
  year: [Day],
  has_load: [Bool],
  from: Int,
  to: Int,
  terms: Terms,
) {
  require has_load.size == year.size and 0 <= from <= to < year.size
  require every day in 0..year.size {
    if has_load[day] {
      spares_orders(level_after(opening, year, has_load[..day], terms), year, day, terms)
    }
  }

  claim spill_on(level_after(opening, year, has_load[..from], terms), year, from, to, terms)
    <= spill_on(opening, year, 0, to, terms)

  if from > 0 {
    loads_add_no_spill(opening, year, has_load, from - 1, to, terms)
  }
}

// `spill_on` agrees with the run that has no suggested loads.
proof fn idle_spill(opening: Liters, year: [Day], from: Int, to: Int, terms: Terms) {
  require opening <= terms.capacity and 0 <= from <= to < year.size

  spec steps = water.run(opening, year, terms.capacity).steps
  claim spill_on(steps[from].opening, year, from, to, terms) == steps[to].flow.delivery_spilled

  if from < to { idle_spill(opening, year, from + 1, to, terms) }
}

// Until the first suggested load, the schedule sees the levels of the run that has none.
pub proof fn idle_level(steps: [Step], opening: Liters, year: [Day], so_far: [Bool], terms: Terms) {
  require water.follows(steps, opening, year, terms.capacity) and so_far.size < year.size
  require every comes in so_far { not comes }
  claim level_after(opening, year, so_far, terms) == steps[so_far.size].opening

  if so_far.size > 0 {
    idle_level(steps, opening, year, so_far[..so_far.size - 1], terms)
  }
}

// Later loads only add water, so a year that's low with them is low in the run that has none.
pub proof fn low_if_needed(
  steps: [Step],
  opening: Liters,
  year: [Day],
  level: Int,
  skipped: Int,
  at: Int,
  terms: Terms,
) {
  require water.follows(steps, opening, year, terms.capacity) and 0 <= at < year.size
  require level >= steps[at].opening
  claim if later_loads_fall_short(level, year, skipped, at, terms) {
    any day in at..year.size { is_low(steps[day], terms) }
  }

  load = if at - 3 > skipped and terms.is_open(at - 3) { terms.load } else { 0 }
  if at + 1 < year.size {
    low_if_needed(
      steps,
      opening,
      year,
      next_level(level + load, year[at], terms),
      skipped,
      at + 1,
      terms,
    )
  }
}

// A load is needed on the last open day up to a low one, since no later load arrives in time.
pub proof fn needed_if_last(
  steps: [Step],
  opening: Liters,
  year: [Day],
  skipped: Int,
  at: Int,
  low_day: Int,
  terms: Terms,
) {
  require water.follows(steps, opening, year, terms.capacity) and 0 <= at <= low_day < year.size
  require every day in skipped + 1..=low_day { not terms.is_open(day) }
  claim if is_low(steps[low_day], terms) {
    later_loads_fall_short(steps[at].opening, year, skipped, at, terms)
  }

  prove at - 3 <= skipped or not terms.is_open(at - 3)

  if at < low_day {
    needed_if_last(steps, opening, year, skipped, at + 1, low_day, terms)
  }
}
