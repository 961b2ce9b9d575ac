// What a part load means for the owner, said of the whole year played again with it ordered.
part of part_load

// `ordered` is year `y` with the part load added to its day, and `after` is its replay.
pub proof fn part_load_is_harmless(
  it: PartLoad,
  liters: Load,
  opening: Liters,
  years: [List<Day>],
  idle: [Run],
  y: Size,
  ordered: [Day],
  after: [Step],
  terms: Terms,
) {
  require y < years.size and idle.size == years.size
  require every other in 0..years.size {
    it.day < years[other].size
      and water.follows(idle[other].steps, opening, years[other], terms.capacity)
  }

  require is_right(it, years, idle, terms) and it.liters == liters
  require is_added(ordered, years[y], it.day, liters)
  require water.follows(after, opening, ordered, terms.capacity)

  // It goes in whole, along with the day's own order, and no day spills more than it did.
  claim after[it.day].flow.delivery_stored == years[y][it.day].delivery + liters
  claim every day in 0..after.size {
    after[day].flow.delivery_spilled <= idle[y].steps[day].flow.delivery_spilled
  }

  spilling.replay_spills_no_more(
    opening,
    years[y],
    idle[y].steps,
    ordered,
    after,
    it.day,
    liters,
    none,
    terms,
  )
}

pub spec fn is_added(ordered: [Day], year: [Day], on: Int, liters: Int) -> Bool {
  ordered.size == year.size and every day in 0..year.size {
    ordered[day] == Day { ..year[day], delivery: ordered[day].delivery }
      and ordered[day].delivery == year[day].delivery + (if day == on { liters } else { 0 })
  }
}
