// What a move means for the owner, said of the whole year played again with the order moved.
part of moving

// `moved` is year `y` with all of the order's liters on its new day, and `after` is its replay.
pub proof fn move_is_harmless(
  it: Offer,
  to: Size,
  latest: Int,
  opening: Liters,
  years: [List<Day>],
  idle: [Run],
  y: Size,
  moved: [Day],
  after: [Step],
  terms: Terms,
) {
  require y < years.size and idle.size == years.size
  require every other in 0..years.size {
    it.order_day < years[other].size
      and water.follows(idle[other].steps, opening, years[other], terms.capacity)
  }

  require is_right(it, latest, years, idle, terms) and it.new_day == to
  require is_moved(moved, years[y], it.order_day, to)
  require water.follows(after, opening, moved, terms.capacity)

  // The order goes in whole, and no day spills more than it did.
  claim after[to].flow.delivery_stored == years[y][it.order_day].delivery
  claim every day in 0..after.size {
    after[day].flow.delivery_spilled <= idle[y].steps[day].flow.delivery_spilled
  }

  spec liters = years[y][it.order_day].delivery
  spilling.replay_spills_no_more(
    opening,
    years[y],
    idle[y].steps,
    moved,
    after,
    to,
    liters,
    it.order_day,
    terms,
  )
}

pub spec fn is_moved(moved: [Day], year: [Day], from: Int, to: Int) -> Bool {
  moved.size == year.size and 0 <= from < year.size and every day in 0..year.size {
    delivery = if day == to {
      year[from].delivery
    } else if day == from {
      0
    } else {
      year[day].delivery
    }

    moved[day] == Day { ..year[day], delivery }
  }
}
