// What a move means for the owner, said of the whole year played again with the order moved.
part of moving

// `moved` is year `y` with all of the order's liters on its new day, and `after` is its replay.
pub proof fn move_is_harmless(
  it: Offer,
  to: Size,
  latest: Int,
  opening: Liters,
  years: [List<Day>],
  idle: [Run],
  y: Size,
  moved: [Day],
  after: [Step],
  terms: Terms,
) {
  require y < years.size and idle.size == years.size
  require every other in 0..years.size {
    it.order_day < years[other].size
      and water.follows(idle[other].steps, opening, years[other], terms.capacity)
  }

  require is_right(it, latest, years, idle, terms) and it.new_day == to
  require is_moved(moved, years[y], it.order_day, to)
  require water.follows(after, opening, moved, terms.capacity)

  // The order goes in whole, and no day spills more than it did.
  claim after[to].flow.delivery_stored == years[y][it.order_day].delivery
  claim every day in 0..after.size {
    after[day].flow.delivery_spilled <= idle[y].steps[day].flow.delivery_spilled
  }

  prove every day in 0..after.size {
    keeps_up(day, after, idle[y].steps, years[y], it.order_day, to, terms)
  } by {
    replay_keeps_up(day, opening, years[y], idle[y].steps, moved, after, it.order_day, to, terms)
  }
}

pub spec fn is_moved(moved: [Day], year: [Day], from: Int, to: Int) -> Bool {
  moved.size == year.size and 0 <= from < year.size and every day in 0..year.size {
    delivery = if day == to {
      year[from].delivery
    } else if day == from {
      0
    } else {
      year[day].delivery
    }

    moved[day] == Day { ..year[day], delivery }
  }
}

// Nothing changes before the new day, and from then on `spills_no_more` follows the replay.
pub spec fn keeps_up(
  day: Int,
  after: [Step],
  before: [Step],
  year: [Day],
  from: Int,
  to: Int,
  terms: Terms,
) -> Bool {
  if day <= to { return after[day].opening == before[day].opening }
  spills_no_more(after[day].opening, day, year, before, from, terms)
}

proof fn replay_keeps_up(
  day: Int,
  opening: Liters,
  year: [Day],
  before: [Step],
  moved: [Day],
  after: [Step],
  from: Int,
  to: Int,
  terms: Terms,
) {
  require 0 <= day < year.size and 0 <= to < from and is_moved(moved, year, from, to)
  require water.follows(before, opening, year, terms.capacity)
  require water.follows(after, opening, moved, terms.capacity)
  require year[to].delivery == 0
  require spills_no_more(before[to].opening + year[from].delivery, to, year, before, from, terms)
  claim keeps_up(day, after, before, year, from, to, terms)

  if day > 0 {
    replay_keeps_up(day - 1, opening, year, before, moved, after, from, to, terms)
  }
}
