// What `spills_no_more` means for the owner, said of the whole year played again with a change.
part of spilling

// `before` is the replay of `year`, and `after` is that of `changed`.
pub proof fn replay_spills_no_more(
  opening: Liters,
  year: [Day],
  before: [Step],
  changed: [Day],
  after: [Step],
  on: Int,
  liters: Int,
  removed: Size?,
  terms: Terms,
) {
  require is_changed(changed, year, on, liters, removed)
  require water.follows(before, opening, year, terms.capacity)
  require water.follows(after, opening, changed, terms.capacity)
  require spills_no_more(before[on].opening + liters, on, year, before, removed, terms)
  claim after[on].opening == before[on].opening
  claim every day in 0..after.size {
    after[day].flow.delivery_spilled <= before[day].flow.delivery_spilled
  }

  prove every day in 0..after.size { keeps_up(day, after, before, year, on, removed, terms) } by {
    replay_keeps_up(day, opening, year, before, changed, after, on, liters, removed, terms)
  }
}

// `changed` is `year` with `liters` more on the day `on`, and no order on the later day `removed`.
pub spec fn is_changed(changed: [Day], year: [Day], on: Int, liters: Int, removed: Size?) -> Bool {
  changed.size == year.size
    and 0 <= on < year.size
    and (if removed is some(later) { on < later })
    and every day in 0..year.size {
      kept = if removed == day { 0 } else { year[day].delivery }
      changed[day] == Day { ..year[day], delivery: changed[day].delivery }
        and changed[day].delivery == kept + (if day == on { liters } else { 0 })
    }
}

// Nothing changes before the day `on`, and from then on `spills_no_more` follows the replay.
spec fn keeps_up(
  day: Int,
  after: [Step],
  before: [Step],
  year: [Day],
  on: Int,
  removed: Size?,
  terms: Terms,
) -> Bool {
  if day <= on { return after[day].opening == before[day].opening }
  spills_no_more(after[day].opening, day, year, before, removed, terms)
}

proof fn replay_keeps_up(
  day: Int,
  opening: Liters,
  year: [Day],
  before: [Step],
  changed: [Day],
  after: [Step],
  on: Int,
  liters: Int,
  removed: Size?,
  terms: Terms,
) {
  require 0 <= day < year.size and is_changed(changed, year, on, liters, removed)
  require water.follows(before, opening, year, terms.capacity)
  require water.follows(after, opening, changed, terms.capacity)
  require spills_no_more(before[on].opening + liters, on, year, before, removed, terms)
  claim keeps_up(day, after, before, year, on, removed, terms)

  if day > 0 {
    replay_keeps_up(day - 1, opening, year, before, changed, after, on, liters, removed, terms)
  }
}
