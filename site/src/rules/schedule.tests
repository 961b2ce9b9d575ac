import ./by_hand { Played, Tank, Weather }

const usual = Terms { capacity: 10_000, load: 5000, reserve: 1000, first_day: 0 }

fn dry(length: Size) -> List<Day> { List.filled(length, Day { demand: 500 }) }

fn load_days(opening: Liters, years: [List<Day>], terms: Terms = usual) -> List<Int> {
  has_load = make(opening, years, years[0].size, terms).has_load
  List.filled_by(has_load.size, day => day).filter(day => has_load[day])
}

test "a load comes three days before the reserve would be touched" {
  // From 8,000 liters, day 13 closes on the reserve, and day 14 would close below it.
  expect load_days(8000, [dry(30)]) == [11, 21]
}

test "no load is suggested if the water lasts" { expect load_days(8000, [dry(14)]).is_empty() }

test "a load waits until it fits in the wettest year too" {
  var wet = dry(20)
  wet[0].runoff = 1000
  wet[9].runoff = 2500
  expect load_days(8000, [dry(20), wet]) == [13]
}

test "no load is suggested if it never fits, however badly it's needed" {
  expect load_days(0, [dry(20)], terms: Terms { ..usual, load: 10_001 }).is_empty()
}

test "a load that's ordered in time isn't suggested again" {
  var year = dry(24)
  year[14].delivery = 5000
  expect load_days(8000, [year]).is_empty()
}

test "a load isn't suggested sooner than the tanker can come" {
  expect load_days(0, [dry(5)], terms: Terms { ..usual, first_day: 2 }) == [2]
}

test "with no reserve, a load comes before the taps run dry" {
  expect load_days(4000, [dry(10)], terms: Terms { ..usual, reserve: 0 }) == [5]
}

fn closed_on(days: [Int]) -> Terms { Terms { ..usual, closed_days: Set.of(days) } }

test "a load comes before a closed day, so as to keep three days in hand" {
  expect load_days(8000, [dry(20)], terms: closed_on([11])) == [10]
  expect load_days(8000, [dry(20)], terms: closed_on([12])) == [11]
}

test "loads are stocked up before a long closure, as far as they fit" {
  closed = List.filled_by(17, day => 13 + day)
  terms = Terms { ..closed_on(closed), capacity: 20_000 }
  expect load_days(8000, [dry(31)], terms: terms) == [11, 12]
  expect load_days(8000, [dry(31)], terms: closed_on(closed)) == [11, 30]
}

test "loads that can't keep up with the guests begin early" {
  // Days 10 to 13 each take 500 liters more than a load brings.
  var year = List.filled(14, Day {})
  for day in 10..14 { year[day].demand = 1500 }

  expect load_days(1000, [year], terms: Terms { ..usual, load: 1000 }) == [5, 6, 7, 8, 9, 10]
}

const tank = Tank { opening: 200, capacity: 400 }

test "a suggested load fits when each year is played again by hand" (
  days: List<Weather>,
  load: u8,
) {
  terms = Terms { capacity: 400, load, reserve: 150, first_day: 0 }
  years = [false, true].map(is_wet => {
    days.map(day => {
      runoff = if is_wet { day.wet_runoff } else { day.dry_runoff / 4 }
      Day { delivery: day.ordered / 8, demand: day.demand, runoff }
    })
  })

  has_load = make(200, years, days.size, terms).has_load
  loads = List.filled_by(days.size, at => Int(at)).filter(at => has_load[at])
  for year in years {
    spills = tank.spills(year, loads: loads, load: load)
    for at in loads { expect spills[at] == 0 }
  }
}

fn is_short(day: Played) -> Bool { day.closing < 150 or day.ran_dry }

type Days = List<Weather> where it.size <= 24

test "loads and the orders in their way are those found by trying each day by hand" (
  days: Days,
  load: u8,
  has_timetable: Bool,
) {
  all_days = List.filled_by(days.size, at => Int(at))
  closed = all_days.filter(at => has_timetable and days[at].is_closed)
  terms = Terms { capacity: 400, load, reserve: 150, first_day: 1, closed_days: Set.of(closed) }
  years = [false, true].map(is_wet => {
    days.map(day => {
      runoff = if is_wet { day.wet_runoff / 2 } else { day.dry_runoff / 4 }
      Day {
        delivery: if day.ordered % 3 == 0 { day.ordered } else { 0 },
        demand: day.demand / 2,
        runoff,
      }
    })
  })

  plan = make(200, years, days.size, terms)
  var loads = List<Int>()
  for day in 0..days.size {
    later = all_days.filter(at => at > day and not closed.has(at)).map(at => at + 3)
    is_needed = years.any(year => {
      play = tank.play(year, loads: loads + later, load: load)
      stop = all_days.first_where(at => later.has(at) and play[at].spill > 0) else days.size
      play[day..stop].any(is_short)
    })

    // With every day open and a load that covers any day, the rule is the one from before there
    // was a timetable: some year is low within three more days.
    plays = years.map(year => {
      plain = tank.play(year, loads: loads, load: load)
      (plain, tank.play(year, loads: loads + [day], load: load))
    })

    if closed.is_empty() and years[0].all(it => it.demand <= load) {
      expect is_needed
        == plays.any(((plain, _)) => plain[day..min(day + 4, days.size)].any(is_short))
    }

    is_usable = day >= 1 and not closed.has(day)
    is_timely = is_usable and is_needed and plays.all(((_, loaded)) => loaded[day].spill == 0)
    spilled =
      all_days.first_where(at => plays.any(((plain, loaded)) => loaded[at].spill > plain[at].spill))

    expect plan.has_load[day] == (is_timely and spilled is none)
    if is_timely {
      expect plan.order_in_the_way[day] == spilled
    } else {
      expect plan.order_in_the_way[day] is none
    }

    if plan.has_load[day] { loads.push(day) }
  }
}
