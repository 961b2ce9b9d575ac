import ./by_hand { Tank, Weather }

const terms = Terms { capacity: 400, load: 120, reserve: 100, first_day: 1 }
const tank = Tank { opening: 300, capacity: 400 }

type Days = List<Weather> where it.size <= 24

test "a tanker that comes on any day from when it should fit spills nothing more" (
  days: Days,
  has_timetable: Bool,
) {
  closed =
    List.filled_by(days.size, day => Int(day)).filter(day => has_timetable and days[day].is_closed)
  timed = Terms { ..terms, closed_days: Set.of(closed) }

  // The dry days at the end make sure that water is needed.
  years = [0, 1].map(wetness => {
    first = days.map(day => {
      delivery = if day.ordered % 5 == 1 { day.ordered } else { 0 }
      Day { delivery, demand: day.demand / 4, runoff: wetness * day.wet_runoff / 8 }
    })

    first + List.filled(20, Day { demand: 30 }) + [Day { delivery: 250 }]
  })

  idle = years.map(year => water.run(300, year, 400))
  plan = schedule.make(300, years, years[0].size, timed)
  :order(suggestion) = advise(300, years, idle, plan, timed) else return

  // The headline warns against coming before an order on a closed day that might then spill.
  expect has_timetable or suggestion.order_at_risk is none
  for day in (suggestion.order_at_risk else suggestion.earliest)..=suggestion.day {
    if closed.has(day) { continue }
    for year in years {
      expect tank.spills(year, loads: [day], load: 120).sum() == tank.spills(year).sum()
    }
  }
}
