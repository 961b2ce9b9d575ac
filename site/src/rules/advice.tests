const terms = Terms { capacity: 400, load: 120, reserve: 100, first_day: 1 }

data Weather { demand: u8, ordered: u8, runoff: u8 }
type Days = List<Weather> where it.size <= 24

// Plays a year from 300 liters, and returns all that its deliveries spill.
fn spill_by_hand(year: [Day], load_day: Int?) -> Int {
  var level = 300, spill = 0
  for at, day in year {
    arrived = level + day.delivery + (if load_day == at { 120 } else { 0 })
    spill += max(arrived - 400, 0)
    level = min(max(min(arrived, 400) - day.demand, 0) + day.runoff, 400)
  }

  spill
}

test "a tanker that comes on any day from when it should fit spills nothing more" (days: Days) {
  // The dry days at the end make sure that water is needed.
  years = [0, 1].map(wetness => {
    first = days.map(day => {
      delivery = if day.ordered % 5 == 1 { day.ordered } else { 0 }
      Day { delivery, demand: day.demand / 4, runoff: wetness * day.runoff / 8 }
    })

    first + List.filled(20, Day { demand: 30 }) + [Day { delivery: 250 }]
  })

  idle = years.map(year => water.run(300, year, 400))
  plan = schedule.make(300, years, years[0].size, terms)
  :order(suggestion) = advise(300, years, idle, plan, terms) else return
  for day in suggestion.earliest..=suggestion.day {
    for year in years { expect spill_by_hand(year, day) == spill_by_hand(year, none) }
  }
}
