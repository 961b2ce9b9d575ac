import ./by_hand { Tank, Weather }

const tank = Tank { opening: 200, capacity: 400 }

type Days = List<Weather> where it.size <= 16

fn moves_well(year: [Day], from: Int, to: Int) -> Bool {
  var moved: List<Day> = year
  (moved[from].delivery, moved[to].delivery) = (0, year[from].delivery)
  (before, after) = (tank.spills(year), tank.spills(moved))
  year[to].delivery == 0
    and after[to] == 0
    and List.filled_by(year.size, day => after[day] <= before[day]).all(it => it)
}

test "each order's new day is the one that's found by moving it to every day by hand" (
  days: Days,
  limit: u8,
) {
  all_days = List.filled_by(days.size, day => day)
  closed = all_days.filter(day => days[day].is_closed and days[day].demand % 2 == 1)
  terms = Terms {
    capacity: 400,
    load: 1,
    reserve: 0,
    first_day: 1,
    closed_days: Set.of(closed.map(day => Int(day))),
  }

  years = [0, 1].map(wetness => {
    days.map(day => {
      delivery = if day.ordered % 3 == 1 { day.ordered } else { 0 }
      Day { delivery, demand: day.demand / 2, loss: 5, runoff: wetness * day.wet_runoff / 2 }
    })
  })

  idle = years.map(year => water.run(200, year, 400))
  for from in all_days.filter(day => years[0][day].delivery > 0) {
    for latest in [from, limit % 16] {
      best = all_days.last_where(to => {
        1 <= to < from
          and to <= latest
          and not closed.has(to)
          and years.all(year => moves_well(year, from, to))
      })

      expect offer(from, latest, years, idle, terms).new_day == best
    }
  }
}

test "an order may pass another if a storm between them would fill the cistern anyway" {
  terms = Terms { capacity: 400, load: 1, reserve: 0, first_day: 0, closed_days: Set.of([1]) }
  runoff = each(199, 200)
  year: List<Day> = [Day {}, Day { runoff }, Day { delivery: 50 }, Day { delivery: 100 }]
  found = offer(3, 3, [year], [water.run(200, year, 400)], terms)
  expect found.new_day == if runoff == 200 { some(0) } else { none }
}
