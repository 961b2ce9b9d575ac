import ./by_hand { Tank, Weather }

const usual = Terms { capacity: 12_000, load: 10_000, reserve: 3000, first_day: 0 }

fn on_day(day: Size, opening: Int, years: [List<Day>], terms: Terms = usual) -> PartLoad {
  suggest(day, years, years.map(year => water.run(opening, year, terms.capacity)), terms)
}

fn dry() -> List<Day> { List.filled(10, Day { demand: 300 }) }

test "a part load is the room in whole thousands, or none if that's under one" {
  expect [3000, 3001, 11_000, 11_001].map(opening => on_day(0, opening, [dry()]).liters)
    == [some(9000), some(8000), some(1000), none]
}

test "the wettest year and the day's own order both take from the room" {
  var year = dry()
  year[2].delivery = 500
  var wet = year
  wet[0].runoff = 2000
  expect on_day(2, 3600, [year]).liters == 8000 and on_day(2, 3600, [year, wet]).liters == 6000
}

test "a part load leaves room for a later order, which is named" {
  // Day 5 opens with 1,500 liters.
  var year = dry()
  (ordered, liters) = each((6500, some(4000)), (6501, some(3000)), (9501, none), (11_000, none))

  year[5].delivery = ordered
  expect on_day(0, 3000, [year]) == PartLoad { day: 0, liters, order_in_the_way: 5 }
}

test "an order that a storm would spill either way holds nothing back" {
  var year = dry()
  (year[2].runoff, year[5].delivery) = (20_000, 5000)
  expect on_day(0, 3000, [year]) == PartLoad { day: 0, liters: 9000, order_in_the_way: none }
}

test "a part load doesn't take its day past what the log can hold" {
  var year = dry()
  year[0].delivery = 600_500
  terms = Terms { ..usual, capacity: 1_500_000, load: 1_000_000 }
  expect on_day(0, 0, [year], terms: terms).liters == 399_000
}

const tank = Tank { opening: 2000, capacity: 12_000 }

type Days = List<Weather> where 1 <= it.size <= 16

test "the amount and the order in its way are those found by trying each thousand by hand" (
  days: Days,
) {
  years = [false, true].map(is_wet => {
    days.map(day => {
      Day {
        delivery: if day.ordered % 3 == 0 { 40 * Int(day.ordered) } else { 0 },
        demand: 10 * Int(day.demand),
        runoff: if is_wet { 20 * Int(day.wet_runoff) } else { 2 * Int(day.dry_runoff) },
      }
    })
  })

  all_days = List.filled_by(days.size, at => Int(at))
  for day in 0..days.size {
    // The first day that spills more with each amount, from 1,000 to 13,000 liters.
    first_spills = List.filled_by(13, n => {
      plays = years.map(year => {
        (tank.spills(year), tank.spills(year, loads: [day], load: 1000 * (n + 1)))
      })

      all_days.first_where(at => plays.any(((plain, loaded)) => loaded[at] > plain[at]))
    })

    thousands = (first_spills.find_last_where(at => at is none) else -1) + 1
    found = on_day(day, 2000, years)
    expect (found.liters else 0) == 1000 * thousands
    expect (found.order_in_the_way else day) == first_spills[thousands]
    expect found.order_in_the_way != day
  }
}
