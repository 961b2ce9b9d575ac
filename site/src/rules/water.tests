test "a storm fills the room that the day's use has made, and the rest overflows" {
  step = pass_day(9500, Day { demand: 300, loss: 50, runoff: 2000 }, 10_000)
  expect step.flow == Flow { rain_stored: 850, rain_overflowed: 1150, used: 300, lost: 50 }
  expect step.closing == 10_000
}

test "a load can't count on the day's use for room" {
  step = pass_day(6000, Day { delivery: 5000, demand: 1500 }, 10_000)
  expect step.flow == Flow { delivery_stored: 4000, delivery_spilled: 1000, used: 1500 }
  expect step.closing == 8500
}

test "an empty cistern gives nothing, and leaks nothing" {
  step = pass_day(200, Day { demand: 500, loss: 50, runoff: 70 }, 10_000)
  expect step.flow == Flow { rain_stored: 70, used: 200, unmet: 300 }
  expect step.closing == 70
}

test "rain that overflowed doesn't help in the dry days after it" {
  days = [Day { runoff: 5000 }, Day { demand: 700 }, Day { demand: 700 }]
  week = run(500, days, 1000)
  expect week.steps.map(step => step.closing) == [1000, 300, 0]
  expect week.total == Flow { rain_stored: 500, rain_overflowed: 4500, used: 1000, unmet: 400 }
}
