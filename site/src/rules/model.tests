import ./helpers { empty_book, on }
import ./timeline { later }

// Forty exact weeks, from a roof that gives 90 liters a millimeter and people who use 120 a day.
fn weeks(loss_in: fn(Int) -> Int, people_in: fn(Int) -> Int = busy_and_quiet) -> List<Lesson> {
  List.filled_by(40, week => {
    (rain, nights) = (week * 7 % 5 * 6, 7 * people_in(week))
    Lesson {
      from: later(on("2026-01-01"), 7 * week),
      rain: F64(rain),
      nights: F64(nights),
      days: 7.0,
      change: F64(90 * rain - 120 * nights - 7 * loss_in(week)),
      spread: 150.0,
    }
  })
}

fn busy_and_quiet(week: Int) -> Int { 2 + week % 3 * 4 }

fn learn(lessons: [Lesson]) -> Model {
  house = empty_book().house
  fit(house, lessons, find_changes(house, lessons))
}

test "a sound cistern shows no loss and no change" {
  found = learn(weeks(_ => 0))
  expect found.rates_from(on("2026-12-01"))
    == Rates { roof_yield: 90, use_per_person: 120, loss: 0 }
  expect found.changes.is_empty() and found.leak() == :unlikely
}

test "a loss that has always been there is told apart from use" {
  found = learn(weeks(_ => 80))
  expect found.rates_from(on("2026-12-01"))
    == Rates { roof_yield: 90, use_per_person: 120, loss: 80 }
  expect found.changes.is_empty() and found.leak() == :likely
}

test "a leak is dated from the week that it began" {
  found = learn(weeks(week => if week >= 30 { 100 } else { 0 }))
  expect found.changes == [on("2026-07-30")] and found.leak() == :likely
  expect [on("2026-07-23"), on("2026-07-30")].map(date => found.rates_from(date).loss) == [0, 100]
}

test "a leak that was mended is no longer counted" {
  found = learn(weeks(week => if 10 <= week < 25 { 200 } else { 0 }))
  expect found.changes == [on("2026-03-12"), on("2026-06-25")] and found.leak() == :unlikely
  expect found.losses.map(whole) == [0, 200, 0]
}

test "if the headcount never changes, a leak can't be told from use" {
  expect learn(weeks(_ => 200, people_in: _ => 2)).leak() == :unclear
}

test "a leak that comes back after it was mended is found again" {
  found = learn(weeks(week => if 10 <= week < 20 or week >= 30 { 200 } else { 0 }))
  expect found.changes == [on("2026-03-12"), on("2026-05-21"), on("2026-07-30")]
  expect found.losses.map(whole) == [0, 200, 0, 200] and found.leak() == :likely
}

fn leak_of(value: F64, error: F64) -> Leak {
  Model { ..Model.of(guesses(empty_book().house), []), losses: [Estimate { value, error }] }.leak()
}

test leak_of {
  20.0, 1.0  => :likely
  19.9, 1.0  => :unlikely
  90.0, 30.0 => :likely
  90.0, 30.1 => :unclear
  10.0, 25.0 => :unlikely
  10.0, 25.1 => :unclear
}
