import ./advice { Suggestion }
import ./helpers { booking, empty_book, log_dry_months, on, spell }
import ./cistern { Depth }
import ./logbook { Entry }
import ./part_load { PartLoad }

const known = Rates { roof_yield: 100, use_per_person: 100, loss: 50 }

// Two people and the leak take 250 liters a day.
fn dipped_at(depth: Depth) -> Logbook {
  var book = empty_book()
  book.add(on("2026-06-01"), Entry { depth, household: 2 })
  book
}

fn on_june(day: Int, book: Logbook) -> Outlook {
  today = on("2026-06-{day.zero_pad(2)}")
  look_ahead(book, known, ledger.dips(book, today).last() else panic("no dip"), today)
}

// Last year it rained on June 4, and the year before it didn't.
fn add_two_years(edit book: Logbook, shower: Tenths) {
  log_dry_months(edit book, "2024-05-01", "2026-05-01")
  book.add(on("2025-06-04"), Entry { rain: shower })
}

test "today's level follows from the last dip and what's been logged since" {
  var book = dipped_at(100)
  book.add(on("2026-06-03"), Entry { rain: 12, delivery: 4000 })
  expect on_june(5, book).level == 10_000 + 1200 + 4000 - 4 * 250
}

test "a load that came after today's dip is in today's level, and isn't still to come" {
  var book = dipped_at(100)
  book.add(on("2026-06-01"), Entry { delivery: 4000, came_after_dip: true })
  expect on_june(1, book).level == 14_000
  expect on_june(1, book).arrivals().all(arrival => not arrival.is_ordered)
  expect on_june(2, book).level == 13_750
}

test "the dry year sets when a load is needed, and the wet one when it fits" {
  var book = dipped_at(220)
  add_two_years(edit book, 30)

  // The dry year has 3,000 liters after 76 days. The wet one is down to 20,000 after 20.
  suggestion = Suggestion { day: 73, earliest: 20, low_day: 76, spare_room: 13_250 }
  expect on_june(1, book).advice == :order(suggestion)
}

test "bookings bring the load forward" {
  var book = dipped_at(100)
  book.bookings["party"] = booking("2026-06-02", "2026-06-12", 5)
  expect on_june(1, book).advice
    == :order(Suggestion { day: 6, earliest: 1, low_day: 9, spare_room: 14_500 })
}

test "if the wet year has no room when the dry one is in need, no load is suggested" {
  var book = dipped_at(50)
  add_two_years(edit book, 250)

  // The storm leaves 29,250 liters on day 2, and five more days pass before day 8 opens.
  expect on_june(1, book).advice
    == :no_room(8, 2000, PartLoad { day: 8, liters: 2000, order_in_the_way: none })
}

test "below the reserve, the load comes as soon as the notice allows" {
  ahead = on_june(1, dipped_at(10))
  expect ahead.advice is :order(Suggestion { day: 1, .. }) and ahead.first_shortfall() == 0
}

test "an order that's too early is flagged with what would spill" {
  var book = dipped_at(250)
  book.add(on("2026-06-06"), Entry { delivery: 10_000 })
  expect on_june(1, book).arrivals()[0]
    == Arrival { day: 4, liters: 10_000, is_ordered: true, spill: 4000 }
}

test "an order is behind a shortfall even if a storm leaves no room on the day itself" {
  var book = dipped_at(40)
  add_two_years(edit book, 200)
  book.add(on("2026-06-10"), Entry { delivery: 10_000 })

  // A load would fit on days 1 and 2, before the storm, but the order would then spill more. With
  // a larger storm, the wet year is full either way.
  ahead = on_june(1, book)
  expect ahead.advice == :no_room(4, 7000, PartLoad { day: 4, liters: none, order_in_the_way: 8 })
  expect ahead.order_behind(4) == 8
  book.add(on("2025-06-04"), Entry { rain: 300 })
  expect on_june(1, book).advice is :order(Suggestion { day: 1, .. })
}

test "an empty house with a full cistern needs nothing" {
  var book = dipped_at(300)
  book.add(on("2026-06-01"), Entry { household: 0 })
  expect on_june(1, book).advice == :enough
}

test "a load that came after today's dip can't take the level past full" {
  var book = dipped_at(280)
  book.add(on("2026-06-01"), Entry { delivery: 4000, came_after_dip: true })
  expect on_june(1, book).level == 30_000
}

test "rain that overflowed since the last dip isn't in today's level" {
  var book = dipped_at(290)
  book.add(on("2026-06-02"), Entry { rain: 80 })
  expect on_june(5, book).level == 30_000 - 3 * 250
}

test "only an order on a day that isn't open is offered another, which the notice must allow" {
  var book = dipped_at(100)
  for date in ["2026-06-03", "2026-06-06", "2026-06-07"] {
    book.add(on(date), Entry { delivery: 1000 })
  }

  book.timetable.spells.add(spell("2026-06-03", "2026-06-03"))
  book.timetable.spells.add(spell("2026-06-07", "2026-06-07"))
  expect on_june(1, book).closed_orders
    == [Offer { order_day: 1, new_day: none }, Offer { order_day: 5, new_day: 3 }]
}
