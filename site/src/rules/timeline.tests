import ./helpers { booking, empty_book, on }
import ./logbook { Entry }

test "the days run from the one after the date, and leave out entries on either side" {
  var book = empty_book()
  book.add(on("2026-03-04"), Entry { rain: 9, delivery: 900 })
  book.add(on("2026-03-03"), Entry { rain: 3.5, delivery: 5000 })
  book.add(on("2026-03-01"), Entry { rain: 7, delivery: 700 })
  expect days_after(book, on("2026-03-01"), 2)
    == [DayFacts {}, DayFacts { rain: 3.5, delivery: 5000 }]
}

test "a load that came after the dip is counted on the next day" {
  var book = empty_book()
  book.add(on("2026-03-01"), Entry { depth: 50, delivery: 5000, came_after_dip: true })
  book.add(on("2026-03-02"), Entry { delivery: 1000 })
  book.add(on("2026-03-03"), Entry { delivery: 700, came_after_dip: true })
  expect days_after(book, on("2026-03-01"), 3).map(day => day.delivery) == [6000, 700, 0]
}

test "the household stands until it's next counted, and guests add to it until they leave" {
  var book = empty_book()
  book.add(on("2026-03-05"), Entry { household: 1 })
  book.add(on("2026-03-03"), Entry { household: 2 })
  book.bookings["early"] = booking("2026-02-20", "2026-03-03", 10)
  book.bookings["late"] = booking("2026-03-04", "2026-04-01", 4)
  expect days_after(book, on("2026-02-28"), 6).map(day => day.people) == [12, 12, 2, 6, 5, 5]
  expect days_after(book, on("2026-06-01"), 1).map(day => day.people) == [1]
}
