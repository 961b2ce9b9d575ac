import ./helpers { empty_book, on }

test "a second order for a day adds to the first, up to the most that a day can hold" {
  var book = empty_book()
  date = on("2027-03-09")
  book.add(date, Entry { delivery: 4000, household: 3 })
  Change.order(date).apply(edit book)
  expect book.entry(date) == Entry { delivery: 14_000, household: 3 }

  book.house.load = 990_000
  Change.order(date).apply(edit book)
  expect book.entry(date).delivery == 1_000_000
}
