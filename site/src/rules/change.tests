import ./helpers { empty_book, on, spell }

test "a second order for a day adds to the first, up to the most that a day can hold" {
  var book = empty_book()
  date = on("2027-03-09")
  book.add(date, Entry { delivery: 4000, household: 3 })
  Change.order(date).apply(edit book)
  expect book.entry(date) == Entry { delivery: 14_000, household: 3 }

  book.house.load = 990_000
  Change.order(date).apply(edit book)
  expect book.entry(date).delivery == 1_000_000
}

test "a part load is added once, and is refused sooner than cut down to what a day can hold" {
  var book = empty_book()
  date = on("2027-03-11")
  book.add(date, Entry { delivery: 992_000, household: 3 })
  seen = copy book.entry(date)
  expect Change.order_part(date, seen, 9000).apply(edit book) == :changed_meanwhile
  expect Change.order_part(date, seen, 4000).apply(edit book) is none
  expect Change.order_part(date, seen, 4000).apply(edit book) == :changed_meanwhile
  expect book.entry(date) == Entry { delivery: 996_000, household: 3 }
}

test "removing a spell leaves one that overlaps it, and saving the house leaves the timetable" {
  var book = empty_book()
  (march, april) = (spell("2027-03-10", "2027-04-20"), spell("2027-04-01", "2027-05-15"))
  Change.save_weekdays(Set.of([:thursday])).apply(edit book)
  for added in [march, april, march] { Change.add_spell(added).apply(edit book) }

  Change.remove_spell(march).apply(edit book)
  Change.save_house(House { ..book.house, roof_area: 90 }).apply(edit book)
  expect book.timetable.spells.keys() == [april] and book.timetable.weekdays.keys() == [:thursday]
}

test "a move that's sent twice, or onto another load or a dip, changes nothing" {
  var book = empty_book()
  (from, to) = (on("2027-03-10"), on("2027-03-08"))
  book.add(from, Entry { delivery: 9000 })
  seen = (book.entry(from), Entry {})
  expect Change.move_order(from, to, seen, none).apply(edit book) is none
  moved = copy book
  expect Change.move_order(from, to, seen, none).apply(edit book) == :changed_meanwhile
  expect book == moved and book.entries.keys() == [to]

  (there, refusal) = each(
    (Entry { delivery: 500 }, Refusal.changed_meanwhile),
    (Entry { depth: 40 }, Refusal.timing_not_chosen),
  )

  book.add(from, there)
  before = copy book
  expect Change.move_order(to, from, (book.entry(to), there), none).apply(edit book) == refusal
  expect book == before
}
