import json
import ./helpers { empty_book, on }

test "adding to a day keeps what was already logged on it" {
  var book = empty_book()
  book.add(on("2026-03-01"), Entry { rain: 4.5, depth: 100 })
  book.add(on("2026-03-01"), Entry { depth: 120, household: 0 })
  expect book.entry(on("2026-03-01")) == Entry { depth: 120, rain: 4.5, household: 0 }
}

test "adding rain doesn't forget that the tanker came after the dip" {
  var book = empty_book()
  book.add(on("2026-03-01"), Entry { depth: 100, delivery: 8000, came_after_dip: true })
  book.add(on("2026-03-01"), Entry { rain: 2 })
  expect book.entry(on("2026-03-01")).came_after_dip
}

test "a blank entry removes its day" {
  var book = empty_book()
  book.add(on("2026-03-01"), Entry { rain: 4.5 })
  book.replace(on("2026-03-01"), Entry {})
  expect book.entries.is_empty()
}

test "a logbook reads back as it was saved" (book: Logbook) {
  expect json.try_decode<Logbook>(json.encode(book)) == book
}
