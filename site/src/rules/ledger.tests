import ./helpers { empty_book, on }
import ./logbook { Entry }

const known = Rates { roof_yield: 100, use_per_person: 150, loss: 20 }

fn balances(book: Logbook) -> List<Balance> {
  intervals(book, dips(book, on("2026-12-31"))).map(interval => interval.balance(known, 30_000))
}

test "an interval accounts for its rain, delivery, use and loss, and shows what's left over" {
  var book = empty_book()
  book.add(on("2026-03-11"), Entry { depth: 170, rain: 2.5 })
  book.add(on("2026-03-05"), Entry { rain: 20, delivery: 8000 })
  book.add(on("2026-03-01"), Entry { depth: 100, rain: 50, household: 2 })
  flow = Flow { rain_stored: 2250, delivery_stored: 8000, used: 3000, lost: 200 }
  expect balances(book) == [Balance { opening: 10_000, flow, unexplained: -50, closing: 17_000 }]
}

test "a storm that overflows between two dips isn't stored, used or left unexplained" {
  var book = empty_book()
  book.add(on("2026-03-01"), Entry { depth: 290, household: 2 })
  book.add(on("2026-03-02"), Entry { rain: 80 })
  book.add(on("2026-03-12"), Entry { depth: 268 })
  flow = Flow { rain_stored: 1320, rain_overflowed: 6680, used: 3300, lost: 220 }
  expect balances(book) == [Balance { opening: 29_000, flow, unexplained: 0, closing: 26_800 }]
}

test "there's no interval until there are two dips, and a dip in the future isn't one" {
  var book = empty_book()
  expect balances(book).is_empty()
  book.add(on("2026-03-01"), Entry { depth: 290 })
  book.add(on("2027-03-01"), Entry { depth: 100 })
  expect balances(book).is_empty()
}
