import ./helpers { empty_book, on }
import ./logbook { Entry }

fn with_showers_in(years: [Int]) -> Logbook {
  var book = empty_book()
  for year in years {
    for day in ["01-01", "04-10", "10-20", "12-31"] {
      book.add(on("{year}-{day}"), Entry { rain: 5 })
    }
  }

  book
}

fn labels(book: Logbook, today: Str) -> List<Text> {
  past_years(book, on(today)).map(year => year.label)
}

test "a year is replayed only if the log had begun by its first day" {
  book = with_showers_in([2024, 2025, 2026])
  expect labels(book, "2026-12-31") == ["2024", "2025", "2026"]
  expect labels(book, "2026-10-01") == ["2024–25", "2025–26"]
  expect labels(book, "2024-12-30").is_empty()
  expect labels(empty_book(), "2026-12-31").is_empty()
}

test "years in which nobody logged aren't taken for droughts" {
  expect labels(with_showers_in([2019, 2020, 2025]), "2026-12-31") == ["2019", "2020", "2025"]
}

test "a past shower falls on the same date in the coming year" {
  [year] = past_years(with_showers_in([2025, 2026]), on("2026-04-08")) else panic("one year")
  expect year.rain[..3] == [0, 5, 0]
  expect year.rain.count(rain => rain > 0) == 4
}
