import test_tabs { css }
import ../pages { dipped_book, leaking_book, open_with, plotted, two_year_book }
import ../rules/cistern { Tenths }
import ../rules/helpers { Year, booking, empty_book, log_dry_months, on }
import ../rules/logbook { Entry, Logbook }
import ../rules/timeline { later }

with test_tabs

test "the outlook points to the leak, and the ledger gives the three rates" {
  tab = open_with(leaking_book())
  expect tab.has_text(css(".leak"), "A steady loss of 200 L a day suggests a leak.")
  tab.click("See the evidence")
  expect tab.texts(css(".rate strong")) == ["80 L", "100 L", "200 L"]
  expect tab.texts(css(".meaning")) == [
    "That's 64% of the rain that falls on 125 m².",
    "A tanker load covers about 100 nights' stay.",
    "That suggests a leak since about 2 Jan 2027. In a year it comes to 7.3 tanker loads.",
  ]
  expect tab.has_text(css(".taught-by"), "Learned from 20 intervals")
}

test "each rate is drawn with the intervals that it came from" {
  tab = open_with(leaking_book(), screen: "ledger")
  expect plotted(tab, ".roof .dots", 60, 4800) == List.filled(10, (60, 4800))
  expect plotted(tab, ".roof .trace", 60, 4800) == [(0, 0), (60, 4800)]
  expect plotted(tab, ".use .dots", 28, 2800)[..4] == [(7, 700), (14, 1400), (21, 2100), (28, 2800)]
  expect plotted(tab, ".use .trace", 28, 2800) == [(0, 0), (28, 2800)]
  expect plotted(tab, ".loss .dots", 142, 200)[11..13] == [(80, 0), (87, 200)]
  expect plotted(tab, ".loss .trace", 142, 200) == [(0, 0), (84, 0), (84, 200), (142, 200)]
}

test "with one dip, the rates are called guesses and no leak is claimed" {
  tab = open_with(two_year_book())
  expect tab.count(css(".leak")) == 0
  tab.click("Ledger")
  expect tab.has_text(css(".taught-by"), "These are first guesses.")
  expect tab.texts(css(".rate")) == [
    "100 L a millimeter, give or take 75",
    "150 L a day, give or take 150",
    "0 L a day, give or take 300",
  ]
  expect tab.has_text(css(".loss .meaning"), "too soon to tell")
}

// The roof gives 140 liters a millimeter, and the water is never above 120 cm. At the guess of 272,
// every storm would overflow.
fn poor_roof_book() -> Logbook {
  var book = empty_book()
  (book.house.cistern.height, book.house.roof_area) = (150, 340)
  for fortnight in 0..27 {
    book.add(later(on("2026-02-17"), 14 * fortnight), Entry { rain: 30 })
  }

  for week in 0..=20 {
    monday = later(on("2026-10-12"), 7 * week)
    book.add(monday, Entry { depth: Tenths.units([800, 1080, 800, 1010][week % 4]) })
    if week < 20 {
      book.add(later(monday, 1), Entry { household: [2, 4, 3, 3][week % 4] })
    }
  }

  book.bookings["summer"] = booking("2027-06-01", "2027-09-01", 2)
  book
}

test "a roof that gives half the guess is learned, and no overflow is made up" {
  tab = open_with(poor_roof_book())
  expect tab.texts(css("h1")) == ["Have the tanker come on Tuesday 29 June"]
  expect tab.has_text(css(".reason"), "below the reserve on 2 Jul.")
  expect tab.count(css(".verdict .alert")) == 0

  tab.click("Ledger")
  expect tab.has_text(css(".taught-by"), "Learned from 20 intervals")
  expect tab.texts(css(".rate strong")) == ["140 L", "100 L", "0 L"]
  expect tab.texts(css(".intervals td")).chunks(10).map(row => row[8]) == List.filled(10, "0")
}

const roof_is_a_guess =
  "No rainy interval has been learned from yet, so the roof's yield is still a guess."

test "past rain that's replayed at a guessed yield gets a warning, unless every rate has one" {
  var book = dipped_book()
  log_dry_months(edit book, "2025-02-01", "2027-02-01")
  book.add(on("2026-03-03"), Entry { rain: 100 })
  expect open_with(book).texts(css(".verdict .alert"))
    == ["There are few dips to learn from so far, so the rates are still largely guesses."]

  for week in 0..4 {
    depth = Tenths.units(1440 - 210 * week)
    book.add(later(on("2027-02-01"), 7 * week), Entry { depth, household: 2 })
  }

  expect open_with(book).texts(css(".verdict .alert")) == [roof_is_a_guess]

  book.add(on("2027-02-23"), Entry { rain: 10 })
  book.add(on("2027-03-01"), Entry { depth: 70 })
  expect open_with(book).count(css(".verdict .alert")) == 0
}

test "the roof's yield gets no warning while there's no past rain to replay" {
  var book = empty_book()
  for week in 0..5 {
    depth = Tenths.units(1440 - 210 * week)
    book.add(later(on("2027-02-01"), 7 * week), Entry { depth, household: 2 })
  }

  expect open_with(book).texts(css(".verdict .alert")) == [
    "There isn't a whole year of rain in the log yet, so this assumes none. Real rain would leave less room.",
  ]
}

fn missing(liters: Str) -> Text {
  "{liters} is missing in the last three intervals. Check the log, and look for a leak."
}

test "water that goes missing near full is warned of on both screens, and changes no rate" {
  tab = open_with(Year { leak: 500, leaks_from: on("2027-01-05") }.log())
  expect tab.texts(css(".verdict .alert")).has(missing("9,000 L"))
  expect tab.count(css(".leak")) == 0

  tab.click("Ledger")
  expect tab.texts(css(".loss .meaning")) == [missing("9,000 L")]
  expect tab.texts(css(".rate strong")) == ["250 L", "100 L", "0 L"]
  expect tab.texts(css(".intervals .badge")) == List.filled(10, "Near full")
}

test "so is water that goes missing while the cistern runs dry" {
  endless_summer = Year { winter_from: on("2027-03-02"), tanker_weekday: 2 }
  tab = open_with(Year { ..endless_summer, leak: 2000, leaks_from: on("2027-01-26") }.log())
  expect tab.texts(css(".verdict .alert")).has(missing("21,600 L"))

  tab.click("Ledger")
  expect tab.texts(css(".loss .meaning")) == [missing("21,600 L")]
  expect tab.texts(css(".intervals .badge")) == List.filled(5, "Ran dry")
}

test "a full cistern that loses nothing has no sign of a leak" {
  tab = open_with(Year {}.log())
  expect not tab.screen().contains("is missing")
  tab.click("Ledger")
  expect tab.texts(css(".loss .meaning")) == ["There's no sign of a leak."]
}
