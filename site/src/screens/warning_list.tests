import test_tabs { css }
import ../pages { open_with, ordered_book, two_year_book }
import ../rules/helpers { booking, empty_book, on }
import ../rules/logbook { Entry }

with test_tabs

const no_headcount = "The log has no headcount, so only booked guests are counted. Log one under “People staying” on the Log screen, even if it's 0."

test "a thin log says what it's assuming" {
  var book = empty_book()
  book.add(on("2027-02-01"), Entry { depth: 60, household: 1 })
  expect open_with(book).texts(css(".verdict .alert")) == [
    "You may be below the reserve on 2 Mar, before a new order could come.",
    "The last dip is over three weeks old. Take a new one before you order.",
    "There isn't a whole year of rain in the log yet, so this assumes none. Real rain would leave less room.",
    "There are few dips to learn from so far, so the rates are still largely guesses.",
  ]
}

test "a low day that the tanker could be called for isn't said to come before it could" {
  // The level is 11,100 liters after 2 March and 10,800 after 3 March, when a tanker could come.
  var book = two_year_book()
  (book.house.load, book.house.reserve) = (28_000, 11_000)
  tab = open_with(book)
  expect tab.texts(css("h1")) == ["You may need water by Wednesday 3 March"]
  expect not tab.screen().contains("before a new order could come")
}

test "an order that may spill gets a warning" {
  var book = two_year_book()
  book.add(on("2027-03-05"), Entry { delivery: 10_000 })
  expect open_with(book)
    .is_visible("The load that's ordered for 5 Mar may not fit. Up to 500 L could spill.")
}

test "an order that would spill by itself keeps its warning, and holds up no later load" {
  var book = ordered_book(160, ordered_for: "2027-03-02")
  book.add(on("2027-03-01"), Entry { depth: 100 })
  tab = open_with(book)
  expect tab.is_visible("The load that's ordered for 2 Mar may not fit. Up to 4,000 L could spill.")
  expect tab.texts(css("h1")) == ["Have another tanker come on Sunday 11 April"]
}

test "a dip gets a warning once it's over three weeks old" {
  (dipped_on, day, is_warned) =
    each(("2027-02-08", "Saturday 3 April", false), ("2027-02-07", "Friday 2 April", true))

  var book = empty_book()
  book.add(on(dipped_on), Entry { depth: 200, household: 2 })
  tab = open_with(book)
  expect tab.texts(css("h1")) == ["Have the tanker come on {day}"]
  expect tab.is_visible("The last dip is over three weeks old. Take a new one before you order.")
    == is_warned
}

test "with no headcount the outlook says whom it counts, until one is logged" {
  var book = empty_book()
  book.add(on("2027-03-01"), Entry { depth: 60 })
  tab = open_with(book)
  expect tab.is_visible(no_headcount)

  tab.click("the Log screen")
  tab.type("People staying", "0")
  tab.click("Add to the log")
  tab.click("Outlook")
  expect tab.texts(css("h1")) == ["No tanker is needed"] and not tab.is_visible(no_headcount)
}

test "just the logs with no headcount on any day get the warning, whatever else they have" {
  var book = empty_book()
  book.bookings["pair"] = booking("2027-03-05", "2027-09-01", 2)
  book.add(on("2027-02-20"), each(Entry { rain: 3 }, Entry { depth: 60, delivery: 5000 }))
  (date, household) = each(("2027-03-01", none), ("2020-01-01", some(0)), ("2027-06-01", some(3)))

  book.add(on(date), Entry { household })
  expect open_with(book).is_visible(no_headcount) == (household is none)
}
