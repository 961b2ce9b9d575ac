import test_tabs { css }
import ../pages {
  dipped_book, headline, load_dates, open_with, ordered_book, saved_book, two_year_book,
}
import ../rules/helpers { log_dry_months, on }
import ../rules/logbook { Entry }

with test_tabs

test "with one past year, the reason names that year" {
  var book = dipped_book()
  log_dry_months(edit book, "2026-02-01", "2027-02-01")
  book.add(on("2026-03-03"), Entry { rain: 100 })
  tab = open_with(book)
  expect tab.texts(css("h1")) == ["Have the tanker come on Sunday 11 April"]
  expect tab.texts(css(".reason"))[0]
    .starts_with("With the rain of 2026–27, you'd be below the reserve on 14 Apr.")
}

test "once an order sees the year out, no more tankers are needed" {
  var book = ordered_book(300, ordered_for: "2027-03-09")
  book.add(on("2027-04-01"), Entry { household: 0 })
  tab = open_with(book)
  expect tab.texts(css("h1")) == ["No more tankers are needed"]
  expect load_dates(tab) == ["9 Mar"] and tab.texts(css(".arrivals small")) == ["10,000 L ordered"]
}

test "a load that can't fit is never offered" {
  var book = two_year_book()
  book.house.load = 28_000
  tab = open_with(book)
  expect tab.texts(css("h1")) == ["You may need water by Tuesday 30 March"]
  expect tab.has_text(css(".reason"), "room for only 17,000 L of the 28,000 L load")
  expect not tab.is_visible("Mark as ordered")
}

test "a load that wouldn't fit anyway isn't blamed on an order" {
  var book = ordered_book(160)
  book.house.load = 14_000
  tab = open_with(book)
  expect tab.has_text(css(".reason"), "room for only 13,000 L of the 14,000 L load")
  expect tab.has_text(css(".shortfall"), "since no whole load is sure to fit in time.")
}

test "a load that would spill an order isn't suggested, and the order should come sooner" {
  tab = open_with(ordered_book(160))
  expect tab.texts(css("h1")) == ["You may need water by Friday 12 March"]
  expect tab.texts(css(".reason")) == [
    "With no rain at all, you'd be below the reserve that day. You have a load ordered for Sunday 14 March, and there isn't room for both that and another. Ask for that one to come sooner.",
  ]
  expect not tab.is_visible("Mark as ordered") and not tab.screen().contains("spill")
  expect tab.texts(css(".arrivals strong"))[..2] == ["14 Mar", "11 Apr"]
  expect tab.texts(css(".arrivals small"))[..2] == ["10,000 L ordered", "suggested"]
  expect tab.texts(css(".past-years td"))[4] == "10"
  expect saved_book(tab) == ordered_book(160)
}

test "a load is suggested before an order only if both go in whole" {
  expect headline(ordered_book(224)) == "Have the tanker come on Tuesday 9 March"
  expect headline(ordered_book(223)) == "You may need water by Friday 12 March"
}

test "one wet year is enough to keep a load from coming before an order" {
  var book = ordered_book(300)
  log_dry_months(edit book, "2025-02-01", "2027-02-01")
  book.add(on("2026-03-11"), Entry { rain: 76 })
  expect headline(book) == "Have the tanker come on Tuesday 9 March"
  book.add(on("2026-03-11"), Entry { rain: 77 })
  expect headline(book) == "You may need water by Friday 12 March"
}

test "the order that's named is the earliest that would spill, and not just the next" {
  var book = ordered_book(160)
  book.add(on("2027-03-13"), Entry { delivery: 100 })
  book.add(on("2027-03-20"), Entry { delivery: 10_000 })
  expect open_with(book).has_text(css(".reason"), "ordered for Sunday 14 March")
}

test "once the order comes sooner, the verdict moves on to the next load" {
  expect headline(ordered_book(160, ordered_for: "2027-03-09"))
    == "Have another tanker come on Sunday 11 April"
}
