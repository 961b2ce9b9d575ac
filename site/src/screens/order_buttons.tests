// "Mark as ordered". A part load's button is tested in headline_part_load.tests.
import test_tabs { css, wait }
import ../pages { open_with, saved_book, two_year_book }
import ../rules/helpers { empty_book, on }
import ../rules/logbook { Entry }

with test_tabs

test "a double click orders one load, and the verdict moves on to the next" {
  tab = open_with(two_year_book())
  tab.double_click("Mark as ordered")
  expect saved_book(tab).entries.filter((_, entry) => entry.delivery is not none).keys()
    == [on("2027-03-27")]
  expect tab.texts(css("h1")) == ["Have another tanker come on Thursday 29 April"]
}

test "Enter pressed twice orders one load, and a later press orders the next" {
  var book = empty_book()
  book.add(on("2027-03-01"), Entry { depth: 60, household: 2 })
  tab = open_with(book)
  tab.press_in("Mark as ordered", "enter")
  tab.press("enter")
  expect tab.texts(css(".arrivals strong"))[..2] == ["9 Mar", "11 Apr"]
  expect tab.texts(css(".arrivals small"))[..2] == ["10,000 L ordered", "suggested"]

  wait(1s)
  tab.press("enter")
  expect tab.texts(css(".arrivals small"))[..3]
    == ["10,000 L ordered", "10,000 L ordered", "suggested"]
}

// A backup from a device whose clock was wrong can have such a dip.
test "an order isn't put on a day that has a dip, since that would guess which came first" {
  var book = two_year_book()
  book.add(on("2027-03-27"), Entry { depth: 40 })
  tab = open_with(book)
  tab.click("Mark as ordered")
  expect saved_book(tab) == book
  expect tab.is_visible(
    "That day would have a dip and a load. Say which came first in “Log a day”."
  )
}
