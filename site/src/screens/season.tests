import test_tabs { css }
import ../pages { closed_book, dipped_book, open_with, ordered_book, saved_book, two_year_book }
import ../rules/cistern { Tenths }
import ../rules/helpers { on }
import ../rules/logbook { Entry }

with test_tabs

test "each year has its rain, its overflow, the day that it runs low and its loads" {
  var book = two_year_book()
  book.add(on("2026-03-03"), Entry { rain: 250 })

  // The house uses 109,500 liters, and starts 8,400 above its reserve. The storm finds room for
  // 19,200 of its 25,000, after which the water lasts 90 days.
  expect open_with(book).texts(css(".past-years td")) == [
    "2025–26", "0 mm", "0 L", "30 Mar 2027", "11",
    "2026–27", "250 mm", "5,800 L", "2 Jun 2027", "9",
  ]
}

test "a suggestion becomes an order, which can be canceled" {
  tab = open_with(two_year_book())
  expect tab.texts(css(".arrivals strong"))[..3] == ["27 Mar", "29 Apr", "1 Jun"]
  tab.click("Mark as ordered")
  expect tab.texts(css(".arrivals small"))[..2] == ["10,000 L ordered", "suggested"]
  tab.click("Cancel the order for 27 Mar 2027")
  expect tab.texts(css(".arrivals small"))[..2] == ["suggested", "suggested"]
  expect saved_book(tab) == two_year_book()
}

test "the list says when its loads won't be enough" {
  var book = two_year_book()
  expect open_with(book).count(css(".shortfall")) == 0
  book.house.load = 28_000
  tab = open_with(book)
  expect tab.has_text(css(".shortfall"), "On 30 Mar 2027 the hardest year still falls below")
}

test "a shortfall that an order causes is put down to that order" {
  expect open_with(ordered_book(160)).texts(css(".shortfall")) == [
    "On 12 Mar 2027 the hardest year still falls below the reserve, since there isn't room for both another load and the one that's ordered for 14 Mar 2027.",
  ]

  // The load on 9 March lasts through 13 April, and the next would spill the order.
  tab = open_with(ordered_book(160, ordered_for: "2027-04-16"))
  expect tab.texts(css("h1")) == ["Have the tanker come on Tuesday 9 March"]
  expect tab.texts(css(".arrivals strong"))[..2] == ["9 Mar", "16 Apr"]
  expect tab.has_text(css(".shortfall"), "On 14 Apr 2027")
  expect tab.has_text(css(".shortfall"), "ordered for 16 Apr 2027")
}

test "being low before a tanker could come doesn't hide a shortfall later in the season" {
  var book = ordered_book(160, ordered_for: "2027-04-09")
  book.add(on("2027-03-01"), Entry { depth: 32 })

  // Today's 3,200 liters and the load on 3 March last through 4 April.
  tab = open_with(book)
  expect tab.texts(css("h1")) == ["Have the tanker come on Wednesday 3 March"]
  expect tab.is_visible("You may be below the reserve on 2 Mar, before a new order could come.")
  expect tab.texts(css(".past-years td"))[3] == "2 Mar 2027"
  expect tab.texts(css(".shortfall")) == [
    "On 5 Apr 2027 the hardest year still falls below the reserve, since there isn't room for both another load and the one that's ordered for 9 Apr 2027.",
  ]
}

test "a shortfall on a day that has a load isn't put down to a lack of room" {
  var book = two_year_book()
  book.house.reserve = 25_000
  expect open_with(book).texts(css(".shortfall"))
    == ["On 3 Mar 2027 the hardest year still falls below the reserve, even with that day's load."]
}

test "a shortfall says if the tanker doesn't come that day" {
  tab = open_with(closed_book("2027-03-10", "2027-05-15", height: 160))
  expect tab.texts(css(".arrivals strong"))[..2] == ["8 Mar", "16 May"]
  expect tab.texts(css(".shortfall")) == [
    "On 14 Apr 2027, when the tanker doesn't come, the hardest year still falls below the reserve.",
  ]
}

test "it also names an order that kept a load out on the last usable day, however long before" {
  var book = closed_book("2027-03-05", "2027-03-14", height: 160)
  book.add(on("2027-03-15"), Entry { delivery: 10_000 })
  expect open_with(book).texts(css(".shortfall")) == [
    "On 12 Mar 2027, when the tanker doesn't come, the hardest year still falls below the reserve, since there isn't room for both another load and the one that's ordered for 15 Mar 2027.",
  ]
}

test "the loads are said to see you through only if there's no shortfall" {
  expect open_with(dipped_book()).is_visible(
    "These would see you through the hardest year. Expect fewer, and later, as rain is logged."
  )

  // The second is low only on 2 March, before a tanker could come.
  (height, depth, warnings) = each((120, 60, 1), (300, 32, 0))
  var book = dipped_book(height: height)
  book.add(on("2027-03-01"), Entry { depth: Tenths.units(10 * depth) })
  tab = open_with(book)
  expect tab.count(css(".shortfall")) == warnings and not tab.screen().contains("see you through")
  expect tab.is_visible("Expect fewer, and later, as rain is logged.")
}

test "under a headline whose part load fits, the shortfall is put down to whole loads" {
  tab = open_with(dipped_book(height: 120))
  expect tab.has_text(css(".reason"), "A part load of 9,000 L should fit.")
  expect tab.texts(css(".shortfall")) == [
    "On 12 Mar 2027 the hardest year still falls below the reserve, since no whole load is sure to fit in time.",
  ]
}
