import test_tabs { css }
import ../pages { closed_book, open_with, ordered_book, plotted, two_year_book }
import ../rules/helpers { booking, spell }

with test_tabs

// Levels are read in hundreds of liters, since a path is only drawn to a few liters.
test "a year's line follows its rain, with the suggested loads or without them" {
  tab = open_with(two_year_book())
  tab.click("2026–27")
  wet = plotted(tab, ".year.picked", 365, 300)
  expect wet[..3] == [(0, 114), (1, 111), (2, 208)] and wet[25..27] == [(25, 139), (26, 236)]
  expect plotted(tab, ".loads", 365, 300)[..2] == [(26, 0), (59, 0)]

  tab.click("Without")
  tab.click("2025–26")
  dry = plotted(tab, ".year.picked", 365, 300)
  expect dry[2] == (2, 108) and dry[26] == (26, 36) and dry[365] == (365, 0)
  expect plotted(tab, ".loads", 365, 300).is_empty()
}

test "the limits, the range of years and the window are drawn where the verdict says" {
  tab = open_with(two_year_book())
  expect plotted(tab, ".replay .limit.tone-tanker", 365, 300)[0] == (0, 200)
  expect plotted(tab, ".replay .limit.tone-loss", 365, 300)[0] == (0, 30)
  band = plotted(tab, ".replay .area.tone-water", 365, 300)
  expect band.filter(((x, _)) => x == 2) == [(2, 208), (2, 108)]
  expect plotted(tab, ".window", 365, 300) == [(5, 0), (5, 300), (26, 300), (26, 0)]
}

test "the arrow keys read out a day, for all the years or for one" {
  var book = two_year_book()
  book.bookings["pair"] = booking("2027-03-08", "2027-03-09", 2)
  tab = open_with(book)
  expect plotted(tab, ".headcount", 365, 4).filter(((_, y)) => y == 4) == [(6, 4), (7, 4)]

  tab.press_in("Day of the coming year", "up")
  expect tab.texts(css(".readout")) == ["8 Mar 2027: 9,000 to 19,000 L, 4 people staying"]
  tab.click("2026–27")
  tab.press_in("Day of the coming year", "left")
  expect tab.texts(css(".readout"))
    == ["7 Mar 2027: 19,600 L with 2026–27's rain, 2 people staying"]
}

test "a load that would spill an order isn't drawn" {
  tab = open_with(ordered_book(160))
  expect plotted(tab, ".loads", 365, 160)[..2] == [(13, 0), (41, 0)]
  expect plotted(tab, ".replay .year", 365, 160)[12..14] == [(12, 24), (13, 121)]
  expect tab.count(css(".window")) == 0
}

test "closed spells are shaded, as far as they lie in the coming year" {
  var book = closed_book("2027-01-01", "2027-03-01")
  past = open_with(book)
  expect past.count(css(".closed")) == 0 and not past.is_visible("The tanker is closed")

  book.timetable.spells.add(spell("2027-02-01", "2027-03-02"))
  book.timetable.spells.add(spell("2027-03-10", "2027-05-15"))
  book.timetable.spells.add(spell("2028-02-28", "2029-01-01"))
  book.timetable.spells.add(spell("2028-03-01", "2028-03-05"))
  tab = open_with(book)
  edges = plotted(tab, ".closed", 365, 300).filter(((_, y)) => y == 300).map(((x, _)) => x)
  expect edges == [0, 1, 8, 75, 363, 365] and tab.is_visible("The tanker is closed")
}
