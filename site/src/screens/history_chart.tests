import test_tabs { css }
import ../pages { open_with, plotted }
import ../rules/helpers { empty_book, on }

with test_tabs

// The chart begins 60 days ago, on 31 December. The dips agree with the first guesses.
fn february() -> test_tabs.BrowserTab {
  var book = empty_book()
  book.add(on("2027-02-19"), Entry { depth: 100, household: 2 })
  book.add(on("2027-02-20"), Entry { rain: 20 })
  book.add(on("2027-02-21"), Entry { delivery: 5000 })
  book.add(on("2027-02-22"), Entry { depth: 161 })
  book.add(on("2027-03-20"), Entry { delivery: 5000 })
  open_with(book, screen: "log")
}

test "the dips, the level between them, the rain and past loads are drawn on their days" {
  tab = february()
  expect plotted(tab, ".dips", 60, 300) == [(50, 100), (53, 161)]
  expect plotted(tab, ".expected", 60, 300) == [(50, 100), (51, 117), (52, 164), (53, 161)]
  expect plotted(tab, ".spikes", 60, 20) == [(51, 0), (51, 20)]
  expect plotted(tab, ".loads", 60, 300) == [(52, 0)]
}

test "the readout says what was logged on a day" {
  tab = february()
  expect tab.texts(css(".readout")) == ["1 Mar 2027: nothing logged"]
  tab.press_in("Day of the log", "down")
  expect tab.texts(css(".readout")) == ["22 Feb 2027: a dip of 161 cm (16,100 L at the dip)"]
}

test "a dip from over a year ago is drawn only when all are asked for" {
  var book = empty_book()
  book.add(on("2025-03-01"), Entry { depth: 100 })
  tab = open_with(book, screen: "log")
  expect tab.is_visible("Your dips will be drawn here.")
  tab.click("All dips")
  expect plotted(tab, ".dips", 730, 300) == [(0, 100)]
}
