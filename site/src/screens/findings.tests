import test_tabs { css }
import ../pages { leaking_book, open_with, plotted, two_year_book }

with test_tabs

test "the outlook points to the leak, and the ledger gives the three rates" {
  tab = open_with(leaking_book())
  expect tab.has_text(css(".leak"), "A steady loss of 200 L a day suggests a leak.")
  tab.click("See the evidence")
  expect tab.texts(css(".rate strong")) == ["80 L", "100 L", "200 L"]
  expect tab.texts(css(".meaning")) == [
    "That's 64% of the rain that falls on 125 m².",
    "A tanker load covers about 100 nights' stay.",
    "That suggests a leak since about 2 Jan 2027. In a year it comes to 7.3 tanker loads.",
  ]
  expect tab.has_text(css(".taught-by"), "Learned from 20 intervals")
}

test "each rate is drawn with the intervals that it came from" {
  tab = open_with(leaking_book(), screen: "ledger")
  expect plotted(tab, ".roof .dots", 60, 4800) == List.filled(10, (60, 4800))
  expect plotted(tab, ".roof .trace", 60, 4800) == [(0, 0), (60, 4800)]
  expect plotted(tab, ".use .dots", 28, 2800)[..4] == [(7, 700), (14, 1400), (21, 2100), (28, 2800)]
  expect plotted(tab, ".use .trace", 28, 2800) == [(0, 0), (28, 2800)]
  expect plotted(tab, ".loss .dots", 142, 200)[11..13] == [(80, 0), (87, 200)]
  expect plotted(tab, ".loss .trace", 142, 200) == [(0, 0), (84, 0), (84, 200), (142, 200)]
}

test "with one dip, the rates are called guesses and no leak is claimed" {
  tab = open_with(two_year_book())
  expect tab.count(css(".leak")) == 0
  tab.click("Ledger")
  expect tab.has_text(css(".taught-by"), "These are first guesses.")
  expect tab.texts(css(".rate")) == [
    "100 L a millimeter, give or take 75",
    "150 L a day, give or take 150",
    "0 L a day, give or take 300",
  ]
  expect tab.has_text(css(".loss .meaning"), "too soon to tell")
}
