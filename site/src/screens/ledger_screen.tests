import test_tabs { BrowserTab, css, open_tab }
import ../pages { leaking_book, open_with, two_year_book }
import ../rules/cistern { Tenths }
import ../rules/helpers { Year, empty_book, on, with_rain_at_dips }
import ../rules/logbook { Entry, Logbook }

with test_tabs

fn amounts(tab: BrowserTab) -> List<Text> { tab.texts(css(".statement .amount")) }

test "the latest interval is shown first, and Earlier steps back from it" {
  tab = open_with(leaking_book(), screen: "ledger")
  expect tab.is_disabled("Later")
  expect amounts(tab) == ["23,200 L", "+4,800 L", "0 L", "−2,800 L", "−1,400 L", "0 L", "23,800 L"]
  expect tab.texts(css(".statement small"))[1..5]
    == ["60 mm at 80 L", "By tanker", "28 nights at 100 L", "7 days at 200 L"]

  tab.click("Earlier")
  expect tab.texts(css(".period")) == ["13 Feb – 20 Feb 2027"]
  expect amounts(tab) == ["21,700 L", "0 L", "+5,000 L", "−2,100 L", "−1,400 L", "0 L", "23,200 L"]
}

test "each bar starts where the one above it ended" {
  tab = open_with(leaking_book(), screen: "ledger")

  // The scale runs from 18,399 to the peak of 28,000, and the use comes off the top of that.
  expect tab.attribute(css(".statement .tone-people .track div"), "style")
    == "left: 70.8%; width: 29.1%;"
}

test "overflow is shown beside the balance and not in it, and changes no rate" {
  var book = leaking_book()
  book.add(on("2027-02-28"), Entry { rain: 200 })
  book.add(on("2027-03-01"), Entry { depth: 293 })
  tab = open_with(book, screen: "ledger")
  expect tab.texts(css(".intervals td"))[..10] == [
    "27 Feb – 1 Mar 2027",
    "23,800",
    "+6,800",
    "0",
    "−800",
    "−400",
    "−100",
    "29,300",
    "9,200",
    "Near full",
  ]
  expect amounts(tab) == ["23,800 L", "+6,800 L", "0 L", "−800 L", "−400 L", "−100 L", "29,300 L"]
  expect tab.has_text(css(".remarks"), "Another 9,200 L of rain overflowed, and isn't counted.")
  expect tab.texts(css(".rate strong")) == ["80 L", "100 L", "200 L"]
}

test "a row that's out of line is flagged, and opens its statement" {
  var book = leaking_book()
  book.add(on("2027-01-12"), Entry { delivery: 4000 })
  tab = open_with(book, screen: "ledger")
  expect tab.texts(css(".intervals .badge")) == ["Check this"]
  tab.click("9 Jan – 16 Jan 2027")
  expect tab.has_text(css(".remarks"), "Was a dip misread")
}

fn number(cell: Str) -> Int {
  cell.replace(",", "").replace("−", "-").to_int() else panic("not a number")
}

test "the sample's rows add up as they're printed, and each opens where the last one closed" {
  tab = open_tab("/?screen=ledger")
  rows = tab.texts(css(".intervals td")).chunks(10).map(row => row[1..8].map(cell => number(cell)))
  expect rows.size == 10
  for i, row in rows {
    expect row[..6].sum() == row[6]
    if i > 0 { expect rows[i - 1][0] == row[6] }
  }
}

test "with one dip there's nothing to balance" {
  tab = open_with(two_year_book(), screen: "ledger")
  expect tab.is_visible("After your second dip, every liter between the two is accounted for here.")
}

// The notes of the ten newest intervals, newest first.
fn notes(tab: BrowserTab) -> List<Text> {
  tab.texts(css(".intervals td")).chunks(10).map(row => row[9])
}

// A leak takes 200 liters a day, and nothing is measured from 30 November until today.
fn winter_away() -> Logbook {
  var book = Year { leak: 200 }.log(until: "2026-11-30")
  book.add(on("2026-12-01"), Entry { household: 0 })
  book.add(on("2027-03-01"), Entry { depth: 270, household: 2 })
  book
}

const nothing_in_winter = "No dip or rainfall is logged from 1 Dec 2026 to 28 Feb 2027."

test "a winter away isn't learned from and says why, so a leak stays known" {
  tab = open_with(winter_away())
  expect tab.has_text(css(".leak"), "A steady loss of 198 L a day suggests a leak.")
  expect tab.texts(css("h1")) == ["Have the tanker come on Wednesday 28 April"]

  tab.click("Ledger")
  expect notes(tab)[0] == "Not logged"
  expect tab.texts(css(".remarks")) == [
    "{nothing_in_winter} Nobody seems to have been logging, so nothing was learned from this interval.",
  ]
}

test "nor is it when the level rose, and a dip before it was misread" {
  var book = winter_away()
  book.add(on("2026-11-23"), Entry { depth: 246 })
  book.add(on("2027-03-01"), Entry { depth: 286 })
  tab = open_with(book)
  expect tab.has_text(css(".leak"), "A steady loss of 198 L a day suggests a leak.")
  expect tab.texts(css("h1")) == ["Have the tanker come on Sunday 2 May"]

  tab.click("Ledger")
  expect tab.has_text(css(".remarks"), nothing_in_winter)
}

test "weekly dips through a dry winter are all learned from" {
  tab = open_with(Year { leak: 200, dry_from: on("2026-11-25") }.log(), screen: "ledger")
  expect notes(tab) == List.filled(10, "")

  // Of the 43 weeks, just the last that had rain was near full.
  expect tab.has_text(css(".taught-by"), "Learned from 42 intervals")
}

test "in a new log, a week with a forgotten load is questioned, and the tanker is still needed" {
  var book = empty_book()
  if each(true, false) {
    book.add(on("2027-02-15"), Entry { depth: 130, household: 2 })
  }

  book.add(on("2027-02-22"), Entry { depth: 109, household: 2 })
  book.add(on("2027-03-01"), Entry { depth: 188 })
  tab = open_with(book)
  expect tab.texts(css("h1")) == ["Have the tanker come on Tuesday 20 April"]
  expect tab.has_text(css(".reason"), "below the reserve on 23 Apr.")

  tab.click("Ledger")
  expect notes(tab)[0] == "Check this" and amounts(tab)[5] == "+10,000 L"
  expect tab.has_text(css(".remarks"), "The level rose with no rain or load logged")
  expect tab.texts(css(".rate strong"))[1] == "150 L"
}

test "a rise of 2 cm may be the dipstick's, but more isn't" {
  (depth, note) = each((Tenths.units(1110), ""), (111.1, "Check this"), (112, "Check this"))
  var book = empty_book()
  book.add(on("2027-02-15"), Entry { depth: 130, household: 2 })
  book.add(on("2027-02-22"), Entry { depth: 109 })
  book.add(on("2027-03-01"), Entry { depth })
  expect notes(open_with(book, screen: "ledger")) == [note, ""]
}

test "overflow isn't taken for a leak if the gauge is only read at each dip" {
  is_read_at_dips = each(true, false)
  book = Year { winter_people: 4 }.log()
  tab = open_with(if is_read_at_dips { with_rain_at_dips(book) } else { book })
  expect tab.count(css(".leak")) == 0
  expect tab.texts(css("h1")) == ["Have the tanker come on Thursday 29 April"]
  expect tab.count(css(".arrivals li")) == 13

  tab.click("Ledger")
  expect tab.texts(css(".rate strong")) == ["250 L", "100 L", "0 L"]
  expect tab.has_text(css(".remarks"), "may have fallen sooner") == is_read_at_dips
  expect notes(tab) == List.filled(10, "Near full")
  tab.click("Next page")
  expect notes(tab)[..4] == ["Near full", "Near full", "Near full", ""]
}

test "a load that had no room is counted only as far as it went in" {
  var book = empty_book()
  book.add(on("2027-02-22"), Entry { depth: 250, household: 2 })
  book.add(on("2027-02-24"), Entry { delivery: 10_000 })
  book.add(on("2027-03-01"), Entry { depth: 282 })
  tab = open_with(book, screen: "ledger")
  expect notes(tab) == ["Near full"]
  expect amounts(tab) == ["25,000 L", "0 L", "+5,300 L", "−2,100 L", "0 L", "0 L", "28,200 L"]
  expect tab.texts(css(".remarks")) == [
    "There seems to have been no room for 4,700 L of what was delivered. The water was at or near the overflow, so nothing was learned from this interval.",
  ]
}

const may_have_been_empty =
  "The cistern may have been empty, so nothing was learned from this interval."

test "water that wasn't there before the tanker came isn't counted as used" {
  var book = empty_book()
  book.add(on("2027-02-22"), Entry { depth: 10, household: 2 })
  book.add(on("2027-02-28"), Entry { delivery: 10_000 })
  book.add(on("2027-03-01"), Entry { depth: 94 })
  tab = open_with(book, screen: "ledger")
  expect notes(tab) == ["Ran dry"]
  expect amounts(tab) == ["1,000 L", "0 L", "+10,000 L", "−1,600 L", "0 L", "0 L", "9,400 L"]
  expect tab.texts(css(".remarks"))
    == ["By these rates, the water fell 500 L short. {may_have_been_empty}"]
}

test "a winter away that ends empty ran dry, and its dates are still named" {
  var book = empty_book()
  book.add(on("2026-12-01"), Entry { depth: 200, household: 2 })
  book.add(on("2027-03-01"), Entry { depth: 0 })
  tab = open_with(book, screen: "ledger")
  expect notes(tab) == ["Ran dry"]
  expect tab.texts(css(".remarks")) == [
    "By these rates, the water fell 7,000 L short. No dip or rainfall is logged from 2 Dec 2026 to 28 Feb 2027. {may_have_been_empty}",
  ]
}

test "a rise that's over three years old is old, and its statement still tells of the rise" {
  var book = empty_book()
  book.add(on("2023-06-05"), Entry { depth: 100, household: 2 })
  book.add(on("2023-06-12"), Entry { depth: 130 })
  book.add(on("2027-03-01"), Entry { depth: 60 })
  tab = open_with(book, screen: "ledger")
  expect notes(tab) == ["Not logged", "Old"]

  tab.click("Earlier")
  expect amounts(tab)[5] == "+5,100 L"
  expect tab.texts(css(".remarks")) == [
    "The level rose with no rain or load logged. This interval is over three years old, so it's no longer learned from.",
  ]
}

test "sorting by the note keeps near-full intervals in order, whether or not their rain is late" {
  var book = empty_book()
  book.add(on("2027-02-01"), Entry { depth: 290, household: 2 })
  for date in ["2027-02-08", "2027-02-15", "2027-02-22"] {
    book.add(on(date), Entry { depth: 290 })
  }

  for date in ["2027-02-03", "2027-02-15", "2027-02-17"] { book.add(on(date), Entry { rain: 90 }) }

  book.add(on("2027-03-01"), Entry { depth: 0 })
  tab = open_with(book, screen: "ledger")
  tab.click("Note")
  expect notes(tab) == ["Near full", "Near full", "Near full", "Ran dry"]
  expect tab.texts(css(".intervals td:first-child"))[..3]
    == ["1 Feb – 8 Feb 2027", "8 Feb – 15 Feb 2027", "15 Feb – 22 Feb 2027"]
}
