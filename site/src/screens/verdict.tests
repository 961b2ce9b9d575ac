import json
import test_tabs { BrowserTab, css, open_tab, wait }
import ../pages {
  changed_meanwhile, closed_book, dipped_book, open_with, ordered_book, saved_book, two_year_book,
}
import ../rules/helpers { booking, empty_book, log_dry_months, on, spell }
import ../rules/logbook { Entry, Logbook }

with test_tabs

test "the verdict gives the day, the reasons and today's level" {
  tab = open_with(two_year_book())
  expect tab.texts(css("h1")) == ["Have the tanker come on Saturday 27 March"]
  expect tab.texts(css(".reason")) == [
    "In the hardest of 2 past years, you'd be below the reserve on 30 Mar. The whole 10,000 L should fit from 7 Mar, and on the day there'd be at least 6,100 L of room to spare.",
  ]
  expect tab.texts(css(".call-by")) == ["Call by 25 Mar, in 24 days"]
  expect tab.texts(css(".today dd")) == [
    "11,400 L", "38% of 30,000 L", "18,600 L", "A load would fit", "12,000 L", "Taken 2 days ago",
  ]
  expect tab.texts(css(".section .figure")) == ["30 cm", "114 cm", "200 cm", "300 cm"]
}

test "the water is drawn to its depth" {
  // The 300 cm are 141.6 units high, from a floor at 372, so 114 cm come to 318.2.
  outline = open_with(two_year_book()).attribute(css(".section .water"), "d") else ""
  expect outline.starts_with("M268.0 372.0L") and outline.contains("L268.0 318.2L32.0 318.2L")
}

test "a double click orders one load, and the verdict moves on to the next" {
  tab = open_with(two_year_book())
  tab.double_click("Mark as ordered")
  expect saved_book(tab).entries.filter((_, entry) => entry.delivery is not none).keys()
    == [on("2027-03-27")]
  expect tab.texts(css("h1")) == ["Have another tanker come on Thursday 29 April"]
}

test "a load that can't fit is never offered" {
  var book = two_year_book()
  book.house.load = 28_000
  tab = open_with(book)
  expect tab.texts(css("h1")) == ["You may need water by Tuesday 30 March"]
  expect tab.has_text(css(".reason"), "room for only 17,000 L of the 28,000 L load")
  expect not tab.is_visible("Mark as ordered")
}

test "an order that may spill gets a warning" {
  var book = two_year_book()
  book.add(on("2027-03-05"), Entry { delivery: 10_000 })
  expect open_with(book)
    .is_visible("The load that's ordered for 5 Mar may not fit. Up to 500 L could spill.")
}

test "a load that would spill an order isn't suggested, and the order should come sooner" {
  tab = open_with(ordered_book(160))
  expect tab.texts(css("h1")) == ["You may need water by Friday 12 March"]
  expect tab.texts(css(".reason")) == [
    "With no rain at all, you'd be below the reserve that day. You have a load ordered for Sunday 14 March, and there isn't room for both that and another. Ask for that one to come sooner.",
  ]
  expect not tab.is_visible("Mark as ordered") and not tab.screen().contains("spill")
  expect tab.texts(css(".arrivals strong"))[..2] == ["14 Mar", "11 Apr"]
  expect tab.texts(css(".arrivals small"))[..2] == ["10,000 L ordered", "suggested"]
  expect tab.texts(css(".past-years td"))[4] == "10"
  expect saved_book(tab) == ordered_book(160)
}

fn headline(book: Logbook) -> Text { open_with(book).texts(css("h1"))[0] }

test "a load is suggested before an order only if both go in whole" {
  expect headline(ordered_book(224)) == "Have the tanker come on Tuesday 9 March"
  expect headline(ordered_book(223)) == "You may need water by Friday 12 March"
}

test "one wet year is enough to keep a load from coming before an order" {
  var book = ordered_book(300)
  log_dry_months(edit book, "2025-02-01", "2027-02-01")
  book.add(on("2026-03-11"), Entry { rain: 76 })
  expect headline(book) == "Have the tanker come on Tuesday 9 March"
  book.add(on("2026-03-11"), Entry { rain: 77 })
  expect headline(book) == "You may need water by Friday 12 March"
}

test "once the order comes sooner, the verdict moves on to the next load" {
  expect headline(ordered_book(160, ordered_for: "2027-03-09"))
    == "Have another tanker come on Sunday 11 April"
}

test "an order that would spill by itself keeps its warning, and holds up no later load" {
  var book = ordered_book(160, ordered_for: "2027-03-02")
  book.add(on("2027-03-01"), Entry { depth: 100 })
  tab = open_with(book)
  expect tab.is_visible("The load that's ordered for 2 Mar may not fit. Up to 4,000 L could spill.")
  expect tab.texts(css("h1")) == ["Have another tanker come on Sunday 11 April"]
}

test "the order that's named is the earliest that would spill, and not just the next" {
  var book = ordered_book(160)
  book.add(on("2027-03-13"), Entry { delivery: 100 })
  book.add(on("2027-03-20"), Entry { delivery: 10_000 })
  expect open_with(book).has_text(css(".reason"), "ordered for Sunday 14 March")
}

test "a load that wouldn't fit anyway isn't blamed on an order" {
  var book = ordered_book(160)
  book.house.load = 14_000
  tab = open_with(book)
  expect tab.has_text(css(".reason"), "room for only 13,000 L of the 14,000 L load")
  expect tab.has_text(css(".shortfall"), "since no whole load is sure to fit in time.")
}

test "a thin log says what it's assuming" {
  var book = empty_book()
  book.add(on("2027-02-01"), Entry { depth: 60, household: 1 })
  expect open_with(book).texts(css(".verdict .alert")) == [
    "You may be below the reserve on 2 Mar, before a new order could come.",
    "The last dip is over three weeks old. Take a new one before you order.",
    "There isn't a whole year of rain in the log yet, so this assumes none. Real rain would leave less room.",
    "There are few dips to learn from so far, so the rates are still largely guesses.",
  ]
}

test "a page that's left open moves on at midnight" {
  tab = open_with(two_year_book())
  wait(16h)
  expect tab.texts(css(".today dd"))[0] == "11,100 L"
  expect tab.texts(css(".call-by")) == ["Call by 25 Mar, in 23 days"]
}

test "a nearly full cistern in an empty house has no room for a load, and no need of one" {
  var book = two_year_book()
  book.add(on("2027-03-01"), Entry { depth: 201, household: 0 })
  tab = open_with(book)
  expect tab.texts(css("h1")) == ["No tanker is needed"]
  expect tab.texts(css(".today dd"))[2..4] == ["9,900 L", "Less than a load"]
}

test "room for exactly a load is room enough" {
  var book = two_year_book()
  book.add(on("2027-03-01"), Entry { depth: 200 })
  expect open_with(book).texts(css(".today dd"))[2..4] == ["10,000 L", "A load would fit"]
}

test "a low day that the tanker could be called for isn't said to come before it could" {
  // The level is 11,100 liters after 2 March and 10,800 after 3 March, when a tanker could come.
  var book = two_year_book()
  (book.house.load, book.house.reserve) = (28_000, 11_000)
  tab = open_with(book)
  expect tab.texts(css("h1")) == ["You may need water by Wednesday 3 March"]
  expect not tab.screen().contains("before a new order could come")
}

// A backup from a device whose clock was wrong can have such a dip.
test "an order isn't put on a day that has a dip, since that would guess which came first" {
  var book = two_year_book()
  book.add(on("2027-03-27"), Entry { depth: 40 })
  tab = open_with(book)
  tab.click("Mark as ordered")
  expect saved_book(tab) == book
  expect tab.is_visible(
    "That day would have a dip and a load. Say which came first in “Log a day”."
  )
}

test "Enter pressed twice orders one load, and a later press orders the next" {
  var book = empty_book()
  book.add(on("2027-03-01"), Entry { depth: 60, household: 2 })
  tab = open_with(book)
  tab.press_in("Mark as ordered", "enter")
  tab.press("enter")
  expect tab.texts(css(".arrivals strong"))[..2] == ["9 Mar", "11 Apr"]
  expect tab.texts(css(".arrivals small"))[..2] == ["10,000 L ordered", "suggested"]

  wait(1s)
  tab.press("enter")
  expect tab.texts(css(".arrivals small"))[..3]
    == ["10,000 L ordered", "10,000 L ordered", "suggested"]
}

const no_headcount = "The log has no headcount, so only booked guests are counted. Log one under “People staying” on the Log screen, even if it's 0."

test "with no headcount the outlook says whom it counts, until one is logged" {
  var book = empty_book()
  book.add(on("2027-03-01"), Entry { depth: 60 })
  tab = open_with(book)
  expect tab.is_visible(no_headcount)

  tab.click("the Log screen")
  tab.type("People staying", "0")
  tab.click("Add to the log")
  tab.click("Outlook")
  expect tab.texts(css("h1")) == ["No tanker is needed"] and not tab.is_visible(no_headcount)
}

test "just the logs with no headcount on any day get the warning, whatever else they have" {
  var book = empty_book()
  book.bookings["pair"] = booking("2027-03-05", "2027-09-01", 2)
  book.add(on("2027-02-20"), each(Entry { rain: 3 }, Entry { depth: 60, delivery: 5000 }))
  (date, household) = each(("2027-03-01", none), ("2020-01-01", some(0)), ("2027-06-01", some(3)))

  book.add(on(date), Entry { household })
  expect open_with(book).is_visible(no_headcount) == (household is none)
}

fn load_dates(tab: BrowserTab) -> List<Text> { tab.texts(css(".arrivals strong")) }

const why_so_early =
  "It's this early because later loads wouldn't be in time, or wouldn't be enough."

test "a load comes on the last of the tanker's weekdays that leaves three days in hand" {
  expect headline(dipped_book()) == "Have the tanker come on Tuesday 9 March"
  expect headline(dipped_book(weekdays: [:thursday])) == "Have the tanker come on Thursday 4 March"

  tab = open_with(dipped_book(weekdays: [:monday, :thursday]))
  expect tab.texts(css("h1")) == ["Have the tanker come on Monday 8 March"]
  expect tab.texts(css(".reason")) == [
    "With no rain at all, you'd be below the reserve on 12 Mar. The whole 10,000 L should fit from 4 Mar, and on the day there'd be at least 15,800 L of room to spare. {why_so_early}",
  ]
  expect tab.texts(css(".call-by")) == ["Call by 6 Mar, in 5 days"]
  expect load_dates(tab)[..3] == ["8 Mar", "8 Apr", "13 May"] and load_dates(tab).size == 11
  expect tab.texts(css(".past-years td"))[4] == "11"
}

test "loads are stocked up before a closed spell, or before two that overlap" {
  var book = closed_book("2027-03-10", "2027-05-15")
  if each(false, true) {
    book = closed_book("2027-03-10", "2027-04-20")
    book.timetable.spells.add(spell("2027-04-01", "2027-05-15"))
  }

  tab = open_with(book)
  expect tab.texts(css("h1")) == ["Have the tanker come on Sunday 7 March"]
  expect tab.has_text(css(".reason"), why_so_early)
  expect load_dates(tab)[..3] == ["7 Mar", "8 Mar", "16 May"] and tab.count(css(".shortfall")) == 0
}

test "weekly loads begin early for guests whom they can't keep up with" {
  var book = dipped_book(height: 500)
  book.add(on("2027-03-01"), Entry { depth: 200 })
  book.bookings["party"] = booking("2027-04-01", "2027-04-29", 12)
  expect headline(book) == "Have the tanker come on Thursday 1 April"

  book.timetable.weekdays = Set.of([:thursday])
  tab = open_with(book)
  expect tab.has_text(css(".reason"), "below the reserve on 4 Apr.")
  expect load_dates(tab)[..7]
    == ["18 Mar", "25 Mar", "1 Apr", "8 Apr", "15 Apr", "22 Apr", "20 May"]
  expect tab.count(css(".shortfall")) == 0
}

test "the room is judged on the last usable day up to the low one" {
  var book = dipped_book(height: 200, weekdays: [:monday, :thursday])
  log_dry_months(edit book, "2025-02-01", "2027-02-01")
  book.add(on("2026-03-03"), Entry { rain: 100 })
  tab = open_with(book)
  expect tab.texts(css("h1")) == ["You may need water by Friday 12 March"]
  expect tab.texts(css(".reason")) == [
    "In the hardest of 2 past years, you'd be below the reserve that day. The tanker's last day before that is Thursday 11 March, when there may be room for only 6,700 L of the 10,000 L load, so no whole load is suggested. A part load of 6,000 L should fit. Dip again nearer the time.",
  ]
  expect load_dates(tab)[0] == "22 Mar"

  book.timetable.weekdays = Set.of([:wednesday])
  wednesdays = open_with(book)
  expect wednesdays.texts(css("h1")) == ["Have the tanker come on Wednesday 3 March"]
  expect wednesdays.has_text(css(".reason"), "at least 4,300 L of room to spare")
}

test "so is the order in the way" {
  tab = open_with(ordered_book(160, ordered_for: "2027-03-15", weekdays: [:monday, :thursday]))
  expect tab.texts(css("h1")) == ["You may need water by Friday 12 March"]
  expect tab.texts(css(".reason")) == [
    "With no rain at all, you'd be below the reserve that day. You have a load ordered for Monday 15 March, and there isn't room for both that and another on Thursday 11 March, the tanker's last day before you'd be low. Ask for that one to come sooner.",
  ]
}

test "a tanker that can't come in time can be ordered for its first day, and the headline stays" {
  tab = open_with(closed_book("2027-03-02", "2027-03-14"))
  too_late = "With no rain at all, you'd be below the reserve that day, and the tanker can't come in time. The first day that it can is Monday 15 March."
  expect tab.texts(css("h1")) == ["You may need water by Friday 12 March"]
  expect tab.texts(css(".reason")) == ["{too_late} A load of 10,000 L is suggested for that day."]
  expect tab.texts(css(".call-by")) == ["Call by 13 Mar, in 12 days"]

  tab.click("Mark as ordered")
  expect saved_book(tab).entry(on("2027-03-15")) == Entry { delivery: 10_000 }
  expect tab.texts(css("h1")) == ["You may need water by Friday 12 March"]
  expect tab.texts(css(".reason")) == ["{too_late} You have a load ordered for then."]
  expect load_dates(tab)[..2] == ["15 Mar", "11 Apr"] and not tab.is_visible("Mark as ordered")
}

test "a tanker that's closed all year hides no low day, and no load is suggested or counted" {
  tab = open_with(closed_book("2027-03-01", "2028-03-31"))
  expect tab.texts(css("h1")) == ["You may need water by Friday 12 March"]
  expect tab.has_text(css(".reason"), "There's no day that it can come within twelve months.")
  expect load_dates(tab).is_empty() and not tab.is_visible("Mark as ordered")
  expect tab.texts(css(".past-years td"))[4] == "0"
}

test "a load that should fit before an order on a closed day says if that order might then spill" {
  // On 4 March there are 5,400 liters. Both loads would make 25,100 on the 5th.
  var book = closed_book("2027-03-05", "2027-03-25", height: each(250, 251))
  book.add(on("2027-03-05"), Entry { delivery: 10_000 })
  tab = open_with(book)
  expect tab.texts(css("h1")) == ["Have another tanker come on Sunday 11 April"]
  expect tab.has_text(css(".reason"), "should fit from 3 Mar")
  expect tab.has_text(
    css(".reason"),
    "If it came before your order for 5 Mar, that one might spill.",
  ) == (book.house.cistern.height == 250)
}

fn buttons(tab: BrowserTab) -> List<Text> { tab.texts(css(".verdict button")) }

const first_part = "Order 9,000 L for Friday 12 March"

test "with no room for a whole load, a part load is suggested, and counts for nothing yet" {
  tab = open_with(dipped_book(height: 120))
  expect tab.texts(css("h1")) == ["You may need water by Friday 12 March"]
  expect tab.texts(css(".reason")) == [
    "With no rain at all, you'd be below the reserve that day. But there may be room for only 9,000 L of the 10,000 L load, so no whole load is suggested. A part load of 9,000 L should fit. Dip again nearer the time.",
  ]
  expect buttons(tab) == [first_part]
  expect tab.texts(css(".call-by")) == ["Call by 10 Mar, in 9 days"]
  expect tab.texts(css(".arrivals small")) == List.filled(11, "suggested")
  expect load_dates(tab)[0] == "16 Mar" and tab.has_text(css(".shortfall"), "On 12 Mar 2027")
  expect tab.texts(css(".past-years td"))[3..] == ["12 Mar 2027", "11"]
}

test "a double click orders one part load, the headline moves on, and Undo takes it back" {
  tab = open_with(dipped_book(height: 120))
  tab.double_click(first_part)
  var ordered = dipped_book(height: 120)
  ordered.add(on("2027-03-12"), Entry { delivery: 9000 })
  expect saved_book(tab) == ordered and tab.texts(css(".arrivals small"))[0] == "9,000 L ordered"
  expect tab.texts(css("h1")) == ["You may need water by Sunday 11 April"]
  expect buttons(tab) == ["Order 9,000 L for Sunday 11 April"]

  tab.click("Undo")
  expect saved_book(tab) == dipped_book(height: 120) and buttons(tab) == [first_part]
}

test "a part load is for the last usable day, and fits in the wettest year" {
  var book = dipped_book(height: 200, weekdays: [:monday, :thursday])
  log_dry_months(edit book, "2025-02-01", "2027-02-01")
  book.add(on("2026-03-03"), Entry { rain: 100 })
  tab = open_with(book)
  expect tab.texts(css(".call-by")) == ["Call by 9 Mar, in 8 days"]

  tab.click("Order 6,000 L for Thursday 11 March")
  book.add(on("2027-03-11"), Entry { delivery: 6000 })
  expect saved_book(tab) == book and not tab.screen().contains("spill")
  expect tab.texts(css("h1")) == ["You may need water by Thursday 1 April"]
}

test "a part load is added to the day's order, and Undo leaves that and the headcount" {
  var book = dipped_book(height: 120, weekdays: [:monday, :thursday])
  book.add(on("2027-03-11"), Entry { delivery: 500, household: 2 })
  tab = open_with(book)
  expect tab.texts(css("h1")) == ["You may need water by Saturday 13 March"]
  expect tab.has_text(css(".reason"), "room for only 8,200 L")

  tab.click("Order 8,000 L for Thursday 11 March")
  expect saved_book(tab).entry(on("2027-03-11")) == Entry { delivery: 8500, household: 2 }
  expect tab.texts(css("h1")) == ["You may need water by Friday 9 April"]
  tab.click("Undo")
  expect saved_book(tab) == book
}

test "room for 1,000 L gets a part load, and less gets none" {
  var book = dipped_book(height: 41)
  book.add(on("2027-03-01"), Entry { depth: 40 })
  expect buttons(open_with(book)) == ["Order 1,000 L for Friday 5 March"]

  book.house.cistern.height = 40
  tab = open_with(book)
  expect tab.texts(css(".reason")) == [
    "With no rain at all, you'd be below the reserve that day. But there may be room for only 900 L of the 10,000 L load, so no whole load is suggested. Not even 1,000 L more is sure to fit, so no part load can be suggested. Dip again nearer the time.",
  ]
  expect buttons(tab).is_empty() and tab.count(css(".call-by")) == 0
}

test "only the headline about too little room has a part load" {
  expect buttons(open_with(dipped_book(height: 129))) == [first_part]
  (book, title) = each(
    (dipped_book(height: 130), "Have the tanker come on Friday 12 March"),
    (closed_book("2027-03-02", "2027-03-14", height: 120), "can't come in time"),
    (ordered_book(160), "Ask for that one to come sooner."),
  )

  tab = open_with(book)
  expect tab.has_text(css(".verdict"), title) and not tab.screen().contains("part load")
  expect not buttons(tab).any(label => label.starts_with("Order"))
}

test "a part load never makes a later order spill, and the headline names that order" {
  // 20 March opens with 600 liters, so its order leaves room for 1,400 more.
  tab = open_with(ordered_book(120, ordered_for: "2027-03-20"))
  expect tab.has_text(
    css(".reason"),
    "room for only 9,000 L of the 10,000 L load, so no whole load is suggested. A part load of 1,000 L should fit, but a larger one might make your order for Saturday 20 March spill.",
  )

  tab.click("Order 1,000 L for Friday 12 March")
  expect tab.texts(css("h1")) == ["You may need water by Monday 15 March"]
  expect tab.has_text(
    css(".reason"),
    "Even 1,000 L might make your order for Saturday 20 March spill, so no part load can be suggested.",
  )
  expect buttons(tab).is_empty() and not tab.screen().contains("may not fit")
}

test "a part load isn't ordered for a day that the notice allowed only until midnight" {
  var book = dipped_book(height: 120)
  book.add(on("2027-03-01"), Entry { depth: 33 })

  // The page looks at the calendar once a minute, here at half past each.
  tab = open_with(book)
  wait(30s)
  tab.reload()
  wait(15h - 20s)
  tab.click("Order 9,000 L for Wednesday 3 March")
  expect saved_book(tab) == book and tab.is_visible(changed_meanwhile)
  expect buttons(tab) == ["Order 9,000 L for Thursday 4 March"]
}

test "a part load isn't ordered once another tab has changed the log that it was sized for" {
  tab = open_with(dipped_book(height: 120))
  var changed = dipped_book(height: 120)
  changed.add(on(each("2027-03-12", "2027-03-14")), Entry { delivery: 9000 })
  tab.store(:unsent, "logbook", json.encode(changed), is_heard: false)
  tab.click(first_part)
  expect saved_book(tab) == changed
    and tab.is_visible(changed_meanwhile)
    and not tab.is_visible(first_part)
}

test "a part load isn't undone once another tab has changed its day" {
  tab = open_with(dipped_book(height: 120))
  tab.click(first_part)
  other = open_tab("/?screen=log")
  other.type(css("[type=date]"), "2027-03-12")
  other.type("People staying", "5")
  other.click("Add to the log")
  tab.click("Undo")
  expect saved_book(tab).entry(on("2027-03-12")) == Entry { delivery: 9000, household: 5 }
  expect tab.is_visible(changed_meanwhile)
}

test "a part load's button fits a phone, even with a long date" {
  var book = dipped_book(height: 200)
  book.house.load = 28_000
  book.add(on("2027-03-01"), Entry { depth: 117, household: 0 })
  book.add(on("2027-08-24"), Entry { household: 2 })
  tab = open_with(book)
  tab.resize(360, 740)
  expect buttons(tab) == ["Order 17,000 L for Wednesday 22 September"]
  expect not tab.overflows_horizontally(css(".verdict"))
}

test "once an order sees the year out, no more tankers are needed" {
  var book = ordered_book(300, ordered_for: "2027-03-09")
  book.add(on("2027-04-01"), Entry { household: 0 })
  tab = open_with(book)
  expect tab.texts(css("h1")) == ["No more tankers are needed"]
  expect load_dates(tab) == ["9 Mar"] and tab.texts(css(".arrivals small")) == ["10,000 L ordered"]
}

test "with one past year, the reason names that year" {
  var book = dipped_book()
  log_dry_months(edit book, "2026-02-01", "2027-02-01")
  book.add(on("2026-03-03"), Entry { rain: 100 })
  tab = open_with(book)
  expect tab.texts(css("h1")) == ["Have the tanker come on Sunday 11 April"]
  expect tab.texts(css(".reason"))[0]
    .starts_with("With the rain of 2026–27, you'd be below the reserve on 14 Apr.")
}

test "a dip gets a warning once it's over three weeks old" {
  (dipped_on, day, is_warned) =
    each(("2027-02-08", "Saturday 3 April", false), ("2027-02-07", "Friday 2 April", true))

  var book = empty_book()
  book.add(on(dipped_on), Entry { depth: 200, household: 2 })
  tab = open_with(book)
  expect tab.texts(css("h1")) == ["Have the tanker come on {day}"]
  expect tab.is_visible("The last dip is over three weeks old. Take a new one before you order.")
    == is_warned
}
