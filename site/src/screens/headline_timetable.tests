// The headline, when the tanker doesn't come every day.
import test_tabs { css }
import ../pages {
  closed_book, dipped_book, headline, load_dates, open_with, ordered_book, saved_book,
}
import ../rules/helpers { booking, log_dry_months, on, spell }
import ../rules/logbook { Entry }

with test_tabs

const why_so_early =
  "It's this early because later loads wouldn't be in time, or wouldn't be enough."

test "a load comes on the last of the tanker's weekdays that leaves three days in hand" {
  expect headline(dipped_book()) == "Have the tanker come on Tuesday 9 March"
  expect headline(dipped_book(weekdays: [:thursday])) == "Have the tanker come on Thursday 4 March"

  tab = open_with(dipped_book(weekdays: [:monday, :thursday]))
  expect tab.texts(css("h1")) == ["Have the tanker come on Monday 8 March"]
  expect tab.texts(css(".reason")) == [
    "With no rain at all, you'd be below the reserve on 12 Mar. The whole 10,000 L should fit from 4 Mar, and on the day there'd be at least 15,800 L of room to spare. {why_so_early}",
  ]
  expect tab.texts(css(".call-by")) == ["Call by 6 Mar, in 5 days"]
  expect load_dates(tab)[..3] == ["8 Mar", "8 Apr", "13 May"] and load_dates(tab).size == 11
  expect tab.texts(css(".past-years td"))[4] == "11"
}

test "loads are stocked up before a closed spell, or before two that overlap" {
  var book = closed_book("2027-03-10", "2027-05-15")
  if each(false, true) {
    book = closed_book("2027-03-10", "2027-04-20")
    book.timetable.spells.add(spell("2027-04-01", "2027-05-15"))
  }

  tab = open_with(book)
  expect tab.texts(css("h1")) == ["Have the tanker come on Sunday 7 March"]
  expect tab.has_text(css(".reason"), why_so_early)
  expect load_dates(tab)[..3] == ["7 Mar", "8 Mar", "16 May"] and tab.count(css(".shortfall")) == 0
}

test "weekly loads begin early for guests whom they can't keep up with" {
  var book = dipped_book(height: 500)
  book.add(on("2027-03-01"), Entry { depth: 200 })
  book.bookings["party"] = booking("2027-04-01", "2027-04-29", 12)
  expect headline(book) == "Have the tanker come on Thursday 1 April"

  book.timetable.weekdays = Set.of([:thursday])
  tab = open_with(book)
  expect tab.has_text(css(".reason"), "below the reserve on 4 Apr.")
  expect load_dates(tab)[..7]
    == ["18 Mar", "25 Mar", "1 Apr", "8 Apr", "15 Apr", "22 Apr", "20 May"]
  expect tab.count(css(".shortfall")) == 0
}

test "the room is judged on the last usable day up to the low one" {
  var book = dipped_book(height: 200, weekdays: [:monday, :thursday])
  log_dry_months(edit book, "2025-02-01", "2027-02-01")
  book.add(on("2026-03-03"), Entry { rain: 100 })
  tab = open_with(book)
  expect tab.texts(css("h1")) == ["You may need water by Friday 12 March"]
  expect tab.texts(css(".reason")) == [
    "In the hardest of 2 past years, you'd be below the reserve that day. The tanker's last day before that is Thursday 11 March, when there may be room for only 6,700 L of the 10,000 L load, so no whole load is suggested. A part load of 6,000 L should fit. Dip again nearer the time.",
  ]
  expect load_dates(tab)[0] == "22 Mar"

  book.timetable.weekdays = Set.of([:wednesday])
  wednesdays = open_with(book)
  expect wednesdays.texts(css("h1")) == ["Have the tanker come on Wednesday 3 March"]
  expect wednesdays.has_text(css(".reason"), "at least 4,300 L of room to spare")
}

test "so is the order in the way" {
  tab = open_with(ordered_book(160, ordered_for: "2027-03-15", weekdays: [:monday, :thursday]))
  expect tab.texts(css("h1")) == ["You may need water by Friday 12 March"]
  expect tab.texts(css(".reason")) == [
    "With no rain at all, you'd be below the reserve that day. You have a load ordered for Monday 15 March, and there isn't room for both that and another on Thursday 11 March, the tanker's last day before you'd be low. Ask for that one to come sooner.",
  ]
}

test "a tanker that can't come in time can be ordered for its first day, and the headline stays" {
  tab = open_with(closed_book("2027-03-02", "2027-03-14"))
  too_late = "With no rain at all, you'd be below the reserve that day, and the tanker can't come in time. The first day that it can is Monday 15 March."
  expect tab.texts(css("h1")) == ["You may need water by Friday 12 March"]
  expect tab.texts(css(".reason")) == ["{too_late} A load of 10,000 L is suggested for that day."]
  expect tab.texts(css(".call-by")) == ["Call by 13 Mar, in 12 days"]

  tab.click("Mark as ordered")
  expect saved_book(tab).entry(on("2027-03-15")) == Entry { delivery: 10_000 }
  expect tab.texts(css("h1")) == ["You may need water by Friday 12 March"]
  expect tab.texts(css(".reason")) == ["{too_late} You have a load ordered for then."]
  expect load_dates(tab)[..2] == ["15 Mar", "11 Apr"] and not tab.is_visible("Mark as ordered")
}

test "a tanker that's closed all year hides no low day, and no load is suggested or counted" {
  tab = open_with(closed_book("2027-03-01", "2028-03-31"))
  expect tab.texts(css("h1")) == ["You may need water by Friday 12 March"]
  expect tab.has_text(css(".reason"), "There's no day that it can come within twelve months.")
  expect load_dates(tab).is_empty() and not tab.is_visible("Mark as ordered")
  expect tab.texts(css(".past-years td"))[4] == "0"
}

test "a load that should fit before an order on a closed day says if that order might then spill" {
  // On 4 March there are 5,400 liters. Both loads would make 25,100 on the 5th.
  var book = closed_book("2027-03-05", "2027-03-25", height: each(250, 251))
  book.add(on("2027-03-05"), Entry { delivery: 10_000 })
  tab = open_with(book)
  expect tab.texts(css("h1")) == ["Have another tanker come on Sunday 11 April"]
  expect tab.has_text(css(".reason"), "should fit from 3 Mar")
  expect tab.has_text(
    css(".reason"),
    "If it came before your order for 5 Mar, that one might spill.",
  ) == (book.house.cistern.height == 250)
}
