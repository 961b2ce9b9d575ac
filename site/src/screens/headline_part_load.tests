// The part load that the headline suggests, and then its button.
import json
import test_tabs { BrowserTab, css, open_tab, wait }
import ../pages {
  changed_meanwhile, closed_book, dipped_book, load_dates, open_with, ordered_book, saved_book,
}
import ../rules/helpers { log_dry_months, on }
import ../rules/logbook { Entry }

with test_tabs

const first_part = "Order 9,000 L for Friday 12 March"

fn buttons(tab: BrowserTab) -> List<Text> { tab.texts(css(".verdict button")) }

test "with no room for a whole load, a part load is suggested, and counts for nothing yet" {
  tab = open_with(dipped_book(height: 120))
  expect tab.texts(css("h1")) == ["You may need water by Friday 12 March"]
  expect tab.texts(css(".reason")) == [
    "With no rain at all, you'd be below the reserve that day. But there may be room for only 9,000 L of the 10,000 L load, so no whole load is suggested. A part load of 9,000 L should fit. Dip again nearer the time.",
  ]
  expect buttons(tab) == [first_part]
  expect tab.texts(css(".call-by")) == ["Call by 10 Mar, in 9 days"]
  expect tab.texts(css(".arrivals small")) == List.filled(11, "suggested")
  expect load_dates(tab)[0] == "16 Mar" and tab.has_text(css(".shortfall"), "On 12 Mar 2027")
  expect tab.texts(css(".past-years td"))[3..] == ["12 Mar 2027", "11"]
}

test "only the headline about too little room has a part load" {
  expect buttons(open_with(dipped_book(height: 129))) == [first_part]
  (book, title) = each(
    (dipped_book(height: 130), "Have the tanker come on Friday 12 March"),
    (closed_book("2027-03-02", "2027-03-14", height: 120), "can't come in time"),
    (ordered_book(160), "Ask for that one to come sooner."),
  )

  tab = open_with(book)
  expect tab.has_text(css(".verdict"), title) and not tab.screen().contains("part load")
  expect not buttons(tab).any(label => label.starts_with("Order"))
}

test "room for 1,000 L gets a part load, and less gets none" {
  var book = dipped_book(height: 41)
  book.add(on("2027-03-01"), Entry { depth: 40 })
  expect buttons(open_with(book)) == ["Order 1,000 L for Friday 5 March"]

  book.house.cistern.height = 40
  tab = open_with(book)
  expect tab.texts(css(".reason")) == [
    "With no rain at all, you'd be below the reserve that day. But there may be room for only 900 L of the 10,000 L load, so no whole load is suggested. Not even 1,000 L more is sure to fit, so no part load can be suggested. Dip again nearer the time.",
  ]
  expect buttons(tab).is_empty() and tab.count(css(".call-by")) == 0
}

test "a part load never makes a later order spill, and the headline names that order" {
  // 20 March opens with 600 liters, so its order leaves room for 1,400 more.
  tab = open_with(ordered_book(120, ordered_for: "2027-03-20"))
  expect tab.has_text(
    css(".reason"),
    "room for only 9,000 L of the 10,000 L load, so no whole load is suggested. A part load of 1,000 L should fit, but a larger one might make your order for Saturday 20 March spill.",
  )

  tab.click("Order 1,000 L for Friday 12 March")
  expect tab.texts(css("h1")) == ["You may need water by Monday 15 March"]
  expect tab.has_text(
    css(".reason"),
    "Even 1,000 L might make your order for Saturday 20 March spill, so no part load can be suggested.",
  )
  expect buttons(tab).is_empty() and not tab.screen().contains("may not fit")
}

test "a double click orders one part load, the headline moves on, and Undo takes it back" {
  tab = open_with(dipped_book(height: 120))
  tab.double_click(first_part)
  var ordered = dipped_book(height: 120)
  ordered.add(on("2027-03-12"), Entry { delivery: 9000 })
  expect saved_book(tab) == ordered and tab.texts(css(".arrivals small"))[0] == "9,000 L ordered"
  expect tab.texts(css("h1")) == ["You may need water by Sunday 11 April"]
  expect buttons(tab) == ["Order 9,000 L for Sunday 11 April"]

  tab.click("Undo")
  expect saved_book(tab) == dipped_book(height: 120) and buttons(tab) == [first_part]
}

test "a part load is for the last usable day, and fits in the wettest year" {
  var book = dipped_book(height: 200, weekdays: [:monday, :thursday])
  log_dry_months(edit book, "2025-02-01", "2027-02-01")
  book.add(on("2026-03-03"), Entry { rain: 100 })
  tab = open_with(book)
  expect tab.texts(css(".call-by")) == ["Call by 9 Mar, in 8 days"]

  tab.click("Order 6,000 L for Thursday 11 March")
  book.add(on("2027-03-11"), Entry { delivery: 6000 })
  expect saved_book(tab) == book and not tab.screen().contains("spill")
  expect tab.texts(css("h1")) == ["You may need water by Thursday 1 April"]
}

test "a part load is added to the day's order, and Undo leaves that and the headcount" {
  var book = dipped_book(height: 120, weekdays: [:monday, :thursday])
  book.add(on("2027-03-11"), Entry { delivery: 500, household: 2 })
  tab = open_with(book)
  expect tab.texts(css("h1")) == ["You may need water by Saturday 13 March"]
  expect tab.has_text(css(".reason"), "room for only 8,200 L")

  tab.click("Order 8,000 L for Thursday 11 March")
  expect saved_book(tab).entry(on("2027-03-11")) == Entry { delivery: 8500, household: 2 }
  expect tab.texts(css("h1")) == ["You may need water by Friday 9 April"]
  tab.click("Undo")
  expect saved_book(tab) == book
}

test "a part load isn't ordered for a day that the notice allowed only until midnight" {
  var book = dipped_book(height: 120)
  book.add(on("2027-03-01"), Entry { depth: 33 })

  // The page looks at the calendar once a minute, here at half past each.
  tab = open_with(book)
  wait(30s)
  tab.reload()
  wait(15h - 20s)
  tab.click("Order 9,000 L for Wednesday 3 March")
  expect saved_book(tab) == book and tab.is_visible(changed_meanwhile)
  expect buttons(tab) == ["Order 9,000 L for Thursday 4 March"]
}

test "a part load isn't ordered once another tab has changed the log that it was sized for" {
  tab = open_with(dipped_book(height: 120))
  var changed = dipped_book(height: 120)
  changed.add(on(each("2027-03-12", "2027-03-14")), Entry { delivery: 9000 })
  tab.store(:unsent, "logbook", json.encode(changed), is_heard: false)
  tab.click(first_part)
  expect saved_book(tab) == changed
    and tab.is_visible(changed_meanwhile)
    and not tab.is_visible(first_part)
}

test "a part load isn't undone once another tab has changed its day" {
  tab = open_with(dipped_book(height: 120))
  tab.click(first_part)
  other = open_tab("/?screen=log")
  other.type(css("[type=date]"), "2027-03-12")
  other.type("People staying", "5")
  other.click("Add to the log")
  tab.click("Undo")
  expect saved_book(tab).entry(on("2027-03-12")) == Entry { delivery: 9000, household: 5 }
  expect tab.is_visible(changed_meanwhile)
}

test "a part load's button fits a phone, even with a long date" {
  var book = dipped_book(height: 200)
  book.house.load = 28_000
  book.add(on("2027-03-01"), Entry { depth: 117, household: 0 })
  book.add(on("2027-08-24"), Entry { household: 2 })
  tab = open_with(book)
  tab.resize(360, 740)
  expect buttons(tab) == ["Order 17,000 L for Wednesday 22 September"]
  expect not tab.overflows_horizontally(css(".verdict"))
}
