import test_tabs { BrowserTab, css, open_tab, wait }
import ../pages { changed_meanwhile, closed_book, dipped_book, open_with, ordered_book, saved_book }
import ../rules/helpers { on, spell }
import ../rules/logbook { Entry, Logbook }

with test_tabs

fn warnings(tab: BrowserTab) -> List<Text> { tab.texts(css(".closed-order p")) }
fn offers(tab: BrowserTab) -> List<Text> { tab.texts(css(".move")) }

// The tanker comes on Mondays and Thursdays, and 10 March is a Wednesday.
fn wednesday_book() -> Logbook {
  var book = dipped_book(weekdays: [:monday, :thursday])
  book.add(on("2027-03-10"), Entry { delivery: 9000, household: 2 })
  book
}

test "an order on a closed day is counted and warned of, and its button moves only the order" {
  tab = open_with(wednesday_book())
  expect warnings(tab) == [
    "A load is ordered for Wednesday 10 March, when the tanker doesn't come. It's still counted.",
  ]
  expect tab.has_text(css(".reason"), "below the reserve on 11 Apr.")

  tab.click("Move the order to Monday 8 March")
  var moved = dipped_book(weekdays: [:monday, :thursday])
  moved.add(on("2027-03-08"), Entry { delivery: 9000 })
  moved.add(on("2027-03-10"), Entry { household: 2 })
  expect saved_book(tab) == moved and warnings(tab).is_empty()

  tab.click("Undo")
  expect saved_book(tab) == wednesday_book() and warnings(tab).size == 1
}

test "an order is offered a day before another order only if that one wouldn't spill" {
  height = each(200, 190)
  var book = ordered_book(height, ordered_for: "2027-03-10", weekdays: [:monday, :thursday])
  book.add(on("2027-03-08"), Entry { delivery: 5000 })
  expect offers(open_with(book))
    == if height == 200 {
      ["Move the order to Thursday 4 March"]
    } else {
      [
        "There's no day to move it to. The tanker has no free one before then on which it would fit and spare your other orders.",
      ]
    }
}

test "the headline moves an order that's too late, once for a double click" {
  tab = open_with(ordered_book(160, ordered_for: "2027-03-15", weekdays: [:monday, :thursday]))
  tab.double_click("Move the order to Thursday 11 March")
  expect saved_book(tab)
    == ordered_book(160, ordered_for: "2027-03-11", weekdays: [:monday, :thursday])
  expect tab.texts(css("h1")) == ["Have another tanker come on Thursday 8 April"]
  expect tab.has_text(css(".reason"), "should fit from 5 Apr")
}

test "the headline's day is no later than the low day" {
  expect offers(open_with(ordered_book(160))) == ["Move the order to Friday 12 March"]
}

test "an order that's too late and on a closed day is warned of, but has only the headline's button" {
  var book = closed_book("2027-03-14", "2027-03-14", height: 160)
  book.add(on("2027-03-14"), Entry { delivery: 10_000 })
  tab = open_with(book)
  expect offers(tab) == ["Move the order to Friday 12 March"]
  expect warnings(tab)
    == ["A load is ordered for Sunday 14 March, when the tanker doesn't come. It's still counted."]
}

test "the headline says if an order that's too late would fit on no day in time" {
  // There are 2,100 liters when the order comes, and 3,000 on the low day.
  var book = dipped_book(height: 160)
  book.add(on("2027-03-15"), Entry { delivery: 13_500 })
  expect offers(open_with(book)) == [
    "There's no day to move it to. The tanker has no free one in time on which it would fit and spare your other orders.",
  ]
}

test "a move isn't undone once either of its days has changed" {
  tab = open_with(wednesday_book())
  tab.click("Move the order to Monday 8 March")
  other = open_tab("/?screen=log")
  other.type(css("[type=date]"), each("2027-03-08", "2027-03-10"))
  other.type("People staying", "5")
  other.click("Add to the log")
  changed = saved_book(tab)
  tab.click("Undo")
  expect saved_book(tab) == changed and tab.is_visible(changed_meanwhile)
}

test "an order isn't moved to a day that the notice allowed only until midnight" {
  var book = closed_book("2027-03-04", "2027-03-04")
  book.add(on("2027-03-04"), Entry { delivery: 10_000 })

  // The page looks at the calendar once a minute, here at half past each.
  tab = open_with(book)
  wait(30s)
  tab.reload()
  wait(15h - 20s)
  tab.click("Move the order to Wednesday 3 March")
  expect saved_book(tab) == book and tab.is_visible(changed_meanwhile)
  expect not tab.is_visible("Move the order to Wednesday 3 March")
}

test "each order on a closed day has one button, and the headline's is the one that it keeps" {
  // The larger load fits on no day in time, so the headline has no button for it.
  (ordered_for, liters, offer) = each(
    ("2027-03-13", 10_000, "Move the order to Friday 12 March"),
    ("2027-03-16", 10_000, "Move the order to Friday 12 March"),
    ("2027-03-16", 13_500, "Move the order to Monday 15 March"),
  )

  var book = closed_book(ordered_for, ordered_for, height: 160)
  book.add(on(ordered_for), Entry { delivery: liters })
  book.timetable.spells.add(spell("2027-06-01", "2027-06-01"))
  book.add(on("2027-06-01"), Entry { delivery: 1000 })
  tab = open_with(book)
  expect tab.texts(css(".move button")) == [offer, "Move the order to Monday 31 May"]
  expect tab.count(css(".closed-order")) == 2
}
