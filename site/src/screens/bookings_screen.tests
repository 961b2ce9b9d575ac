import test_tabs { BrowserTab, css, wait }
import ../pages { open_with, plotted, saved_book, two_year_book }
import ../rules/helpers { booking }

with test_tabs

fn cells(tab: BrowserTab) -> List<Text> { tab.texts(css(".bookings tbody td")) }

fn fill_in(tab: BrowserTab, arrives: Str, leaves: Str) {
  tab.type(css("[name=name]"), " Rossi ")
  tab.type(css("[name=guests]"), "4")
  tab.type(css("[name=arrives]"), arrives)
  tab.type(css("[name=leaves]"), leaves)
}

test "a booking is listed once, counted, and brings the tanker forward" {
  tab = open_with(two_year_book(), screen: "bookings")
  fill_in(tab, "2027-03-10", "2027-03-15")
  expect tab.texts(css(".estimate")) == ["5 nights, and about 3,000 L of water."]
  tab.double_click("Add booking")
  expect cells(tab) == ["Rossi", "10 Mar 2027", "15 Mar 2027", "4", "5", "3,000 L", ""]
  expect tab.has_text(css(".occupancy p"), "that's 750 nights, or about 112,500 L.")
  busiest = plotted(tab, ".headcount", 365, 6).filter(((_, y)) => y == 6)
  expect busiest.first() == (8, 6) and busiest.last() == (13, 6)

  // Their 3,000 liters are ten days of the household's use.
  tab.click("Outlook")
  expect tab.texts(css("h1")) == ["Have the tanker come on Wednesday 17 March"]
}

test "a stay that ends before it begins, or has no end, isn't booked" {
  tab = open_with(two_year_book(), screen: "bookings")
  leaves = each("2027-03-10", "2027-03-02", "")
  fill_in(tab, "2027-03-10", leaves)
  tab.click("Add booking")
  expect tab.is_visible("They have to leave after the day that they arrive.") == (leaves != "")
  expect saved_book(tab).bookings.is_empty()
}

test "guests who left this morning are past, and those who leave tomorrow are here" {
  var book = two_year_book()
  book.bookings["gone"] = booking("2027-02-20", "2027-03-01", 1)
  book.bookings["here"] = booking("2027-02-21", "2027-03-02", 1)
  tab = open_with(book, screen: "bookings")
  expect cells(tab).size == 7 and cells(tab)[1] == "21 Feb 2027"
  tab.click("Past")
  expect cells(tab).size == 7 and cells(tab)[1] == "20 Feb 2027"
}

test "a booking can be changed, removed and brought back" {
  var book = two_year_book()
  book.bookings["one"] = booking("2027-04-01", "2027-04-03", 2)
  tab = open_with(book, screen: "bookings")
  tab.click("Change Guests, 1 Apr 2027")
  expect tab.bounding_box(css("dialog[open]")).y > 50.0
  tab.type(css("dialog [name=guests]"), "5")
  tab.click("Save")
  tab.click("Change Guests, 1 Apr 2027")
  tab.click("Remove")
  expect tab.is_visible("There are no bookings here.")
  tab.click("Undo")
  expect cells(tab)[3..6] == ["5", "2", "1,500 L"] and tab.count(css("dialog[open]")) == 0
}

test "adding a booking leaves its fields empty and unmarked, and a second press asks for dates" {
  tab = open_with(two_year_book(), screen: "bookings")
  fill_in(tab, "2027-07-01", "2027-07-08")
  if each(false, true) { tab.click("Add booking") } else { tab.press("enter") }
  tab.focus(css("[name=name]"))
  marked = css("form input:is(:user-invalid, [aria-invalid=true])")
  expect cells(tab)[..4] == ["Rossi", "1 Jul 2027", "8 Jul 2027", "4"] and tab.count(marked) == 0
  expect ["name", "guests", "arrives", "leaves"].map(name => tab.value(css("[name={name}]")))
    == ["", "2", "", ""]

  wait(1s)
  tab.click("Add booking")
  expect saved_book(tab).bookings.size == 1 and tab.count(marked) == 2

  tab.type(css("[name=arrives]"), "2027-08-01")
  tab.type(css("[name=leaves]"), "2027-08-08")
  tab.click("Add booking")
  expect saved_book(tab).bookings.values().map(it => it.guests) == [4, 2]
  expect tab.value(css("[name=guests]")) == "2" and tab.count(marked) == 0
}
