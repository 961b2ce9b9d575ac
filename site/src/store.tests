import test_tabs { BrowserTab, css, open_tab }
import ./pages { damaged_text, open_damaged, open_with, two_year_book }

with test_tabs

// Nothing was saved, the owner is told why, and nothing says that it went well.
fn was_refused(tab: BrowserTab) -> Bool {
  tab.stored(:unsent, "logbook") == damaged_text
    and tab.is_visible("The saved log couldn't be read, so nothing was changed.")
    and tab.count(css("[data-kind=success]")) == 0
    and not tab.is_visible("Undo")
}

test "a day isn't logged over a log that can't be read, and what was typed stays" {
  tab = open_damaged("log")
  tab.type("Rain (mm)", "7")
  tab.click("Add to the log")
  expect was_refused(tab) and tab.value("Rain (mm)") == "7"
}

test "a day isn't changed or deleted over a log that can't be read" {
  set_time_limit(120s)
  tab = open_damaged("log")
  tab.click("Change 27 Feb 2027")
  tab.click(each("Save", "Delete"))
  expect was_refused(tab)
}

test "a booking isn't added over a log that can't be read" {
  tab = open_damaged("bookings")
  tab.type(css("[name=arrives]"), "2027-03-10")
  tab.type(css("[name=leaves]"), "2027-03-15")
  tab.click("Add booking")
  expect was_refused(tab) and tab.value(css("[name=arrives]")) == "2027-03-10"
}

test "a booking isn't changed or removed over a log that can't be read" {
  set_time_limit(120s)
  tab = open_damaged("bookings")
  tab.click(css(".bookings tbody tr:first-child button"))
  tab.click(each("Save", "Remove"))
  expect was_refused(tab)
}

test "an order isn't saved over a log that can't be read" {
  tab = open_damaged("outlook")
  tab.click("Mark as ordered")
  expect was_refused(tab)
}

test "the house isn't saved over a log that can't be read" {
  tab = open_damaged("house")
  tab.click("Save")
  expect was_refused(tab)
}

test "a form that's open when another tab saves something unreadable doesn't save over it" {
  tab = open_with(two_year_book(), screen: "log")
  tab.type("Rain (mm)", "7")
  open_tab("/").store(:unsent, "logbook", damaged_text)
  tab.click("Add to the log")
  expect was_refused(tab)
}
