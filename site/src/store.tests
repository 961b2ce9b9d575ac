import json
import test_tabs { BrowserTab, css, open_tab }
import ./pages {
  changed_meanwhile, choose_backup, choose_rain_file, damaged_text, dipped_book, leaking_book,
  open_damaged, open_with, saved_book, two_year_book,
}
import ./rules/helpers { booking, on, spell }

with test_tabs

// Nothing was saved, the owner is told why, and nothing says that it went well.
fn was_refused(tab: BrowserTab) -> Bool {
  tab.stored(:unsent, "logbook") == damaged_text
    and tab.is_visible("The saved log couldn't be read, so nothing was changed.")
    and tab.count(css("[data-kind=success]")) == 0
    and not tab.is_visible("Undo")
}

test "a day isn't logged over a log that can't be read, and what was typed stays" {
  tab = open_damaged("log")
  tab.type("Rain (mm)", "7")
  tab.click("Add to the log")
  expect was_refused(tab) and tab.value("Rain (mm)") == "7"
}

test "a day isn't changed or deleted over a log that can't be read" {
  set_time_limit(120s)
  tab = open_damaged("log")
  tab.click("Change 27 Feb 2027")
  tab.click(each("Save", "Delete"))
  expect was_refused(tab)
}

test "a booking isn't added over a log that can't be read" {
  tab = open_damaged("bookings")
  tab.type(css("[name=arrives]"), "2027-03-10")
  tab.type(css("[name=leaves]"), "2027-03-15")
  tab.click("Add booking")
  expect was_refused(tab) and tab.value(css("[name=arrives]")) == "2027-03-10"
}

test "a booking isn't changed or removed over a log that can't be read" {
  set_time_limit(120s)
  tab = open_damaged("bookings")
  tab.click(css(".bookings tbody tr:first-child button"))
  tab.click(each("Save", "Remove"))
  expect was_refused(tab)
}

test "an order isn't saved over a log that can't be read" {
  tab = open_damaged("outlook")
  tab.click("Mark as ordered")
  expect was_refused(tab)
}

test "a part load isn't saved over a log that has become unreadable" {
  tab = open_with(dipped_book(height: 120))
  tab.store(:unsent, "logbook", damaged_text, is_heard: false)
  tab.click("Order 9,000 L for Friday 12 March")
  expect was_refused(tab)
}

test "the house isn't saved over a log that can't be read" {
  tab = open_damaged("house")
  tab.click("Save")
  expect was_refused(tab)
}

test "the timetable isn't saved over a log that can't be read" {
  set_time_limit(120s)
  tab = open_damaged("house")
  tab.type("First day", "2027-03-10")
  tab.type("Last day", "2027-03-15")
  tab.click(each("Save the weekdays", "Add the spell"))
  expect was_refused(tab) and tab.value("First day") == "2027-03-10"
}

test "a form that's open when another tab saves something unreadable doesn't save over it" {
  tab = open_with(two_year_book(), screen: "log")
  tab.type("Rain (mm)", "7")
  open_tab("/").store(:unsent, "logbook", damaged_text)
  tab.click("Add to the log")
  expect was_refused(tab)
}

test "a day's open dialog doesn't wipe out a load that another tab has logged since" {
  tab = open_with(two_year_book(), screen: "log")
  tab.click("Change 27 Feb 2027")
  other = open_tab("/?screen=log")
  other.type(css("[type=date]"), "2027-02-27")
  other.type("Delivery (L)", "8000")
  other.click("Before the dip")
  other.click("Add to the log")

  tab.type(css("dialog [aria-label='Dipstick (cm)']"), "121")
  tab.click("Save")
  expect saved_book(tab).entry(on("2027-02-27")).delivery == 8000
  expect tab.is_visible(changed_meanwhile)
}

fn open_a_booking() -> BrowserTab {
  var booked = two_year_book()
  booked.bookings["one"] = booking("2027-04-01", "2027-04-03", 2)
  tab = open_with(booked, screen: "bookings")
  tab.click("Change Guests, 1 Apr 2027")
  tab
}

test "a booking's open dialog doesn't put back what another tab has changed since" {
  tab = open_a_booking()
  other = open_tab("/?screen=bookings")
  other.click("Change Guests, 1 Apr 2027")
  other.type(css("dialog [name=guests]"), "5")
  other.click("Save")

  tab.type(css("dialog [name=name]"), "Rossi")
  tab.click("Save")
  expect saved_book(tab).bookings.values() == [booking("2027-04-01", "2027-04-03", 5)]
}

test "undoing a booking's removal doesn't overwrite the one that a backup has brought back" {
  tab = open_a_booking()
  tab.click("Remove")

  var backup = two_year_book()
  backup.bookings["one"] = booking("2027-04-01", "2027-04-09", 5)
  tab.click("Cistern")
  choose_backup(tab, json.encode(backup))
  tab.click("Replace")
  tab.click("Undo")
  expect saved_book(tab) == backup
}

const not_saved = "Your changes couldn't be saved on this device."

test "a day that there's no room to save isn't said to be logged, and goes in with the next" {
  tab = open_with(two_year_book(), screen: "log")
  tab.set_storage_full(true)
  tab.type("Rain (mm)", "4")
  tab.click("Add to the log")
  expect tab.is_visible(not_saved) and not tab.is_visible("Logged for 1 Mar 2027.")

  tab.click("Dismiss")
  tab.type("Rain (mm)", "5")
  tab.click("Add to the log")
  expect tab.has_text(css(".unsaved"), "This tab has changes that couldn't be saved")
  expect not tab.is_visible("Logged for 1 Mar 2027.")

  tab.set_storage_full(false)
  tab.type("People staying", "3")
  tab.click("Add to the log")
  expect tab.is_visible("Logged for 1 Mar 2027.") and not tab.screen().contains("couldn't be saved")
  expect saved_book(tab).entry(on("2027-03-01")) == Entry { rain: 5, household: 3 }
}

// Makes one of the changes that have a message of success, and returns part of that message.
fn make_change(tab: BrowserTab, change: Str) -> Text {
  match change {
    "Save a day" | "Delete a day" => {
      tab.click("Log")
      tab.click("Change 27 Feb 2027")
      tab.type(css("dialog [aria-label='Rain (mm)']"), "5")
      tab.click(if change == "Save a day" { "Save" } else { "Delete" })
      if change == "Save a day" { "Changed 27 Feb" } else { "Deleted 27 Feb" }
    }
    "Order" => {
      tab.click("Mark as ordered")
      "is in the log as ordered"
    }
    "Cancel an order" => {
      tab.click("Cancel the order for 1 Jun 2027")
      "Removed the load"
    }
    "Move an order" => {
      tab.click("Move the order to Monday 31 May")
      "Moved the order"
    }
    "Book" => {
      tab.click("Bookings")
      tab.type(css("[name=arrives]"), "2027-03-10")
      tab.type(css("[name=leaves]"), "2027-03-15")
      tab.click("Add booking")
      "Booked Guests"
    }
    "Remove a booking" => {
      tab.click("Bookings")
      tab.click("Change Guests, 1 Apr 2027")
      tab.click("Remove")
      "Removed the booking"
    }
    "Save the house" => {
      tab.click("Cistern")
      tab.type("Name", "Villa Thalia")
      tab.click("Save")
      "Saved."
    }
    "Save the weekdays" => {
      tab.click("Cistern")
      tab.click("Sunday")
      tab.click("Save the weekdays")
      "Saved the tanker's weekdays."
    }
    "Add a spell" => {
      tab.click("Cistern")
      tab.type("First day", "2027-03-10")
      tab.type("Last day", "2027-03-15")
      tab.click("Add the spell")
      "The tanker is closed"
    }
    "Remove a spell" => {
      tab.click("Cistern")
      tab.click("Remove the spell 1 Jun – 2 Jun 2027")
      "Removed the spell"
    }
    "Add rain" => {
      tab.click("Cistern")
      choose_rain_file(tab, "2020-01-01,4")
      "Added 1 day"
    }
    else => {
      tab.click("Cistern")
      choose_backup(tab, json.encode(leaking_book()))
      tab.click("Replace")
      "Restored."
    }
  }
}

test "every change reports success when it's saved, and none does when it isn't" {
  set_time_limit(120s)
  var before = two_year_book()
  before.add(on("2027-06-01"), Entry { delivery: 1000 })
  before.bookings["one"] = booking("2027-04-01", "2027-04-03", 2)
  before.timetable.spells.add(spell("2027-06-01", "2027-06-02"))
  change = each(
    "Save a day",
    "Delete a day",
    "Order",
    "Cancel an order",
    "Move an order",
    "Book",
    "Remove a booking",
    "Save the house",
    "Save the weekdays",
    "Add a spell",
    "Remove a spell",
    "Add rain",
    "Restore",
  )
  is_full = each(false, true)
  tab = open_with(before)
  tab.set_storage_full(is_full)
  success = make_change(tab, change)
  expect (saved_book(tab) == before) == is_full and tab.is_visible(not_saved) == is_full
  expect tab.screen().contains(success) == not is_full
}

test "a part load reports success and has Undo only when it's saved" {
  is_full = each(false, true)
  tab = open_with(dipped_book(height: 120))
  tab.set_storage_full(is_full)
  tab.click("Order 9,000 L for Friday 12 March")
  expect (saved_book(tab) == dipped_book(height: 120)) == is_full
  expect tab.is_visible("9,000 L for 12 Mar is in the log as ordered.") == not is_full
  expect tab.is_visible("Undo") == not is_full and tab.is_visible(not_saved) == is_full
}
