import json
import test_tabs { BrowserTab, css, open_tab, wait }
import ../pages { damaged_text, dipped_book, open_damaged, open_with, saved_book, two_year_book }
import ../rules/cistern { Cistern }

with test_tabs

fn describe_a_drum(tab: BrowserTab) {
  tab.click("Start my own log")
  tab.type("Name", "Villa Thalia")
  tab.type("Shape", "Upright drum")
  tab.type("Diameter (cm)", "400")
  tab.type("Floor to overflow (cm)", "250")
  tab.type("Roof that drains to it (m²)", "90")
}

test "starting a log replaces the sample with the owner's house" {
  tab = open_tab("/")
  describe_a_drum(tab)
  expect tab.is_visible("It holds 31,416 L")
  tab.type("People here without a booking", "3")
  tab.click("Start the log")
  expect tab.is_visible("Begin with a dip") and not tab.is_visible("Start my own log")

  book = saved_book(tab)
  expect book.house.cistern == Cistern { shape: :drum(400), height: 250 }
    and book.house.roof_area == 90
  expect book.bookings.is_empty() and book.entries.values().map(entry => entry.household) == [3]
}

test "starting a log over additions to the sample takes a yes" {
  tab = open_tab("/?screen=log")
  tab.type("Rain (mm)", "7")
  tab.click("Add to the log")
  before = saved_book(tab)
  describe_a_drum(tab)
  tab.click("Start the log")
  expect tab.is_visible("What you've added to the sample will be lost.")
  tab.click("Cancel")
  expect saved_book(tab) == before and tab.value("Name") == "Villa Thalia"

  tab.click("Start the log")
  tab.click("Replace")
  expect saved_book(tab).house.name == "Villa Thalia" and tab.is_visible("Begin with a dip")
}

test "starting a log over one that can't be read takes a yes" {
  tab = open_damaged("house")
  describe_a_drum(tab)
  tab.click("Start the log")
  expect tab.is_visible("The saved log that couldn't be read will be lost.")
  tab.click("Cancel")
  expect tab.stored(:unsent, "logbook") == damaged_text

  tab.click("Start the log")
  tab.click("Replace")
  expect saved_book(tab).house.name == "Villa Thalia" and tab.is_visible("Begin with a dip")
}

test "after the log is erased, a new one starts with no second question" {
  tab = open_with(two_year_book(), screen: "house")
  tab.click("Erase the log")
  tab.click("Erase")
  describe_a_drum(tab)
  tab.click("Start the log")
  expect saved_book(tab).house.name == "Villa Thalia"
}

test "the day after the log is erased, a new one still starts with no question" {
  tab = open_with(two_year_book(), screen: "house")
  tab.click("Erase the log")
  tab.click("Erase")
  wait(16h)
  describe_a_drum(tab)
  tab.click("Start the log")
  expect saved_book(tab).house.name == "Villa Thalia"
}

test "a real log that another tab saves while the question is open is kept" {
  tab = open_damaged("house")
  describe_a_drum(tab)
  tab.click("Start the log")
  open_tab("/?screen=house").store(:unsent, "logbook", json.encode(two_year_book()))
  tab.click("Replace")
  expect saved_book(tab) == two_year_book()
}

test "a form that's half filled starts nothing" {
  set_time_limit(120s)
  tab = open_tab("/")
  describe_a_drum(tab)
  tab.type(each("Diameter (cm)", "A full load (L)", "People here without a booking"), "")
  tab.click("Start the log")
  expect tab.is_visible("Describe your cistern") and tab.stored(:unsent, "logbook") is none
}

test "once there's a real log, the start form's address can't replace it" {
  tab = open_with(two_year_book(), screen: "start")
  expect tab.is_visible("The cistern") and not tab.is_visible("Start the log")
}

test "new measures change what every dip means" {
  tab = open_with(two_year_book(), screen: "house")
  tab.type("Length (cm)", "1000")
  tab.click("Save")
  tab.click("Outlook")
  expect tab.texts(css(".today dd"))[..2] == ["23,400 L", "39% of 60,000 L"]
}

test "measures that can't be right are refused, and doubtful ones get a warning" {
  tab = open_with(two_year_book(), screen: "house")
  tab.type("Floor to overflow (cm)", "110")
  expect tab.has_text(css(".too-deep"), "The log has 1 dip deeper than this")
  expect tab.has_text(css(".preview .alert"), "A full load doesn't fit on top of the reserve")
  tab.type("Reserve to keep (L)", "11000")
  tab.click("Save")
  expect tab.is_visible("The reserve has to be less than the cistern holds.")

  tab.type("Shape", "Jar with a neck")
  for label in ["Diameter (cm)", "Neck's diameter (cm)", "Floor to shoulder (cm)"] {
    tab.type(label, "900")
  }

  tab.click("Save")
  expect tab.is_visible("The shoulder has to be below the overflow.")
  expect saved_book(tab) == two_year_book()
}

test "a house whose name is only spaces is called My house" {
  tab = open_with(dipped_book(), screen: "house")
  tab.type("Name", "   ")
  tab.click("Save")
  expect saved_book(tab).house.name == "My house" and tab.value("Name") == "My house"
}
