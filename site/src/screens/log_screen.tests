import test_tabs { BrowserTab, css, open_blank_tab, open_tab, wait }
import ../pages { open_with, saved_book }
import ../rules/cistern { Tenths }
import ../rules/helpers { empty_book, on }
import ../rules/logbook { Logbook }

with test_tabs

const before = "Before the dip"
const after = "After the dip, or still to come"

fn cells(tab: BrowserTab) -> List<Text> { tab.texts(css(".entries tbody td")) }

fn with_one_day() -> BrowserTab {
  var book = empty_book()
  book.add(on("2027-02-20"), Entry { depth: 150, rain: 4 })
  open_with(book, screen: "log")
}

test "a first dip is listed, survives a reload and starts the outlook" {
  tab = open_with(empty_book())
  tab.click("Log a dip")
  expect tab.is_visible("Nothing is logged yet.")
  tab.type("Dipstick (cm)", "123.5")
  expect tab.texts(css(".as-liters")) == ["That's 12,350 L"]
  tab.type("Rain (mm)", "6")
  tab.type("Delivery (L)", "8000")
  tab.type("People staying", "3")
  tab.click(after)
  tab.click("Add to the log")
  expect tab.value("Dipstick (cm)") == ""

  tab.reload()
  expect cells(tab) == ["1 Mar 2027", "123.5 cm", "12,350 L", "6 mm", "8,000 L", "3", ""]
  tab.click("Outlook")
  expect tab.texts(css(".today dd"))[0] == "20,350 L"
}

test "a blank, impossible or premature entry is refused, and says why" {
  tab = open_with(empty_book(), screen: "log")
  tab.click("Add to the log")
  expect tab.is_visible("Fill in at least one of the four fields.")
  tab.type("Dipstick (cm)", "300.1")
  tab.click("Add to the log")
  expect tab.is_visible("The cistern overflows at 300 cm, so a dip can't be deeper.")
  tab.type("Dipstick (cm)", "300")
  tab.type(css("[type=date]"), "2027-03-02")
  tab.click("Add to the log")
  expect tab.is_visible("A dip or a rainfall can't be logged for a day that's still to come.")
  tab.type(css("[type=date]"), "2027-03-01")
  tab.type("Rain (mm)", each("-3", "lots"))
  tab.click("Add to the log")
  expect saved_book(tab).entries.is_empty()
}

test "logging a day again says what's there, keeps the other fields and can be undone" {
  tab = with_one_day()
  tab.type("Rain (mm)", "9")
  tab.type(css("[type=date]"), "2027-02-20")
  expect tab.has_text(css(".already"), "This day already has a dip of 150 cm and 4 mm of rain.")
  tab.click("Add to the log")
  expect cells(tab)[..4] == ["20 Feb 2027", "150 cm", "15,000 L", "9 mm"]
  tab.click("Undo")
  expect cells(tab)[3] == "4 mm"
}

test "the newest day is first, and a delivery that's still to come is an order" {
  tab = with_one_day()
  tab.type(css("[type=date]"), "2027-04-02")
  tab.type("Delivery (L)", "5000")
  tab.click("Add to the log")
  expect cells(tab)[..8] == ["2 Apr 2027", "", "", "", "ordered 5,000 L", "", "", "20 Feb 2027"]
}

test "a day can be corrected, and a correction that's abandoned leaves no trace" {
  tab = with_one_day()
  depth = css("dialog [aria-label='Dipstick (cm)']")
  tab.click("Change 20 Feb 2027")
  tab.type(depth, "99")
  tab.press("escape")
  tab.click("Change 20 Feb 2027")
  expect tab.value(depth) == "150.0"
  tab.type(depth, "")
  tab.click("Save")
  expect saved_book(tab).entry(on("2027-02-20")) == Entry { rain: 4 }
}

test "a deleted day comes back with Undo, unless it has been logged again" {
  tab = with_one_day()
  tab.click("Change 20 Feb 2027")
  tab.click("Delete")
  expect saved_book(tab).entries.is_empty()

  is_logged_again = each(false, true)
  if is_logged_again {
    tab.type(css("[type=date]"), "2027-02-20")
    tab.type("Dipstick (cm)", "160")
    tab.click("Add to the log")
  }

  tab.click(css(".toast:last-of-type button", text: "Undo"))
  expect cells(tab)[1] == if is_logged_again { "160 cm" } else { "150 cm" }
}

test "a form that's left open overnight logs the new day" {
  tab = with_one_day()
  wait(16h)
  expect tab.value(css("[type=date]")) == "2027-03-02"
}

test "a tanker that came late isn't counted twice" {
  var book = empty_book()
  book.add(on("2027-02-20"), Entry { delivery: 10_000 })
  book.add(on("2027-02-27"), Entry { delivery: 10_000, rain: 2 })
  tab = open_with(book, screen: "log")
  tab.type("Delivery (L)", "9500")
  expect tab.has_text(css(".twice"), "A load is also down for 27 Feb 2027.")
  tab.click("Remove that load")
  expect tab.count(css(".twice")) == 0
  tab.click("Add to the log")
  expect saved_book(tab).entries_in_order().map(((_, entry)) => entry)
    == [Entry { delivery: 10_000 }, Entry { rain: 2 }, Entry { delivery: 9500 }]
}

test "correcting a load that came after the dip keeps it in today's level" {
  var book = empty_book()
  book.add(on("2027-03-01"), Entry { depth: 35, delivery: 10_000, came_after_dip: true })
  tab = open_with(book, screen: "log")
  expect tab.has_text(css(".already"), "a delivery of 10,000 L after the dip.")
  tab.type("Delivery (L)", "9500")
  expect tab.is_checked(after)
  tab.click("Add to the log")
  tab.click("Outlook")
  expect tab.texts(css(".today dd"))[0] == "13,000 L"
}

// Fills in one field, and makes the same change to the day that's expected.
fn fill_in(tab: BrowserTab, label: Str, edit expected: Entry) {
  tab.type(label, "9")
  match label {
    "Dipstick (cm)" => expected.depth = 9
    "Rain (mm)" => expected.rain = 9
    "Delivery (L)" => expected.delivery = 9
    else => expected.household = 9
  }
}

test "logging a day again changes just what the owner touched" {
  set_time_limit(120s)
  var book = empty_book()
  var day = each(
    Entry { depth: 35, rain: 2, delivery: 8000, came_after_dip: true, household: 3 },
    Entry { depth: 35, delivery: 8000 },
    Entry { delivery: 8000, came_after_dip: true },
  )

  book.add(on("2027-02-20"), day)
  tab = open_with(book, screen: "log")
  tab.type(css("[type=date]"), "2027-02-20")
  for label in ["Rain (mm)", "Dipstick (cm)", "People staying", "Delivery (L)"] {
    is_first_dip = label == "Dipstick (cm)" and day.depth is none
    fill_in(tab, label, edit day)
    if is_first_dip { tab.click(after) }
    tab.click("Add to the log")
    expect saved_book(tab).entry(on("2027-02-20")) == day
  }

  fill_in(tab, "Dipstick (cm)", edit day)
  tab.click(if day.came_after_dip { before } else { after })
  tab.click("Add to the log")
  day.came_after_dip = not day.came_after_dip
  expect saved_book(tab).entry(on("2027-02-20")) == day
}

test "one day's timing isn't carried to another" {
  var book = empty_book()
  book.add(on("2027-03-01"), Entry { depth: 35, delivery: 10_000, came_after_dip: true })
  tab = open_with(book, screen: "log")
  tab.type("Delivery (L)", "9500")
  tab.type(css("[type=date]"), "2027-02-10")
  tab.click("Add to the log")
  expect saved_book(tab).entry(on("2027-02-10")) == Entry { delivery: 9500 }
}

test "a double click removes one nearby load, and not the next one too" {
  var book = empty_book()
  book.add(on("2027-02-25"), Entry { delivery: 10_000 })
  book.add(on("2027-02-28"), Entry { delivery: 10_000 })
  tab = open_with(book, screen: "log")
  tab.type("Delivery (L)", "9500")
  tab.double_click("Remove that load")
  expect saved_book(tab).entries.keys() == [on("2027-02-25")]
}

// The cistern overflows at 160 cm, so it has room for just one load.
fn small_book(today: Entry) -> Logbook {
  var book = empty_book()
  book.house.cistern.height = 160
  book.add(on("2027-02-22"), Entry { depth: 56, household: 2 })
  book.add(on("2027-03-01"), today)
  book
}

fn is_unchosen(tab: BrowserTab) -> Bool { not tab.is_checked(before) and not tab.is_checked(after) }

test "a dip on the morning of an order isn't saved on a guess" {
  set_time_limit(120s)

  // An old log may have the flag set on a day that has no dip, and that's no answer.
  logged = each(
    Entry { delivery: 10_000 },
    Entry { delivery: 10_000, came_after_dip: true },
    Entry { depth: 35 },
    Entry { rain: 0 },
  )

  (form, button) = each(("form.panel", "Add to the log"), ("dialog", "Save"))
  tab = open_with(small_book(logged), screen: "log")
  expect not tab.has_text(css(".already"), "after the dip")
  if form == "dialog" { tab.click("Change 1 Mar 2027") }
  var typed = List<(Text, Text)>()
  if logged.depth is none {
    typed.push((css("{form} [aria-label='Dipstick (cm)']"), "35"))
  }

  if logged.delivery is none {
    typed.push((css("{form} [aria-label='Delivery (L)']"), "10000"))
  }

  for (field, text) in typed { tab.type(field, text) }

  expect is_unchosen(tab)
  tab.click(button)
  expect tab.texts(css("{form} [role=alert]"))
    == ["Choose whether the tanker came before or after the dip, since the level depends on it."]
  expect saved_book(tab) == small_book(logged)
  for (field, text) in typed { expect tab.value(field) == text }

  choice = each(before, after)
  tab.click(choice)
  expect tab.count(css("{form} [role=alert]")) == 0
  tab.click(button)
  tab.click("Outlook")
  expect tab.texts(css(".today dd"))[0] == if choice == after { "13,500 L" } else { "3,500 L" }
  if choice == after {
    expect tab.texts(css("h1")) == ["Have the tanker come on Saturday 3 April"]
  }
}

test "a choice stays with its day, and a day with only a dip asks nothing" {
  tab = open_with(small_book(Entry { delivery: 10_000 }), screen: "log")
  tab.type("Dipstick (cm)", "35")
  tab.click(after)
  tab.click("Add to the log")
  tab.type("Delivery (L)", "9500")
  tab.click("Add to the log")
  expect saved_book(tab).entry(on("2027-03-01"))
    == Entry { depth: 35, delivery: 9500, came_after_dip: true }

  tab.type("Dipstick (cm)", "47")
  tab.type("Delivery (L)", "500")
  if each(false, true) { tab.click(before) }
  tab.type(css("[type=date]"), "2027-02-25")
  expect is_unchosen(tab)

  tab.type(css("[type=date]"), "2027-02-24")
  tab.type("Delivery (L)", "")
  expect tab.count(css(".timing")) == 0
  tab.click("Add to the log")
  expect saved_book(tab).entry(on("2027-02-24")) == Entry { depth: 47 }
  tab.click("Outlook")
  expect tab.texts(css(".today dd"))[0] == "13,000 L"
}

test "a day's dialog keeps its timing until it's changed, and Undo brings one back" {
  day = Entry { depth: 35, delivery: 10_000, came_after_dip: each(false, true) }
  (answer, other) = if day.came_after_dip { (after, before) } else { (before, after) }
  tab = open_with(small_book(day), screen: "log")
  tab.click("Change 1 Mar 2027")
  expect tab.is_checked(answer)
  tab.click("Delete")
  tab.click("Undo")
  expect saved_book(tab) == small_book(day)

  tab.click("Change 1 Mar 2027")
  tab.click(other)
  tab.click("Save")
  expect saved_book(tab) == small_book(Entry { ..day, came_after_dip: not day.came_after_dip })
  tab.click("Undo")
  expect saved_book(tab) == small_book(day)
}

test "a load that another tab logs while a dip is being typed is asked about" {
  tab = open_with(small_book(Entry {}), screen: "log")
  tab.type("Dipstick (cm)", "35")
  other = open_tab("/?screen=log")
  other.type("Delivery (L)", "10000")
  other.click("Add to the log")
  tab.click("Add to the log")
  expect is_unchosen(tab) and saved_book(tab) == small_book(Entry { delivery: 10_000 })
}

test "Enter pressed twice removes one nearby load, and not the next one too" {
  var book = empty_book()
  book.add(on("2027-02-26"), Entry { delivery: 10_000 })
  book.add(on("2027-02-28"), Entry { delivery: 10_000 })
  tab = open_with(book, screen: "log")
  tab.type("Delivery (L)", "9500")
  tab.press_in("Remove that load", "enter")
  tab.press("enter")
  expect saved_book(tab).entries.keys() == [on("2027-02-26")]
}

test "the form and the dialog both say on which day to log rain" {
  tab = with_one_day()
  hint = "Log it on the day that it fell, and rain after a dip on the next day"
  expect tab.has_text(css("form.panel"), hint)
  tab.click("Change 20 Feb 2027")
  expect tab.has_text(css("dialog[open]"), hint)
}

test "a comma before a single last digit is a decimal point, but not in a load's thousands" {
  tab = open_with(empty_book(), screen: "log")
  tab.type("Delivery (L)", "10,000")
  tab.type("Dipstick (cm)", "60,5")
  tab.type("Rain (mm)", "12,5")
  expect tab.texts(css(".as-liters")) == ["That's 6,050 L"]
  tab.click(before)
  tab.click("Add to the log")
  expect saved_book(tab).entries.values() == [Entry { depth: 60.5, rain: 12.5, delivery: 10_000 }]
}

test "a dip or a rainfall reads the same with either mark, in either form and any language" {
  set_time_limit(120s)
  (form, button) = each(("form.panel", "Add to the log"), ("dialog", "Save"))
  with_one_day().close()
  tab = open_blank_tab()
  tab.set_language(each("en", "el"))
  tab.visit("/?screen=log")
  tab.type(css("[type=date]"), "2027-02-20")
  for (text, amount) in [("60.5", Tenths.units(605)), ("0,4", 0.4), (" 7,0 ", 7), (",5", 0.5)] {
    for uses_enter in [true, false] {
      if form == "dialog" { tab.press_in("Change 20 Feb 2027", "enter") }
      for label in ["Dipstick (cm)", "Rain (mm)"] {
        tab.type(css("{form} [aria-label='{label}']"), text)
      }

      if uses_enter { tab.press("enter") } else { tab.click(button) }
      expect saved_book(tab).entries.values() == [Entry { depth: amount, rain: amount }]
      expect tab.count(css("dialog[open]")) == 0 and tab.value("Rain (mm)") == ""
      wait(1s)
    }
  }
}

test "no other comma is taken for a decimal point" {
  (text, rain) = each(
    ("1,000", some(Tenths.units(10_000))),
    ("12,55", none),
    ("1,2,5", none),
    ("-1,5", none),
    ("2000,1", none),
  )
  tab = open_with(empty_book(), screen: "log")
  tab.type("People staying", "2")
  tab.type("Rain (mm)", text)
  tab.click("Add to the log")
  expect saved_book(tab).entries.values().map(entry => entry.rain else 0)
    == if rain is some(amount) { [amount] } else { [] }
}
