import test_tabs { BrowserTab, css, open_tab, wait }
import ./pages { leaking_book, open_with, saved_book, two_year_book }
import ./rules/cistern { Cistern }
import ./rules/helpers { booking, empty_book, on, spell }
import ./rules/logbook { Entry, LogDate }

with test_tabs

const screens: List<Text> = ["Outlook", "Log", "Bookings", "Ledger", "Cistern"]

test "a first visit shows the sample with a delivery to order, and saves nothing" {
  tab = open_tab("/")
  expect tab.has_text(css(".sample"), "This is an invented guesthouse.")
  expect tab.is_visible("Mark as ordered") and tab.stored(:unsent, "logbook") is none
}

test "the screen survives a reload, and Back returns to the one before" {
  tab = open_with(two_year_book())
  tab.click("Bookings")
  tab.reload()
  expect tab.texts(css("nav [aria-current]")) == ["Bookings"]
  tab.back()
  expect tab.texts(css("nav [aria-current]")) == ["Outlook"]
}

test "every screen fits a phone" {
  set_time_limit(120s)
  tab = open_tab("/")
  tab.resize(360, 740)
  for screen in screens + ["Start my own log"] {
    tab.click(screen)
    expect not tab.overflows_horizontally(css("html"))
  }
}

test "two tabs with forms open at once each keep what the other saved" {
  first = open_with(empty_book(), screen: "log")
  second = open_tab("/?screen=log")
  first.type("Dipstick (cm)", "100")
  second.type("Rain (mm)", "7")
  first.click("Add to the log")
  second.click("Add to the log")
  expect saved_book(first).entries.values() == [Entry { depth: 100, rain: 7 }]
  expect first.texts(css(".entries tbody td"))[1..4] == ["100 cm", "10,000 L", "7 mm"]
}

type Press = once | double_click | enter_twice | space_twice | held_enter | held_space

fn press(tab: BrowserTab, button: Str, how: Press) {
  key = if how is :space_twice | :held_space { "space" } else { "enter" }
  match how {
    :once => tab.click(button)
    :double_click => tab.double_click(button)
    :enter_twice | :space_twice => {
      tab.press_in(button, key)
      wait(300ms)
      tab.press(key)
    }
    :held_enter | :held_space => {
      tab.focus(button)
      tab.key_down(key)
      for _ in 0..2 {
        wait(1s)
        tab.key_repeat(key)
      }

      tab.key_up(key)
    }
  }
}

// Returns the days and the number of bookings that are saved after `button` has been pressed.
fn after_pressing(screen: Str, button: Str, how: Press) -> (Map<LogDate, Entry>, Int) {
  var book = two_year_book()
  for date in ["2027-02-25", "2027-02-28", "2027-04-01", "2027-04-20"] {
    book.add(on(date), Entry { delivery: 1000 })
  }

  if button.starts_with("Move") {
    for date in ["2027-04-01", "2027-04-20"] { book.timetable.spells.add(spell(date, date)) }
  }

  if button.starts_with("Order") { book.house.load = 28_000 }

  tab = open_with(book, screen: screen)
  if screen == "log" { tab.type("Delivery (L)", "9500") }
  if screen == "bookings" {
    tab.type(css("[name=arrives]"), "2027-03-10")
    tab.type(css("[name=leaves]"), "2027-03-15")
  }

  press(tab, button, how)
  saved = saved_book(tab)
  expect saved != book
  tab.close()
  (saved.entries, saved.bookings.size)
}

test "no button that saves does more for a double press or a held key than for one click" {
  set_time_limit(120s)
  (screen, button) = each(
    ("outlook", "Mark as ordered"),
    ("outlook", "Order 16,000 L for Monday 5 April"),
    ("outlook", "Cancel the order for 1 Apr 2027"),
    ("outlook", "Move the order to Wednesday 31 March"),
    ("log", "Add to the log"),
    ("log", "Remove that load"),
    ("bookings", "Add booking"),
  )

  expected = after_pressing(screen, button, :once)
  for how in Press.all[1..] {
    expect (how, after_pressing(screen, button, how)) == (how, expected)
  }
}

test "a saved log that can't be read is reported, and isn't overwritten by looking" {
  tab = open_tab("/")
  tab.store(:unsent, "logbook", "\{ damaged")
  tab.reload()
  expect tab.has_text(css("main"), "The log that's saved in this browser couldn't be read.")
  expect tab.stored(:unsent, "logbook") == "\{ damaged"
}

test "every screen can draw the smallest and the largest house" {
  set_time_limit(120s)
  var book = leaking_book()
  book.house.cistern = each(
    Cistern { shape: :barrel(10), height: 10 },
    Cistern { shape: :box(5000, 5000), height: 5000 },
  )
  book.add(on("1950-01-01"), Entry { depth: 0, rain: 2000, delivery: 1_000_000 })
  book.bookings["forever"] = booking("1950-01-01", "2099-12-31", 500)
  tab = open_with(book)
  for screen in screens {
    tab.click(screen)
    expect tab.count(css("h1")) == 1
  }
}

test "clicking and typing at random never breaks the page" {
  set_time_limit(120s)
  open_with(leaking_book(), screen: each("outlook", "log", "bookings", "ledger", "house"))
    .run_random_steps(40)
}
