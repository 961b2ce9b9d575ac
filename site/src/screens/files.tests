import json
import test_tabs { BrowserTab, css }
import ../pages {
  choose_backup, choose_rain_file, damaged_text, dipped_book, leaking_book, open_damaged, open_with,
  saved_book, two_year_book,
}
import ../rules/helpers { empty_book, on }
import ../rules/logbook { Entry }

with test_tabs

test "a station's file adds a year to replay, and adding it twice changes nothing" {
  tab = open_with(two_year_book(), screen: "house")
  expect tab.has_text(css(".past-rain"), "The log has 2 whole years")
  expect tab.has_text(css(".past-rain"), "more than 45 days in November to March")
  expect tab.has_text(css(".past-rain"), "those two dates are over 240 days apart")
  rain = "date,mm\n2024-02-20,4\n2024-08-01,0\n2024-12-16,0\n2025-01-10,0\n2026-03-03,1"
  choose_rain_file(tab, rain)
  expect tab.is_visible(
    "Added 4 days of rainfall. Left out 1 already logged, still to come, or in a stretch that your rain log covers."
  )
  expect tab.has_text(css(".past-rain"), "The log has 3 whole years")
  choose_rain_file(tab, rain)
  expect tab.has_text(css(".past-rain"), "Added 0 days")
}

test "a station that dates each storm a day early doesn't make it count twice" {
  var book = empty_book()
  book.add(on("2027-02-06"), Entry { depth: 100, household: 2, rain: 0 })
  book.add(on("2027-02-10"), Entry { rain: 20 })
  book.add(on("2027-02-13"), Entry { depth: 99 })
  book.add(on("2027-02-17"), Entry { rain: 30 })
  book.add(on("2027-02-20"), Entry { depth: 108 })
  book.add(on("2027-02-24"), Entry { rain: 10 })
  book.add(on("2027-02-27"), Entry { depth: 97 })
  tab = open_with(book, screen: "house")
  choose_rain_file(tab, "2027-01-20,15\n2027-02-09,20\n2027-02-16,30\n2027-02-23,10")
  message = tab.texts(css(".past-rain [role=status]"))[0]

  tab.click("Ledger")
  expect tab.texts(css(".rate strong"))[0] == "100 L"
  for interval in 0..3 {
    if interval > 0 { tab.click("Earlier") }
    expect tab.texts(css(".statement .amount"))[5] == "0 L"
  }

  expect message.starts_with("Added 1 day of rainfall. Left out 3 ")
  book.add(on("2027-01-20"), Entry { rain: 15 })
  expect saved_book(tab) == book
}

test "a file with a bad line adds nothing at all" {
  tab = open_with(two_year_book(), screen: "house")
  choose_rain_file(tab, "2024-02-01,4\n2024-02-02,heavy")
  expect tab.is_visible("Line 2 isn't a date and a rainfall, so nothing was added.")
  expect saved_book(tab) == two_year_book()
}

test "a file that isn't UTF-8 adds nothing and says why" {
  tab = open_with(dipped_book(), screen: "house")
  choose_rain_file(tab, [0xC7, 0xEC, 0xE5, 0xF1, 0x0A])
  expect tab.is_visible("That isn't a UTF-8 text file, so nothing was added.")
  expect saved_book(tab) == dipped_book()
}

test "a backup has the whole log, and brings it back after it's been erased" {
  tab = open_with(leaking_book(), screen: "house")
  tab.click("Download a backup")
  [backup] = tab.downloads() else panic("one download")
  expect backup.name == "cistern-log-2027-03-01.json"

  tab.click("Erase the log")
  tab.click("Erase")
  expect tab.value("Name") == "Meltemi Rooms"
  choose_backup(tab, backup.text())
  tab.click("Replace")
  expect saved_book(tab) == leaking_book() and tab.value("Name") == "Test"
}

test "saying no, or choosing the wrong file, leaves the log alone" {
  tab = open_with(two_year_book(), screen: "house")
  tab.click("Erase the log")
  tab.click("Cancel")
  choose_backup(tab, json.encode(leaking_book()))
  tab.click("Cancel")
  choose_backup(tab, `{"eggs": 2}`)
  expect tab.is_visible("That file isn't a backup from this page.")
  expect saved_book(tab) == two_year_book()
}

test "a rain file isn't saved over a log that can't be read" {
  tab = open_damaged("house")
  choose_rain_file(tab, "2001-02-01,4")
  expect tab.stored(:unsent, "logbook") == damaged_text
  expect tab.is_visible("The saved log couldn't be read, so nothing was added.")
}

test "the sample isn't offered as the backup of a log that can't be read, and a yes restores one" {
  tab = open_damaged("house")
  expect tab.is_disabled("Download a backup")
  tab.click("Restore a backup")
  choose_backup(tab, json.encode(two_year_book()))
  expect tab.stored(:unsent, "logbook") == damaged_text
  tab.click("Replace")
  expect saved_book(tab) == two_year_book() and not tab.is_disabled("Download a backup")
}

// The 15th of each month from February 2024, with 100 mm in November to March and 0 otherwise.
fn station_file(until: Str) -> Text {
  months = on("2024-02-01").year_month().through(on(until).year_month())
  months.map(it => "{it}-15,{if 4 <= it.month <= 10 { 0 } else { 100 }}\n").join("")
}

fn open_with_rain(file: Str) -> BrowserTab {
  var book = empty_book()
  book.add(on("2027-03-01"), Entry { depth: 60, household: 2 })
  tab = open_with(book, screen: "house")
  choose_rain_file(tab, file)
  tab
}

fn replayed(tab: BrowserTab) -> List<Text> { tab.texts(css(".past-years td:first-child")) }

test "a file that stops in August doesn't make the next winter a drought" {
  set_time_limit(120s)
  tab = open_with_rain(station_file(until: "2026-08-15"))
  expect tab.has_text(css(".past-rain"), "The log has 2 whole years")
  tab.click("Outlook")
  expect replayed(tab) == ["2024–25", "2025–26"] and tab.count(css(".shortfall")) == 0
  loads = tab.texts(css(".arrivals strong"))
  expect loads.size == 7 and loads[6] == "28 Oct"
  expect tab.texts(css(".lost-years p")) == [
    "2026–27 is left out, since no rain is logged from 16 Aug 2026 to 28 Feb 2027.",
    "Add a rain file, or log 0 mm once a month if it really was dry.",
  ]

  tab.click("log 0 mm")
  for date in ["2026-11-15", "2026-12-15", "2027-01-15", "2027-02-15"] {
    tab.type(css("[type=date]"), date)
    tab.type("Rain (mm)", "0")
    tab.click("Add to the log")
  }

  tab.click("Outlook")
  expect replayed(tab).size == 3 and tab.count(css(".lost-years")) == 0
  with_dry_winter = tab.texts(css(".arrivals strong"))
  expect with_dry_winter.size == 8 and with_dry_winter[7] == "30 Nov"
}

test "a silence of 45 winter days is dry, and one of 46 leaves its year out" {
  (last_row, years, notices) = each(("2027-01-14,0", 3, 0), ("2027-01-13,0", 2, 1))
  tab = open_with_rain(station_file(until: "2026-12-15") + last_row)
  tab.click("Outlook")
  expect replayed(tab).size == years and tab.count(css(".lost-years")) == notices
}

test "a file fills in a winter that the owner spent away" {
  var book = empty_book()
  book.add(on("2026-10-25"), Entry { depth: 60, rain: 5 })
  book.add(on("2027-03-01"), Entry { rain: 2 })
  tab = open_with(book, screen: "house")
  choose_rain_file(tab, "2026-11-15,100\n2026-12-15,100\n2027-01-15,100\n2027-02-15,100")
  expect tab.texts(css(".past-rain [role=status]")) == ["Added 4 days of rainfall."]
  expect saved_book(tab).entries.count((_, entry) => entry.rain == 100) == 4
}

test "a file that gives a day two amounts, or starts before 1950, adds nothing and says why" {
  (rows, reason) = each(
    ("2026-01-10,0\n2026-01-10,30", "Lines 2 and 3 give different rainfalls for 10 Jan 2026"),
    ("1949-12-31,5\n2026-01-10,30", "Line 2 is from before 1950"),
  )

  tab = open_with_rain("date,mm\n{rows}")
  expect tab.texts(css(".past-rain [role=status]")) == ["{reason}, so nothing was added."]
  expect saved_book(tab).entries.size == 1
}

test "equal rows for a day count as one, and none is said to be left out" {
  tab = open_with_rain("date,mm\n2026-01-10,30\n2026-01-10,30")
  expect tab.texts(css(".past-rain [role=status]")) == ["Added 1 day of rainfall."]
  expect saved_book(tab).entry(on("2026-01-10")).rain == 30
}
