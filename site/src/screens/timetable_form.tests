import test_tabs { BrowserTab, css, open_tab, wait }
import ../pages { choose_backup, closed_book, dipped_book, open_with, saved_book }
import ../rules/helpers { spell }

with test_tabs

const all_seven: List<Text> = [
  "Monday", "Tuesday", "Wednesday", "Thursday", "Friday", "Saturday", "Sunday",
]

fn ticked(tab: BrowserTab) -> List<Text> { all_seven.filter(name => tab.is_checked(name)) }

fn add_spell(tab: BrowserTab, first: Str, last: Str) {
  tab.type("First day", first)
  tab.type("Last day", last)
  tab.click("Add the spell")
}

fn restore(tab: BrowserTab, text: Str) {
  tab.click("Restore a backup")
  choose_backup(tab, text)
  tab.click("Replace")
}

fn next_load(tab: BrowserTab) -> Text {
  tab.click("Outlook")
  date = tab.texts(css("h1 em"))[0]
  tab.click("Cistern")
  date
}

test "the weekdays that are ticked and saved are those that loads come on" {
  tab = open_with(dipped_book(), screen: "house")
  expect ticked(tab) == all_seven
  for name in ["Tuesday", "Wednesday", "Friday", "Saturday", "Sunday"] { tab.click(name) }

  tab.click("Save the weekdays")
  expect saved_book(tab) == dipped_book(weekdays: [:monday, :thursday])
  expect next_load(tab) == "Monday 8 March" and ticked(tab) == ["Monday", "Thursday"]
}

test "no weekday, or a spell that ends before it begins, is refused with the reason" {
  tab = open_with(dipped_book(), screen: "house")
  for name in all_seven { tab.click(name) }

  tab.click("Save the weekdays")
  add_spell(tab, "2027-03-20", "2027-03-19")
  expect tab.texts(css("form [role=alert]")) == [
    "Tick at least one weekday, or the tanker could never come.",
    "A spell can't end before it begins.",
  ]
  expect saved_book(tab) == dipped_book() and tab.count(css("[data-kind=success]")) == 0
}

test "a spell outlasts a new roof, a reload and a backup, until it's removed" {
  set_time_limit(120s)
  tab = open_with(dipped_book(), screen: "house")
  add_spell(tab, "2027-03-09", "2027-03-09")
  expect next_load(tab) == "Monday 8 March"

  tab.type("Roof that drains to it (m²)", "140")
  tab.click("Save")
  tab.reload()
  expect saved_book(tab).house.roof_area == 140 and next_load(tab) == "Monday 8 March"

  tab.click("Download a backup")
  [backup] = tab.downloads() else panic("one download")
  tab.click("Erase the log")
  tab.click("Erase")
  expect tab.count(css(".spells li")) == 0
  restore(tab, backup.text())
  expect next_load(tab) == "Monday 8 March"

  tab.click("Remove the spell 9 Mar – 9 Mar 2027")
  expect next_load(tab) == "Tuesday 9 March"
}

test "a double click removes one spell, and Undo brings it back" {
  var book = closed_book("2027-04-01", "2027-05-15")
  book.timetable.spells.add(spell("2027-03-10", "2027-04-20"))
  tab = open_with(book, screen: "house")
  expect tab.texts(css(".spells li")) == ["10 Mar – 20 Apr 2027", "1 Apr – 15 May 2027"]
  tab.double_click("Remove the spell 10 Mar – 20 Apr 2027")
  expect saved_book(tab) == closed_book("2027-04-01", "2027-05-15")
  tab.click("Undo")
  expect saved_book(tab) == book
}

// This is `dipped_book()` as the page wrote it before there was a timetable.
const old_log = `{"house":{"name":"Test","cistern":{"shape":{"box":[500,200]},"height":300},"roof_area":125,"load":10000,"reserve":3000,"notice_days":2},"entries":{"2027-03-01":{"depth":60.0,"came_after_dip":false,"household":2}},"bookings":{},"is_sample":false}`

test "an old backup or an old log has every day open" {
  var book = closed_book("2027-03-09", "2027-03-09")
  book.timetable.weekdays = Set.of([:thursday])
  tab = open_with(book, screen: "house")
  expect ticked(tab) == ["Thursday"]
  if each(false, true) { restore(tab, old_log) } else { tab.store(:unsent, "logbook", old_log) }
  expect ticked(tab) == all_seven and tab.count(css(".spells li")) == 0
  expect saved_book(tab) == dipped_book() and next_load(tab) == "Tuesday 9 March"
}

test "a new log has every day open, and a spell in the sample isn't lost without a yes" {
  tab = open_tab("/?screen=house")
  add_spell(tab, "2027-03-09", "2027-03-09")
  tab.click("Start my own log")
  for label in [
    "Length (cm)",
    "Width (cm)",
    "Floor to overflow (cm)",
    "Roof that drains to it (m²)",
  ] {
    tab.type(label, "300")
  }

  tab.click("Start the log")
  tab.click("Replace")
  expect saved_book(tab).timetable == dipped_book().timetable
}

test "two tabs with the timetable's forms open each keep what the other saved" {
  first = open_with(dipped_book(), screen: "house")
  second = open_tab("/?screen=house")
  first.click("Sunday")
  first.type("Name", "Villa Thalia")
  add_spell(second, "2027-03-09", "2027-03-09")
  first.click("Save the weekdays")
  add_spell(first, "2027-04-01", "2027-04-02")
  first.click("Save")
  timetable = saved_book(second).timetable
  expect timetable.spells.size == 2
    and timetable.weekdays.size == 6
    and ticked(second) == all_seven[..6]
}

test "adding a spell leaves its fields empty and unmarked, and a second press asks for dates" {
  tab = open_with(dipped_book(), screen: "house")
  tab.type("First day", "2027-08-07")
  tab.type("Last day", "2027-08-22")
  if each(false, true) { tab.click("Add the spell") } else { tab.press("enter") }
  tab.focus("Name")
  marked = css(".spells input:is(:user-invalid, [aria-invalid=true])")
  expect tab.texts(css(".spells li")) == ["7 Aug – 22 Aug 2027"]
  expect tab.value("First day") == "" and tab.value("Last day") == "" and tab.count(marked) == 0

  wait(1s)
  tab.click("Add the spell")
  expect saved_book(tab) == closed_book("2027-08-07", "2027-08-22")
  expect tab.count(marked) == 2 and tab.is_focused("First day")

  add_spell(tab, "2027-08-07", "2027-08-23")
  expect tab.count(css(".spells li")) == 2 and tab.count(marked) == 0
}
