// Shared by the page tests, whose clock starts on Monday 1 March 2027.
import json
import test_tabs { BrowserTab, css, open_tab }
import ./rules/cistern { Tenths }
import ./rules/helpers { empty_book, log_dry_months, on, spell }
import ./rules/logbook { Entry, Load, Logbook }
import ./rules/timeline { later }
import ./rules/timetable { Weekday }

pub fn open_with(book: Logbook, screen: Str = "outlook") -> BrowserTab {
  tab = open_tab("/?screen={screen}")
  tab.store(:unsent, "logbook", json.encode(book))
  tab.reload()
  tab
}

pub const damaged_text = "\{ damaged"

// Opens a screen while what's saved can't be read, so that the sample stands in for it.
pub fn open_damaged(screen: Str) -> BrowserTab {
  tab = open_tab("/?screen={screen}")
  tab.store(:unsent, "logbook", damaged_text)
  tab.reload()
  tab
}

pub fn saved_book(tab: BrowserTab) -> Logbook {
  json.try_decode<Logbook>(tab.stored(:unsent, "logbook") else "") else panic("nothing is saved")
}

pub fn headline(book: Logbook) -> Text { open_with(book).texts(css("h1"))[0] }

pub fn load_dates(tab: BrowserTab) -> List<Text> { tab.texts(css(".arrivals strong")) }

pub const changed_meanwhile = "That was changed meanwhile, so it's been left as it is."

// These two work on the Cistern screen.
pub fn choose_rain_file(tab: BrowserTab, contents: [u8]) {
  choose(tab, ".csv", "text/csv", contents)
}

pub fn choose_backup(tab: BrowserTab, contents: [u8]) {
  choose(tab, ".json", "application/json", contents)
}

fn choose(tab: BrowserTab, extension: Str, content_type: Str, contents: [u8]) {
  tab.add_file("chosen{extension}", content_type, contents)
  tab.type(css("input[accept^='{extension}']"), "chosen{extension}")
}

// With a single dip, the first guesses stand: 100 liters a millimeter, and 300 a day for two
// people. So today's level is 11,400. Of the two past years, one is dry and one has 100 mm on 3
// March.
pub fn two_year_book() -> Logbook {
  var book = empty_book()
  book.add(on("2027-02-27"), Entry { depth: 120, household: 2 })
  log_dry_months(edit book, "2025-02-01", "2027-02-01")
  book.add(on("2026-03-03"), Entry { rain: 100 })
  book
}

// Two people use 300 liters a day of today's 6,000, so they're below the reserve on 12 March.
pub fn dipped_book(height: Int = 300, weekdays: [Weekday] = Weekday.all) -> Logbook {
  var book = empty_book()
  book.house.cistern.height = height
  book.timetable.weekdays = Set.of(weekdays)
  book.add(on("2027-03-01"), Entry { depth: 60, household: 2 })
  book
}

pub fn closed_book(first: Str, last: Str, height: Int = 300) -> Logbook {
  var book = dipped_book(height: height)
  book.timetable.spells.add(spell(first, last))
  book
}

pub fn ordered_book(
  height: Int,
  ordered_for: Str = "2027-03-14",
  weekdays: [Weekday] = Weekday.all,
) -> Logbook {
  var book = dipped_book(height: height, weekdays: weekdays)
  book.add(on(ordered_for), Entry { delivery: 10_000 })
  book
}

// Twenty exact weeks up to 27 February. The roof gives 80 liters a millimeter, a person uses 100 a
// day, and from 2 January a leak takes 200 a day. Odd weeks have 60 mm of rain, the headcount goes
// 1, 2, 3, 4, and there's a load of 5,000 liters in the last week but one and the last but four.
pub fn leaking_book() -> Logbook {
  var book = empty_book(), level = 12_000
  start = on("2026-10-10")
  book.add(start, Entry { depth: 120 })
  for week in 0..20 {
    (people, rain) = (1 + week % 4, 60 * (week % 2))
    load = if week == 15 or week == 18 { 5000 } else { 0 }
    level += 80 * rain + load - 700 * people - (if week >= 12 { 1400 } else { 0 })
    book.add(later(start, 7 * week + 1), Entry { household: people, delivery: Load.of(load) })
    book.add(later(start, 7 * week + 7), Entry {
      rain: Tenths.units(10 * rain),
      depth: Tenths.units(level / 10),
    })
  }

  book
}

// Reads a plot's path back as figures, given what its right edge, its bottom and its top stand for.
pub fn plotted(
  tab: BrowserTab,
  selector: Str,
  width: Int,
  high: Int,
  low: Int = 0,
) -> List<(Int, Int)> {
  path = tab.attribute(css(selector), "d") else panic("no such path")
  corners = path.replace("h0", "").replace("z", "").replace("M", "L").split('L').list()
  corners.filter_map(corner => {
    (x, y) = corner.cut(' ')
    (across, down) = (try x.to_float(), try (try y).to_float())
    some((nearest(across * F64(width) / 100.0), high - nearest(down * F64(high - low) / 100.0)))
  })
}

fn nearest(value: F64) -> Int { value.round().to_int() else panic("not a number") }
