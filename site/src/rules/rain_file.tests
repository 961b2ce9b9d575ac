import ./helpers { empty_book, on }
import ./study { Study }
import ./timeline { later }

test "a file is read with or without a heading, in either country's style" {
  text = each(
    "date,mm\n2024-01-31,12.5\n2024-02-01,\n2024-02-02,0\n",
    "2024-01-31, 12.46\r\n2024-02-02, 0.00",
    "\u{feff}Ημερομηνία;Βροχή\n31/1/2024;12,5\n\n02/02/2024;0\n",
  )
  expect read(text)
    == [Reading { date: on("2024-01-31"), rain: 12.5 }, Reading { date: on("2024-02-02"), rain: 0 }]
}

test "a row that can't be trusted refuses the file, and is named by its line" {
  row = each(
    "2024-02-30,1",
    "1/31/2024,1",
    "2024-02-01,-999",
    "2024-02-01,NaN",
    "2024-02-01,3,5",
    "1/2/24,1",
    "2100-01-01,1",
    "\"",
  )
  expect read("date,mm\n2024-01-31,1\n{row}\n") fails Flaw.unreadable(3)
}

test "a first row with a slip in its date isn't passed over as a heading" {
  expect read("31/11/2024,40\n1/12/2024,3") fails Flaw.unreadable(1)
}

test "a row from before 1950 is named as that, even if it's the first or has no amount" {
  row = each("1949-12-31,5", "31/12/1949,5", "1949-12-31,")
  expect read("{row}\n1950-01-01,3") fails Flaw.before_1950(1)
  expect read("date,mm\n1950-01-01,3\n{row}") fails Flaw.before_1950(3)
}

test "rows are compared by what they mean, and named by their lines in the file" {
  rows = "2026-01-10;30\n\n10/1/2026;30,0\n"
  expect read(rows) == [Reading { date: on("2026-01-10"), rain: 30 }]
  expect flaw_in("{rows}10/01/2026;30,1") == Flaw.two_amounts(on("2026-01-10"), 1, 4)
}

fn flaw_in(text: Str) -> Flaw? {
  _ = read(text) catch flaw { return flaw }
  none
}

test "each row that has a rainfall is read, or else its line is named" (
  rows: List<(LogDate, Rainfall, Bool)>,
  has_heading: Bool,
) {
  var text = if has_heading { "Date,Station 16754\n" } else { "" }
  for (date, rain, has_slip) in rows {
    text.add("{date}{if has_slip { "9" } else { "" }},{rain}\n")
  }

  first_line = if has_heading { 2 } else { 1 }
  var expected = List<Reading>()
  for at, (date, rain, has_slip) in rows {
    first = rows.find_where(row => row.0 == date) else panic("this row is one")
    if has_slip or rows[first].1 != rain {
      line = first_line + at
      expect flaw_in(text)
        == if has_slip {
          Flaw.unreadable(line)
        } else {
          Flaw.two_amounts(date, first_line + first, line)
        }

      return
    }

    if first == at { expected.push(Reading { date, rain }) }
  }

  expect read(text) == expected
}

test "no text at all can cause a panic" (text: Text) {
  _ = read(text) catch _ { return }
}

test "a station's rain fills the gaps, and leaves the owner's entries and the future alone" {
  var book = empty_book()
  book.add(on("2026-01-01"), Entry { rain: 3 })
  book.add(on("2026-01-02"), Entry { depth: 100 })
  readings = read("2026-01-01,7\n2026-01-02,8\n2026-01-03,9")
  expect merge(edit book, readings, on("2026-01-02")) == 1
  expect book.entries.values() == [Entry { rain: 3 }, Entry { depth: 100, rain: 8 }]
}

test "with no gauge, the station's newest days can be added each month" {
  var book = empty_book()
  today = on("2027-03-01")
  book.add(on("2027-02-06"), Entry { depth: 100, household: 2 })
  book.add(on("2027-02-13"), Entry { depth: 99 })
  book.add(on("2027-02-20"), Entry { depth: 108 })
  book.add(on("2027-02-27"), Entry { depth: 97 })
  expect merge(edit book, read("2027-02-10,20\n2027-02-24,10\n2027-02-17,30"), today) == 3
  expect Study.of(book, today).rates.roof_yield == 100

  expect merge(edit book, read("2027-02-12,4\n2027-02-28,5"), today) == 1
  expect book.entry(on("2027-02-12")).rain is none and book.entry(on("2027-02-28")).rain == 5
}

fn is_may_added(dipped_on: Str, from: Str, to: Str) -> Bool {
  var book = empty_book()
  book.add(on(from), Entry { rain: 0 })
  book.add(on(dipped_on), Entry { depth: 100 })
  book.add(on(to), Entry { rain: 5 })
  merge(edit book, [Reading { date: on("2026-05-01"), rain: 8 }], on("2027-03-01")) == 1
}

test is_may_added {
  "2026-03-20", "2026-03-20", "2026-11-15" => false
  "2026-03-20", "2026-03-20", "2026-11-16" => true
  "2026-05-01", "2026-03-20", "2026-11-15" => true
  "2026-04-30", "2026-03-20", "2026-11-15" => false
  "2026-03-20", "2026-02-14", "2026-06-01" => false
  "2026-03-20", "2026-02-13", "2026-06-01" => true
}

// The days are 40 apart, so they often coincide, and six steps are just 240 days.
type Slot = Int where 0 <= it <= 15

test "a file adds just the days that the rule allows, whatever order things come in" (
  dips: List<Slot>,
  rains: List<Slot>,
  rows: List<(Slot, Rainfall)>,
) {
  dates = List.filled_by(16, slot => on("{later(on("2025-01-01"), 40 * slot)}"))
  var book = empty_book()
  for slot in dips { book.add(dates[slot], Entry { depth: 100 }) }
  for slot in rains { book.add(dates[slot], Entry { rain: 0 }) }

  var expected = copy book, count = 0
  for (slot, rain) in rows {
    if rains.filter(it => it < slot).max() is some(from)
        and rains.filter(it => it > slot).min() is some(to) {
      silent = later(dates[from], 1).through(later(dates[to], -1))
      was_dry = to - from <= 6 and silent.count(it => it.month >= 11 or it.month <= 3) <= 45
      if was_dry and dips.any(dip => dip < slot) { continue }
    }

    if slot > 14 or expected.entry(dates[slot]).rain is not none { continue }
    expected.add(dates[slot], Entry { rain })
    count += 1
  }

  readings = rows.map(((slot, rain)) => Reading { date: dates[slot], rain })
  expect merge(edit book, readings, dates[14]) == count
  expect book == expected
}

type Few = Int where 0 <= it <= 2

// With three days and three amounts, rows often repeat and often disagree. None is a blank cell.
test "a file is refused just if it gives a day two amounts, and otherwise each day is read once" (
  rows: List<(Few, Few?)>,
) {
  dates = [on("2026-01-10"), on("2026-01-11"), on("2025-01-10")]
  var text = "date,mm\n"
  for (day, amount) in rows {
    text.add("{dates[day]},{amount.map(it => "{it}") else ""}\n")
  }

  var expected = List<Reading>()
  for at, (day, amount) in rows {
    rain = Tenths.units(10 * (amount else continue))
    first = rows.find_where(row => row.0 == day and row.1 is not none) else panic("this row is one")
    if rows[first].1 != amount {
      expect flaw_in(text) == Flaw.two_amounts(dates[day], first + 2, at + 2)
      return
    }

    if first == at { expected.push(Reading { date: dates[day], rain }) }
  }

  expect read(text) == expected
}
