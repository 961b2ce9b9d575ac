import ./helpers { empty_book, on }

test "a file is read with or without a heading, in either country's style" {
  text = each(
    "date,mm\n2024-01-31,12.5\n2024-02-01,\n2024-02-02,0\n",
    "2024-01-31, 12.46\r\n2024-02-02, 0.00",
    "\u{feff}Ημερομηνία;Βροχή\n31/1/2024;12,5\n\n02/02/2024;0\n",
  )
  expect read(text)
    == [Reading { date: on("2024-01-31"), rain: 12.5 }, Reading { date: on("2024-02-02"), rain: 0 }]
}

test "a row that can't be trusted refuses the file, and is named by its line" {
  row = each(
    "2024-02-30,1",
    "1/31/2024,1",
    "2024-02-01,-999",
    "2024-02-01,NaN",
    "2024-02-01,3,5",
    "1/2/24,1",
    "\"",
  )
  expect read("date,mm\n2024-01-31,1\n{row}\n") fails BadLine { line: 3 }
}

test "no text at all can cause a panic" (text: Text) {
  _ = read(text) catch _ { return }
}

test "a station's rain fills the gaps, and leaves the owner's entries and the future alone" {
  var book = empty_book()
  book.add(on("2026-01-01"), Entry { rain: 3 })
  book.add(on("2026-01-02"), Entry { depth: 100 })
  readings = read("2026-01-01,7\n2026-01-02,8\n2026-01-03,9")
  expect merge(edit book, readings, on("2026-01-02")) == 1
  expect book.entries.values() == [Entry { rain: 3 }, Entry { depth: 100, rain: 8 }]
}
