import test_tabs { css, wait }
import ../pages { open_with, two_year_book }
import ../rules/helpers { on }
import ../rules/logbook { Entry }

with test_tabs

test "the verdict gives the day, the reasons and today's level" {
  tab = open_with(two_year_book())
  expect tab.texts(css("h1")) == ["Have the tanker come on Saturday 27 March"]
  expect tab.texts(css(".reason")) == [
    "In the hardest of 2 past years, you'd be below the reserve on 30 Mar. The whole 10,000 L should fit from 7 Mar, and on the day there'd be at least 6,100 L of room to spare.",
  ]
  expect tab.texts(css(".call-by")) == ["Call by 25 Mar, in 24 days"]
  expect tab.texts(css(".today dd")) == [
    "11,400 L", "38% of 30,000 L", "18,600 L", "A load would fit", "12,000 L", "Taken 2 days ago",
  ]
  expect tab.texts(css(".section .figure")) == ["30 cm", "114 cm", "200 cm", "300 cm"]
}

test "the water is drawn to its depth" {
  // The 300 cm are 141.6 units high, from a floor at 372, so 114 cm come to 318.2.
  outline = open_with(two_year_book()).attribute(css(".section .water"), "d") else ""
  expect outline.starts_with("M268.0 372.0L") and outline.contains("L268.0 318.2L32.0 318.2L")
}

test "a nearly full cistern in an empty house has no room for a load, and no need of one" {
  var book = two_year_book()
  book.add(on("2027-03-01"), Entry { depth: 201, household: 0 })
  tab = open_with(book)
  expect tab.texts(css("h1")) == ["No tanker is needed"]
  expect tab.texts(css(".today dd"))[2..4] == ["9,900 L", "Less than a load"]
}

test "room for exactly a load is room enough" {
  var book = two_year_book()
  book.add(on("2027-03-01"), Entry { depth: 200 })
  expect open_with(book).texts(css(".today dd"))[2..4] == ["10,000 L", "A load would fit"]
}

test "a page that's left open moves on at midnight" {
  tab = open_with(two_year_book())
  wait(16h)
  expect tab.texts(css(".today dd"))[0] == "11,100 L"
  expect tab.texts(css(".call-by")) == ["Call by 25 Mar, in 23 days"]
}
