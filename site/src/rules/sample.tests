import ./helpers { on }
import ./study { Study }

test "in every season, the sample's true rates and its leak are found" {
  today = later(on("2027-01-08"), 30 * each(0..12))
  found = Study.of(logbook(today), today)
  expect (found.rates.roof_yield - true_rates.roof_yield).abs() <= 8
  expect (found.rates.use_per_person - true_rates.use_per_person).abs() <= 4
  expect (found.rates.loss - true_rates.loss).abs() <= 25
  expect found.learned.model.leak() == :likely

  [change] = found.learned.model.changes else panic("the loss changed once")
  expect (time.days_between(change, today) - leak_age_days).abs() <= 35
}

test "a sample of any age is untouched, until any of its days is changed" {
  made_on = on(each("2027-03-01", "2028-02-29"))
  today = later(made_on, each(0, 1, 400))
  var book = logbook(made_on)
  expect is_untouched(book, today)

  date = each(on("1950-01-01"), book.entries_in_order()[0].0, made_on, on("2099-12-31"))
  book.add(date, Entry { household: 9 })
  expect not is_untouched(book, today)
}
