// How amounts and dates are written on the page.
import time
import ./rules/cistern { Tenths }

const months: List<Text> = [
  "January", "February", "March", "April", "May", "June", "July", "August", "September", "October",
  "November", "December",
]

const weekdays: List<Text> = [
  "Monday", "Tuesday", "Wednesday", "Thursday", "Friday", "Saturday", "Sunday",
]

pub fn liters(amount: Int) -> Text { "{amount.with_commas()} L" }

pub fn signed(amount: Int) -> Text {
  sign = if amount > 0 { "+" } else if amount < 0 { "−" } else { "" }
  "{sign}{amount.abs().with_commas()}"
}

// A whole number is written without its ".0".
pub fn tenths(amount: Tenths) -> Text {
  if amount.units % 10 == 0 { "{amount.units / 10}" } else { "{amount}" }
}

pub fn people(count: Int) -> Text { count.with_noun("person", "people") }
pub fn days(count: Int) -> Text { count.with_noun("day", "days") }

pub fn month(date: time.Date) -> Text { months[date.month - 1].first_bytes(3) }
pub fn day_and_month(date: time.Date) -> Text { "{date.day} {month(date)}" }
pub fn full_date(date: time.Date) -> Text { "{day_and_month(date)} {date.year}" }

// Monday is 1.
pub fn weekday_name(weekday: Int) -> Text { weekdays[weekday - 1] }

pub fn spelled_out(date: time.Date) -> Text {
  "{weekday_name(date.weekday())} {date.day} {months[date.month - 1]}"
}

pub fn span(from: time.Date, to: time.Date) -> Text {
  start = if from.year == to.year { day_and_month(from) } else { full_date(from) }
  "{start} – {full_date(to)}"
}

pub fn relative(date: time.Date, today: time.Date) -> Text {
  match time.days_between(today, date) {
    0 => "today"
    1 => "tomorrow"
    -1 => "yesterday"
    ahead if ahead > 0 => "in {days(ahead)}"
    behind => "{days(-behind)} ago"
  }
}

expect signed(-1200) == "−1,200" and signed(0) == "0" and signed(7) == "+7"
expect tenths(12.5) == "12.5" and tenths(12) == "12"
