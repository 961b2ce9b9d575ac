import ./helpers { on }
import ./logbook { Booking, Entry, House }
import ./timeline { later }

data Stay { starts: u8, nights: u8, guests: u8 }

// The days are five apart, so the log covers up to three and a half years around today.
test "any log at all can be studied, and every interval adds up" (
  house: House,
  lines: List<(u8, Entry)>,
  stays: List<Stay>,
) {
  set_time_limit(120s)
  (first, today) = (on("2024-01-01"), on("2026-12-01"))
  var book = Logbook { house }
  for (day, entry) in lines { book.add(later(first, 5 * Int(day)), entry) }
  for i, stay in stays {
    arrives = later(first, 5 * Int(stay.starts))
    leaves = later(arrives, Int(stay.nights) + 1)
    book.bookings["{i}"] = Booking { name: "", arrives, leaves, guests: Int(stay.guests) + 1 }
  }

  found = Study.of(book, today)
  expect (found.outlook is none) == found.dips.is_empty()
  for account in found.accounts {
    (balance, flow) = (account.balance, account.balance.flow)
    gained = flow.rain_stored + flow.delivery_stored - flow.used - flow.lost + balance.unexplained
    expect account.interval.to.volume - account.interval.from.volume == gained
    if flow.rain_overflowed > 0 { expect account.standing != :taught }
  }
}
