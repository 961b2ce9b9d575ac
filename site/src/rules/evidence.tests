import ./helpers { on }
import ./ledger { Dip, Interval }
import ./rates { Rates }
import ./standing { Standing }
import ./timeline { DayFacts }

// The rates expect 10,000 + 1,000 - 600 - 200, and the dip finds 80 liters less.
fn two_days(standing: Standing) -> Account {
  rates = Rates { roof_yield: 100, use_per_person: 150, loss: 100 }
  interval = Interval {
    from: Dip { date: on("2026-03-05"), depth: 100, volume: 10_000 },
    to: Dip { date: on("2026-03-07"), depth: 101.2, volume: 10_120 },
    days: [DayFacts { rain: 10, people: 2 }, DayFacts { people: 2 }],
  }

  Account { interval, rates, balance: interval.balance(rates, 30_000), standing, levels: [] }
}

test "missing water reads as less rain, more use or more loss, and only if it was learned from" {
  accounts = [two_days(:taught), two_days(:odd)]
  expect of_roof(accounts) == [(100, 920)]
  expect of_use(accounts) == [(4, 680)]
  expect of_loss(accounts, on("2026-03-01")) == [(5, 140)]
}
