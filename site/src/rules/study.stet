// All that the page works out from a logbook.
import time
import ./learning { Learned, Standing }
import ./ledger { Balance, Dip, Interval }
import ./logbook { Logbook }
import ./outlook { Outlook }
import ./rates { Rates }

// One interval as the ledger shows it. `levels` has the level that's expected after each day.
pub data Account {
  interval: Interval,
  rates: Rates,
  balance: Balance,
  standing: Standing,
  levels: List<Int>,
}

// There's no outlook until there's a dip to start from.
pub data Study {
  dips: List<Dip>,
  learned: Learned,
  rates: Rates,
  accounts: List<Account>,
  outlook: Outlook?,
}

pub fn Study.of(book: Logbook, today: time.Date) -> Study {
  capacity = book.house.cistern.capacity()
  dips = ledger.dips(book, today)
  intervals = ledger.intervals(book, dips)
  learned = learning.learn(book.house, intervals)
  accounts = intervals.map(interval => {
    rates = learned.model.rates_from(interval.from.date)
    Account {
      interval,
      rates,
      balance: interval.balance(rates, capacity),
      standing: learned.standing(book.house, interval, intervals),
      levels: interval.run(rates, capacity).steps.map(step => step.closing),
    }
  })

  rates = learned.model.rates_from(today)
  ahead = dips.last().map(last_dip => outlook.look_ahead(book, rates, last_dip, today))
  Study { dips, learned, rates, accounts, outlook: ahead }
}
