// All that the page works out from a logbook.
import time
import ./learning { Learned }
import ./ledger { Balance, Dip, Interval }
import ./logbook { Logbook }
import ./outlook { Outlook }
import ./rates { Rates }
import ./standing { Standing }

// One interval as the ledger shows it. `levels` has the level that's expected after each day.
pub data Account {
  interval: Interval,
  rates: Rates,
  balance: Balance,
  standing: Standing,
  levels: List<Int>,
}

// There's no outlook until there's a dip to start from.
pub data Study {
  dips: List<Dip>,
  learned: Learned,
  rates: Rates,
  accounts: List<Account>,
  outlook: Outlook?,
}

pub fn Study.of(book: Logbook, today: time.Date) -> Study {
  spec full = book.house.cistern.capacity()

  // There's an account from each of the log's dips to the next, with the days as they were logged.
  claim result.dips == ledger.dips(book, today)
  claim result.accounts.size == max(result.dips.size - 1, 0)
  claim every i, account in result.accounts {
    account.interval.from == result.dips[i]
      and account.interval.to == result.dips[i + 1]
      and account.interval.has_logged_days(book)
  }

  // The rates are learned from all of those intervals, and each is balanced at its own date's.
  claim identical(result.learned, learning.learn(book.house, ledger.intervals(book, result.dips)))
  claim every account in result.accounts {
    account.rates == result.learned.model.rates_from(account.interval.from.date)
      and account.balance == account.interval.balance(account.rates, full)
      and account.levels
        == account.interval.run(account.rates, full).steps.map(step => step.closing)
  }

  // What the owner reads in an account takes the one dip to the next, to the liter.
  claim every i, account in result.accounts {
    spec flow = account.balance.flow
    result.dips[i].volume
        + flow.rain_stored
        + flow.delivery_stored
        - flow.used
        - flow.lost
        + account.balance.unexplained
      == result.dips[i + 1].volume
  }

  // The accounts that are marked as learned from are just those that were.
  claim every account in result.accounts {
    (account.standing == :taught) == result.learned.taught_by.has(account.interval)
  }

  // Nothing is learned from a time when nobody was logging.
  claim every interval in result.learned.taught_by { interval.has_no_absence(book) }

  // A rise of over 2 cm with nothing coming in is questioned, unless it's too old to matter.
  claim every account in result.accounts {
    spec (from, to) = (account.interval.from, account.interval.to)
    spec is_unfed = every day in account.interval.days { day.rain == 0 and day.delivery == 0 }
    spec age = result.dips[result.dips.size - 1].date.day_number() - to.date.day_number()
    if is_unfed and to.depth.units - from.depth.units > 20 {
      account.standing == (if age > 3 * 365 { Standing.forgotten } else { Standing.odd })
    }
  }

  // No account that's marked as learned from shows any water going over the top.
  claim every account in result.accounts {
    if account.standing == :taught {
      account.balance.flow.rain_overflowed == 0 and account.balance.flow.delivery_spilled == 0
    }
  }

  // Nor would it if the rain of its last day, being all that it has, had fallen on its first.
  claim every account in result.accounts {
    if account.standing == :taught and account.interval.with_rain_first() is some(sooner) {
      spec flow = sooner.run(account.rates, full).total
      flow.rain_overflowed == 0 and flow.delivery_spilled == 0
    }
  }

  // The outlook starts from the newest dip, at today's rates.
  claim result.rates == result.learned.model.rates_from(today)
  claim (result.outlook is none) == result.dips.is_empty()
  claim if result.dips.last() is some(last_dip) {
    result.outlook == outlook.look_ahead(book, result.rates, last_dip, today)
  }

  capacity = book.house.cistern.capacity()
  dips = ledger.dips(book, today)
  intervals = ledger.intervals(book, dips)
  learned = learning.learn(book.house, intervals)
  prove every interval in learned.taught_by {
    interval.absences.is_empty() and not interval.rose_by_itself()
  }

  prove every interval in intervals {
    every taught in learned.taught_by {
      if taught.from.date == interval.from.date { taught == interval }
    }
  }

  accounts = intervals.map(interval => {
    rates = learned.model.rates_from(interval.from.date)
    Account {
      interval,
      rates,
      balance: interval.balance(rates, capacity),
      standing: standing.of(interval, intervals, book.house, learned),
      levels: interval.run(rates, capacity).steps.map(step => step.closing),
    }
  })

  rates = learned.model.rates_from(today)
  ahead = dips.last().map(last_dip => outlook.look_ahead(book, rates, last_dip, today))
  Study { dips, learned, rates, accounts, outlook: ahead }
}

const worrying_daily_shortage = 100

// What the page says about a leak. That's the model's finding, unless water is `missing`, which has
// the liters that the last three intervals lack.
pub type LeakReport = likely | unclear | unlikely | missing(liters: Int)

pub fn Study.leak_report(self) -> LeakReport {
  spec count = @accounts.size
  spec is_short = count >= 3 and every account in @accounts[count - 3..] {
    account.balance.unexplained < -100 * account.interval.days.size
  }

  // The owner is never put at ease while water keeps going missing, whatever the notes say.
  claim if is_short { result is :likely | :missing(_) }

  claim (result == :likely) == (@learned.model.leak() == :likely)
  claim if result is :missing(liters) {
    is_short and liters == -@accounts[count - 3..].sum(account => account.balance.unexplained)
  }

  leak = @learned.model.leak()
  if leak == :likely { return :likely }

  // Nothing is learned near full or dry, so the learned loss can't show a leak that starts there.
  latest = @accounts[max(@accounts.size - 3, 0)..]
  if latest.size == 3 and latest.all(account => account.is_short()) {
    return :missing(-latest.sum(account => account.balance.unexplained))
  }

  if leak == :unlikely { :unlikely } else { :unclear }
}

fn Account.is_short(self) -> Bool {
  -@balance.unexplained > worrying_daily_shortage * @interval.days.size
}
