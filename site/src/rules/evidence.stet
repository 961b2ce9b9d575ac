// For each learned rate, what every interval measured of it once the other two are allowed for.
// These are the points that the owner can hold the rate's line against.
import time
import ./study { Account }

fn taught(accounts: [Account]) -> List<Account> {
  accounts.filter(account => account.standing == :taught)
}

// Returns tenths of a millimeter, and the liters that they brought.
pub fn of_roof(accounts: [Account]) -> List<(Int, Int)> {
  rainy = taught(accounts).filter(account => account.interval.rain() > 0)
  rainy.map(account => {
    (account.interval.rain().units, account.balance.flow.rain_stored + account.balance.unexplained)
  })
}

// Returns the nights that people stayed, and the liters that they took.
pub fn of_use(accounts: [Account]) -> List<(Int, Int)> {
  taught(accounts).map(account => {
    (account.interval.nights(), account.balance.flow.used - account.balance.unexplained)
  })
}

// Returns the middle of each interval in days since `first`, and the liters that it lost each day.
pub fn of_loss(accounts: [Account], first: time.Date) -> List<(Int, Int)> {
  taught(accounts).map(account => {
    days = account.interval.days.size
    middle = time.days_between(first, account.interval.from.date) + days / 2
    (middle, (account.balance.flow.lost - account.balance.unexplained) / days)
  })
}
