// The page's state: today's date, the saved logbook, and what's worked out from the two.
import locale
import storage
import time
import ./rules/logbook { Entry, LogDate, max_load }
import ./rules/sample
import ./rules/study { Study }

pub var today = local_today()

// The page may be left open on the kitchen table for days.
task follow_the_calendar {
  loop {
    await sleep(1m)
    now = local_today()
    if now != @today { @today = now }
  }
}

fn local_today() -> time.Date { locale.local_date(Clock.now()) else time.date(Clock.now()) }

// The area `:unsent` is the one that outlasts a crash of the browser.
live saved = storage.slot("logbook", sample.logbook(@today), area: :unsent)

pub live book = @saved.value
pub live is_unreadable = @saved.is_unreadable
pub live findings = Study.of(@book, @today)

// A day may already have a load on order, and then this one comes as well.
pub fn order(date: LogDate) {
  @saved.change(it => {
    var entry = it.entry(date)
    entry.delivery = min((entry.delivery else 0) + it.house.load, max_load)
    it.replace(date, entry)
  })
}

pub fn cancel_order(date: LogDate) {
  @saved.change(it => it.replace(date, Entry {
    ..it.entry(date),
    delivery: none,
    came_after_dip: false,
  }))
}
