// Accounts for every liter between one dip and the next.
import time
import ./cistern { Depth, Liters, Tenths }
import ./gaps { Gap }
import ./logbook { Logbook }
import ./rates { Rates }
import ./timeline { DayFacts }
import ./water { Flow }

pub data Dip { date: time.Date, depth: Depth, volume: Liters }

// What was measured and logged from one dip to the next. Nobody was logging in its `absences`.
pub data Interval { from: Dip, to: Dip, days: List<DayFacts>, absences: List<Gap> = [] }

pub fn Interval.rain(self) -> Tenths { @days.sum(day => Tenths.units(day.rain.units)) }
pub fn Interval.nights(self) -> Int { @days.sum(day => day.people) }
pub fn Interval.delivered(self) -> Liters { @days.sum(day => day.delivery) }

// The level went up with no rain or load logged, and by more than two dips could be misread.
pub fn Interval.rose_by_itself(self) -> Bool {
  @to.depth - @from.depth > 2 and @days.all(day => day.rain == 0 and day.delivery == 0)
}

// Rain that's only on an interval's last day may be all that the gauge caught since the dip before.
// This returns such an interval with that rain on its first day instead.
pub fn Interval.with_rain_first(self) -> Interval? {
  spec end = @days.size - 1
  claim (result is not none)
    == (end > 0 and @days[end].rain > 0 and every day in @days[..end] { day.rain == 0 })
  claim if result is some(sooner) {
    sooner == Interval { ..self, days: sooner.days }
      and sooner.days.size == @days.size
      and every at, day in sooner.days {
        day == DayFacts { ..@days[at], rain: if at == 0 { @days[end].rain } else { 0 } }
      }
  }

  last = @days.size - 1
  if last < 1 or @days.find_where(day => day.rain > 0) != last { return none }

  var days = @days
  (days[0].rain, days[last].rain) = (@days[last].rain, 0)
  Interval { ..self, days }
}

// Returns the dips up to today, oldest first.
pub fn dips(book: Logbook, today: time.Date) -> List<Dip> {
  claim every date, entry in book.entries {
    if date <= today and entry.depth is not none {
      any dip in result { dip.date == date }
    }
  }

  claim every dip in result {
    dip.date <= today and any date, entry in book.entries {
      date == dip.date
        and entry.depth == dip.depth
        and dip.volume == book.house.cistern.volume(dip.depth)
    }
  }

  claim every j in 0..result.size {
    every i in 0..j { result[i].date.day_number() < result[j].date.day_number() }
  }

  var found = List<Dip>()
  for (date, entry) in book.entries_in_order() {
    if date <= today and entry.depth is some(depth) {
      found.push(Dip { date, depth, volume: book.house.cistern.volume(depth) })
    }
  }

  found
}

pub fn intervals(book: Logbook, readings: [Dip]) -> List<Interval> {
  // Each interval opens where the one before it closed, so no liter falls between two of them.
  claim result.size == max(readings.size - 1, 0)
  claim every i in 0..result.size {
    result[i].from == readings[i] and result[i].to == readings[i + 1]
  }

  claim every interval in result { interval.has_logged_days(book) }
  claim every interval in result {
    every it: Gap {
      interval.absences.has(it)
        == (gaps.is_absence(it, book) and overlaps(it, interval.from, interval.to))
    }
  }

  claim every interval in result {
    if interval.absences.is_empty() { interval.has_no_absence(book) }
  }

  [first, ..] = readings else return []
  day_of = readings.map(dip => time.days_between(first.date, dip.date))
  days = timeline.days_after(book, first.date, day_of[readings.size - 1])
  absences = gaps.absences(book)
  List.filled_by(readings.size - 1, i => {
    (from, to) = (readings[i], readings[i + 1])
    Interval {
      from,
      to,
      days: days[day_of[i]..day_of[i + 1]],
      absences: absences.filter(it => overlaps(it, from, to)),
    }
  })
}

fn overlaps(absence: Gap, from: Dip, to: Dip) -> Bool {
  absence.from < to.date.day_number() and from.date.day_number() < absence.to
}

// It has each day after its first dip and up to its second, with what the log tells of that day.
pub spec fn Interval.has_logged_days(self, book: Logbook) -> Bool {
  eve = @from.date.day_number()
  @days.size == @to.date.day_number() - eve
    and every at, facts in @days { timeline.is_as_logged(facts, book, eve + 1 + at) }
}

// None of its days is in a stretch when nobody was logging.
pub spec fn Interval.has_no_absence(self, book: Logbook) -> Bool {
  opaque
  (from, to) = (@from.date.day_number(), @to.date.day_number())
  every it: Gap {
    not gaps.is_absence(it, book) or it.to <= from or to <= it.from
  }
}

// The remainder is positive if the dipstick found more water than the flows account for.
pub type Balance {
  pub readonly opening: Liters,
  pub readonly flow: Flow,
  pub readonly unexplained: Int,
  pub readonly closing: Liters,
}
  claim @opening
      + @flow.rain_stored
      + @flow.delivery_stored
      - @flow.used
      - @flow.lost
      + @unexplained
    == @closing

pub fn Interval.run(self, rates: Rates, capacity: Liters) -> water.Run {
  water.run(@from.volume, @days.map(facts => rates.apply(facts)), capacity)
}

pub fn Interval.balance(self, rates: Rates, capacity: Liters) -> Balance {
  claim result.opening == @from.volume and result.closing == @to.volume
  claim result.flow == @run(rates, capacity).total

  // The remainder can't hide water that had no room: the flows alone leave a level that's possible.
  claim 0 <= result.closing - result.unexplained <= capacity

  run = @run(rates, capacity)
  Balance {
    opening: @from.volume,
    flow: run.total,
    unexplained: @to.volume - run.level,
    closing: @to.volume,
  }
}
