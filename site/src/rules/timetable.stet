// The days on which the tanker comes.
import json { Json }
import time
import ./logbook { LogDate }
import ./timeline { later }

pub type Weekday = monday | tuesday | wednesday | thursday | friday | saturday | sunday
pub type Weekdays = Set<Weekday> where not it.is_empty()

// The tanker stays away on both of these days, and on all between.
pub data Spell { first: LogDate, last: LogDate } where first <= last

pub data Timetable { weekdays: Weekdays = Set.of(Weekday.all), spells: Set<Spell> = Set() }

pub Timetable is Json

pub fn Timetable.is_open(self, date: time.Date) -> Bool {
  claim result
    == ((any weekday in @weekdays { Int(weekday) + 1 == date.weekday() })
      and every spell in @spells { date < spell.first or spell.last < date })

  @weekdays.has(Weekday.all[date.weekday() - 1])
    and not @spells.any(spell => spell.first <= date <= spell.last)
}

// Returns those of the next `count` days that aren't open. Tomorrow is day 0.
pub fn Timetable.closed_days(self, today: time.Date, count: Size) -> Set<Int> {
  claim every day in 0..count { result.has(day) == not @is_open_on(day, today) }

  var closed = Set<Int>()
  for day in 0..count {
    invariant every it: Size { closed.has(it) == (it < day and not @is_open_on(it, today)) }

    if not @is_open(later(today, day + 1)) { closed.add(day) }
  }

  closed
}

pub spec fn Timetable.is_open_on(self, day: Size, today: time.Date) -> Bool {
  today.plus_days(day + 1) is some(date) and @is_open(date)
}
