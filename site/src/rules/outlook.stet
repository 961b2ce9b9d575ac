// Brings the last dip up to today, and runs the coming bookings through each past year's rain.
import time
import ./advice { Advice }
import ./cistern { Liters, Tenths }
import ./ledger { Dip }
import ./logbook { House, Logbook }
import ./moving { Offer }
import ./rain_years { RainYear, days_ahead }
import ./rates { Rates }
import ./schedule { Schedule, Terms }
import ./timeline { DayFacts }
import ./water { Day, Run }

// One year's rain, played without the suggested loads and with them. `hindsight` is the schedule
// that would do if it were known that just this year's rain was coming.
pub data Replay { key label: Text, rain: Tenths, idle: Run, planned: Run, hindsight: Schedule }

// `level` is today's, and the lists of days begin tomorrow. `closed_orders` are those on days that
// aren't open. The advice's part load is in none of the replays.
pub data Outlook {
  today: time.Date,
  last_dip: Dip,
  level: Liters,
  terms: Terms,
  days: List<DayFacts>,
  has_history: Bool,
  replays: List<Replay>,
  has_load: List<Bool>,
  order_in_the_way: List<Size?>,
  advice: Advice,
  closed_orders: List<Offer>,
}

pub fn look_ahead(book: Logbook, rates: Rates, last_dip: Dip, today: time.Date) -> Outlook {
  claim result.today == today and result.last_dip == last_dip
  claim (result.level, result.days) == catch_up(book, rates, last_dip, today)
  claim result.has_the_terms_of(book)

  // There's a replay for each past year, or else for one with no rain.
  spec past = rain_years.past_years(book, today)
  spec rain = if past.is_empty() { [rain_years.rainless_year()] } else { past }
  claim result.has_history == not past.is_empty() and result.replays.size == rain.size
  claim every y, replay in result.replays { replay.label == rain[y].label }
  claim result.replays.size > 0

  // The season's loads, each year's own loads and the headline all follow from those years.
  spec futures = with_each_rain(result.days, rain, rates)
  claim result.has_load.size == 365 and result.plays_the_schedule(futures)
  claim result.plays_each_year_alone(futures)
  claim advice.is_right(result.advice, futures, result.idle_runs(), result.has_load, result.terms)
  claim result.lists_closed_orders(book, futures)

  // Whatever those rules say, the owner can rely on these.
  claim result.hides_no_low_day(book.house)
  claim result.proposes_only_usable_days(book)
  claim result.loads_go_in_whole(book.house)
  claim result.part_load_fits(book.house)
  claim result.loads_spill_no_order()

  house = book.house
  capacity = house.cistern.capacity()
  terms = Terms {
    capacity,
    load: house.load,
    reserve: house.reserve,
    first_day: house.notice_days - 1,
    closed_days: book.timetable.closed_days(today, days_ahead),
  }

  (level, days) = catch_up(book, rates, last_dip, today)

  var weather = rain_years.past_years(book, today)
  has_history = not weather.is_empty()
  if not has_history { weather.push(rain_years.rainless_year()) }

  years = with_each_rain(days, weather, rates)
  prove every y in 0..years.size {
    every day in 0..days_ahead { years[y][day].delivery == days[day].delivery }
  }

  idle = years.map(year => water.run(level, year, capacity))
  plan = schedule.make(level, years, days_ahead, terms)
  replays = List.filled_by(weather.size, y => {
    rain = weather[y].rain.sum(day => Tenths.units(day.units))
    hindsight = schedule.make(level, years[y..y + 1], days_ahead, terms)
    Replay { label: weather[y].label, rain, idle: idle[y], planned: plan.runs[y], hindsight }
  })

  prove every y, replay in replays {
    spec own = replay.hindsight
    schedule.is_replay(own.runs[0].steps, level, years[y], own.has_load, terms)
  }

  prove replays.map(replay => replay.idle) == idle
  Outlook {
    today,
    last_dip,
    level,
    terms,
    days,
    has_history,
    replays,
    has_load: plan.has_load,
    order_in_the_way: plan.order_in_the_way,
    advice: advice.advise(level, years, idle, plan, terms),
    closed_orders: closed_orders(days, years, idle, terms),
  }
}

fn closed_orders(days: [DayFacts], years: [List<Day>], idle: [Run], terms: Terms) -> List<Offer> {
  require idle.size == years.size
  require every y in 0..years.size {
    years[y].size == days.size and idle[y].steps.size == days.size
  }

  claim every it in result {
    it.order_day < days.size and moving.is_right(it, it.order_day, years, idle, terms)
  }

  claim every day in 0..days.size {
    (any it in result { it.order_day == day })
      == (days[day].delivery > 0 and not terms.is_open(day))
  }

  var offers = List<Offer>()
  for day, facts in days {
    if facts.delivery > 0 and not terms.is_open(day) {
      offers.push(moving.offer(day, day, years, idle, terms))
    }
  }

  offers
}

// Returns today's level, and the days that follow.
fn catch_up(
  book: Logbook,
  rates: Rates,
  last_dip: Dip,
  today: time.Date,
) -> (Liters, List<DayFacts>) {
  spec logged = timeline.days_after(book, today, days_ahead)
  spec already_in = book.entries.get(today)?.delivery_after_dip() else 0
  claim result.1.size == days_ahead and result.1[1..] == logged[1..]
  claim result.1[0].people == logged[0].people
    and result.1[0].delivery == logged[0].delivery - already_in

  capacity = book.house.cistern.capacity()
  since = timeline.days_after(book, last_dip.date, time.days_between(last_dip.date, today))
  level = water.run(last_dip.volume, since.map(day => rates.apply(day)), capacity).level

  // The timeline counts a load that came after today's dip as tomorrow's, but it's in already.
  var ahead = timeline.days_after(book, today, days_ahead)
  just_in = book.entries.get(today)?.delivery_after_dip() else 0
  ahead[0].delivery -= just_in
  (min(level + just_in, capacity), ahead)
}

// Returns the coming days once for each year's rain.
fn with_each_rain(days: [DayFacts], weather: [RainYear], rates: Rates) -> List<List<Day>> {
  claim result.size == weather.size
  claim every y, year in result {
    year.size == days.size and every day in 0..days.size {
      year[day] == rates.apply(DayFacts { ..days[day], rain: weather[y].rain[day] })
    }
  }

  weather.map(year => {
    List.filled_by(days.size, day => rates.apply(DayFacts { ..days[day], rain: year.rain[day] }))
  })
}

pub fn Outlook.date(self, day: Int) -> time.Date { timeline.later(@today, day + 1) }

// A load that's coming. `spill` is the most of it that any year has no room for.
pub data Arrival { day: Size, liters: Liters, is_ordered: Bool, spill: Liters }

pub fn Outlook.arrivals(self) -> List<Arrival> {
  // The list has every order and every suggested load, and nothing else.
  claim every day, facts in @days {
    (facts.delivery == 0 or any it in result { it.day == day and it.is_ordered })
      and (not @has_load[day] or any it in result { it.day == day and not it.is_ordered })
  }

  claim every it in result { @is_coming(it) }

  var found = List<Arrival>()
  for day, facts in @days {
    spill = @replays.map(replay => replay.planned.steps[day].flow.delivery_spilled).max() else 0
    if facts.delivery > 0 {
      found.push(Arrival { day, liters: facts.delivery, is_ordered: true, spill })
    }

    if @has_load[day] {
      found.push(Arrival { day, liters: @terms.load, is_ordered: false, spill })
    }
  }

  found
}

// Returns the first day, counting from `from`, on which some year is below the reserve even with
// the suggested loads.
pub fn Outlook.first_shortfall(self, from: Size = 0) -> Size? {
  claim if result is some(day) {
    from <= day and any replay in @replays { falls_short(replay, day, @terms) }
  }

  claim every replay in @replays {
    every day in from..(result else replay.planned.steps.size) {
      not falls_short(replay, day, @terms)
    }
  }

  @replays.filter_map(replay => advice.first_low(replay.planned, from, @terms)).min()
}

// Returns the day of an order that kept out a load which would have come in time for `low_day`: on
// that day, on one of the three before it, or on the last usable day up to it.
pub fn Outlook.order_behind(self, low_day: Size) -> Size? {
  spec first = min(max(low_day - 3, 0), @terms.last_usable(low_day) else low_day)
  claim (result is none) == every day in first..=low_day { @order_in_the_way[day] is none }
  claim result is none or any day in first..=low_day { @order_in_the_way[day] == result }

  from = min(max(low_day - schedule.days_in_hand, 0), @terms.last_usable(low_day) else low_day)
  @order_in_the_way[from..low_day + 1].filter_map(order => order).last()
}

// The rest of this file says what the claims above mean.

spec fn Outlook.has_the_terms_of(self, book: Logbook) -> Bool {
  @terms == Terms {
    capacity: book.house.cistern.capacity(),
    load: book.house.load,
    reserve: book.house.reserve,
    first_day: book.house.notice_days - 1,
    closed_days: book.timetable.closed_days(@today, days_ahead),
  }
}

// The loads are those that the rule picks. They're in each `planned`, and none is in an `idle`.
spec fn Outlook.plays_the_schedule(self, years: [List<Day>]) -> Bool {
  schedule.keeps_the_rule(@has_load, @order_in_the_way, @level, years, @terms)
    and every y, replay in @replays {
      water.follows(replay.idle.steps, @level, years[y], @terms.capacity)
        and schedule.is_replay(replay.planned.steps, @level, years[y], @has_load, @terms)
    }
}

// A year's own loads are picked by the same rule, with only that year's rain.
spec fn Outlook.plays_each_year_alone(self, years: [List<Day>]) -> Bool {
  every y, replay in @replays {
    own = replay.hindsight
    schedule.keeps_the_rule(own.has_load, own.order_in_the_way, @level, years[y..y + 1], @terms)
      and schedule.is_replay(own.runs[0].steps, @level, years[y], own.has_load, @terms)
  }
}

// Just the orders on days that aren't open are listed, each with the latest day that would do.
spec fn Outlook.lists_closed_orders(self, book: Logbook, years: [List<Day>]) -> Bool {
  is_complete = every day in 0..days_ahead {
    (any it in @closed_orders { it.order_day == day })
      == (@days[day].delivery > 0 and not book.timetable.is_open_on(day, @today))
  }

  is_complete and every it in @closed_orders {
    moving.is_right(it, it.order_day, years, @idle_runs(), @terms)
  }
}

// If a year runs low on a day that the notice allows, the headline names no later day.
spec fn Outlook.hides_no_low_day(self, house: House) -> Bool {
  every replay in @replays {
    every day in house.notice_days - 1..days_ahead {
      step = replay.idle.steps[day]
      if step.closing < house.reserve or step.flow.unmet > 0 {
        advice.low_day_of(@advice) is some(low_day) and low_day <= day
      }
    }
  }
}

// No day is proposed that's sooner than the tanker can come, or that isn't open.
spec fn Outlook.proposes_only_usable_days(self, book: Logbook) -> Bool {
  every day: Size {
    if @proposes(day) {
      day + 1 >= book.house.notice_days and book.timetable.is_open_on(day, @today)
    }
  }
}

// The day has one of the season's loads, one of a year's own, an order's new day or the part load.
spec fn Outlook.proposes(self, day: Size) -> Bool {
  @has_load.get(day) == true
    or (any replay in @replays { replay.hindsight.has_load.get(day) == true })
    or (any offer in @closed_orders { offer.new_day == day })
    or (@advice is :order_too_late(_, _, late) and late.new_day == day)
    or (@advice is :no_room(_, _, part) and part.day == day)
}

// Every suggested load goes in whole in every year that the page shows. The headline's is one.
spec fn Outlook.loads_go_in_whole(self, house: House) -> Bool {
  every replay in @replays {
    every day in 0..days_ahead {
      flow = replay.planned.steps[day].flow
      if @has_load[day] {
        flow.delivery_stored >= house.load and flow.delivery_spilled == 0
      }
    }
  }
}

// A part load is less than a load, and fits beside the day's order in every year that's shown.
spec fn Outlook.part_load_fits(self, house: House) -> Bool {
  if @advice is :no_room(_, _, part) and part.liters is some(liters) {
    liters < house.load and every replay in @replays {
      replay.idle.steps[part.day].opening + @days[part.day].delivery + liters <= @terms.capacity
    }
  }
}

// No order spills more with the suggested loads than without them, in any year that's shown.
spec fn Outlook.loads_spill_no_order(self) -> Bool {
  every replay in @replays {
    every day in 0..days_ahead {
      by_itself = replay.idle.steps[day].flow.delivery_spilled
      replay.planned.steps[day].flow.delivery_spilled <= by_itself
        and replay.hindsight.runs[0].steps[day].flow.delivery_spilled <= by_itself
    }
  }
}

spec fn Outlook.is_coming(self, arrival: Arrival) -> Bool {
  facts = @days.get(arrival.day) else return false
  spills =
    @replays.map(replay => replay.planned.steps.get(arrival.day)?.flow.delivery_spilled else 0)
  arrival.spill == (spills.max() else 0)
    and if arrival.is_ordered {
      arrival.liters == facts.delivery and arrival.liters > 0
    } else {
      arrival.liters == @terms.load and @has_load.get(arrival.day) == true
    }
}

spec fn falls_short(replay: Replay, day: Int, terms: Terms) -> Bool {
  step = replay.planned.steps.get(day) else return false
  step.closing < terms.reserve or step.flow.unmet > 0
}

spec fn Outlook.idle_runs(self) -> List<Run> { @replays.map(replay => replay.idle) }
