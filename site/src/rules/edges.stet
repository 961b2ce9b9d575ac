// Judges whether the water came to the brim or the floor between two dips. Neither leaves a trace
// on the dipstick, so the interval is played day by day to find out.
import ./cistern { Liters }
import ./ledger { Interval }
import ./logbook { House }
import ./model { Model }
import ./rates { Rates }
import ./water { Run }

// Water is near the brim within a hundredth of the capacity, plus an eighth of the rain stored.
const capacity_margin_divisor = 100
const rain_margin_divisor = 8

// An interval once it's been played. Rain that's all on its last day is late, since the gauge may
// only have been read at the dip. Such an interval is also played with that rain on its first day.
pub type Trial { closing_dip: Liters, as_logged: Run, with_rain_first: Run? }

pub fn Trial.of(interval: Interval, play: fn(Interval) -> Run) -> Trial {
  Trial {
    closing_dip: interval.to.volume,
    as_logged: play(interval),
    with_rain_first: interval.with_rain_first().map(sooner => play(sooner)),
  }
}

// Plays an interval with the use and the loss that are assumed.
pub fn at_rates(house: House, interval: Interval, assumed: Model) -> Trial {
  (rates, capacity) = (assumed.rates_from(interval.from.date), house.cistern.capacity())
  Trial.of(interval, it => it.run(rates, capacity))
}

// Rough rates can make every week with a load seem to spill or run dry, and then nothing would be
// left to correct them. So until the rates are fitted, the dips say how much was drawn.
pub fn by_dips(house: House, interval: Interval, assumed: Model) -> Trial {
  (rates, capacity) = (assumed.rates_from(interval.from.date), house.cistern.capacity())
  Trial.of(interval, it => run_to_the_dip(it, rates, capacity))
}

// The water stayed away from both the brim and the floor, whenever late rain fell.
pub fn Trial.is_clear(self) -> Bool {
  claim if result {
    @as_logged.total.rain_overflowed == 0 and @as_logged.total.delivery_spilled == 0
  }

  not @is_near_full(@as_logged) and not @may_have_run_dry() and not @may_hide_overflow()
}

// Water went over the top, with any late rain on the first day.
pub fn Trial.overflows_with_soonest_rain(self) -> Bool {
  went_over(@with_rain_first else @as_logged)
}

pub type Edge = brim | brim_with_late_rain | floor

// An interval may have been set aside by its dips, and touch neither edge at the learned rates.
pub fn Trial.nearest_edge(self) -> Edge {
  if @may_hide_overflow() { return :brim_with_late_rain }
  if @may_have_run_dry() or is_nearer_the_floor(@as_logged) { return :floor }
  if @with_rain_first is none { :brim } else { :brim_with_late_rain }
}

fn Trial.may_hide_overflow(self) -> Bool {
  @with_rain_first is some(sooner) and @is_near_full(sooner)
}

// The rates may be off, so this allows for more rain than they predict, and for any water that the
// closing dip found beyond that.
fn Trial.is_near_full(self, run: Run) -> Bool {
  if went_over(run) { return true }

  margin = run.capacity / capacity_margin_divisor
    + run.total.rain_stored / rain_margin_divisor
    + max(@closing_dip - run.level, 0)
  run.steps.any(step => step.flow.rain_stored > 0 and step.closing + margin >= run.capacity)
}

fn went_over(run: Run) -> Bool {
  run.total.rain_overflowed > 0 or run.total.delivery_spilled > 0
}

// If nothing came in and there's water left, the cistern can't have been empty in between.
fn Trial.may_have_run_dry(self) -> Bool {
  flow = @as_logged.total
  was_refilled = flow.rain_stored + flow.delivery_stored > 0
  @closing_dip == 0 or (flow.unmet > 0 and was_refilled)
}

fn is_nearer_the_floor(run: Run) -> Bool {
  least = run.steps.map(step => step.closing - step.flow.rain_stored).min() else run.opening
  peaks = run.steps.map(step => max(step.opening + step.flow.delivery_stored, step.closing))
  least < run.capacity - (peaks.max() else run.opening)
}

// Plays an interval with just as much drawn as would lead to its closing dip, if nothing overflowed
// or ran out. If something did, it still does here, since that water is spread over all the days.
fn run_to_the_dip(interval: Interval, rates: Rates, capacity: Liters) -> Run {
  days = interval.days.map(facts => rates.apply(facts))
  gained = days.sum(day => day.delivery + day.runoff)
  drawn = max(interval.from.volume + gained - interval.to.volume, 0)
  total_weight = days.sum(day => weight(day))
  scaled = days.map(day => {
    share = F64(drawn) * weight(day) / total_weight
    water.Day { ..day, demand: share.to_int_clamped(0, drawn), loss: 0 }
  })

  water.run(interval.from.volume, scaled, capacity)
}

// The extra liter shares the water out evenly over days on which none was expected to go.
fn weight(day: water.Day) -> F64 { F64(day.demand + day.loss + 1) }
