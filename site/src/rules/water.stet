// How a cistern's level moves from day to day. The past and the future are both worked out here,
// in whole liters, so that every sum is exact.
import ./cistern { Liters }

// What a day brings and asks for, before it's known what will fit or what is there to be drawn.
pub data Day { delivery: Liters = 0, demand: Liters = 0, loss: Liters = 0, runoff: Liters = 0 }

// Where the water went, in a day or over many.
pub data Flow {
  rain_stored: Liters = 0,
  rain_overflowed: Liters = 0,
  delivery_stored: Liters = 0,
  delivery_spilled: Liters = 0,
  used: Liters = 0,
  unmet: Liters = 0,
  lost: Liters = 0,
}

// What overflowed, spilled or couldn't be drawn has no part in the level.
pub spec fn change(flow: Flow) -> Int {
  flow.rain_stored + flow.delivery_stored - flow.used - flow.lost
}

pub type Step {
  pub readonly opening: Liters,
  pub readonly flow: Flow,
  pub readonly closing: Liters,
}
  claim @opening + change(@flow) == @closing

// The tanker comes first and the rain last. That's the cautious order, since a load can't count on
// the room that the day's use will make, and the guests can't count on the day's rain.
pub fn pass_day(opening: Liters, day: Day, capacity: Liters) -> Step {
  require opening <= capacity
  claim result.opening == opening and result.closing <= capacity

  // Each liter of rain is stored or overflows, and never both. It only overflows a full cistern.
  claim result.flow.rain_stored + result.flow.rain_overflowed == day.runoff
  claim if result.flow.rain_overflowed > 0 { result.closing == capacity }

  // A delivery spills just the part that there's no room for.
  claim result.flow.delivery_stored + result.flow.delivery_spilled == day.delivery
  claim result.flow.delivery_spilled == max(opening + day.delivery - capacity, 0)

  // Only water that's in the cistern can be used or lost.
  claim result.flow.used + result.flow.unmet == day.demand
  claim result.flow.used == min(day.demand, opening + result.flow.delivery_stored)
  claim result.flow.lost == min(day.loss, opening + result.flow.delivery_stored - result.flow.used)

  delivery_stored = min(day.delivery, capacity - opening)
  available = opening + delivery_stored
  used = min(day.demand, available)
  lost = min(day.loss, available - used)
  left = available - used - lost
  rain_stored = min(day.runoff, capacity - left)
  flow = Flow {
    rain_stored,
    rain_overflowed: day.runoff - rain_stored,
    delivery_stored,
    delivery_spilled: day.delivery - delivery_stored,
    used,
    unmet: day.demand - used,
    lost,
  }

  Step { opening, flow, closing: left + rain_stored }
}

// Several days in a row. It can only be extended by `pass`, so its claims hold everywhere.
pub type Run {
  pub readonly capacity: Liters,
  pub readonly opening: Liters,
  pub readonly level: Liters,
  pub readonly steps: List<Step>,
  pub readonly total: Flow,
}
  claim @level <= @capacity
  claim @opening + change(@total) == @level
  claim is_total(@total, @steps)

pub fn Run.new(opening: Liters, capacity: Liters) -> Run {
  require opening <= capacity

  Run { capacity, opening, level: opening, steps: [], total: Flow {} }
}

pub fn Run.pass(edit self, day: Day) {
  step = pass_day(@level, day, @capacity)
  @total = @total.plus(step.flow)
  @level = step.closing
  @steps.push(step)
}

pub fn run(opening: Liters, days: [Day], capacity: Liters) -> Run {
  require opening <= capacity
  claim result.opening == opening and result.capacity == capacity
  claim result.steps.size == days.size
  claim result.total.rain_stored + result.total.rain_overflowed == days.sum(day => day.runoff)
  claim result.total.delivery_stored + result.total.delivery_spilled
    == days.sum(day => day.delivery)
  claim follows(result.steps, opening, days, capacity)

  var so_far = Run(opening, capacity)
  for day in days {
    invariant so_far.level == (so_far.steps.last()?.closing else opening)

    so_far.pass(day)
  }

  so_far
}

// There's a step for each day, which opens where the one before it closed.
pub spec fn follows(steps: [Step], opening: Liters, days: [Day], capacity: Liters) -> Bool {
  steps.size == days.size and every at, step in steps {
    step.opening == (if at == 0 { opening } else { steps[at - 1].closing })
      and step.opening <= capacity
      and identical(step, pass_day(step.opening, days[at], capacity))
  }
}

// No liter is moved from one heading to another as the days are added up.
spec fn is_total(total: Flow, steps: [Step]) -> Bool {
  total.rain_stored == steps.sum(step => step.flow.rain_stored)
    and total.rain_overflowed == steps.sum(step => step.flow.rain_overflowed)
    and total.delivery_stored == steps.sum(step => step.flow.delivery_stored)
    and total.delivery_spilled == steps.sum(step => step.flow.delivery_spilled)
    and total.used == steps.sum(step => step.flow.used)
    and total.unmet == steps.sum(step => step.flow.unmet)
    and total.lost == steps.sum(step => step.flow.lost)
}

fn Flow.plus(self, other: Flow) -> Flow {
  Flow {
    rain_stored: @rain_stored + other.rain_stored,
    rain_overflowed: @rain_overflowed + other.rain_overflowed,
    delivery_stored: @delivery_stored + other.delivery_stored,
    delivery_spilled: @delivery_spilled + other.delivery_spilled,
    used: @used + other.used,
    unmet: @unmet + other.unmet,
    lost: @lost + other.lost,
  }
}

// However much harder it rains on a day that overflowed, nothing changes but the overflow. So the
// extra rain is never stored, used or lost, on that day or on any that follows.
pub proof fn overflow_is_gone(opening: Liters, day: Day, capacity: Liters, heavier: Day) {
  require opening <= capacity
  require heavier == Day { ..day, runoff: heavier.runoff } and heavier.runoff >= day.runoff

  spec first = pass_day(opening, day, capacity)
  spec second = pass_day(opening, heavier, capacity)
  claim if first.flow.rain_overflowed > 0 {
    second.closing == first.closing
      and second.flow == Flow { ..first.flow, rain_overflowed: second.flow.rain_overflowed }
  }
}
