// A roof that gives far less than the guess makes storms seem to overflow, and then few or none are
// left to correct it. This looks among the intervals that were left out for a better guess.
import ./edges { Trial }
import ./ledger { Interval }
import ./learning { Learned }
import ./logbook { House }
import ./model { Model }
import ./rates { Rates }

// Far more drawn than is likely is half as much again, and this many more liters a day.
const extra_daily_loss = 100

// One sign alone may be a tap that was left on, so it only counts if there's no other to judge by.
const fewest_signs = 2

// `at_an_edge` has the rainy intervals that were left out as near full or dry. This returns rates
// to start again from, if any of those may have been left out by mistake.
pub fn better_guess(house: House, learned: Learned, at_an_edge: [Interval]) -> Model? {
  var signs = List<Interval>(), judged = 0, is_any_clear = false
  for interval in at_an_edge {
    trial = edges.at_rates(house, interval, learned.model)
    if trial.is_clear() { is_any_clear = true }
    if trial.nearest_edge() == :floor { continue }

    // A new leak lowers the dips as a poor roof does. Only the intervals next to it can tell which.
    neighbors = learned.taught_by.filter(it => it.to == interval.from or it.from == interval.to)
    if neighbors.is_empty() { continue }
    judged += 1
    if shows_a_poorer_roof(house, interval, neighbors, learned.model) { signs.push(interval) }
  }

  if signs.size < min(judged, fewest_signs) { signs.clear() }
  if signs.is_empty() and not is_any_clear { return none }
  model.rough_fit(house, learned.taught_by + signs, learned.model)
}

// Plays an interval with far more drawn than is likely, and just the yield that then leads to its
// closing dip. If even that leaves room for all the rain, the roof gave less than was assumed.
fn shows_a_poorer_roof(
  house: House,
  interval: Interval,
  neighbors: [Interval],
  assumed: Model,
) -> Bool {
  (rates, capacity) = (assumed.rates_from(interval.from.date), house.cistern.capacity())
  if interval.balance(rates, capacity).unexplained >= 0 { return false }

  shortages = neighbors.map(it => -it.balance(rates, capacity).unexplained / it.days.size)
  loss = half_as_much_again(rates.loss + max(shortages.max() else 0, 0)) + extra_daily_loss
  use_per_person = max(
    half_as_much_again(rates.use_per_person),
    rates.use_per_person + model.doubt(assumed.use_per_person),
  )

  drawn = interval.nights() * use_per_person + interval.days.size * loss
  collected = max(interval.to.volume - interval.from.volume - interval.delivered() + drawn, 0)

  // The yield is for a millimeter, and rain is counted in tenths of one.
  roof_yield = (10 * collected).ceil_div(interval.rain().units)
  poorer = Rates { roof_yield, use_per_person, loss }
  not Trial.of(interval, it => it.run(poorer, capacity)).overflows_with_soonest_rain()
}

fn half_as_much_again(liters: Int) -> Int { liters * 3 / 2 }
