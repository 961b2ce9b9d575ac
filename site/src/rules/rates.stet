// The three numbers that turn rain and people into liters.
import ./cistern { Liters }
import ./timeline { DayFacts }
import ./water { Day }

// These are liters for each millimeter of rain, for each person's night, and for each day.
pub data Rates { roof_yield: Liters, use_per_person: Liters, loss: Liters }

pub fn Rates.apply(self, facts: DayFacts) -> Day {
  claim result.delivery == facts.delivery and result.loss == @loss
  claim result.demand == facts.people * @use_per_person

  // The runoff is right to the nearest liter. Rain is counted in tenths of a millimeter.
  claim -5 < 10 * result.runoff - facts.rain.units * @roof_yield <= 5

  Day {
    delivery: facts.delivery,
    demand: facts.people * @use_per_person,
    loss: @loss,
    runoff: (facts.rain * @roof_yield).to_int(:half_up),
  }
}
