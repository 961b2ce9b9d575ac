// The three numbers that turn rain and people into liters.
import ./cistern { Liters }
import ./timeline { DayFacts }
import ./water { Day }

// These are liters for each millimeter of rain, for each person's night, and for each day.
pub data Rates { roof_yield: Liters, use_per_person: Liters, loss: Liters }

pub fn Rates.apply(self, facts: DayFacts) -> Day {
  Day {
    delivery: facts.delivery,
    demand: facts.people * @use_per_person,
    loss: @loss,
    runoff: (facts.rain * @roof_yield).to_int(:half_up),
  }
}
