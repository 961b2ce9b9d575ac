// Says whether an interval was learned from, and if it wasn't, why. The Ledger's notes go by this.
import ./edges
import ./ledger { Interval }
import ./learning { Learned, memory_days }
import ./logbook { House }

pub type Standing = taught | brimming | brimming_with_late_rain | dry | odd | unlogged | forgotten

// `all` has every interval of the log, oldest first.
pub fn of(interval: Interval, all: [Interval], house: House, learned: Learned) -> Standing {
  claim (result == :taught)
    == any taught in learned.taught_by { taught.from.date == interval.from.date }
  claim if result != :taught and interval.rose_by_itself() and all.last() is some(newest) {
    spec age = newest.to.date.day_number() - interval.to.date.day_number()
    result == (if age > memory_days { Standing.forgotten } else { Standing.odd })
  }

  if learned.was_taught_by(interval) { return :taught }
  if learning.is_forgotten(interval, all) { return :forgotten }
  if learned.found_odd(interval) or interval.rose_by_itself() { return :odd }

  // A cistern that was found empty ran dry, whether or not anybody was logging.
  if not interval.absences.is_empty() and interval.to.volume > 0 { return :unlogged }

  match edges.at_rates(house, interval, learned.model).nearest_edge() {
    :brim => :brimming
    :brim_with_late_rain => :brimming_with_late_rain
    :floor => :dry
  }
}
