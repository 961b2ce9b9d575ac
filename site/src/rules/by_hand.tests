// A slow model of a year, for the tests of the schedule, the advice, moves and part loads. It takes
// only the type Day from the code under test, and must never call that code.
import ./water { Day }

// What's generated for a day. Each test scales it to suit its own cistern.
pub data Weather { demand: u8, ordered: u8, dry_runoff: u8, wet_runoff: u8, is_closed: Bool }

// `ran_dry` means that there wasn't all that the guests would use.
pub data Played { spill: Int, closing: Int, ran_dry: Bool }

pub data Tank { opening: Int, capacity: Int }

// Plays a year with `load` more liters on each of the days in `loads`.
pub fn Tank.play(self, year: [Day], loads: [Int] = [], load: Int = 0) -> List<Played> {
  var level = @opening, played = List<Played>()
  for at, day in year {
    arrived = level + day.delivery + (if loads.has(at) { load } else { 0 })
    drawable = min(arrived, @capacity)
    level = min(max(drawable - day.demand - day.loss, 0) + day.runoff, @capacity)
    played.push(Played {
      spill: arrived - drawable,
      closing: level,
      ran_dry: drawable < day.demand,
    })
  }

  played
}

pub fn Tank.spills(self, year: [Day], loads: [Int] = [], load: Int = 0) -> List<Int> {
  @play(year, loads: loads, load: load).map(day => day.spill)
}
