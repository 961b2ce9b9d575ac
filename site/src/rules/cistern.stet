// A cistern's shape, which turns the wet length of a dipstick into liters.
import json { Json }

pub type Liters = Int where it >= 0
pub type Centimeters = Int where 10 <= it <= 5000, "Enter 10 to 5,000 cm."
pub type Tenths = Decimal(1)

// A dipstick's reading in centimeters, from the floor to the water's surface.
pub type Depth = Tenths where 0 <= it <= 5000, "Enter 0 to 5,000 cm."

// Every measure is taken on the inside. A jar has straight sides up to its shoulder, and then
// narrows evenly to its neck. A barrel lies on its side, so its height is its diameter.
pub type Shape =
  | box(length: Centimeters, width: Centimeters)
  | drum(diameter: Centimeters)
  | jar(diameter: Centimeters, shoulder: Centimeters, neck: Centimeters)
  | barrel(length: Centimeters)

// The height runs from the floor to the overflow pipe.
pub data Cistern { shape: Shape, height: Centimeters }
pub Cistern is Json

const pi = 3.141592653589793

pub fn Cistern.capacity(self) -> Liters { @liters_below(F64(@height)) }

// A reading above the overflow pipe counts as full.
pub fn Cistern.volume(self, depth: Depth) -> Liters {
  claim result <= @capacity()

  min(@liters_below(min(to_float(depth), F64(@height))), @capacity())
}

// Returns the deepest whole centimeter at which the cistern holds no more than `liters`.
pub fn Cistern.depth_holding(self, liters: Liters) -> Int {
  var low = 0, high: Int = @height
  while low < high {
    middle = (low + high + 1) / 2
    if @liters_below(F64(middle)) <= liters { low = middle } else { high = middle - 1 }
  }

  low
}

// Returns how wide the cistern looks in a cross-section, at this height above its floor.
pub fn Cistern.width_at(self, level: F64) -> F64 {
  height = F64(@height)
  match @shape {
    :box(length, _) => F64(length)
    :drum(diameter) => F64(diameter)
    :jar(diameter, shoulder, neck) => {
      if level <= F64(shoulder) { return F64(diameter) }
      F64(diameter) + F64(neck - diameter) * (level - F64(shoulder)) / (height - F64(shoulder))
    }
    :barrel(_) => 2.0 * max(level * (height - level), 0.0).sqrt()
  }
}

fn Cistern.liters_below(self, level: F64) -> Liters {
  cubic_centimeters = match @shape {
    :box(length, width) => F64(length) * F64(width) * level
    :drum(diameter) => cone(F64(diameter), F64(diameter), level)
    :jar(diameter, shoulder, _) => {
      straight = min(level, F64(shoulder))
      belly = cone(F64(diameter), F64(diameter), straight)
      belly + cone(F64(diameter), @width_at(level), level - straight)
    }
    :barrel(length) => circle_segment(F64(@height) / 2.0, level) * F64(length)
  }

  rounded = (cubic_centimeters / 1000.0).round().to_int() else panic("a cistern's size is finite")
  max(rounded, 0)
}

// The volume of a cone that's cut off level at both ends, given the diameter of each.
fn cone(bottom: F64, top: F64, height: F64) -> F64 {
  pi * height * (bottom * bottom + bottom * top + top * top) / 12.0
}

// The area of the part of a circle that's under water.
fn circle_segment(radius: F64, level: F64) -> F64 {
  angle = 2.0 * (1.0 - level / radius).clamp(-1.0, 1.0).acos()
  radius * radius * (angle - angle.sin()) / 2.0
}

pub fn to_float(amount: Tenths) -> F64 { F64(amount.units) / 10.0 }
