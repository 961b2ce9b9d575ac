// A house while it's being described, when any of its measures may still be missing.
import unicode
import ./cistern { Centimeters, Cistern, Shape }
import ./logbook { House, Load, Notice, Reserve, RoofArea }

pub table Outline | label: Str {
  box             | "Box"
  drum            | "Upright drum"
  jar             | "Jar with a neck"
  barrel          | "Barrel on its side"
}

pub data Draft {
  name: Text = "",
  outline: Outline = :box,
  length: Centimeters? = none,
  width: Centimeters? = none,
  diameter: Centimeters? = none,
  shoulder: Centimeters? = none,
  neck: Centimeters? = none,
  height: Centimeters? = none,
  roof_area: RoofArea? = none,
  load: Load? = 10_000,
  reserve: Reserve? = 2000,
  notice_days: Notice? = 3,
}

pub fn Draft.of(house: House) -> Draft {
  common = Draft {
    name: house.name,
    height: house.cistern.height,
    roof_area: house.roof_area,
    load: house.load,
    reserve: house.reserve,
    notice_days: house.notice_days,
  }

  match house.cistern.shape {
    :box(length, width) => Draft { ..common, outline: :box, length, width }
    :drum(diameter) => Draft { ..common, outline: :drum, diameter }
    :jar(diameter, shoulder, neck) => Draft { ..common, outline: :jar, diameter, shoulder, neck }
    :barrel(length) => Draft { ..common, outline: :barrel, length }
  }
}

pub fn Draft.cistern(self) -> Cistern? {
  shape: Shape = match @outline {
    :box => :box(try @length, try @width)
    :drum => :drum(try @diameter)
    :jar => :jar(try @diameter, try @shoulder, try @neck)
    :barrel => :barrel(try @length)
  }

  Cistern { shape, height: try @height }
}

pub fn Draft.house(self) -> House? {
  House {
    name: if @name.is_blank() { "My house" } else { unicode.trim(@name) },
    cistern: try @cistern(),
    roof_area: try @roof_area,
    load: try @load,
    reserve: try @reserve,
    notice_days: try @notice_days,
  }
}

// Says why a house can't be saved, if it can't.
pub fn flaw(house: House) -> Text? {
  if house.cistern.shape is :jar(_, shoulder, _) and shoulder >= house.cistern.height {
    return "The shoulder has to be below the overflow."
  }

  if house.reserve < house.cistern.capacity() {
    none
  } else {
    "The reserve has to be less than the cistern holds."
  }
}
