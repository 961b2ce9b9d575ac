test "opening a house's form and saving it changes nothing" (any_house: House) {
  house = House { ..any_house, name: "Villa" }
  expect Draft.of(house).house() == house
}

test "a measure that's left over from another shape isn't enough" {
  expect Draft { outline: :drum, length: 100, width: 100, height: 100 }.cistern() is none
}
