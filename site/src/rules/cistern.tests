test "a box holds its floor area times the depth" {
  cistern = Cistern { shape: :box(500, 400), height: 250 }
  expect cistern.capacity() == 50_000
  expect cistern.volume(0) == 0
  expect cistern.volume(123.5) == 24_700
}

test "a drum two meters across holds pi cubic meters in each meter" {
  cistern = Cistern { shape: :drum(200), height: 300 }
  expect cistern.volume(100) == 3142
  expect cistern.capacity() == 9425
}

test "a jar holds less in each centimeter above its shoulder" {
  cistern = Cistern { shape: :jar(400, 200, 100), height: 300 }
  expect cistern.volume(200) == 25_133

  // Halfway up the cone it's 2.5 m across, which adds pi * 0.5 * (16 + 10 + 6.25) / 12 m³.
  expect cistern.volume(250) == 29_354
  expect cistern.capacity() == 30_631
}

test "a barrel fills slowly at first, and is half full at half its height" {
  cistern = Cistern { shape: :barrel(500), height: 200 }
  expect cistern.volume(50) == 3071
  expect cistern.volume(100) == 7854
  expect cistern.capacity() == 15_708
}

test "a reading above the overflow pipe counts as full" (cistern: Cistern) {
  expect cistern.volume(5000) == cistern.capacity()
}

test "deeper water is never less water" (cistern: Cistern, one: Depth, other: Depth) {
  expect cistern.volume(min(one, other)) <= cistern.volume(max(one, other))
}

test "the depth for a volume is the deepest that holds no more" (cistern: Cistern, percent: u8) {
  liters = cistern.capacity() * percent / 200
  depth = cistern.depth_holding(liters)
  expect cistern.volume(Tenths.units(depth * 10)) <= liters
  if depth < cistern.height {
    expect cistern.volume(Tenths.units(depth * 10 + 10)) > liters
  }
}
