import ../rules/helpers { on }

test "a series runs left to right, with its highest value at the top" {
  expect Axes { width: 2, low: -10, high: 30 }.series([30, 0, -10])
    == "M0.00 0.00L50.00 75.00L100.00 100.00"
}

test "ticks are round numbers inside the range" {
  expect round_ticks(0, 56_835).map(tick => tick.at) == [0, 10_000, 20_000, 30_000, 40_000, 50_000]
  expect round_ticks(-2500, 2100, most: 4).map(tick => tick.label) == ["−2,000", "0", "2,000"]
  expect round_ticks(0, 0).map(tick => tick.at) == [0]
}

test "months are marked on their first days, and more sparsely over years" {
  expect month_ticks(on("2026-11-20"), 60)
    == [Tick { at: 11, label: "Dec" }, Tick { at: 42, label: "2027" }]
  expect month_ticks(on("2026-01-02"), 1500).map(tick => tick.label)[..3] == ["Jul", "2027", "Jul"]
}
