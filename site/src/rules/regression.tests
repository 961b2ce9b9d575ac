const vague = [Estimate { value: 0.0, error: 10000.0 }, Estimate { value: 0.0, error: 10000.0 }]

// Each point is a sample of `slope * x + intercept`.
fn line(points: [(F64, F64)]) -> List<Sample> {
  points.map(((x, y)) => Sample { inputs: [x, 1.0], output: y, spread: 1.0 })
}

fn values(rates: [Estimate]) -> List<Text> { rates.map(rate => rate.value.to_fixed(2)) }

test "with no samples, the guesses stand" {
  rates = fit([], [Estimate { value: 4.0, error: 2.0 }])
  expect rates == [Estimate { value: 4.0, error: 2.0 }]
}

test "a line gets the textbook's slope, intercept and errors" {
  rates = fit(line([(1.0, 6.0), (2.0, 5.0), (3.0, 7.0), (4.0, 10.0)]), vague)
  expect values(rates) == ["1.40", "3.50"]
  expect rates.map(rate => rate.error.to_fixed(2)) == ["0.65", "1.77"]
}

test "an intercept that would be negative is held at zero" {
  expect values(fit(line([(1.0, 1.0), (2.0, 4.0), (3.0, 7.0)]), vague)) == ["2.14", "0.00"]
}

test "a robust fit ignores one wild sample" {
  samples = line([(1.0, 12.0), (2.0, 14.0), (3.0, 916.0), (4.0, 18.0), (5.0, 20.0), (6.0, 22.0)])
  expect values(robust_fit(samples, vague)) == ["2.00", "10.00"]
}
