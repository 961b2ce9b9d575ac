// Weighted least squares for a few rates that can't be negative. Each starts from a guess, so there
// is an answer even with no samples, and the guess counts for less as the samples come in.

// `output` should be near the sum of each input times its rate, give or take `spread`.
pub data Sample { inputs: List<F64>, output: F64, spread: F64 }

// `error` is one standard error.
pub data Estimate { value: F64, error: F64 }

pub fn Sample.surprise(self, rates: [Estimate]) -> F64 {
  var expected = 0.0
  for i, input in @inputs { expected += input * rates[i].value }

  (@output - expected) / @spread
}

pub fn misfit(samples: [Sample], rates: [Estimate]) -> F64 {
  samples.sum(sample => sample.surprise(rates) * sample.surprise(rates))
}

// How many times more the samples scatter than their spreads say that they should. It's at least 1.
pub fn scatter(samples: [Sample], rates: [Estimate]) -> F64 {
  max(misfit(samples, rates) / F64(max(samples.size - rates.size, 1)), 1.0).sqrt()
}

pub fn fit(samples: [Sample], guesses: [Estimate]) -> List<Estimate> {
  free = solve(samples, guesses)

  // A rate that comes out negative is held at zero, and the others are fitted again without it.
  var rates = free, held: List<Estimate> = guesses
  for _ in guesses {
    negative = rates.find_where(rate => rate.value < -0.001) else break
    held[negative] = Estimate { value: 0.0, error: 0.000001 }
    rates = solve(samples, held)
  }

  widening = scatter(samples, rates)
  List.filled_by(rates.size, i => {
    Estimate { value: max(rates[i].value, 0.0), error: free[i].error * widening }
  })
}

// Fits again and again, each time trusting less the samples that are far from the last fit. So one
// wild sample can't drag the answer toward itself.
pub fn robust_fit(samples: [Sample], guesses: [Estimate]) -> List<Estimate> {
  var rates = fit(samples, guesses)
  for _ in 0..8 {
    doubted = samples.map(sample => {
      surprise = sample.surprise(rates)
      Sample { ..sample, spread: sample.spread * (1.0 + surprise * surprise / 4.0).sqrt() }
    })

    rates = fit(doubted, guesses)
  }

  rates
}

// Solves the normal equations, in which each guess counts as one more sample.
fn solve(samples: [Sample], guesses: [Estimate]) -> List<Estimate> {
  size = guesses.size
  var matrix = List.filled(size, List.filled(size, 0.0)), targets = List.filled(size, 0.0)
  for i, guess in guesses {
    matrix[i][i] = 1.0 / (guess.error * guess.error)
    targets[i] = guess.value * matrix[i][i]
  }

  for sample in samples {
    weight = 1.0 / (sample.spread * sample.spread)
    for i, input in sample.inputs {
      targets[i] += weight * input * sample.output
      for j, other in sample.inputs { matrix[i][j] += weight * input * other }
    }
  }

  invert(edit matrix)
  List.filled_by(size, i => {
    var value = 0.0
    for j, target in targets { value += matrix[i][j] * target }

    Estimate { value, error: matrix[i][i].abs().sqrt() }
  })
}

// This is Gauss-Jordan elimination. The guesses make the matrix positive definite, so it needs no
// exchange of rows.
fn invert(edit matrix: List<List<F64>>) {
  size = matrix.size
  for pivot in 0..size {
    scale = 1.0 / matrix[pivot][pivot]
    matrix[pivot][pivot] = 1.0
    for column in 0..size { matrix[pivot][column] *= scale }

    for row in 0..size {
      if row == pivot { continue }
      factor = replace(edit matrix[row][pivot], 0.0)
      for column in 0..size { matrix[row][column] -= factor * matrix[pivot][column] }
    }
  }
}
