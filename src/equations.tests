fn equation(factors: [F64], total: F64, noise: F64 = 0.001) -> Equation {
  terms = List.filled_by(factors.size, unknown => Term { unknown, factor: factors[unknown] })
  Equation { terms, total, noise }
}

// Each of the three unknowns is guessed to be 10, give or take 10.
fn solved(equations: [Equation]) -> List<F64> {
  guesses = List.filled(3, Unknown { value: 10.0, variance: 100.0 })
  solve(guesses, equations).map(value => value.round())
}

test "what the equations settle is found, and the rest keeps its guess" {
  expect solved([equation([1.0, 1.0], 50.0), equation([0.01], 0.05)]) == [5.0, 45.0, 10.0]
}

test "no unknown is negative" {
  expect solved([equation([1.0, -1.0], 40.0)]) == [40.0, 0.0, 10.0]
}

test "an equation that's as doubtful as the guess is met halfway" {
  expect solved([equation([1.0], 30.0, noise: 10.0)]) == [20.0, 10.0, 10.0]
}
