import ./estimator { reports_on_line }

// Starts from one reading at a rate of 300, and has then seen 50 with this cost and background.
fn watched_line(first: F64, cost: F64, background: F64) -> Line {
  var line = Line { estimator: Estimator(300.0, first) }
  for (rate, utilization) in reports_on_line(cost, background, 50) {
    line.observe(rate, utilization)
  }

  line
}

test "a server that was full but not pegged stays measured as its load falls" {
  var line = watched_line(0.8, 0.002, 0.2)
  for rate in List.filled(20, 400.0) + List.filled(20, 200.0) {
    line.observe(rate, 0.2 + 0.002 * rate)
    expect line.estimator.is_cost_measured()
  }
}

test "a cost that seemed free at 95% or more is learned again below 90%" {
  (full, later) = (each(0.94, 0.96), each(0.89, 0.91))
  var line = watched_line(full, 0.0, full)

  // The load falls too slowly to be a surprise.
  for n in 1..=300 { line.observe(300.0, max(full - 0.0003 * F64(n), later)) }
  is_doubted = line.estimator.filter.cost_variance > 0.001 * 0.001
  expect is_doubted == (full >= 0.95 and later < 0.9)
}

test "the cost stays positive and finite, whatever is reported" (picks: List<(u8, u8)>) {
  rates = [0.0, 1e-12, 1.0, 300.0, 301.0, 1e25]
  utilizations = [0.0, 1e-300, 0.3, 1.0, 1e6]
  var line = Line { estimator: Estimator(0.0, 0.0) }
  for (rate, utilization) in picks {
    line.observe(rates[rate % 6], utilizations[utilization % 5])
    if line.estimator.cost() is some(cost) { expect cost > 0.0 and cost.is_finite() }
    expect line.estimator.background().is_finite()
  }
}
