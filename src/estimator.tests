import random

// Rates from 200 to 400, with the utilizations of a server that has a known line.
pub fn reports_on_line(
  cost: F64,
  background: F64,
  count: Size,
  noise: F64 = 0.0,
  seed: u64 = 1,
) -> List<(F64, F64)> {
  var rng = random.new(seed)
  List.filled_by(count, _ => {
    rate = 200.0 + 200.0 * rng.float()
    (rate, background + cost * rate + noise * rng.normal())
  })
}

fn Estimator.watch(
  edit self,
  cost: F64,
  background: F64,
  count: Size,
  noise: F64 = 0.0,
  seed: u64 = 1,
) {
  for (rate, utilization) in reports_on_line(cost, background, count, noise, seed) {
    @observe(rate, utilization)
  }
}

fn Estimator.is_near(self, cost: F64, background: F64, margin: F64) -> Bool {
  estimated = @cost() else return false
  (estimated - cost).abs() * 300.0 < margin and (@background() - background).abs() < margin
}

test "one report blames everything on requests" {
  estimator = Estimator(100.0, 0.5)
  expect estimator.cost() == 0.005 and estimator.background() == 0.0
  expect not estimator.is_cost_measured()
}

test "an unused server shows its background, and its first requests show their cost" {
  var estimator = Estimator(0.0, 0.2)
  expect estimator.cost() is none and estimator.background() == 0.2
  estimator.observe(300.0, 0.5)
  expect estimator.is_near(0.001, 0.2, 0.002) and estimator.is_cost_measured()
}

test "a varying rate separates cost from background" {
  cost = each(0.0003, 0.001, 0.002)
  background = each(0.0, 0.1, 0.6)
  var estimator = Estimator(300.0, background + cost * 300.0)
  estimator.watch(cost, background, 20)
  expect estimator.is_near(cost, background, 0.002)
}

test "a cost is measured once the rate has moved enough to give it within a quarter" {
  // It takes a far larger change while the noise is still unknown.
  (steady_reports, too_close, far_enough) = each((0, 150.0, 155.0), (100, 102.7, 103.1))
  is_enough = each(false, true)
  rate = if is_enough { far_enough } else { too_close }

  var estimator = Estimator(100.0, 0.5)
  for _ in 0..steady_reports { estimator.observe(100.0, 0.5) }
  estimator.observe(rate, 0.005 * rate)
  expect estimator.is_cost_measured() == is_enough
}

test "noise averages out" {
  var estimator = Estimator(300.0, 0.5)
  estimator.watch(0.001, 0.2, 200, 0.02, u64(each(0..20)))
  expect estimator.is_near(0.001, 0.2, 0.05)
}

test "a jump in load at a steady rate is background" {
  var estimator = Estimator(300.0, 0.5)
  estimator.watch(0.001, 0.2, 20)
  for _ in 0..20 { estimator.observe(300.0, 0.5) }
  estimator.observe(300.0, 0.8)
  expect estimator.is_near(0.001, 0.5, 0.002)
}

test "a server that changes is learned again" {
  cost = each(0.0004, 0.001, 0.003)
  background = each(0.0, 0.2, 0.5)
  var estimator = Estimator(300.0, 0.5)
  estimator.watch(0.001, 0.2, 500)
  estimator.watch(cost, background, 30, seed: 2)
  expect estimator.is_near(cost, background, 0.02)
}

test "the cost survives a long time without requests" {
  var estimator = Estimator(300.0, 0.5)
  estimator.watch(0.001, 0.2, 20)
  for _ in 0..100_000 { estimator.observe(0.0, 0.2) }
  expect estimator.is_near(0.001, 0.2, 0.002)
}

test "a cost stops being measured if the rate is steady for long enough" {
  var estimator = Estimator(300.0, 0.5)
  estimator.watch(0.001, 0.2, 20)
  for _ in 0..2000 { estimator.observe(300.0, 0.5) }
  expect estimator.is_cost_measured()
  for _ in 0..2000 { estimator.observe(300.0, 0.5) }
  expect not estimator.is_cost_measured()
}

test "a measurement is doubted if the reports then turn out to be noisy" {
  var estimator = Estimator(300.0, 0.5)
  estimator.observe(400.0, 0.65)

  // The noise grows too slowly for any one report to be a surprise.
  for n in 0..50 { estimator.observe(400.0, 0.65 + 0.01 * (-1.05).powi(n)) }
  expect not estimator.is_cost_measured()
}

test "requests never cost more than the whole utilization" {
  var estimator = Estimator(100.0, 0.8)
  estimator.observe(100.0, 0.1)
  expect estimator.is_near(0.001, 0.0, 0.002)
}
