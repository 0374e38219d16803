// Whether a fleet gets over one report whose numbers are wrong.
import loadweights { Report }
import ../demo/simulation { random_world }
import ./support/checks { distance_from_best }
import ./support/model { best_utilizations, largest_gap }
import ./support/schedule { Courier, Schedule }
import ./support/worlds { fine_settings, patient_settings }

// Scales the numbers in one report, and returns the worst imbalance from 300 to 500 rounds later.
fn gap_after_false_report(seed: Int, delay: Int, count_factor: Int, load_factor: F64) -> F64 {
  var courier = Courier { schedule: Schedule { interval: 1, window: 1, delay } }
  var world = random_world(u64(seed), 5, 4, 3)
  best = best_utilizations(world)

  var balancer = world.balancer(patient_settings)
  courier.run(edit world, edit balancer, 60)
  var reports = world.serve(balancer.tables)
  reports[0].requests *= count_factor
  reports[0].utilization *= load_factor
  _ = courier.deliver(reports, edit balancer, world.now)

  courier.run(edit world, edit balancer, 299)
  var worst = 0.0
  for _ in 0..200 {
    courier.run(edit world, edit balancer, 1)
    worst = max(worst, largest_gap(world.utilizations(balancer.tables), best))
  }

  worst
}

test "a report that counts its requests twice doesn't leave the fleet swinging" {
  expect gap_after_false_report(22, 2, 2, 1.0) < 0.01
}

test "no false count leaves the fleet swinging, whether reports are late or not" {
  (count_factor, load_factor) = each((0, 1.0), (2, 1.1), (10, 1.5), (100, 1.0), (1_000_000, 50.0))
  expect gap_after_false_report(each(0..4), each(0, 2, 5), count_factor, load_factor) < 0.01
}

test "balance returns after one absurd report" {
  var world = random_world(u64(each(0..3)), 4, 3, 4)
  var balancer = world.balancer(fine_settings)
  _ = world.run(edit balancer, 40)

  world.now += 10s
  absurd = Report {
    server: "s0",
    ended_at: world.now,
    period: each(1us, 100_000_000h),
    requests: each(0, 1, Int.max_value()),
    utilization: each(0.0, 50.0, 1e6),
  }

  balancer.record(absurd, world.now)
  _ = balancer.rebalance(world.now)
  _ = world.run(edit balancer, 100)
  expect distance_from_best(world, balancer) < 0.002
}
