// Runs the balancer with reports that aren't in step with its rounds.
import ../demo/simulation { random_world }
import ./support/checks { distance_from_best }
import ./support/model { best_utilizations, largest_gap }
import ./support/schedule { Courier, Schedule }
import ./support/worlds { patient_settings, ring_world, run_dips }

test "a fleet settles, however its fresh reports are timed" {
  (interval, window) = each((1, 1), (6, 6), (1, 12), (6, 1))
  var courier = Courier { schedule: Schedule { interval, window, delay: each(0, 5, 20) } }
  var world = random_world(u64(each(0..3)), 6, 4, each(3, 6))
  best = best_utilizations(world)

  var balancer = world.balancer(patient_settings)
  courier.run(edit world, edit balancer, 150)
  for _ in 0..50 {
    courier.run(edit world, edit balancer, 1)
    expect largest_gap(world.utilizations(balancer.tables), best) < 0.002
  }
}

// Scales the numbers in one report, and returns the worst imbalance from 300 to 500 rounds later.
fn gap_after_false_report(seed: Int, delay: Int, count_factor: Int, load_factor: F64) -> F64 {
  var courier = Courier { schedule: Schedule { interval: 1, window: 1, delay } }
  var world = random_world(u64(seed), 5, 4, 3)
  best = best_utilizations(world)

  var balancer = world.balancer(patient_settings)
  courier.run(edit world, edit balancer, 60)
  var reports = world.serve(balancer.tables)
  reports[0].requests *= count_factor
  reports[0].utilization *= load_factor
  _ = courier.deliver(reports, edit balancer, world.now)

  courier.run(edit world, edit balancer, 299)
  var worst = 0.0
  for _ in 0..200 {
    courier.run(edit world, edit balancer, 1)
    worst = max(worst, largest_gap(world.utilizations(balancer.tables), best))
  }

  worst
}

test "a report that counts its requests twice doesn't leave the fleet swinging" {
  expect gap_after_false_report(22, 2, 2, 1.0) < 0.01
}

test "nor does any other false count, whether reports are late or not" {
  (count_factor, load_factor) = each((0, 1.0), (2, 1.1), (10, 1.5), (100, 1.0), (1_000_000, 50.0))
  expect gap_after_false_report(each(0..4), each(0, 2, 5), count_factor, load_factor) < 0.01
}

test "rounds balance a changed fleet before any report shows the change" {
  var world = ring_world(each(0..10))
  var balancer = world.balancer(patient_settings)
  run_dips(edit world, edit balancer, dips: 10, rounds: 1)

  names = world.server_names()
  for edit clients in world.clients { clients.reaches = world.rng.sample(names, each(1, 3)) }
  world.clients.reverse()
  balancer.set_fleet(world.server_names(), world.groups(), world.now)
  for _ in 0..60 { _ = balancer.rebalance(world.now) }
  expect distance_from_best(world, balancer) < 0.01
}
