// Runs the balancer with reports that aren't in step with its rounds.
import loadweights { Report }
import ../demo/simulation { random_world }
import ./support/checks { distance_from_best }
import ./support/model { best_utilizations, largest_gap }
import ./support/schedule { Courier, Schedule }
import ./support/worlds { abc, equal_world, fine_settings, patient_settings, settings }

test "a fleet settles, however its fresh reports are timed" {
  (interval, window) = each((1, 1), (6, 6), (1, 12), (6, 1))
  var courier = Courier { schedule: Schedule { interval, window, delay: each(0, 5, 20) } }
  var world = random_world(u64(each(0..3)), 6, 4, each(3, 6))
  best = best_utilizations(world)

  var balancer = world.balancer(patient_settings)
  courier.run(edit world, edit balancer, 150)
  for _ in 0..50 {
    courier.run(edit world, edit balancer, 1)
    expect largest_gap(world.utilizations(balancer.tables), best) < 0.002
  }
}

test "reports that arrive two rounds late still lead to balance" {
  var world = random_world(u64(each(0..10)), 6, 4, 3)
  var balancer = world.balancer(fine_settings)
  var courier = Courier { schedule: Schedule { interval: 1, window: 1, delay: 2 } }
  courier.run(edit world, edit balancer, 80)
  expect distance_from_best(world, balancer) < 0.002
}

test "setting the clock back makes an old report fresh again" {
  var balancer = equal_world(abc, [(900.0, abc)]).balancer(settings)
  ended_at = Moment.from_seconds(10)
  for (server, utilization) in [("a", 0.9), ("b", 0.3), ("c", 0.3)] {
    balancer.record(Report { server, ended_at, period: 10s, requests: 3000, utilization }, ended_at)
  }

  late = balancer.rebalance(Moment.from_seconds(3610))
  expect late.stale == abc and late.tables[0].weights == [300, 300, 300]
  set_back = balancer.rebalance(Moment.from_seconds(20))
  expect set_back.stale.is_empty() and set_back.tables[0].weights == [250, 325, 325]
}
