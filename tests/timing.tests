// Runs the balancer with reports that aren't in step with its rounds.
import ../demo/simulation { random_world }
import ./support/checks { distance_from_best }
import ./support/model { best_utilizations, largest_gap }
import ./support/schedule { Courier, Schedule }
import ./support/worlds { fine_settings, patient_settings }

test "a fleet settles, however its fresh reports are timed" {
  (interval, window) = each((1, 1), (6, 6), (1, 12), (6, 1))
  var courier = Courier { schedule: Schedule { interval, window, delay: each(0, 5, 20) } }
  var world = random_world(u64(each(0..3)), 6, 4, each(3, 6))
  best = best_utilizations(world)

  var balancer = world.balancer(patient_settings)
  courier.run(edit world, edit balancer, 150)
  for _ in 0..50 {
    courier.run(edit world, edit balancer, 1)
    expect largest_gap(world.utilizations(balancer.tables), best) < 0.002
  }
}

test "reports that arrive two rounds late still lead to balance" {
  var world = random_world(u64(each(0..10)), 6, 4, 3)
  var balancer = world.balancer(fine_settings)
  var courier = Courier { schedule: Schedule { interval: 1, window: 1, delay: 2 } }
  courier.run(edit world, edit balancer, 80)
  expect distance_from_best(world, balancer) < 0.002
}
