// Changes of servers and reach in simulated fleets.
import ./support/checks { distance_from_best }
import ./support/worlds { patient_settings, ring_world, run_dips }

test "rounds balance a changed fleet before any report shows the change" {
  var world = ring_world(each(0..10))
  var balancer = world.balancer(patient_settings)
  run_dips(edit world, edit balancer, dips: 10, rounds: 1)

  names = world.server_names()
  for edit clients in world.clients { clients.reaches = world.rng.sample(names, each(1, 3)) }
  world.clients.reverse()
  balancer.set_fleet(world.server_names(), world.groups(), world.now)
  for _ in 0..60 { _ = balancer.rebalance(world.now) }
  expect distance_from_best(world, balancer) < 0.01
}
