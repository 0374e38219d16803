// Changes of servers and reach in simulated fleets.
import loadweights { Balancer }
import ../demo/simulation { Machine, World }
import ./support/checks { distance, distance_from_best }
import ./support/worlds { equal_world, patient_settings, ring_world, run_dips, settings }

test "rounds balance a changed fleet before any report shows the change" {
  var world = ring_world(each(0..10))
  var balancer = world.balancer(patient_settings)
  run_dips(edit world, edit balancer, dips: 10, rounds: 1)

  names = world.server_names()
  for edit clients in world.clients { clients.reaches = world.rng.sample(names, each(1, 3)) }
  world.clients.reverse()
  balancer.set_fleet(world.server_names(), world.groups(), world.now)
  for _ in 0..60 { _ = balancer.rebalance(world.now) }
  expect distance_from_best(world, balancer) < 0.01
}

// One group has settled on a and b, and b is four times as slow.
fn unequal_pair() -> (World, Balancer) {
  var world = equal_world(["a", "b"], [(900.0, ["a", "b"])])
  world.machines[1].cost = 0.004
  var balancer = world.balancer(settings)
  expect world.run(edit balancer, 100).tables[0].weights == [720, 180]
  (world, balancer)
}

// Tells the balancer the world's servers, which the one group all reaches.
fn World.announce(edit self, edit balancer: Balancer) {
  @clients[0].reaches = @server_names()
  balancer.set_fleet(@server_names(), @groups(), @now)
}

test "replacing a server in one change gives all of its weight to the one that stays" {
  var (world, balancer) = unequal_pair()
  world.machines[0].name = "d"
  world.announce(edit balancer)
  expect balancer.tables[0].weight("d") == 0 and balancer.tables[0].weight("b") == 900
}

test "adding, draining and then removing replaces a server without overloading any" {
  var (world, balancer) = unequal_pair()
  world.machines.push(Machine { name: "d", cost: 0.001 })
  world.announce(edit balancer)
  balancer.drain("a")
  for number in 1..=100 {
    round = world.run(edit balancer, 1)
    expect world.utilizations(round.tables).all(utilization => utilization <= 0.73)
    if number == 100 { expect round.drained == ["a"] }
  }

  staying = copy balancer.tables[0].weights[1..]
  expect distance(staying, [180, 720]) <= 1
  _ = world.machines.remove(0)
  world.announce(edit balancer)
  expect balancer.tables[0].weights == staying
}
