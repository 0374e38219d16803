// Runs the balancer in a closed loop with simulated servers.
import loadweights { Balancer, Table }
import ../demo/simulation { World, random_world }
import ./support/checks { distance, distance_from_best, runs_at }
import ./support/model { best_utilizations, largest_gap }
import ./support/worlds { abc, equal_world, fine_settings, settings }

fn peak(world: World, balancer: Balancer) -> F64 {
  world.utilizations(balancer.tables).max() else panic("the world has servers")
}

test "random fleets reach the best balance that their reach allows" {
  var world = random_world(u64(each(0..10)), 6, each(2, 4, 12), each(2, 3, 6))
  var balancer = world.balancer(fine_settings)
  _ = world.run(edit balancer, 60)
  expect distance_from_best(world, balancer) < 0.002
}

test "the busiest server doesn't get busier on the way" {
  var world = random_world(u64(each(0..20)), 8, each(4, 12), 3)
  var balancer = world.balancer(fine_settings)
  for _ in 0..30 {
    before = peak(world, balancer)
    _ = world.run(edit balancer, 1)
    expect peak(world, balancer) < before + 0.005
  }
}

test "balanced weights come to rest" {
  var world = random_world(u64(each(0..10)), 6, 4, 3)
  var balancer = world.balancer(fine_settings)
  settled = world.run(edit balancer, 100).tables
  for _ in 0..100 { expect world.run(edit balancer, 1).tables == settled }
}

test "noisy reports don't shake a balanced fleet" {
  var world = World { ..random_world(u64(each(0..10)), 6, 4, 3), noise: 0.03 }
  best = best_utilizations(world)
  var balancer = world.balancer(fine_settings)
  _ = world.run(edit balancer, 60)
  for _ in 0..500 {
    tables = world.run(edit balancer, 1).tables
    expect largest_gap(world.utilizations(tables), best) < 0.06
  }
}

type Upset = batch_job | slow_release | surge | group_goes_idle

test "balance returns after an upset" {
  var world = random_world(u64(each(0..10)), 6, 4, 3)
  var balancer = world.balancer(fine_settings)
  _ = world.run(edit balancer, 60)
  match each(Upset.all) {
    :batch_job => world.machines[0].background += 0.5
    :slow_release => world.machines[0].cost *= 4.0
    :surge => world.clients[0].demand *= 3.0
    :group_goes_idle => world.clients[0].demand = 0.0
  }

  _ = world.run(edit balancer, 60)
  expect distance_from_best(world, balancer) < 0.002
}

test "the others balance while one server is silent, and it joins when it reports" {
  var world = random_world(1, 4, 3, 4)
  world.machines[0].is_silent = true
  var balancer = world.balancer(fine_settings)
  tables = world.run(edit balancer, 40).tables
  others = world.utilizations(tables)[1..]
  expect tables.all(table => table.weight("s0") == 2500)
  expect others.all(utilization => (utilization - others[0]).abs() < 0.002)

  world.machines[0].is_silent = false
  _ = world.run(edit balancer, 40)
  expect distance_from_best(world, balancer) < 0.002
}

test "a server whose load is nearly all background isn't taken for a slow one" {
  var world = equal_world(["a", "b"], [(700.0, ["a", "b"])])
  world.machines[1].background = each(0.5, 0.6, 0.65)
  weight = each(0, 1, 5)
  table = Table { group: "g0", servers: ["a", "b"], weights: [10_000 - weight, weight] }
  var balancer = Balancer.resume(world.server_names(), [table], fine_settings)
  _ = world.run(edit balancer, 40)
  expect distance_from_best(world, balancer) < 0.002
}

test "load travels the length of a chain of 100 servers" {
  servers = List.filled_by(100, at => "s{at}")
  var world = equal_world(servers, List.filled_by(99, at => (500.0, copy servers[at..at + 2])))

  // The first half's extra background has to be made up for through every group in between.
  for edit machine in world.machines[..50] { machine.background = 0.005 }
  var balancer = world.balancer(fine_settings)
  tables = world.run(edit balancer, 60).tables
  expect largest_gap(world.utilizations(tables), List.filled(100, 0.4975)) < 0.001
}

test "many groups of very unequal size each settle on their coolest servers" {
  var world = random_world(u64(each(0..6)), 30, 100, 3)
  for at, edit clients in world.clients {
    clients.demand *= if at % 5 == 0 { 4.0 } else { 0.002 }
  }

  var balancer = world.balancer(fine_settings)
  tables = world.run(edit balancer, 80).tables

  var utilizations = Map<Text, F64>()
  for at, utilization in world.utilizations(tables) { utilizations["s{at}"] = utilization }
  for table in tables {
    for used in table.servers.filter(server => table.weight(server) > 0) {
      expect table.servers.all(other => utilizations[used] < utilizations[other] + 0.02)
    }
  }
}

test "a quiet spell can put all the weight on the slowest server, until the traffic is back" {
  var world = equal_world(abc, [(900.0, abc)])
  for edit machine in world.machines[..2] { machine.background = 0.05 }
  world.machines[2].cost = 0.004
  var balancer = world.balancer(settings)
  expect distance(world.run(edit balancer, 100).tables[0].weights, [394, 395, 111]) <= 1

  world.clients[0].demand = 9.0
  expect world.run(edit balancer, 30).tables[0].weights == [0, 0, 900]

  world.clients[0].demand = 900.0
  expect runs_at(world, balancer, [0.05, 0.05, 3.6])
  expect distance(world.run(edit balancer, 100).tables[0].weights, [394, 395, 111]) <= 1
}
