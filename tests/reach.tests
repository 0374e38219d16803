// The names are about reach alone, even where a least weight hides how much each group sends.
import loadweights { Settings }
import ../demo/simulation { Clients, Machine, World, random_world }
import ./support/checks { are_named, check_names, names_nobody }
import ./support/schedule { Courier, Schedule }
import ./support/worlds { equal_world, settings }

test "a small group's least weights don't hide that reach keeps two servers apart" {
  var world = equal_world(["a", "b"], [(450.0, ["a"]), (550.0, ["b"]), (10.0, ["a", "b"])])
  var balancer = world.balancer(Settings { ..settings, least_weight: each(0, 40, 100) })
  round = world.run(edit balancer, 100)
  expect are_named(round.overloaded, ["b"], 0.55, 0.505)
  expect are_named(round.underloaded, ["a"], 0.46, 0.505)
}

test "or two halves of a fleet" {
  cool: List<Text> = ["a", "b", "c", "d"]
  hot: List<Text> = ["e", "f", "g", "h"]
  var world = equal_world(cool + hot, [(1700.0, cool), (2300.0, hot), (8.0, cool + hot)])
  var balancer = world.balancer(Settings { ..settings, least_weight: each(0, 50) })
  round = world.run(edit balancer, 100)
  expect are_named(round.overloaded, hot, 0.575, 0.501)
  expect are_named(round.underloaded, cool, 0.427, 0.501)
}

test "a server isn't named because a large group's least weight keeps it hot" {
  var groups: List<(F64, List<Text>)> = [(450.0, ["b"]), (600.0, ["a", "b"])]
  groups.grow_by(5, (2.0, ["a"]))
  var world = equal_world(["a", "b"], groups)
  var balancer = world.balancer(Settings { ..settings, least_weight: 300 })
  for rounds in [100, 900] {
    round = world.run(edit balancer, rounds)
    expect round.tables[1].weights == [600, 300]
    expect names_nobody(round)
  }
}

// Each server has a group to itself, so no one round can show what the two other groups send.
fn ambiguous_world(seed: Int) -> World {
  var world = random_world(u64(seed), 4, 2, 2)
  world.clients[0].reaches = ["s0", "s1", "s2"]
  world.clients[1].reaches = ["s2", "s3"]
  for edit clients in world.clients { clients.demand *= world.rng.float().powi(3) }
  for edit machine in world.machines {
    machine = Machine { name: machine.name, cost: 0.001 }
    demand = 600.0 * world.rng.float()
    world.clients.push(Clients { name: machine.name, demand, reaches: [machine.name] })
  }

  world
}

test "whatever the least weight, the names are those that the model finds from reach alone" {
  var world = ambiguous_world(each(0..30))
  var balancer = world.balancer(Settings { ..settings, least_weight: each(0, 40, 120, 250) })
  round = world.run(edit balancer, 60)
  check_names(world, round, settings.tolerance)

  // They're the same after a spike on one server.
  group = 2 + world.rng.below(4)
  world.clients[group].demand += 2500.0
  _ = world.run(edit balancer, each(1, 20))
  world.clients[group].demand -= 2500.0
  later = world.run(edit balancer, 60)
  check_names(world, later, settings.tolerance)
}

test "and so they are if reports are late, or overlap" {
  schedule = Schedule { interval: 1, window: each(1, 6), delay: each(2, 5) }
  var world = ambiguous_world(each(0..10))
  var balancer = world.balancer(Settings { ..settings, stale_after: 10m, least_weight: 120 })
  var courier = Courier { schedule }
  courier.run(edit world, edit balancer, 100)
  check_names(world, balancer.rebalance(world.now), settings.tolerance)
}
