// Spikes of traffic that peg a server's readings.
import ./support/checks { are_named, is_sound }
import ./support/worlds { equal_world, settings }

test "a server is named as before once its spike is over" {
  var world = equal_world(["a", "b"], [(850.0, ["a"]), (550.0, ["b"])])
  world.ceiling = 1.0
  var balancer = world.balancer(settings)
  _ = world.run(edit balancer, 100)
  world.clients[0].demand = 3400.0
  _ = world.run(edit balancer, each(1, 30))
  world.clients[0].demand = 850.0

  round = world.run(edit balancer, 100)
  expect are_named(round.overloaded, ["a"], 0.85, 0.7)
  expect are_named(round.underloaded, ["b"], 0.55, 0.7)
  expect is_sound(balancer, world.machines[0])
}

test "no spike changes the names for good, or has a wrong cost called measured" {
  usual = each(700.0, 850.0, 930.0, 970.0)
  peak = each(1100.0, 3400.0, 50_000.0)

  // In rounds: how long before it starts, and how long it takes to rise, to stay and to fall.
  (wait, rise, stay, fall) =
    each((0, 1, 3, 1), (2, 1, 0, 1), (40, 20, 5, 20), (40, 200, 0, 1), (40, 1, 100, 200))

  var world = equal_world(["a", "b"], [(usual, ["a"]), (550.0, ["b"])])
  world.ceiling = 1.0
  var balancer = world.balancer(settings)
  for (goal, rounds) in [(usual, wait), (peak, rise), (peak, stay), (usual, fall), (usual, 20)] {
    start = world.clients[0].demand
    for round in 1..=rounds {
      world.clients[0].demand = start + (goal - start) * F64(round) / F64(rounds)
      _ = world.run(edit balancer, 1)
      expect is_sound(balancer, world.machines[0])
    }
  }

  last = world.run(edit balancer, 1)
  level = (usual + 550.0) / 2000.0
  expect are_named(last.overloaded, ["a"], usual / 1000.0, level)
  expect are_named(last.underloaded, ["b"], 0.55, level)
}

test "nor does a sudden one whose readings stop a little short of 1, or past it" {
  var world = equal_world(["a", "b"], [(850.0, ["a"]), (550.0, ["b"])])
  world.ceiling = each(0.95, 0.98, 1.03)
  var balancer = world.balancer(settings)
  for demand in [850.0, 3400.0, 850.0] {
    world.clients[0].demand = demand
    _ = world.run(edit balancer, 30)
    expect is_sound(balancer, world.machines[0])
  }

  expect are_named(world.run(edit balancer, 1).overloaded, ["a"], 0.85, 0.7)
}
