// Servers whose readings stop at a maximum, in a spike of traffic or for good.
import loadweights { Balancer }
import ../demo/simulation { Machine, World, random_world }
import ./support/checks { are_named, distance_from_best, is_measured, is_sound, names }
import ./support/model { common_level }
import ./support/worlds { equal_world, fine_settings, run_dips, run_waves, settings, tied_to }

test "a server is named as before once its spike is over" {
  var world = equal_world(["a", "b"], [(850.0, ["a"]), (550.0, ["b"])])
  world.ceiling = 1.0
  var balancer = world.balancer(settings)
  _ = world.run(edit balancer, 100)
  world.clients[0].demand = 3400.0
  _ = world.run(edit balancer, each(1, 30))
  world.clients[0].demand = 850.0

  round = world.run(edit balancer, 100)
  expect are_named(round.overloaded, ["a"], 0.85, 0.7)
  expect are_named(round.underloaded, ["b"], 0.55, 0.7)
  expect is_sound(balancer, world.machines[0])
}

test "no spike changes the names for good, or has a wrong cost called measured" {
  usual = each(700.0, 850.0, 930.0, 970.0)
  peak = each(1100.0, 3400.0, 50_000.0)

  // In rounds: how long before it starts, and how long it takes to rise, to stay and to fall.
  (wait, rise, stay, fall) =
    each((0, 1, 3, 1), (2, 1, 0, 1), (40, 20, 5, 20), (40, 200, 0, 1), (40, 1, 100, 200))

  var world = equal_world(["a", "b"], [(usual, ["a"]), (550.0, ["b"])])
  world.ceiling = 1.0
  var balancer = world.balancer(settings)
  for (goal, rounds) in [(usual, wait), (peak, rise), (peak, stay), (usual, fall), (usual, 20)] {
    start = world.clients[0].demand
    for round in 1..=rounds {
      world.clients[0].demand = start + (goal - start) * F64(round) / F64(rounds)
      _ = world.run(edit balancer, 1)
      expect is_sound(balancer, world.machines[0])
    }
  }

  last = world.run(edit balancer, 1)
  level = (usual + 550.0) / 2000.0
  expect are_named(last.overloaded, ["a"], usual / 1000.0, level)
  expect are_named(last.underloaded, ["b"], 0.55, level)
}

test "a sudden spike does no lasting harm if readings stop a little short of 1, or past it" {
  var world = equal_world(["a", "b"], [(850.0, ["a"]), (550.0, ["b"])])
  world.ceiling = each(0.95, 0.98, 1.03)
  var balancer = world.balancer(settings)
  for demand in [850.0, 3400.0, 850.0] {
    world.clients[0].demand = demand
    _ = world.run(edit balancer, 30)
    expect is_sound(balancer, world.machines[0])
  }

  expect are_named(world.run(edit balancer, 1).overloaded, ["a"], 0.85, 0.7)
}

test "a server that's pegged at full utilization is relieved" {
  var world = World { ..random_world(u64(each(0..10)), 6, 3, 6), ceiling: 1.0 }
  world.machines[0].cost = 0.02
  var balancer = world.balancer(fine_settings)
  _ = world.run(edit balancer, 60)
  expect distance_from_best(world, balancer) < 0.01
}

test "a server that its group keeps pegged is named, though its requests seem free" {
  var world = World { ..tied_to(Machine { name: "c", cost: 0.004 }, 600.0), ceiling: 1.0 }
  world.clients[0].demand = each(0.0, 800.0)
  var balancer = world.balancer(fine_settings)
  expect run_waves(edit world, edit balancer, 100).all(round => names(round.overloaded) == ["c"])
  expect balancer.estimate("c")?.is_measured == false
}

test "a pegged server is named even if its cost was measured before" {
  var world = World { ..tied_to(Machine { name: "c", cost: 0.004 }, 100.0), ceiling: 1.0 }
  world.noise = each(0.0, 0.03)
  var balancer = world.balancer(fine_settings)
  _ = run_waves(edit world, edit balancer, 30)
  world.clients[1].demand = 600.0
  expect run_waves(edit world, edit balancer, 100).all(round => names(round.overloaded) == ["c"])
}

test "a pegged server is named though the rest of the fleet is at 80%" {
  var world = World { ..tied_to(Machine { name: "c", cost: 0.001 }, 0.0), ceiling: 1.0 }
  world.clients[0].demand = 1500.0
  var balancer = world.balancer(fine_settings)
  for round in 0..100 {
    world.clients[1].demand = [1020.0, 1180.0, 1100.0][round % 3]
    expect names(world.run(edit balancer, 1).overloaded) == ["c"]
  }
}

test "a fast server that's pegged isn't blamed for more than its whole load" {
  var world = World { ..tied_to(Machine { name: "c", cost: 0.0001 }, 10_000.0), ceiling: 1.0 }
  for edit machine in world.machines { machine.background = 0.0 }
  var balancer = world.balancer(fine_settings)
  named = world.run(edit balancer, 1).overloaded[0]
  expect (named.with_full_reach - common_level(world.machines, 10_800.0)).abs() < 0.001
}

test "a nearly full server isn't named for requests that are measured to be cheap" {
  var world = tied_to(Machine { name: "c", cost: 0.0001, background: 0.96 }, 100.0)
  var balancer = world.balancer(fine_settings)
  rounds = run_waves(edit world, edit balancer, 100)
  expect is_measured(balancer, "c")
  expect rounds[100..].all(round => round.overloaded.is_empty())
}

test "a full server is named if full reach would relieve it, and otherwise only if pegged" {
  cost = each(0.0003, 0.001, 0.004)
  (background, load) = each((0.0, 1.1), (0.5, 0.6), (0.5, 0.47), (0.96, 0.012), (1.5, 0.012))
  var world = tied_to(Machine { name: "c", cost, background }, 0.0)
  world.ceiling = if background < 1.0 { 1.0 } else { F64.infinity() }
  world.clients[0].demand = each(400.0, 1200.0, 1600.0)
  level = common_level(world.machines, world.clients[0].demand + load / cost)
  relief = min(background + load, world.ceiling) - max(level, background)

  // The load swings by enough to measure its cost, but a pegged server stays pegged.
  var balancer = world.balancer(fine_settings)
  for round in 0..150 {
    world.clients[1].demand = (load + [-0.01, 0.01, 0.0][round % 3]) / cost
    _ = world.run(edit balancer, 1)
  }

  is_named = names(world.run(edit balancer, 1).overloaded).has("c")
  is_pegged = background + load > world.ceiling

  // A pegged server doesn't show that it's too far over for even the whole fleet to relieve it.
  if relief > 0.02 { expect is_named } else if not is_pegged { expect not is_named }
}

fn is_measured_within_a_percent(balancer: Balancer, machine: Machine) -> Bool {
  cost = balancer.estimate(machine.name)?.cost_per_request else panic("it has had requests")
  is_measured(balancer, machine.name) and (cost / machine.cost - 1.0).abs() <= 0.01
}

test "a cost isn't measured while a reading is pegged, and is again with the next report" {
  var world = World { ..equal_world(["a"], [(600.0, ["a"])]), ceiling: 1.0 }
  var balancer = world.balancer(settings)
  _ = world.run(edit balancer, 20)
  run_dips(edit world, edit balancer)
  expect is_measured_within_a_percent(balancer, world.machines[0])

  world.clients[0].demand = 3000.0
  _ = world.run(edit balancer, 1)
  expect not is_measured(balancer, "a")

  world.clients[0].demand = 600.0
  _ = world.run(edit balancer, 1)
  expect is_measured_within_a_percent(balancer, world.machines[0])
}
