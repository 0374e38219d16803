// Whether the estimates are right, in a closed loop with simulated servers, also when costs change.
import loadweights { Balancer, Settings, Total }
import random
import ../demo/simulation { Clients, Machine, World, random_world }
import ./support/checks { is_measured, is_sound }
import ./support/worlds { abc, equal_world, fine_settings, run_dips, settings }

// Checks every measured estimate after every round, and returns how many there were.
fn World.check_measured(edit self, edit balancer: Balancer, rounds: Int) -> Int {
  var measured = 0
  for _ in 0..rounds {
    _ = @run(edit balancer, 1)
    for machine in @machines {
      expect is_sound(balancer, machine)
      if is_measured(balancer, machine.name) { measured += 1 }
    }
  }

  measured
}

fn steady_world(seed: Int, noise: F64) -> World {
  World {
    machines: [
      Machine { name: "a", cost: 0.001, background: 0.3 },
      Machine { name: "b", cost: 0.002, background: 0.1 },
      Machine { name: "c", cost: 0.0005, background: 0.4 },
    ],
    clients: [Clients { name: "all", demand: 1000.0, reaches: ["a", "b", "c"] }],
    noise,
    is_steady: true,
    rng: random.new(u64(seed)),
  }
}

test "the balancer's own answers to noise aren't taken for measurements" {
  var world = steady_world(each(0..4), 0.01)
  var balancer = world.balancer(Settings { ..fine_settings, step_percent: each(30, 100) })
  expect world.check_measured(edit balancer, 3000) > 0
}

test "with exact reports, the first moves correct the guesses" {
  var world = steady_world(0, 0.0)
  var balancer = world.balancer(fine_settings)
  _ = world.run(edit balancer, 50)
  for machine in world.machines {
    cost = balancer.estimate(machine.name)?.cost_per_request else panic("it has had requests")
    expect 1.0 <= cost / machine.cost < 1.4
  }
}

test "reports that are noisier than was supposed aren't trusted too soon" {
  var world = steady_world(each(0..10), each(0.01, 0.03, 0.1))
  var balancer = world.balancer(fine_settings)
  _ = world.check_measured(edit balancer, 100)
}

test "traffic that rises and falls slowly gets every cost measured" {
  var world = steady_world(each(0..4), each(0.0, 0.01))
  var balancer = world.balancer(fine_settings)
  for round in 0..500 {
    world.clients[0].demand = 1000.0 + 500.0 * (F64(round) / 100.0).sin()
    _ = world.check_measured(edit balancer, 1)
  }

  expect world.check_measured(edit balancer, 1) == 3
}

test "jitter in the traffic measures the servers whose load is mostly requests" {
  var world = World { ..random_world(u64(each(0..5)), 6, 4, 6), noise: 0.02 }
  var balancer = world.balancer(fine_settings)
  _ = world.check_measured(edit balancer, 600)
  for at, utilization in world.utilizations(balancer.tables) {
    machine = world.machines[at]
    if machine.background > utilization / 2.0 { continue }
    expect is_measured(balancer, machine.name)
  }
}

test "costs are measured again after an overload that ends gradually" {
  var world = World { ..random_world(u64(each(0..5)), 4, 1, 4), ceiling: 1.0, noise: 0.01 }
  var balancer = world.balancer(fine_settings)
  for round in 0..1000 {
    world.clients[0].demand = 9000.0 - 8.0 * F64(round)
    _ = world.run(edit balancer, 1)
  }

  expect world.check_measured(edit balancer, 100) == 400
}

test "costs and backgrounds are learned from noisy reports while the weights move" {
  var world = World { ..random_world(u64(each(0..10)), 6, 4, 6), noise: 0.03 }
  var balancer = world.balancer(fine_settings)
  _ = world.run(edit balancer, 500)
  for machine in world.machines {
    estimate = balancer.estimate(machine.name) else panic("it has reported")
    expect estimate.cost_per_request is some(cost) and 0.7 < cost / machine.cost < 1.3
    expect (estimate.background - machine.background).abs() < 0.1
  }
}

test "a deploy doesn't leave the old cost measured" {
  (step_limit, cost) = each((Total(20), 0.00025), (Total(50), 0.0005), (Total(10), 0.002))
  var world = equal_world(abc, [(300.0, abc)])
  for edit machine in world.machines { machine.background = 0.2 }
  var balancer = world.balancer(Settings { ..settings, step_limit })
  _ = world.run(edit balancer, 5)
  balancer.drain("c")
  _ = world.run(edit balancer, 40)
  world.machines[2].cost = cost
  balancer.restore("c")
  _ = world.run(edit balancer, 99)
  for _ in 0..=1000 {
    _ = world.run(edit balancer, 1)
    expect is_sound(balancer, world.machines[2])
  }
}

test "a gradual slowdown doesn't leave the old cost measured, and dips measure the new one" {
  var world = equal_world(abc, [(900.0, abc)])
  var balancer = world.balancer(settings)
  _ = world.run(edit balancer, 20)
  run_dips(edit world, edit balancer)
  expect abc.all(server => is_measured(balancer, server))
  for _ in 0..200 {
    world.machines[2].cost += 0.00001
    _ = world.run(edit balancer, 1)
  }

  _ = world.run(edit balancer, 100)
  expect world.machines.all(machine => is_sound(balancer, machine))
  expect is_measured(balancer, "a") and is_measured(balancer, "b")

  run_dips(edit world, edit balancer, dips: 2)
  expect is_measured(balancer, "c") and is_sound(balancer, world.machines[2])
}

type Change = sudden | while_drained | while_silent | gradual

test "however a cost changes, the estimate ends up near the truth or not measured" {
  var world = random_world(u64(each(0..30)), 4, 1, 4)
  world.clients[0].demand = 2000.0
  var balancer = world.balancer(Settings { ..settings, step_limit: world.rng.between(4, 60) })
  _ = world.run(edit balancer, 60)
  run_dips(edit world, edit balancer)
  expect is_measured(balancer, "s0")

  factor = (2.0 + 6.0 * world.rng.float()).powi(if world.rng.chance(0.5) { 1 } else { -1 })
  change = each(Change.all)
  if change is :while_drained { balancer.drain("s0") }
  world.machines[0].is_silent = change is :while_silent
  for _ in 0..150 {
    if change is :gradual { world.machines[0].cost *= factor.pow(1.0 / 150.0) }
    _ = world.run(edit balancer, 1)
  }

  if change is not :gradual { world.machines[0].cost *= factor }
  balancer.restore("s0")
  world.machines[0].is_silent = false
  _ = world.run(edit balancer, 100)
  for _ in 0..50 {
    _ = world.run(edit balancer, 1)
    expect world.machines.all(machine => is_sound(balancer, machine))
  }
}

test "a cost is measured until the background has moved by 0.1 since traffic confirmed it" {
  var world = equal_world(["a"], [(300.0, ["a"])])
  world.machines[0].background = 0.3
  var balancer = world.balancer(settings)
  _ = world.run(edit balancer, 20)

  // A faster creep can also look like a cost that's too low, which is doubted sooner.
  creep = each(0.0001, -0.0001)
  for rounds in [950, 950, 1050] {
    run_dips(edit world, edit balancer)
    for _ in 0..rounds {
      world.machines[0].background += creep
      _ = world.run(edit balancer, 1)
    }

    _ = world.run(edit balancer, 20)
    expect is_measured(balancer, "a") == (rounds < 1000)
  }

  run_dips(edit world, edit balancer)
  expect is_measured(balancer, "a") and is_sound(balancer, world.machines[0])
}
