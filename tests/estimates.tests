// Whether an estimate that's called measured is right, in a closed loop with simulated servers.
import loadweights { Balancer, Settings }
import random
import ../demo/simulation { Clients, Machine, World, random_world }
import ./support/checks { is_measured, is_sound }
import ./support/worlds { fine_settings }

// Checks every measured estimate after every round, and returns how many there were.
fn World.check_measured(edit self, edit balancer: Balancer, rounds: Int) -> Int {
  var measured = 0
  for _ in 0..rounds {
    _ = @run(edit balancer, 1)
    for machine in @machines {
      expect is_sound(balancer, machine)
      if is_measured(balancer, machine.name) { measured += 1 }
    }
  }

  measured
}

fn steady_world(seed: Int, noise: F64) -> World {
  World {
    machines: [
      Machine { name: "a", cost: 0.001, background: 0.3 },
      Machine { name: "b", cost: 0.002, background: 0.1 },
      Machine { name: "c", cost: 0.0005, background: 0.4 },
    ],
    clients: [Clients { name: "all", demand: 1000.0, reaches: ["a", "b", "c"] }],
    noise,
    is_steady: true,
    rng: random.new(u64(seed)),
  }
}

test "the balancer's own answers to noise aren't taken for measurements" {
  var world = steady_world(each(0..4), 0.01)
  var balancer = world.balancer(Settings { ..fine_settings, step_percent: each(30, 100) })
  expect world.check_measured(edit balancer, 3000) > 0
}

test "with exact reports, the first moves correct the guesses" {
  var world = steady_world(0, 0.0)
  var balancer = world.balancer(fine_settings)
  _ = world.run(edit balancer, 50)
  for machine in world.machines {
    cost = balancer.estimate(machine.name)?.cost_per_request else panic("it has had requests")
    expect 1.0 <= cost / machine.cost < 1.4
  }
}

test "reports that are noisier than was supposed aren't trusted too soon" {
  var world = steady_world(each(0..10), each(0.01, 0.03, 0.1))
  var balancer = world.balancer(fine_settings)
  _ = world.check_measured(edit balancer, 100)
}

test "traffic that rises and falls slowly gets every cost measured" {
  var world = steady_world(each(0..4), each(0.0, 0.01))
  var balancer = world.balancer(fine_settings)
  for round in 0..500 {
    world.clients[0].demand = 1000.0 + 500.0 * (F64(round) / 100.0).sin()
    _ = world.check_measured(edit balancer, 1)
  }

  expect world.check_measured(edit balancer, 1) == 3
}

test "jitter in the traffic measures the servers whose load is mostly requests" {
  var world = World { ..random_world(u64(each(0..5)), 6, 4, 6), noise: 0.02 }
  var balancer = world.balancer(fine_settings)
  _ = world.check_measured(edit balancer, 600)
  for at, utilization in world.utilizations(balancer.tables) {
    machine = world.machines[at]
    if machine.background > utilization / 2.0 { continue }
    expect is_measured(balancer, machine.name)
  }
}

test "costs are measured again after an overload that ends gradually" {
  var world = World { ..random_world(u64(each(0..5)), 4, 1, 4), ceiling: 1.0, noise: 0.01 }
  var balancer = world.balancer(fine_settings)
  for round in 0..1000 {
    world.clients[0].demand = 9000.0 - 8.0 * F64(round)
    _ = world.run(edit balancer, 1)
  }

  expect world.check_measured(edit balancer, 100) == 400
}
