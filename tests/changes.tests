// Costs that change after they've been measured.
import loadweights { Settings, Total }
import ../demo/simulation { random_world }
import ./support/checks { is_measured, is_sound }
import ./support/worlds { abc, equal_world, run_dips, settings }

test "a deploy doesn't leave the old cost measured" {
  (step_limit, cost) = each((Total(20), 0.00025), (Total(50), 0.0005), (Total(10), 0.002))
  var world = equal_world(abc, [(300.0, abc)])
  for edit machine in world.machines { machine.background = 0.2 }
  var balancer = world.balancer(Settings { ..settings, step_limit })
  _ = world.run(edit balancer, 5)
  balancer.drain("c")
  _ = world.run(edit balancer, 40)
  world.machines[2].cost = cost
  balancer.restore("c")
  _ = world.run(edit balancer, 99)
  for _ in 0..=1000 {
    _ = world.run(edit balancer, 1)
    expect is_sound(balancer, world.machines[2])
  }
}

test "nor does a gradual slowdown, and changes in traffic measure the new one" {
  var world = equal_world(abc, [(900.0, abc)])
  var balancer = world.balancer(settings)
  _ = world.run(edit balancer, 20)
  run_dips(edit world, edit balancer)
  expect abc.all(server => is_measured(balancer, server))
  for _ in 0..200 {
    world.machines[2].cost += 0.00001
    _ = world.run(edit balancer, 1)
  }

  _ = world.run(edit balancer, 100)
  expect world.machines.all(machine => is_sound(balancer, machine))
  expect is_measured(balancer, "a") and is_measured(balancer, "b")

  run_dips(edit world, edit balancer, dips: 2)
  expect is_measured(balancer, "c") and is_sound(balancer, world.machines[2])
}

type Change = sudden | while_drained | while_silent | gradual

test "however a cost changes, the estimate ends up near the truth or not measured" {
  var world = random_world(u64(each(0..30)), 4, 1, 4)
  world.clients[0].demand = 2000.0
  var balancer = world.balancer(Settings { ..settings, step_limit: world.rng.between(4, 60) })
  _ = world.run(edit balancer, 60)
  run_dips(edit world, edit balancer)
  expect is_measured(balancer, "s0")

  factor = (2.0 + 6.0 * world.rng.float()).powi(if world.rng.chance(0.5) { 1 } else { -1 })
  change = each(Change.all)
  if change is :while_drained { balancer.drain("s0") }
  world.machines[0].is_silent = change is :while_silent
  for _ in 0..150 {
    if change is :gradual { world.machines[0].cost *= factor.pow(1.0 / 150.0) }
    _ = world.run(edit balancer, 1)
  }

  if change is not :gradual { world.machines[0].cost *= factor }
  balancer.restore("s0")
  world.machines[0].is_silent = false
  _ = world.run(edit balancer, 100)
  for _ in 0..50 {
    _ = world.run(edit balancer, 1)
    expect world.machines.all(machine => is_sound(balancer, machine))
  }
}

test "a cost is measured until the background has moved by 0.1 since traffic confirmed it" {
  var world = equal_world(["a"], [(300.0, ["a"])])
  world.machines[0].background = 0.3
  var balancer = world.balancer(settings)
  _ = world.run(edit balancer, 20)

  // A faster creep can also look like a cost that's too low, which is doubted sooner.
  creep = each(0.0001, -0.0001)
  for rounds in [950, 950, 1050] {
    run_dips(edit world, edit balancer)
    for _ in 0..rounds {
      world.machines[0].background += creep
      _ = world.run(edit balancer, 1)
    }

    _ = world.run(edit balancer, 20)
    expect is_measured(balancer, "a") == (rounds < 1000)
  }

  run_dips(edit world, edit balancer)
  expect is_measured(balancer, "a") and is_sound(balancer, world.machines[0])
}
