// Servers that become very slow, and may recover.
import loadweights { Settings, Total }
import random
import ../demo/simulation { World, random_world }
import ./support/checks { distance_from_best, is_sound }
import ./support/model { best_utilizations, largest_gap }
import ./support/wild { pick }
import ./support/worlds { abc, equal_world, fine_settings, settings }

test "a server that was 10,000 times slower gets its share back, though readings are noisy" {
  var world = World {
    ..equal_world(abc, [(900.0, abc)]),
    noise: 0.01,
    is_steady: true,
    rng: random.new(u64(each(0..20))),
  }

  var balancer = world.balancer(settings)
  for (cost, rounds) in [(0.001, 40), (10.0, 60), (0.001, 50)] {
    world.machines[2].cost = cost
    _ = world.run(edit balancer, rounds)
  }

  expect largest_gap(world.utilizations(balancer.tables), [0.3, 0.3, 0.3]) < 0.05
  expect is_sound(balancer, world.machines[2])
}

test "no slowdown leaves a server short of work, or its old cost measured" {
  var world = random_world(u64(each(0..100)), 4, 1, 4)
  world.noise = pick(edit world.rng, [0.0, 0.003, 0.01])
  world.is_steady = world.rng.chance(0.5)
  least_weight = if world.rng.chance(0.25) { 5 } else { 0 }
  var balancer = world.balancer(Settings { ..settings, least_weight })

  usual = world.machines[0].cost
  slowdown = (10.0.pow(6.0 * world.rng.float()), world.rng.between(1, 200))
  for (factor, rounds) in [(1.0, 40), slowdown, (1.0, 60)] {
    world.machines[0].cost = factor * usual
    _ = world.run(edit balancer, rounds)
  }

  expect largest_gap(world.utilizations(balancer.tables), best_utilizations(world)) < 0.05
  expect is_sound(balancer, world.machines[0])
}

// Makes the first server this many times slower for 50 rounds, and then as fast as it was.
fn distance_after_slowdown(seed: Int, total: Total, slowdown: F64) -> F64 {
  var world = random_world(u64(seed), 4, 1, 4)
  var balancer = world.balancer(Settings { ..fine_settings, total, step_limit: total / 20 })
  _ = world.run(edit balancer, 50)
  world.machines[0].cost *= slowdown
  _ = world.run(edit balancer, 50)
  world.machines[0].cost /= slowdown
  _ = world.run(edit balancer, 150)
  distance_from_best(world, balancer)
}

test "a server that lost all its weight while it was slow gets it back" {
  expect distance_after_slowdown(1, 400, 300.0) < 0.02
}

test "balance returns after a slowdown of any size, whatever the total" {
  total = each(400, 10_000, 1_000_000)
  expect distance_after_slowdown(each(0..4), total, each(10.0, 1e3, 1e5)) < 0.02
}

test "a server that stays too slow is only tried now and then, with one unit of weight" {
  var world = random_world(u64(each(0..4)), 4, 1, 4)
  var balancer = world.balancer(Settings { ..fine_settings, total: 400, step_limit: 20 })
  world.machines[0].cost *= 1e4
  _ = world.run(edit balancer, 50)
  weights = List.filled_by(500, _ => world.run(edit balancer, 1).tables[0].weight("s0"))
  expect weights.max() == 1 and weights.sum() < 50
}
