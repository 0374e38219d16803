// A server that was very slow, and has recovered.
import loadweights { Settings }
import random
import ../demo/simulation { World, random_world }
import ./support/checks { is_sound }
import ./support/model { best_utilizations, largest_gap }
import ./support/wild { pick }
import ./support/worlds { abc, equal_world, settings }

test "a server that was 10,000 times slower gets its share back, though readings are noisy" {
  var world = World {
    ..equal_world(abc, [(900.0, abc)]),
    noise: 0.01,
    is_steady: true,
    rng: random.new(u64(each(0..20))),
  }

  var balancer = world.balancer(settings)
  for (cost, rounds) in [(0.001, 40), (10.0, 60), (0.001, 50)] {
    world.machines[2].cost = cost
    _ = world.run(edit balancer, rounds)
  }

  expect largest_gap(world.utilizations(balancer.tables), [0.3, 0.3, 0.3]) < 0.05
  expect is_sound(balancer, world.machines[2])
}

test "no slowdown leaves a server short of work, or its old cost measured" {
  var world = random_world(u64(each(0..100)), 4, 1, 4)
  world.noise = pick(edit world.rng, [0.0, 0.003, 0.01])
  world.is_steady = world.rng.chance(0.5)
  least_weight = if world.rng.chance(0.25) { 5 } else { 0 }
  var balancer = world.balancer(Settings { ..settings, least_weight })

  usual = world.machines[0].cost
  slowdown = (10.0.pow(6.0 * world.rng.float()), world.rng.between(1, 200))
  for (factor, rounds) in [(1.0, 40), slowdown, (1.0, 60)] {
    world.machines[0].cost = factor * usual
    _ = world.run(edit balancer, rounds)
  }

  expect largest_gap(world.utilizations(balancer.tables), best_utilizations(world)) < 0.05
  expect is_sound(balancer, world.machines[0])
}
