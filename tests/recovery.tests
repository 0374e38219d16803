// A server that was very slow, and has recovered.
import random
import ../demo/simulation { Clients, Machine, World }
import ./model { is_sound, largest_gap }
import ./trio { abc, settings }

test "a server that was 10,000 times slower gets its share back, though readings are noisy" {
  var world = World {
    machines: abc.map(name => Machine { name, cost: 0.001 }),
    clients: [Clients { name: "all", demand: 900.0, reaches: abc }],
    noise: 0.01,
    is_steady: true,
    rng: random.new(u64(each(0..20))),
  }

  var balancer = world.balancer(settings)
  for (cost, rounds) in [(0.001, 40), (10.0, 60), (0.001, 50)] {
    world.machines[2].cost = cost
    _ = world.run(edit balancer, rounds)
  }

  expect largest_gap(world.utilizations(balancer.tables), [0.3, 0.3, 0.3]) < 0.05
  expect is_sound(balancer, world.machines[2])
}
