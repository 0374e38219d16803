// Spikes of traffic that peg a server's readings.
import ./model { is_sound }
import ./trio { are_named, equal_world, settings }

test "a server is named as before once its spike is over" {
  var world = equal_world(["a", "b"], [(850.0, ["a"]), (550.0, ["b"])])
  world.ceiling = 1.0
  var balancer = world.balancer(settings)
  _ = world.run(edit balancer, 100)
  world.clients[0].demand = 3400.0
  _ = world.run(edit balancer, each(1, 30))
  world.clients[0].demand = 850.0

  round = world.run(edit balancer, 100)
  expect are_named(round.overloaded, ["a"], 0.85, 0.7)
  expect are_named(round.underloaded, ["b"], 0.55, 0.7)
  expect is_sound(balancer, world.machines[0])
}
