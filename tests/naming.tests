// Which servers a round names as out of balance.
import loadweights { Imbalance, Settings }
import ../demo/simulation { Clients, Machine, World, random_world }
import ./model { best_utilizations, common_level }

const settings = Settings { total: 10_000, step_limit: 500, stale_after: 60s }

fn names(imbalances: [Imbalance]) -> List<Text> { imbalances.map(imbalance => imbalance.server) }

test "the first round names a server that a group is stuck with, and one that nobody reaches" {
  var world = World {
    machines: ["a", "b", "c", "d"].map(name => Machine { name, cost: 0.001 }),
    clients: [
      Clients { name: "stuck", demand: 800.0, reaches: ["a"] },
      Clients { name: "free", demand: 800.0, reaches: ["a", "b", "c"] },
    ],
  }

  var balancer = world.balancer(settings)
  round = world.run(edit balancer, 1)
  expect names(round.overloaded) == ["a"] and names(round.underloaded) == ["d"]

  var lenient = world.balancer(Settings { ..settings, tolerance: 0.41 })
  expect world.run(edit lenient, 1).overloaded.is_empty()
}

test "with full reach nobody is named, however far from balance" {
  var world = World { ..random_world(u64(each(0..10)), 6, 3, 6), noise: 0.1 }
  world.machines[0].background = 0.99
  world.machines[1].is_silent = true
  var balancer = world.balancer(settings)
  for _ in 0..30 {
    round = world.run(edit balancer, 1)
    expect round.overloaded.is_empty() and round.underloaded.is_empty()
  }
}

test "the servers that are named are those that the model finds" {
  var world = random_world(u64(each(0..15)), 6, each(2, 4, 8), each(1, 2, 3))
  var balancer = world.balancer(settings)

  // Traffic that rises and falls shows each cost, even where the weights can't move.
  for round in 0..60 {
    for edit clients in world.clients {
      clients.demand *= if round % 2 == 0 { 0.5 } else { 2.0 }
    }

    _ = world.run(edit balancer, 1)
  }

  round = world.run(edit balancer, 20)
  best = best_utilizations(world)

  // Nothing can know the cost of a server that has had no requests, so it's given each extreme.
  demand = world.clients.sum(clients => clients.demand)
  levels = [0.0005, 0.002].map(cost => {
    machines = world.machines.map(machine => {
      is_known = balancer.estimate(machine.name)?.cost_per_request is not none
      Machine { ..machine, cost: if is_known { machine.cost } else { cost } }
    })

    common_level(machines, demand)
  })

  margin = 0.002
  for at, machine in world.machines {
    most_excess = best[at] - max(levels[0], machine.background) + margin
    least_excess = best[at] - max(levels[1], machine.background) - margin
    is_over = names(round.overloaded).has(machine.name)
    is_under = names(round.underloaded).has(machine.name)
    expect if is_over { most_excess > 0.02 } else { least_excess <= 0.02 }
    expect if is_under { least_excess < -0.02 } else { most_excess >= -0.02 }

    for named in round.overloaded + round.underloaded {
      if named.server != machine.name { continue }
      expect (named.within_reach - best[at]).abs() < margin
      expect least_excess <= named.within_reach - named.with_full_reach <= most_excess
    }
  }
}
