// Which servers a round names as out of balance.
import loadweights { Balancer, Imbalance, Round, Settings, Table }
import ../demo/simulation { Clients, Machine, World, random_world }
import ./support/checks { is_measured, names, names_nobody }
import ./support/model { best_utilizations, common_level }
import ./support/trio { Trio }
import ./support/worlds { abc, equal_world, fine_settings, run_dips }

test "the first round names a server that a group is stuck with, and one that nobody reaches" {
  var world = equal_world(["a", "b", "c", "d"], [(800.0, ["a"]), (800.0, ["a", "b", "c"])])
  var balancer = world.balancer(fine_settings)
  round = world.run(edit balancer, 1)
  expect names(round.overloaded) == ["a"] and names(round.underloaded) == ["d"]

  var lenient = world.balancer(Settings { ..fine_settings, tolerance: 0.41 })
  expect world.run(edit lenient, 1).overloaded.is_empty()
}

test "with full reach nobody is named, however far from balance" {
  var world = World { ..random_world(u64(each(0..10)), 6, 3, 6), noise: 0.1 }
  world.machines[0].background = 0.99
  world.machines[1].is_silent = true
  var balancer = world.balancer(fine_settings)
  for _ in 0..30 { expect names_nobody(world.run(edit balancer, 1)) }
}

test "a stale server, and the traffic that goes to it, are left out" {
  var world = equal_world(abc, [(1600.0, ["a", "c"]), (200.0, ["b"])])
  world.machines[2].is_silent = true
  var balancer = world.balancer(fine_settings)
  round = world.run(edit balancer, 1)
  expect names(round.overloaded) == ["a"] and names(round.underloaded) == ["b"]
  expect (round.overloaded[0].within_reach - 0.8).abs() < 0.001
  expect (round.overloaded[0].with_full_reach - 0.5).abs() < 0.001
}

// One group sends 800 requests a second to a and c, and another sends 400 to b.
fn split_trio() -> Trio { Trio(groups: [(800.0, ["a", "c"]), (400.0, ["b"])]) }

// Each named server, with its two figures as percentages.
fn figures(imbalances: [Imbalance]) -> List<(Text, F64, F64)> {
  imbalances.map(named => {
    (named.server, (100.0 * named.within_reach).round(), (100.0 * named.with_full_reach).round())
  })
}

test "servers are named by where they'll settle once a drain is over" {
  var trio = split_trio()
  expect names_nobody(trio.run())
  trio.world.machines[2].is_silent = each(false, true)
  _ = trio.run(4)
  trio.balancer.drain("c")
  for _ in 0..12 {
    round = trio.run()
    expect figures(round.overloaded) == [("a", 80.0, 60.0)]
    expect figures(round.underloaded) == [("b", 40.0, 60.0)]
  }
}

test "a failing server's trickle is left out" {
  var trio = split_trio()
  trio.world.machines[2].is_broken = true

  // The trickle is 23 of 900, which is 20 requests a second.
  for _ in 0..12 {
    round = trio.run()
    expect figures(round.overloaded) == [("a", 78.0, 59.0)]
    expect figures(round.underloaded) == [("b", 40.0, 59.0)]
  }
}

test "so is the traffic of a group that has nowhere else to send it" {
  var trio = split_trio()
  trio.balancer.drain("b")
  expect names_nobody(trio.run())
}

test "servers that have had no requests are supposed to be like the draining one" {
  var trio = split_trio()
  trio.world.clients[1].demand = 0.0
  tables = [Table { ..trio.balancer.tables[0], weights: [0, 900] }, trio.balancer.tables[1]]
  trio.balancer = Balancer.resume(trio.world.server_names(), tables, trio.balancer.settings)
  trio.balancer.drain("c")
  expect figures(trio.run().overloaded) == [("a", 80.0, 40.0)]
}

// One group shares a and b, and another is tied to c.
fn tied_to(c: Machine, demand: F64) -> World {
  var world = equal_world(["a", "b"], [(800.0, ["a", "b"]), (demand, ["c"])])
  for edit machine in world.machines { machine.background = 0.05 }
  world.machines.push(c)
  world
}

// Runs three rounds for each wave, at a half, one and a half, and one times the demands.
fn World.run_waves(edit self, edit balancer: Balancer, waves: Int) -> List<Round> {
  usual = copy @clients
  List.filled_by(3 * waves, round => {
    scale = [0.5, 1.5, 1.0][round % 3]
    @clients = usual.map(clients => Clients { ..clients, demand: scale * clients.demand })
    @run(edit balancer, 1)
  })
}

test "a small group doesn't get a server that's busy with background load named" {
  (cost, background, demand) =
    each((0.001, 0.85, 10.0), (0.001, 0.99, 10.0), (0.0003, 0.85, 24.0), (0.01, 0.85, 1.0))
  var world = tied_to(Machine { name: "c", cost, background }, demand)
  var balancer = world.balancer(fine_settings)
  expect world.run_waves(edit balancer, 100)[10..].all(names_nobody)

  estimate = balancer.estimate("c") else panic("it has reported")
  expect estimate.cost_per_request is some(measured) and 0.98 < measured / cost < 1.02
  expect (estimate.background - background).abs() < 0.001 and estimate.is_measured
}

test "nor does a group that's too small to measure the cost by" {
  c = Machine { name: "c", cost: 0.001, background: 0.85 }
  var world = World { ..tied_to(c, 0.4), noise: each(0.0, 0.01) }
  var balancer = world.balancer(fine_settings)
  expect world.run_waves(edit balancer, 100)[30..].all(names_nobody)
  expect balancer.estimate("c")?.is_measured == false
}

test "a group that adds more than the tolerance to a busy server gets it named" {
  var world = tied_to(Machine { name: "c", cost: 0.001, background: 0.85 }, 24.0)
  var balancer = world.balancer(fine_settings)
  _ = world.run_waves(edit balancer, 100)
  overloaded = world.run(edit balancer, 1).overloaded
  expect names(overloaded) == ["c"]
  expect (overloaded[0].within_reach - 0.874).abs() < 0.001
  expect (overloaded[0].with_full_reach - 0.85).abs() < 0.001
}

test "a server that its group keeps pegged is named, though its requests seem free" {
  var world = World { ..tied_to(Machine { name: "c", cost: 0.004 }, 600.0), ceiling: 1.0 }
  world.clients[0].demand = each(0.0, 800.0)
  var balancer = world.balancer(fine_settings)
  expect world.run_waves(edit balancer, 100).all(round => names(round.overloaded) == ["c"])
  expect balancer.estimate("c")?.is_measured == false
}

test "so is one that was measured before it was pegged" {
  var world = World { ..tied_to(Machine { name: "c", cost: 0.004 }, 100.0), ceiling: 1.0 }
  world.noise = each(0.0, 0.03)
  var balancer = world.balancer(fine_settings)
  _ = world.run_waves(edit balancer, 30)
  world.clients[1].demand = 600.0
  expect world.run_waves(edit balancer, 100).all(round => names(round.overloaded) == ["c"])
}

test "a pegged server is named though the rest of the fleet is at 80%" {
  var world = World { ..tied_to(Machine { name: "c", cost: 0.001 }, 0.0), ceiling: 1.0 }
  world.clients[0].demand = 1500.0
  var balancer = world.balancer(fine_settings)
  for round in 0..100 {
    world.clients[1].demand = [1020.0, 1180.0, 1100.0][round % 3]
    expect names(world.run(edit balancer, 1).overloaded) == ["c"]
  }
}

test "a fast server that's pegged isn't blamed for more than its whole load" {
  var world = World { ..tied_to(Machine { name: "c", cost: 0.0001 }, 10_000.0), ceiling: 1.0 }
  for edit machine in world.machines { machine.background = 0.0 }
  var balancer = world.balancer(fine_settings)
  named = world.run(edit balancer, 1).overloaded[0]
  expect (named.with_full_reach - common_level(world.machines, 10_800.0)).abs() < 0.001
}

test "a nearly full server isn't named for requests that are measured to be cheap" {
  var world = tied_to(Machine { name: "c", cost: 0.0001, background: 0.96 }, 100.0)
  var balancer = world.balancer(fine_settings)
  rounds = world.run_waves(edit balancer, 100)
  expect is_measured(balancer, "c")
  expect rounds[100..].all(round => round.overloaded.is_empty())
}

test "a full server is named if full reach would relieve it, and otherwise only if pegged" {
  cost = each(0.0003, 0.001, 0.004)
  (background, load) = each((0.0, 1.1), (0.5, 0.6), (0.5, 0.47), (0.96, 0.012), (1.5, 0.012))
  var world = tied_to(Machine { name: "c", cost, background }, 0.0)
  world.ceiling = if background < 1.0 { 1.0 } else { F64.infinity() }
  world.clients[0].demand = each(400.0, 1200.0, 1600.0)
  level = common_level(world.machines, world.clients[0].demand + load / cost)
  relief = min(background + load, world.ceiling) - max(level, background)

  // The load swings by enough to measure its cost, but a pegged server stays pegged.
  var balancer = world.balancer(fine_settings)
  for round in 0..150 {
    world.clients[1].demand = (load + [-0.01, 0.01, 0.0][round % 3]) / cost
    _ = world.run(edit balancer, 1)
  }

  is_named = names(world.run(edit balancer, 1).overloaded).has("c")
  is_pegged = background + load > world.ceiling

  // A pegged server doesn't show that it's too far over for even the whole fleet to relieve it.
  if relief > 0.02 { expect is_named } else if not is_pegged { expect not is_named }
}

test "the servers that are named are those that the model finds" {
  var world = random_world(u64(each(0..15)), 6, each(2, 4, 8), each(1, 2, 3))
  var balancer = world.balancer(fine_settings)
  run_dips(edit world, edit balancer, dips: 30, rounds: 1)
  round = world.run(edit balancer, 20)
  best = best_utilizations(world)

  // Nothing can know the cost of a server that has had no requests, so it's given each extreme.
  demand = world.clients.sum(clients => clients.demand)
  levels = [0.0005, 0.002].map(cost => {
    machines = world.machines.map(machine => {
      is_known = balancer.estimate(machine.name)?.cost_per_request is not none
      Machine { ..machine, cost: if is_known { machine.cost } else { cost } }
    })

    common_level(machines, demand)
  })

  margin = 0.002
  for at, machine in world.machines {
    most_excess = best[at] - max(levels[0], machine.background) + margin
    least_excess = best[at] - max(levels[1], machine.background) - margin
    is_over = names(round.overloaded).has(machine.name)
    is_under = names(round.underloaded).has(machine.name)
    expect if is_over { most_excess > 0.02 } else { least_excess <= 0.02 }
    expect if is_under { least_excess < -0.02 } else { most_excess >= -0.02 }

    for named in round.overloaded + round.underloaded {
      if named.server != machine.name { continue }
      expect (named.within_reach - best[at]).abs() < margin
      expect least_excess <= named.within_reach - named.with_full_reach <= most_excess
    }
  }
}
