// Which servers a round names as out of balance.
import loadweights { Balancer, Imbalance, Settings, Table }
import ../demo/simulation { Clients, Machine, World, random_world }
import ./support/checks { are_named, check_names, names, names_nobody }
import ./support/exits { Exit, take_out, without_first }
import ./support/model { best_utilizations, common_level }
import ./support/schedule { Courier, Schedule }
import ./support/trio { Trio }
import ./support/worlds {
  abc, equal_world, fine_settings, ring_world, run_dips, run_waves, settings, tied_to,
}

test "the first round names a server that a group is stuck with, and one that nobody reaches" {
  var world = equal_world(["a", "b", "c", "d"], [(800.0, ["a"]), (800.0, ["a", "b", "c"])])
  var balancer = world.balancer(fine_settings)
  round = world.run(edit balancer, 1)
  expect names(round.overloaded) == ["a"] and names(round.underloaded) == ["d"]

  var lenient = world.balancer(Settings { ..fine_settings, tolerance: 0.41 })
  expect world.run(edit lenient, 1).overloaded.is_empty()
}

test "with full reach nobody is named, however far from balance" {
  var world = World { ..random_world(u64(each(0..10)), 6, 3, 6), noise: 0.1 }
  world.machines[0].background = 0.99
  world.machines[1].is_silent = true
  var balancer = world.balancer(fine_settings)
  for _ in 0..30 { expect names_nobody(world.run(edit balancer, 1)) }
}

test "the names leave out a stale server, and the traffic that goes to it" {
  var world = equal_world(abc, [(1600.0, ["a", "c"]), (200.0, ["b"])])
  world.machines[2].is_silent = true
  var balancer = world.balancer(fine_settings)
  round = world.run(edit balancer, 1)
  expect names(round.overloaded) == ["a"] and names(round.underloaded) == ["b"]
  expect (round.overloaded[0].within_reach - 0.8).abs() < 0.001
  expect (round.overloaded[0].with_full_reach - 0.5).abs() < 0.001
}

// One group sends 800 requests a second to a and c, and another sends 400 to b.
fn split_trio() -> Trio { Trio(groups: [(800.0, ["a", "c"]), (400.0, ["b"])]) }

// Each named server, with its two figures as percentages.
fn figures(imbalances: [Imbalance]) -> List<(Text, F64, F64)> {
  imbalances.map(named => {
    (named.server, (100.0 * named.within_reach).round(), (100.0 * named.with_full_reach).round())
  })
}

test "servers are named by where they'll settle once a drain is over" {
  var trio = split_trio()
  expect names_nobody(trio.run())
  trio.world.machines[2].is_silent = each(false, true)
  _ = trio.run(4)
  trio.balancer.drain("c")
  for _ in 0..12 {
    round = trio.run()
    expect figures(round.overloaded) == [("a", 80.0, 60.0)]
    expect figures(round.underloaded) == [("b", 40.0, 60.0)]
  }
}

test "the first round of a fall names the servers that the model finds at its end" {
  var world = ring_world(each(0..10))

  // A least weight makes no difference to the names.
  var balancer = world.balancer(Settings { ..fine_settings, least_weight: each(0, 2000) })
  run_dips(edit world, edit balancer, dips: 10, rounds: 1)
  take_out(edit world, edit balancer, 0, :drained)
  take_out(edit world, edit balancer, 1, each(Exit.drained, Exit.broken))
  first = world.run(edit balancer, 1)

  last = world.run(edit balancer, 50)
  check_names(without_first(world, 2, last.tables), first, fine_settings.tolerance)
}

test "the names leave out a failing server's trickle" {
  var trio = split_trio()
  trio.world.machines[2].is_broken = true

  // The trickle is 23 of 900, which is 20 requests a second.
  for _ in 0..12 {
    round = trio.run()
    expect figures(round.overloaded) == [("a", 78.0, 59.0)]
    expect figures(round.underloaded) == [("b", 40.0, 59.0)]
  }
}

test "the names leave out the traffic of a group that reaches only a draining server" {
  var trio = split_trio()
  trio.balancer.drain("b")
  expect names_nobody(trio.run())
}

test "servers that have had no requests are supposed to be like the draining one" {
  var trio = split_trio()
  trio.world.clients[1].demand = 0.0
  tables = [Table { ..trio.balancer.tables[0], weights: [0, 900] }, trio.balancer.tables[1]]
  trio.balancer = Balancer.resume(trio.world.server_names(), tables, trio.balancer.settings)
  trio.balancer.drain("c")
  expect figures(trio.run().overloaded) == [("a", 80.0, 40.0)]
}

test "a small group doesn't get a server that's busy with background load named" {
  (cost, background, demand) =
    each((0.001, 0.85, 10.0), (0.001, 0.99, 10.0), (0.0003, 0.85, 24.0), (0.01, 0.85, 1.0))
  var world = tied_to(Machine { name: "c", cost, background }, demand)
  var balancer = world.balancer(fine_settings)
  expect run_waves(edit world, edit balancer, 100)[10..].all(names_nobody)

  estimate = balancer.estimate("c") else panic("it has reported")
  expect estimate.cost_per_request is some(measured) and 0.98 < measured / cost < 1.02
  expect (estimate.background - background).abs() < 0.001 and estimate.is_measured
}

test "a group that's too small to measure the cost by doesn't get a busy server named" {
  c = Machine { name: "c", cost: 0.001, background: 0.85 }
  var world = World { ..tied_to(c, 0.4), noise: each(0.0, 0.01) }
  var balancer = world.balancer(fine_settings)
  expect run_waves(edit world, edit balancer, 100)[30..].all(names_nobody)
  expect balancer.estimate("c")?.is_measured == false
}

test "a group that adds more than the tolerance to a busy server gets it named" {
  var world = tied_to(Machine { name: "c", cost: 0.001, background: 0.85 }, 24.0)
  var balancer = world.balancer(fine_settings)
  _ = run_waves(edit world, edit balancer, 100)
  overloaded = world.run(edit balancer, 1).overloaded
  expect names(overloaded) == ["c"]
  expect (overloaded[0].within_reach - 0.874).abs() < 0.001
  expect (overloaded[0].with_full_reach - 0.85).abs() < 0.001
}

test "the servers that are named are those that the model finds" {
  var world = random_world(u64(each(0..15)), 6, each(2, 4, 8), each(1, 2, 3))
  var balancer = world.balancer(fine_settings)
  run_dips(edit world, edit balancer, dips: 30, rounds: 1)
  round = world.run(edit balancer, 20)
  best = best_utilizations(world)

  // Nothing can know the cost of a server that has had no requests, so it's given each extreme.
  demand = world.clients.sum(clients => clients.demand)
  levels = [0.0005, 0.002].map(cost => {
    machines = world.machines.map(machine => {
      is_known = balancer.estimate(machine.name)?.cost_per_request is not none
      Machine { ..machine, cost: if is_known { machine.cost } else { cost } }
    })

    common_level(machines, demand)
  })

  margin = 0.002
  for at, machine in world.machines {
    most_excess = best[at] - max(levels[0], machine.background) + margin
    least_excess = best[at] - max(levels[1], machine.background) - margin
    is_over = names(round.overloaded).has(machine.name)
    is_under = names(round.underloaded).has(machine.name)
    expect if is_over { most_excess > 0.02 } else { least_excess <= 0.02 }
    expect if is_under { least_excess < -0.02 } else { most_excess >= -0.02 }

    for named in round.overloaded + round.underloaded {
      if named.server != machine.name { continue }
      expect (named.within_reach - best[at]).abs() < margin
      expect least_excess <= named.within_reach - named.with_full_reach <= most_excess
    }
  }
}

test "the names' figures suppose no least weight" {
  var world = equal_world(["a", "b"], [(450.0, ["a", "b"]), (900.0, ["b"])])
  var balancer = world.balancer(Settings { ..settings, least_weight: 40 })
  round = world.run(edit balancer, 100)
  expect round.tables[0].weights == [860, 40]
  expect are_named(round.overloaded, ["b"], 0.9, 0.675)
  expect are_named(round.underloaded, ["a"], 0.45, 0.675)
}

test "a small group's least weights don't hide that reach keeps two servers apart" {
  var world = equal_world(["a", "b"], [(450.0, ["a"]), (550.0, ["b"]), (10.0, ["a", "b"])])
  var balancer = world.balancer(Settings { ..settings, least_weight: each(0, 40, 100) })
  round = world.run(edit balancer, 100)
  expect are_named(round.overloaded, ["b"], 0.55, 0.505)
  expect are_named(round.underloaded, ["a"], 0.46, 0.505)
}

test "a small group's least weights don't hide that reach keeps two halves of a fleet apart" {
  cool: List<Text> = ["a", "b", "c", "d"]
  hot: List<Text> = ["e", "f", "g", "h"]
  var world = equal_world(cool + hot, [(1700.0, cool), (2300.0, hot), (8.0, cool + hot)])
  var balancer = world.balancer(Settings { ..settings, least_weight: each(0, 50) })
  round = world.run(edit balancer, 100)
  expect are_named(round.overloaded, hot, 0.575, 0.501)
  expect are_named(round.underloaded, cool, 0.427, 0.501)
}

test "a server isn't named because a large group's least weight keeps it hot" {
  var groups: List<(F64, List<Text>)> = [(450.0, ["b"]), (600.0, ["a", "b"])]
  groups.grow_by(5, (2.0, ["a"]))
  var world = equal_world(["a", "b"], groups)
  var balancer = world.balancer(Settings { ..settings, least_weight: 300 })
  for rounds in [100, 900] {
    round = world.run(edit balancer, rounds)
    expect round.tables[1].weights == [600, 300]
    expect names_nobody(round)
  }
}

// Each server has a group to itself, so no one round can show what the two other groups send.
fn ambiguous_world(seed: Int) -> World {
  var world = random_world(u64(seed), 4, 2, 2)
  world.clients[0].reaches = ["s0", "s1", "s2"]
  world.clients[1].reaches = ["s2", "s3"]
  for edit clients in world.clients { clients.demand *= world.rng.float().powi(3) }
  for edit machine in world.machines {
    machine = Machine { name: machine.name, cost: 0.001 }
    demand = 600.0 * world.rng.float()
    world.clients.push(Clients { name: machine.name, demand, reaches: [machine.name] })
  }

  world
}

test "whatever the least weight, the names are those that the model finds from reach alone" {
  var world = ambiguous_world(each(0..30))
  var balancer = world.balancer(Settings { ..settings, least_weight: each(0, 40, 120, 250) })
  round = world.run(edit balancer, 60)
  check_names(world, round, settings.tolerance)

  // They're the same after a spike on one server.
  group = 2 + world.rng.below(4)
  world.clients[group].demand += 2500.0
  _ = world.run(edit balancer, each(1, 20))
  world.clients[group].demand -= 2500.0
  later = world.run(edit balancer, 60)
  check_names(world, later, settings.tolerance)
}

test "a least weight doesn't change the names if reports are late, or overlap" {
  schedule = Schedule { interval: 1, window: each(1, 6), delay: each(2, 5) }
  var world = ambiguous_world(each(0..10))
  var balancer = world.balancer(Settings { ..settings, stale_after: 10m, least_weight: 120 })
  var courier = Courier { schedule }
  courier.run(edit world, edit balancer, 100)
  check_names(world, balancer.rebalance(world.now), settings.tolerance)
}
