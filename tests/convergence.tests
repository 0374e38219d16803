// Runs the balancer in a closed loop with simulated servers.
import loadweights { Balancer, Report, Settings, Table, Total }
import ../demo/simulation { Machine, World, random_world }
import ./support/checks { distance_from_best }
import ./support/model { best_utilizations, largest_gap, with_least_weight }
import ./support/schedule { Courier, Schedule }
import ./support/worlds { equal_world, fine_settings }

fn peak(world: World, balancer: Balancer) -> F64 {
  world.utilizations(balancer.tables).max() else panic("the world has servers")
}

test "random fleets reach the best balance that their reach allows" {
  var world = random_world(u64(each(0..10)), 6, each(2, 4, 12), each(2, 3, 6))
  var balancer = world.balancer(fine_settings)
  _ = world.run(edit balancer, 60)
  expect distance_from_best(world, balancer) < 0.002
}

test "the busiest server doesn't get busier on the way" {
  var world = random_world(u64(each(0..20)), 8, each(4, 12), 3)
  var balancer = world.balancer(fine_settings)
  for _ in 0..30 {
    before = peak(world, balancer)
    _ = world.run(edit balancer, 1)
    expect peak(world, balancer) < before + 0.005
  }
}

test "balanced weights come to rest" {
  var world = random_world(u64(each(0..10)), 6, 4, 3)
  var balancer = world.balancer(fine_settings)
  settled = world.run(edit balancer, 100).tables
  for _ in 0..100 { expect world.run(edit balancer, 1).tables == settled }
}

test "noisy reports don't shake a balanced fleet" {
  var world = World { ..random_world(u64(each(0..10)), 6, 4, 3), noise: 0.03 }
  best = best_utilizations(world)
  var balancer = world.balancer(fine_settings)
  _ = world.run(edit balancer, 60)
  for _ in 0..500 {
    tables = world.run(edit balancer, 1).tables
    expect largest_gap(world.utilizations(tables), best) < 0.06
  }
}

test "costs and backgrounds are learned from noisy reports while the weights move" {
  var world = World { ..random_world(u64(each(0..10)), 6, 4, 6), noise: 0.03 }
  var balancer = world.balancer(fine_settings)
  _ = world.run(edit balancer, 500)
  for machine in world.machines {
    estimate = balancer.estimate(machine.name) else panic("it has reported")
    expect estimate.cost_per_request is some(cost) and 0.7 < cost / machine.cost < 1.3
    expect (estimate.background - machine.background).abs() < 0.1
  }
}

test "reports that arrive two rounds late still lead to balance" {
  var world = random_world(u64(each(0..10)), 6, 4, 3)
  var balancer = world.balancer(fine_settings)
  var courier = Courier { schedule: Schedule { interval: 1, window: 1, delay: 2 } }
  courier.run(edit world, edit balancer, 80)
  expect distance_from_best(world, balancer) < 0.002
}

type Upset = batch_job | slow_release | surge | group_goes_idle

test "balance returns after an upset" {
  var world = random_world(u64(each(0..10)), 6, 4, 3)
  var balancer = world.balancer(fine_settings)
  _ = world.run(edit balancer, 60)
  match each(Upset.all) {
    :batch_job => world.machines[0].background += 0.5
    :slow_release => world.machines[0].cost *= 4.0
    :surge => world.clients[0].demand *= 3.0
    :group_goes_idle => world.clients[0].demand = 0.0
  }

  _ = world.run(edit balancer, 60)
  expect distance_from_best(world, balancer) < 0.002
}

// Makes the first server this many times slower for 50 rounds, and then as fast as it was.
fn distance_after_slowdown(seed: Int, total: Total, slowdown: F64) -> F64 {
  var world = random_world(u64(seed), 4, 1, 4)
  var balancer = world.balancer(Settings { ..fine_settings, total, step_limit: total / 20 })
  _ = world.run(edit balancer, 50)
  world.machines[0].cost *= slowdown
  _ = world.run(edit balancer, 50)
  world.machines[0].cost /= slowdown
  _ = world.run(edit balancer, 150)
  distance_from_best(world, balancer)
}

test "a server that lost all its weight while it was slow gets it back" {
  expect distance_after_slowdown(1, 400, 300.0) < 0.02
}

test "balance returns after a slowdown of any size, whatever the total" {
  total = each(400, 10_000, 1_000_000)
  expect distance_after_slowdown(each(0..4), total, each(10.0, 1e3, 1e5)) < 0.02
}

test "a server that stays too slow is only tried now and then, with one unit of weight" {
  var world = random_world(u64(each(0..4)), 4, 1, 4)
  var balancer = world.balancer(Settings { ..fine_settings, total: 400, step_limit: 20 })
  world.machines[0].cost *= 1e4
  _ = world.run(edit balancer, 50)
  weights = List.filled_by(500, _ => world.run(edit balancer, 1).tables[0].weight("s0"))
  expect weights.max() == 1 and weights.sum() < 50
}

test "balance returns after one absurd report" {
  var world = random_world(u64(each(0..3)), 4, 3, 4)
  var balancer = world.balancer(fine_settings)
  _ = world.run(edit balancer, 40)

  world.now += 10s
  absurd = Report {
    server: "s0",
    ended_at: world.now,
    period: each(1us, 100_000_000h),
    requests: each(0, 1, Int.max_value()),
    utilization: each(0.0, 50.0, 1e6),
  }

  balancer.record(absurd, world.now)
  _ = balancer.rebalance(world.now)
  _ = world.run(edit balancer, 100)
  expect distance_from_best(world, balancer) < 0.002
}

test "a server that's pegged at full utilization is relieved" {
  var world = World { ..random_world(u64(each(0..10)), 6, 3, 6), ceiling: 1.0 }
  world.machines[0].cost = 0.02
  var balancer = world.balancer(fine_settings)
  _ = world.run(edit balancer, 60)
  expect distance_from_best(world, balancer) < 0.01
}

test "the others balance while one server is silent, and it joins when it reports" {
  var world = random_world(1, 4, 3, 4)
  world.machines[0].is_silent = true
  var balancer = world.balancer(fine_settings)
  tables = world.run(edit balancer, 40).tables
  others = world.utilizations(tables)[1..]
  expect tables.all(table => table.weight("s0") == 2500)
  expect others.all(utilization => (utilization - others[0]).abs() < 0.002)

  world.machines[0].is_silent = false
  _ = world.run(edit balancer, 40)
  expect distance_from_best(world, balancer) < 0.002
}

test "a server whose load is nearly all background isn't taken for a slow one" {
  var world = equal_world(["a", "b"], [(700.0, ["a", "b"])])
  world.machines[1].background = each(0.5, 0.6, 0.65)
  weight = each(0, 1, 5)
  table = Table { group: "g0", servers: ["a", "b"], weights: [10_000 - weight, weight] }
  var balancer = Balancer.resume(world.server_names(), [table], fine_settings)
  _ = world.run(edit balancer, 40)
  expect distance_from_best(world, balancer) < 0.002
}

test "load travels the length of a chain of 100 servers" {
  servers = List.filled_by(100, at => "s{at}")
  var world = equal_world(servers, List.filled_by(99, at => (500.0, copy servers[at..at + 2])))

  // The first half's extra background has to be made up for through every group in between.
  for edit machine in world.machines[..50] { machine.background = 0.005 }
  var balancer = world.balancer(fine_settings)
  tables = world.run(edit balancer, 60).tables
  expect largest_gap(world.utilizations(tables), List.filled(100, 0.4975)) < 0.001
}

test "many groups of very unequal size each settle on their coolest servers" {
  var world = random_world(u64(each(0..6)), 30, 100, 3)
  for at, edit clients in world.clients {
    clients.demand *= if at % 5 == 0 { 4.0 } else { 0.002 }
  }

  var balancer = world.balancer(fine_settings)
  tables = world.run(edit balancer, 80).tables

  var utilizations = Map<Text, F64>()
  for at, utilization in world.utilizations(tables) { utilizations["s{at}"] = utilization }
  for table in tables {
    for used in table.servers.filter(server => table.weight(server) > 0) {
      expect table.servers.all(other => utilizations[used] < utilizations[other] + 0.02)
    }
  }
}

fn all_on_first(table: Table) -> Table {
  weights = List.filled_by(table.servers.size, at => if at == 0 { fine_settings.total } else { 0 })
  Table { ..table, weights }
}

test "random fleets reach the best balance that a least weight allows, and stay there" {
  var world = random_world(u64(each(0..4)), 6, each(2, 12), each(2, 3, 6))
  chosen = Settings { ..fine_settings, least_weight: each(100, 1000, 2000) }
  var balancer = world.balancer(chosen)
  if each(false, true) {
    balancer = Balancer.resume(world.server_names(), balancer.tables.map(all_on_first), chosen)
  }

  best = best_utilizations(with_least_weight(world, chosen.least_weight, chosen.total))
  _ = world.run(edit balancer, 100)
  for _ in 0..40 {
    tables = world.run(edit balancer, 1).tables
    expect largest_gap(world.utilizations(tables), best) < 0.002
  }
}

test "the rest balance around a server that's held at the least weight, until it recovers" {
  var world = random_world(u64(each(0..4)), 6, 4, each(3, 6))
  var balancer = world.balancer(Settings { ..fine_settings, least_weight: each(10, 1000) })
  usual = copy world.machines[0]
  upset = each(Machine { ..usual, background: 1.5 }, Machine { ..usual, cost: 1e4 * usual.cost })
  for machine in [upset, usual] {
    world.machines[0] = machine
    _ = world.run(edit balancer, 60)
    expect distance_from_best(world, balancer) < 0.002
  }
}
