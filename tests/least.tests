// The least weight, first in small fleets whose answers can be worked out by hand, and then in
// random ones.
import loadweights { Balancer, Settings, Table, Weight }
import ../demo/simulation { Machine, random_world }
import ./support/checks { distance, distance_from_best, names_nobody, runs_at }
import ./support/model { best_utilizations, largest_gap, with_least_weight }
import ./support/trio { Trio }
import ./support/worlds { abc, equal_world, fine_settings, settings }

// No round has run, and c has a background load of 0.9.
fn hot_trio(least_weight: Weight = 40, groups: [(F64, List<Text>)] = [(900.0, abc)]) -> Trio {
  var world = equal_world(abc, groups)
  world.machines[2].background = 0.9
  Trio { world, balancer: world.balancer(Settings { ..settings, least_weight }) }
}

expect settings.least_weight == 0

expect [-1, 0, 0xffff_ffff, 0x1_0000_0000].map(number => Weight.of(number) is not none)
  == [false, true, true, false]

test "a hot server keeps the least weight, and nobody is named for it" {
  (least, others) = each((40, 430), (0, 450))
  var trio = hot_trio(least)
  for _ in 0..99 { expect trio.run().tables[0].weight("c") >= least }
  last = trio.run()
  expect last.tables[0].weight("c") == least
  expect distance(last.tables[0].weights, [others, others, least]) <= 5
  expect names_nobody(last)
}

test "a least weight can overload a slow server, and nobody is named for it" {
  var world = equal_world(abc, [(900.0, abc)])
  world.machines[2].cost = 0.05
  var balancer = world.balancer(Settings { ..settings, least_weight: 40 })
  round = world.run(edit balancer, 100)
  expect round.tables[0].weights == [430, 430, 40] and runs_at(world, balancer, [0.43, 0.43, 2.0])
  expect names_nobody(round)
}

test "a server that cools down rises from the least weight" {
  var trio = hot_trio()
  _ = trio.run(100)
  trio.world.machines[2].background = 0.0
  expect distance(trio.run(100).tables[0].weights, [300, 300, 300]) <= 5
}

test "another group makes up for the traffic that a least weight carries" {
  (least, second) = each((40, [235, 665]), (0, [225, 675]))
  var trio = hot_trio(least, [(450.0, ["a", "c"]), (900.0, ["a", "b"])])
  tables = trio.run(100).tables
  expect tables[0].weights == [900 - least, least] and distance(tables[1].weights, second) <= 3
}

test "a least weight of an even share or more keeps the weights even" {
  var trio = hot_trio(each(300, 301, 0xffff_ffff))
  for _ in 0..100 { expect trio.run().tables[0].weights == [300, 300, 300] }
}

test "each group has its own even share, which is rounded down" {
  var trio = hot_trio(groups: [(300.0, abc), (300.0, ["a", "c"])])
  trio.balancer = trio.world.balancer(Settings { ..settings, total: 1001, least_weight: 400 })
  expect trio.run(50).tables.map(table => table.weights) == [[333, 335, 333], [601, 400]]
}

fn resumed(weights: [Int], least_weight: Weight = 40) -> Trio {
  var trio = hot_trio(least_weight)
  table = Table { group: "g0", servers: abc, weights }
  trio.balancer = Balancer.resume(abc, [table], trio.balancer.settings)
  trio
}

test "resuming moves nothing, and the first round raises, with traffic or without" {
  var trio = resumed([450, 450, 0])
  trio.world.clients[0].demand = each(900.0, 0.0)
  expect trio.balancer.tables[0].weights == [450, 450, 0]
  expect trio.run().tables[0].weights == [430, 430, 40]
}

test "a server that joins starts at zero, and the next round raises it" {
  var trio = hot_trio(groups: [(900.0, ["a", "b"])])
  c = trio.world.machines.remove(2)
  trio.balancer = trio.world.balancer(trio.balancer.settings)
  _ = trio.run(5)
  trio.world.machines.push(c)
  trio.keep(abc)
  expect trio.balancer.tables[0].weights == [450, 450, 0]
  expect trio.run().tables[0].weight("c") == 40
}

test "a raise goes by the whole step limit, however hot the server is" {
  var trio = resumed([450, 450, 0], 120)
  for expected in [50, 100, 120, 120] { expect trio.run().tables[0].weight("c") == expected }
}

test "a cool server goes on past the least weight in the same round" {
  var trio = resumed([450, 450, 0])
  trio.world.machines[2].background = 0.0
  expect trio.run().tables[0].weight("c") == 50
}

test "a server isn't raised until it reports" {
  var trio = resumed([450, 450, 0])
  trio.world.machines[2].is_silent = true
  expect trio.run(5).tables[0].weights == [450, 450, 0]
  trio.world.machines[2].is_silent = false
  expect trio.run().tables[0].weight("c") == 40
}

test "a raise takes nothing from a stale server, and waits for it if it has to" {
  var trio = resumed([850, 50, 0])
  trio.world.machines[0].is_silent = true
  expect trio.run(5).tables[0].weights == [850, 40, 10]
  trio.world.machines[0].is_silent = false
  expect trio.run().tables[0].weights == [800, 60, 40]
}

test "a drain goes below the least weight, and a restored server is raised at once" {
  var trio = resumed([430, 430, 40])
  trio.balancer.drain("c")
  for _ in 0..5 { expect trio.run().drained == ["c"] }
  trio.balancer.restore("c")
  expect trio.run().tables[0].weight("c") == 40
}

test "a failing server falls to its trickle, and is raised once it has recovered" {
  var trio = resumed([430, 430, 40])
  trio.world.machines[2].is_broken = true
  expect trio.run(5).tables[0].weight("c") == 15
  trio.world.machines[2].is_broken = false
  for expected in [15, 15, 40] { expect trio.run().tables[0].weight("c") == expected }
}

test "the weight that a fall frees can be used for a raise in the same round" {
  var trio = resumed([860, 40, 0])
  trio.world.clients[0].demand = each(900.0, 0.0)
  trio.balancer.drain("a")
  expect trio.run().tables[0].weights == [810, 50, 40]
}

fn all_on_first(table: Table) -> Table {
  weights = List.filled_by(table.servers.size, at => if at == 0 { fine_settings.total } else { 0 })
  Table { ..table, weights }
}

test "random fleets reach the best balance that a least weight allows, and stay there" {
  var world = random_world(u64(each(0..4)), 6, each(2, 12), each(2, 3, 6))
  chosen = Settings { ..fine_settings, least_weight: each(100, 1000, 2000) }
  var balancer = world.balancer(chosen)
  if each(false, true) {
    balancer = Balancer.resume(world.server_names(), balancer.tables.map(all_on_first), chosen)
  }

  best = best_utilizations(with_least_weight(world, chosen.least_weight, chosen.total))
  _ = world.run(edit balancer, 100)
  for _ in 0..40 {
    tables = world.run(edit balancer, 1).tables
    expect largest_gap(world.utilizations(tables), best) < 0.002
  }
}

test "the rest balance around a server that's held at the least weight, until it recovers" {
  var world = random_world(u64(each(0..4)), 6, 4, each(3, 6))
  var balancer = world.balancer(Settings { ..fine_settings, least_weight: each(10, 1000) })
  usual = copy world.machines[0]
  upset = each(Machine { ..usual, background: 1.5 }, Machine { ..usual, cost: 1e4 * usual.cost })
  for machine in [upset, usual] {
    world.machines[0] = machine
    _ = world.run(edit balancer, 60)
    expect distance_from_best(world, balancer) < 0.002
  }
}
