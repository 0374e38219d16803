// Takes servers out of simulated fleets and puts them back, and compares the balance with the best.
import loadweights { Balancer, Settings, Table }
import ../demo/simulation { Clients, World, random_world }
import ./support/checks { check_names, distance_from_best }
import ./support/model { best_utilizations, largest_gap, with_least_weight }
import ./support/worlds { fine_settings, ring_world, run_dips }

// The world without its first servers, or the traffic that these tables leave on them.
fn World.without_first(self, count: Int, tables: [Table]) -> World {
  kept = @server_names()[count..]
  clients = List.filled_by(tables.size, at => Clients {
    name: tables[at].group,
    demand: @clients[at].demand * F64(kept.sum(server => tables[at].weight(server)))
      / F64(fine_settings.total),
    reaches: tables[at].servers.filter(server => kept.has(server)),
  })

  World {
    machines: @machines[count..],
    clients: clients.filter(group => not group.reaches.is_empty()),
  }
}

type Exit = drained | drained_and_silent | broken

fn World.take_out(edit self, edit balancer: Balancer, at: Int, exit: Exit) {
  if exit is not :broken { balancer.drain(@machines[at].name) }
  @machines[at].is_silent = exit is :drained_and_silent
  @machines[at].is_broken = exit is :broken
}

fn World.put_back(edit self, edit balancer: Balancer, at: Int) {
  balancer.restore(@machines[at].name)
  @machines[at].is_silent = false
  @machines[at].is_broken = false
}

test "drains finish, the rest balance, and all balance again when the servers are back" {
  var world = random_world(u64(each(0..5)), 6, each(2, 8), each(2, 3, 6))
  var balancer = world.balancer(fine_settings)
  _ = world.run(edit balancer, 20)
  world.take_out(edit balancer, 0, :drained)
  world.take_out(edit balancer, 1, each(Exit.all))

  round = world.run(edit balancer, 80)
  for table in round.tables {
    if table.servers.any(server => balancer.is_healthy(server, world.now)) {
      expect table.servers.all(
        server => not balancer.is_draining(server) or table.weight(server) == 0
      )
    }
  }

  best = best_utilizations(world.without_first(2, round.tables))
  expect largest_gap(world.utilizations(round.tables)[2..], best) < 0.002

  for at in 0..2 { world.put_back(edit balancer, at) }
  _ = world.run(edit balancer, 80)
  expect distance_from_best(world, balancer) < 0.002
}

test "a drain finishes despite a least weight, and the rest balance as far as that allows" {
  var world = random_world(u64(each(0..5)), 6, each(2, 8), 3)
  least_weight = 1500
  var balancer = world.balancer(Settings { ..fine_settings, least_weight })
  _ = world.run(edit balancer, 20)
  world.take_out(edit balancer, 0, each(Exit.drained, Exit.drained_and_silent))

  round = world.run(edit balancer, 80)
  rest = with_least_weight(world.without_first(1, round.tables), least_weight, fine_settings.total)
  expect round.drained == ["s0"]
  expect largest_gap(world.utilizations(round.tables)[1..], best_utilizations(rest)) < 0.002

  world.put_back(edit balancer, 0)
  _ = world.run(edit balancer, 80)
  expect distance_from_best(world, balancer) < 0.002
}

test "the healthy servers stay level throughout a drain, with noise or without" {
  var world = random_world(u64(each(0..10)), 6, each(1, 4), 6)
  var balancer = world.balancer(fine_settings)
  run_dips(edit world, edit balancer, dips: 10, rounds: 1)
  _ = world.run(edit balancer, 40)
  world.noise = each(0.0, 0.03)
  world.take_out(edit balancer, 0, each(Exit.all))
  for _ in 0..15 {
    tables = world.run(edit balancer, 1).tables
    best = best_utilizations(world.without_first(1, tables))

    // Placing freed weight isn't damped, so it follows the error in a reading, which is relative.
    tolerance = if world.noise == 0.0 { 0.01 } else { 4.0 * world.noise * best[0] }
    expect largest_gap(world.utilizations(tables)[1..], best) < tolerance
  }
}

test "the first round of a fall names the servers that the model finds at its end" {
  var world = ring_world(each(0..10))

  // A least weight makes no difference to the names.
  var balancer = world.balancer(Settings { ..fine_settings, least_weight: each(0, 2000) })
  run_dips(edit world, edit balancer, dips: 10, rounds: 1)
  world.take_out(edit balancer, 0, :drained)
  world.take_out(edit balancer, 1, each(Exit.drained, Exit.broken))
  first = world.run(edit balancer, 1)

  rest = world.without_first(2, world.run(edit balancer, 50).tables)
  check_names(rest, first, fine_settings.tolerance)
}
