// Takes servers out of simulated fleets and puts them back, and compares the balance with the best.
import loadweights { Settings }
import ../demo/simulation { random_world }
import ./support/checks { distance_from_best }
import ./support/exits { Exit, put_back, take_out, without_first }
import ./support/model { best_utilizations, largest_gap, with_least_weight }
import ./support/worlds { fine_settings, run_dips }

test "drains finish, the rest balance, and all balance again when the servers are back" {
  var world = random_world(u64(each(0..5)), 6, each(2, 8), each(2, 3, 6))
  var balancer = world.balancer(fine_settings)
  _ = world.run(edit balancer, 20)
  take_out(edit world, edit balancer, 0, :drained)
  take_out(edit world, edit balancer, 1, each(Exit.all))

  round = world.run(edit balancer, 80)
  for table in round.tables {
    if table.servers.any(server => balancer.is_healthy(server, world.now)) {
      expect table.servers.all(
        server => not balancer.is_draining(server) or table.weight(server) == 0
      )
    }
  }

  best = best_utilizations(without_first(world, 2, round.tables))
  expect largest_gap(world.utilizations(round.tables)[2..], best) < 0.002

  for at in 0..2 { put_back(edit world, edit balancer, at) }
  _ = world.run(edit balancer, 80)
  expect distance_from_best(world, balancer) < 0.002
}

test "a drain finishes despite a least weight, and the rest balance as far as that allows" {
  var world = random_world(u64(each(0..5)), 6, each(2, 8), 3)
  least_weight = 1500
  var balancer = world.balancer(Settings { ..fine_settings, least_weight })
  _ = world.run(edit balancer, 20)
  take_out(edit world, edit balancer, 0, each(Exit.drained, Exit.drained_and_silent))

  round = world.run(edit balancer, 80)
  rest = with_least_weight(without_first(world, 1, round.tables), least_weight, fine_settings.total)
  expect round.drained == ["s0"]
  expect largest_gap(world.utilizations(round.tables)[1..], best_utilizations(rest)) < 0.002

  put_back(edit world, edit balancer, 0)
  _ = world.run(edit balancer, 80)
  expect distance_from_best(world, balancer) < 0.002
}

test "the healthy servers stay level throughout a drain, with noise or without" {
  var world = random_world(u64(each(0..10)), 6, each(1, 4), 6)
  var balancer = world.balancer(fine_settings)
  run_dips(edit world, edit balancer, dips: 10, rounds: 1)
  _ = world.run(edit balancer, 40)
  world.noise = each(0.0, 0.03)
  take_out(edit world, edit balancer, 0, each(Exit.all))
  for _ in 0..15 {
    tables = world.run(edit balancer, 1).tables
    best = best_utilizations(without_first(world, 1, tables))

    // Placing freed weight isn't damped, so it follows the error in a reading, which is relative.
    tolerance = if world.noise == 0.0 { 0.01 } else { 4.0 * world.noise * best[0] }
    expect largest_gap(world.utilizations(tables)[1..], best) < tolerance
  }
}
