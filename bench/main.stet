// Times rounds on simulated fleets of several shapes.
import loadweights { Balancer, Settings, Table }
import ../demo/simulation { random_world }

const rounds = 20

fn main() {
  shapes = [
    (100, 100, 20),
    (1000, 1000, 50),
    (10_000, 1, 10_000),
    (10_000, 10_000, 2),
    (10_000, 10_000, 100),
  ]
  for (servers, groups, reach) in shapes {
    var world = random_world(1, servers, groups, reach)
    world.noise = 0.02
    var balancer =
      world.balancer(Settings { total: 1_000_000, step_limit: 50_000, stale_after: 30s })

    started = Clock.monotonic()
    round = world.run(edit balancer, rounds)
    per_round = (Clock.monotonic() - started) / rounds

    named = round.overloaded.size + round.underloaded.size
    shape = "{servers} servers, {groups} groups that each reach {reach}"
    Console.print("{shape}: {per_round.ms()} ms a round, {named} named")

    for at in 0..servers by 10 { balancer.drain("s{at}") }
    drain_started = Clock.monotonic()
    _ = world.run(edit balancer, 1)
    Console.print("  {(Clock.monotonic() - drain_started).ms()} ms for a round that drains a tenth")

    settings = Settings { ..balancer.settings, least_weight: 50 }
    balancer = Balancer.resume(world.server_names(), round.tables.map(half_emptied), settings)
    raise_started = Clock.monotonic()
    _ = world.run(edit balancer, 1)
    Console.print("  {(Clock.monotonic() - raise_started).ms()} ms for a round that raises half")
  }
}

// Every second server's weight goes to the one before it.
fn half_emptied(table: Table) -> Table {
  var weights = copy table.weights
  for at in 1..weights.size by 2 {
    weights[at - 1] += weights[at]
    weights[at] = 0
  }

  Table { ..table, weights }
}
