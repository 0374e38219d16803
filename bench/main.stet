// Times rounds on simulated fleets of several shapes.
import loadweights { Settings }
import ../demo/simulation { random_world }

const rounds = 20

fn main() {
  shapes = [
    (100, 100, 20),
    (1000, 1000, 50),
    (10_000, 1, 10_000),
    (10_000, 10_000, 2),
    (10_000, 10_000, 100),
  ]
  for (servers, groups, reach) in shapes {
    var world = random_world(1, servers, groups, reach)
    world.noise = 0.02
    var balancer =
      world.balancer(Settings { total: 1_000_000, step_limit: 50_000, stale_after: 30s })

    started = Clock.monotonic()
    round = world.run(edit balancer, rounds)
    per_round = (Clock.monotonic() - started) / rounds

    named = round.overloaded.size + round.underloaded.size
    shape = "{servers} servers, {groups} groups that each reach {reach}"
    Console.print("{shape}: {per_round.ms()} ms a round, {named} named")

    for at in 0..servers by 10 { balancer.drain("s{at}") }
    drain_started = Clock.monotonic()
    _ = world.run(edit balancer, 1)
    Console.print("  {(Clock.monotonic() - drain_started).ms()} ms for a round that drains a tenth")
  }
}
