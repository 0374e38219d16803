// Feeds the balancer reports that no real fleet would send, and checks the rules from outside. No
// proof says that the estimates and the imbalances stay finite, so this checks that too.
import loadweights { Balancer, Settings }
import random
import ./support/wild { pick, random_groups, servers, wild_report }

fn check_rules(seed: u64) {
  var rng = random.new(seed)
  settings = Settings {
    total: pick(edit rng, [1, 3, 100, 10_000, 0xffff_ffff]),
    step_limit: pick(edit rng, [1, 7, 500, 0xffff_ffff]),
    step_percent: pick(edit rng, [1, 30, 100]),
    stale_after: 10s,
  }

  var groups = random_groups(edit rng), heard_in = Map<Text, Int>()
  var balancer = Balancer(servers, groups, settings)
  for turn in 0..30 {
    now = Moment.from_seconds(10 * turn)
    for server in servers {
      if rng.chance(0.4) { continue }
      balancer.record(wild_report(edit rng, server, now), now)
      heard_in[server] = turn

      estimate = balancer.estimate(server) else panic("it has reported")
      expect estimate.background.is_finite()
      if estimate.cost_per_request is some(cost) { expect cost > 0.0 and cost.is_finite() }
    }

    if rng.chance(0.1) {
      changed = random_groups(edit rng)
      balancer.set_fleet(servers, changed, now) catch :reaches_only_stale(_) { continue }
      groups = changed
    }

    before = copy balancer.tables
    round = balancer.rebalance(now)
    stale = servers.filter(server => not (heard_in.get(server) is some(at) and turn - at <= 1))
    expect round.stale == stale

    for at, table in round.tables {
      expect servers.sum(server => table.weight(server)) == settings.total
      for server in servers {
        weight = table.weight(server)
        expect weight >= 0 and (weight - before[at].weight(server)).abs() <= settings.step_limit
        if not groups[at].reaches.has(server) { expect weight == 0 }
        if stale.has(server) { expect weight == before[at].weight(server) }
      }
    }

    for named in round.overloaded + round.underloaded {
      expect named.within_reach.is_finite() and named.with_full_reach.is_finite()
    }
  }
}

test "the rules hold whatever is reported" (seed: u64) { check_rules(seed) }
