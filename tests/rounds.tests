// Checks whole rounds from outside, under reports that no real fleet would send. The model of the
// rules shares no code with the package. No proof says that the estimates and the imbalances stay
// finite, so this checks that too.
import loadweights { Balancer, Report, Round, Settings, Table }
import random
import ./support/wild { pick, random_groups, servers, wild_report, wild_settings }

type Model {
  settings: Settings,
  now: Moment = Moment.epoch(),
  heard_at: Map<Text, Moment> = Map(),
  draining: Set<Text> = Set(),
  // The good reports in a row of each server that's failing.
  failing: Map<Text, Int> = Map(),
}

fn Model.record(edit self, report: Report) {
  @heard_at[report.server] = @now
  allowed = i128(report.requests) * i128(@settings.failure_limit) / 100
  if i128(report.failed) > allowed {
    if report.failed >= 5 or @failing.has(report.server) { @failing[report.server] = 0 }
  } else if @failing.get(report.server) is some(good) {
    @failing[report.server] = good + 1
    @failing.retain((_, count) => count < 3)
  }
}

fn Model.is_out(self, server: Str) -> Bool { @draining.has(server) or @failing.has(server) }

fn Model.is_healthy(self, server: Str) -> Bool {
  not @is_out(server) and @heard_at.get(server) is some(at) and @now - at <= @settings.stale_after
}

// The weight that a round should leave each server that isn't healthy.
fn Model.fallen(self, table: Table) -> Map<Text, Int> {
  (healthy, unhealthy) =
    (table.servers.filter(s => @is_healthy(s)), table.servers.filter(s => not @is_healthy(s)))
  (draining, staying) =
    (table.servers.filter(s => @draining.has(s)), table.servers.filter(s => not @draining.has(s)))
  trickle = @settings.total.ceil_div(table.servers.size).ceil_div(20)
  var line = draining.map(server => (server, 0))
  if healthy.size >= staying.size - healthy.size {
    line += staying.filter(server => @failing.has(server)).map(server => (server, trickle))
  }

  var weights = Map.of(unhealthy, server => (server, table.weight(server)))
  var room = healthy.size * @settings.step_limit
  for (server, goal) in line {
    fall = (weights[server] - goal).clamp(0, min(@settings.step_limit, room))
    weights[server] -= fall
    room -= fall
  }

  weights
}

fn Model.check_least_weight(self, before: Table, after: Table) {
  least = min(@settings.least_weight, @settings.total / before.servers.size)
  var could_gain = false, could_give = false
  for server in before.servers.filter(server => @is_healthy(server)) {
    (earlier, weight) = (before.weight(server), after.weight(server))
    if weight < earlier { expect weight >= least }
    if weight < least and weight - earlier < @settings.step_limit { could_gain = true }
    if weight > least and earlier - weight < @settings.step_limit { could_give = true }
  }

  expect not (could_gain and could_give)
}

fn Model.check(self, before: [Table], round: Round) {
  var stuck = List<Text>()
  for at, table in round.tables {
    expect table.weights.sum() == @settings.total
    for server, weight in @fallen(before[at]) { expect table.weight(server) == weight }
    @check_least_weight(before[at], table)
    for i, weight in table.weights {
      expect weight >= 0 and (weight - before[at].weights[i]).abs() <= @settings.step_limit
    }

    is_draining = @draining.any(server => table.weight(server) > 0)
    if is_draining and not table.servers.any(server => @is_healthy(server)) {
      stuck.push(table.group)
    }
  }

  unused = servers.filter(server => round.tables.all(table => table.weight(server) == 0))
  expect round.drained == unused.filter(server => @draining.has(server))
  expect round.failing == servers.filter(server => @failing.has(server))
  expect round.stuck == stuck
  for named in round.overloaded + round.underloaded {
    expect @is_healthy(named.server)
    expect named.within_reach.is_finite() and named.with_full_reach.is_finite()
  }
}

fn Model.check_change(self, before: [Table], after: [Table]) {
  for table in after {
    earlier = before.first_where(other => other.group == table.group)
    for server in servers.filter(server => @is_out(server)) {
      expect table.weight(server) <= (earlier.map(other => other.weight(server)) else 0)
    }
  }
}

test "rounds follow the model, whatever is drained or reported" (seed: u64) {
  var rng = random.new(seed)
  settings = Settings {
    ..wild_settings(edit rng),
    failure_limit: pick(edit rng, [0, 10, 100]),
    least_weight: each(0, pick(edit rng, [1, 20, 1500, 1 << 29, 0xffff_ffff])),
  }

  var model = Model { settings }, balancer = Balancer(servers, random_groups(edit rng), settings)
  for _ in 0..30 {
    model.now += 10s
    for server in servers {
      if rng.chance(0.05) {
        balancer.drain(server)
        model.draining.add(server)
      } else if rng.chance(0.15) {
        balancer.restore(server)
        model.draining.swap_remove(server)
      }

      if rng.chance(0.3) { continue }
      var report = wild_report(edit rng, server, model.now)
      if rng.chance(0.2) {
        report.failed = min(pick(edit rng, [4, 5, 300, 301, Int.max_value()]), report.requests)
      }

      learned = balancer.estimate(server)
      balancer.record(report, model.now)
      model.record(report)
      if model.failing.has(server) { expect balancer.estimate(server) == learned }
    }

    if rng.chance(0.2) {
      before = copy balancer.tables
      balancer.set_fleet(servers, random_groups(edit rng), model.now) catch _ {
        expect balancer.tables == before
      }

      model.check_change(before, balancer.tables)
    }

    before = copy balancer.tables
    model.check(before, balancer.rebalance(model.now))
  }
}

test "the rules hold whatever is reported" (seed: u64) {
  var rng = random.new(seed)
  settings = wild_settings(edit rng)
  var groups = random_groups(edit rng), heard_in = Map<Text, Int>()
  var balancer = Balancer(servers, groups, settings)
  for turn in 0..30 {
    now = Moment.from_seconds(10 * turn)
    for server in servers {
      if rng.chance(0.4) { continue }
      balancer.record(wild_report(edit rng, server, now), now)
      heard_in[server] = turn

      estimate = balancer.estimate(server) else panic("it has reported")
      expect estimate.background.is_finite()
      if estimate.cost_per_request is some(cost) { expect cost > 0.0 and cost.is_finite() }
    }

    if rng.chance(0.1) {
      changed = random_groups(edit rng)
      balancer.set_fleet(servers, changed, now) catch :reaches_only_stale(_) { continue }
      groups = changed
    }

    before = copy balancer.tables
    round = balancer.rebalance(now)
    stale = servers.filter(server => not (heard_in.get(server) is some(at) and turn - at <= 1))
    expect round.stale == stale

    for at, table in round.tables {
      expect servers.sum(server => table.weight(server)) == settings.total
      for server in servers {
        weight = table.weight(server)
        expect weight >= 0 and (weight - before[at].weight(server)).abs() <= settings.step_limit
        if not groups[at].reaches.has(server) { expect weight == 0 }
        if stale.has(server) { expect weight == before[at].weight(server) }
      }
    }

    for named in round.overloaded + round.underloaded {
      expect named.within_reach.is_finite() and named.with_full_reach.is_finite()
    }
  }
}
