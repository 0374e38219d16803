// Adjusts the traffic weights that groups of clients use until unequal servers report equal
// utilization, even when each group reaches only some of the servers.

pub module

// Reports come from other machines, and a panic or a hang would stop the importer's program. These
// lines cover every module in src/, and the library code that they call.
must not panic
must terminate

import ./src/demands { Demands, count_among, rate_changes }
import ./src/estimator { Load }
import ./src/falls { Condition }
import ./src/fleet
import ./src/raises
import ./src/reports { History }
import ./src/snapshot { Snapshot, typical_cost }
import ./src/weights { Change, adds_up, wide_sum }

// This file has the public calls. Their inner steps and the terms of their claims are in its parts.
part src/refit, src/round, src/terms

pub type Group = fleet.Group
pub type Table = fleet.Table
pub type SetupError = fleet.SetupError
pub type UnknownServer = fleet.UnknownServer
pub type Report = reports.Report
pub type ReportError = reports.ReportError
pub type Estimate = reports.Estimate
pub type FailureLimit = reports.FailureLimit
pub type Total = weights.Total
pub type Weight = weights.Weight
pub type Percent = weights.Percent
pub type Age = Duration where it >= 0s
pub type Tolerance = F64 where it > 0.0

pub data Settings {
  // What each group's weights add up to.
  total: Total,
  // The most that any one weight moves in a round.
  step_limit: Total,
  // A report that's older than this is stale.
  stale_after: Age,
  // How much of the way to balance a round goes. Lower it for noisy reports or slow clients.
  step_percent: Percent = 30,
  // A server is named if limited reach keeps its utilization further than this from balance.
  tolerance: Tolerance = 0.02,
  // The percentage of its requests that a server may fail.
  failure_limit: FailureLimit = 10,
  // What each group keeps on each healthy server that it reaches, or its even share if that's less.
  least_weight: Weight = 0,
}

// A healthy server that limited reach keeps out of balance. Both figures suppose no least weight.
pub data Imbalance {
  server: Text,
  // The utilization that it's expected to settle at, once any falls are over.
  within_reach: F64,
  // Where it would settle if every group could reach every server.
  with_full_reach: F64,
}

pub data Round {
  tables: List<Table>,
  // The servers without a fresh report, whose weights only change if they're draining or failing.
  stale: List<Text>,
  // The servers whose groups have nowhere cooler to go.
  overloaded: List<Imbalance>,
  // The servers that too little traffic can reach.
  underloaded: List<Imbalance>,
  // The servers that have failed too many requests, and haven't yet shown that they've recovered.
  failing: List<Text> = [],
  // The draining servers that now have no weight in any group.
  drained: List<Text> = [],
  // The groups that have weight on a draining server, and reach no healthy one.
  stuck: List<Text> = [],
}

pub type Balancer {
  pub readonly settings: Settings,
  // One for each group, in the order that the groups were given.
  pub readonly tables: List<Table>,
  // A server's history is none until its first report.
  servers: Map<Text, History?>,
  demands: Demands = Demands(),
  draining: Set<Text> = Set(),
}
  claim every server in @draining { @servers.has(server) }
  claim every table in @tables { adds_up(table.weights, @settings.total) }
  claim every at, table in @tables {
    every i in 0..at { @tables[i].group != table.group }
  }

// Starts with each group's total split evenly over the servers that it reaches.
pub fn Balancer.new(servers: [Text], groups: [Group], settings: Settings) -> Balancer
    fails SetupError {
  claim succeeds == fleet.is_valid(servers, groups)
  claim if succeeds {
    identical(result.settings, settings) and follows_reach(result.tables, groups)
  }

  claim if succeeds { result.has_exactly(servers) }
  claim if succeeds {
    every server: Text {
      result.reported_at(server) is none and not result.is_withdrawn(server)
    }
  }

  fleet.validate(servers, groups)
  tables = groups.map(group => fleet.even_table(group, settings.total))
  Balancer { settings, tables, servers: without_history(servers) }
}

// Starts from the tables that the clients already use, so that a restart moves no traffic.
pub fn Balancer.resume(servers: [Text], tables: [Table], settings: Settings) -> Balancer
    fails SetupError {
  spec have_totals = every table in tables { adds_up(table.weights, settings.total) }

  claim succeeds == (fleet.is_valid(servers, fleet.groups_of(tables)) and have_totals)
  claim if succeeds {
    identical(result.settings, settings) and result.tables == tables
  }

  claim if succeeds { result.has_exactly(servers) }
  claim if succeeds {
    every server: Text {
      result.reported_at(server) is none and not result.is_withdrawn(server)
    }
  }

  fleet.validate(servers, fleet.groups_of(tables))
  for table in tables {
    if not table.has_total(settings.total) { fail :bad_weights(table.group) }
  }

  Balancer { settings, tables, servers: without_history(servers) }
}

fn without_history(servers: [Text]) -> Map<Text, History?> {
  Map.of(servers, server => (server, none))
}

// Learns from a report. No weight changes until the next round.
pub fn Balancer.record(edit self, report: Report, now: Moment) fails ReportError {
  spec is_old =
    (old self).reported_at(report.server) is some(last) and report.ended_at <= last <= now

  claim succeeds == ((old @servers).has(report.server) and report.is_valid(now) and not is_old)
  claim @tables == old @tables and identical(@settings, old @settings)
  claim identical(@draining, old @draining)
  claim @has_exactly((old @servers).keys())
  claim every server: Text {
    if succeeds and server == report.server {
      @reported_at(server) == report.ended_at
    } else {
      @reported_at(server) == (old self).reported_at(server)
    }
  }

  claim every server: Text {
    if succeeds and server == report.server {
      report.takes_probation(
        (old self).probation(server),
        @probation(server),
        @settings.failure_limit,
      )
    } else {
      @probation(server) == (old self).probation(server)
    }
  }

  claim if @is_failing(report.server) {
    identical(@estimate(report.server), (old self).estimate(report.server))
  }

  report.validate(now)
  limit = @settings.failure_limit
  edit known = @servers.get(report.server) else fail :unknown_server
  if edit known is some(history) {
    history.add(report, limit, now)
  } else {
    known = History(report, limit)
  }
}

// Runs one round, which takes weight from draining and failing servers, raises healthy ones to the
// least weight, and then moves every group's weights a damped step toward balance.
pub fn Balancer.rebalance(edit self, now: Moment) -> Round {
  claim result.tables == @tables and @tables.size == old @tables.size
  claim every at, table in @tables { (old self).allows_step((old @tables)[at], table, now) }
  claim identical(@settings, old @settings) and @has_exactly((old @servers).keys())
  claim @knows_the_same_as(old self)
  claim every server: Text {
    result.stale.has(server) == (@servers.has(server) and (old self).is_stale(server, now))
  }

  claim every server: Text { result.failing.has(server) == @is_failing(server) }
  claim every server: Text {
    result.drained.has(server) == (@is_draining(server) and not @has_weight(server))
  }

  claim every table in @tables { result.stuck.has(table.group) == @is_stuck(table, now) }
  claim every named in result.overloaded { @is_healthy(named.server, now) }
  claim every named in result.underloaded { @is_healthy(named.server, now) }

  fresh = @fresh_servers(now)
  healthy = @healthy_loads(now)
  (total, least_weight) = (@settings.total, @settings.least_weight)
  survey = @demands.update(fresh, @tables, total, now)
  var snapshot = Snapshot(healthy, typical_cost(fresh), survey.groups, @tables, total, least_weight)

  // With nothing to fall or rise, that stage would move nothing, so it's skipped to save its time.
  @tables = if @may_fall_or_rise() {
    raised = @fall_and_raise_all_tables(edit snapshot, healthy, now)
    @step_all_tables(raised, snapshot, healthy, now)
  } else {
    @step_all_tables(@tables, snapshot, healthy, now)
  }

  @demands.note_round(@tables, total, now)
  @anticipate(fresh, rate_changes(fresh, survey.sources, @tables, total), now)

  servers = @servers.keys()
  limited = imbalances(snapshot, healthy.keys(), @settings.tolerance)
  Round {
    tables: @tables,
    stale: servers.filter(server => not fresh.has(server)),
    overloaded: limited.filter(server => server.within_reach > server.with_full_reach),
    underloaded: limited.filter(server => server.within_reach < server.with_full_reach),
    failing: servers.filter(server => @is_failing(server)),
    drained: @drained_servers(),
    stuck: @tables.filter_map(table => if @is_stuck(table, now) { table.group } else { none }),
  }
}

// Starts to take a server out of service. No weight changes until the next round.
pub fn Balancer.drain(edit self, server: Str) fails UnknownServer {
  claim succeeds == (old @servers).has(server)
  claim identical(self, Balancer { ..old self, draining: @draining })
  claim every other: Text {
    @is_draining(other) == ((old self).is_draining(other) or (succeeds and other == server))
  }

  if not @servers.has(server) { fail UnknownServer { name: server } }
  @draining.add(server)
}

// Ends a drain. The server regains its weight through ordinary rounds, once it's healthy.
pub fn Balancer.restore(edit self, server: Str) fails UnknownServer {
  claim succeeds == (old @servers).has(server)
  claim identical(self, Balancer { ..old self, draining: @draining })
  claim every other: Text {
    @is_draining(other) == ((old self).is_draining(other) and other != server)
  }

  if not @servers.has(server) { fail UnknownServer { name: server } }
  @draining.swap_remove(server)
}

// Replaces the servers and the groups, and keeps what's known about those that remain. This isn't a
// round, so a server that's now out of reach loses its weight at once, whatever the step limit.
pub fn Balancer.set_fleet(edit self, servers: [Text], groups: [Group], now: Moment)
    fails SetupError {
  claim if succeeds { follows_reach(@tables, groups) } else { identical(self, old self) }
  claim if succeeds {
    every table in @tables { (old self).adds_nothing_to_barred(table, now) }
  }

  // Only the weight that's been freed moves.
  claim if succeeds {
    every table in @tables { (old self).takes_no_weight(table) }
  }

  claim identical(@settings, old @settings)
  claim every server in servers { @reported_at(server) == (old self).reported_at(server) }

  // A valid fleet is only refused if some group has no server that may gain.
  claim if succeeds { fleet.is_valid(servers, groups) and @has_exactly(servers) }
  claim if fails and fleet.is_valid(servers, groups) {
    (fails :reaches_only_stale(_) or fails :reaches_only_unhealthy(_))
      and any group in groups { (old self).reaches_only_barred(group, now) }
  }

  claim if fails :reaches_only_unhealthy(_) and fleet.is_valid(servers, groups) {
    any group in groups { (old self).reaches_withdrawn(group) }
  }

  // What's been learned is kept, apart from the traffic that the change moves.
  claim every server in servers { @keeps_history_of(server, old self, now) }
  claim every server in servers { identical(@estimate(server), (old self).estimate(server)) }
  claim every server in servers {
    @is_draining(server) == (old self).is_draining(server)
      and @probation(server) == (old self).probation(server)
  }

  claim identical(@demands.tracker, old @demands.tracker)
  claim every group in groups {
    identical(@demands.inferred.get(group.name), (old @demands).inferred.get(group.name))
  }

  fleet.validate(servers, groups)
  tables = @refitted_tables(groups, now)
  fresh = @fresh_servers(now)
  inferred = @demands.infer(fresh, @tables, @settings.total)
  changes = rate_changes(fresh, inferred, successors(@tables, tables), @settings.total)
  @anticipate(fresh, changes, now)

  @tables = tables
  @servers = Map.of(servers, server => (server, @servers.get(server) else none))
  @demands.keep_only(Set.of(groups.map(group => group.name)))
  @draining.retain(server => @servers.has(server))
}

// When the period of the server's last report ended, or none if it hasn't reported.
pub fn Balancer.reported_at(self, server: Str) -> Moment? {
  (try @servers.get(server))?.reported_at
}

pub fn Balancer.is_stale(self, server: Str, now: Moment) -> Bool {
  claim result == not (@reported_at(server) is some(at) and 0s <= now - at <= @settings.stale_after)

  at = @reported_at(server) else return true
  not at.is_within_last(@settings.stale_after, now)
}

pub fn Balancer.is_draining(self, server: Str) -> Bool { @draining.has(server) }

pub fn Balancer.is_failing(self, server: Str) -> Bool {
  claim result == (@probation(server) > 0)

  @servers.get(server) is some(some(history)) and history.is_failing()
}

// Whether the server is being taken out of service, by hand or for failing.
pub fn Balancer.is_withdrawn(self, server: Str) -> Bool {
  @is_draining(server) or @is_failing(server)
}

// Only a healthy server can gain weight in a round.
pub fn Balancer.is_healthy(self, server: Str, now: Moment) -> Bool {
  not @is_stale(server, now) and not @is_withdrawn(server)
}

// Returns none if the server hasn't reported, or has been failing since its first report.
pub fn Balancer.estimate(self, server: Str) -> Estimate? {
  (try (try @servers.get(server))).estimate()
}
