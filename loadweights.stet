// Adjusts the traffic weights that groups of clients use until unequal servers report equal
// utilization, even when each group reaches only some of the servers.

pub module

// Reports come from other machines, and a panic or a hang would stop the importer's program. These
// lines cover every module in src/, and the library code that they call.
must not panic
must terminate

import ./src/demands { Demands, count_among, rate_changes }
import ./src/estimator { Load }
import ./src/falls { Condition }
import ./src/fleet
import ./src/raises
import ./src/reports { History }
import ./src/snapshot { Snapshot, typical_cost }
import ./src/weights { Change, adds_up, wide_sum }

pub type Group = fleet.Group
pub type Table = fleet.Table
pub type SetupError = fleet.SetupError
pub type UnknownServer = fleet.UnknownServer
pub type Report = reports.Report
pub type ReportError = reports.ReportError
pub type Estimate = reports.Estimate
pub type FailureLimit = reports.FailureLimit
pub type Total = weights.Total
pub type Weight = weights.Weight
pub type Percent = weights.Percent
pub type Age = Duration where it >= 0s
pub type Tolerance = F64 where it > 0.0

pub data Settings {
  // What each group's weights add up to.
  total: Total,
  // The most that any one weight moves in a round.
  step_limit: Total,
  // A report that's older than this is stale.
  stale_after: Age,
  // How much of the way to balance a round goes. Lower it for noisy reports or slow clients.
  step_percent: Percent = 30,
  // A server is named if limited reach keeps its utilization further than this from balance.
  tolerance: Tolerance = 0.02,
  // The percentage of its requests that a server may fail.
  failure_limit: FailureLimit = 10,
  // What each group keeps on each healthy server that it reaches, or its even share if that's less.
  least_weight: Weight = 0,
}

// A healthy server that limited reach keeps out of balance. Both figures suppose no least weight.
pub data Imbalance {
  server: Text,
  // The utilization that it's expected to settle at, once any falls are over.
  within_reach: F64,
  // Where it would settle if every group could reach every server.
  with_full_reach: F64,
}

pub data Round {
  tables: List<Table>,
  // The servers without a fresh report, whose weights only change if they're draining or failing.
  stale: List<Text>,
  // The servers whose groups have nowhere cooler to go.
  overloaded: List<Imbalance>,
  // The servers that too little traffic can reach.
  underloaded: List<Imbalance>,
  // The servers that have failed too many requests, and haven't yet shown that they've recovered.
  failing: List<Text> = [],
  // The draining servers that now have no weight in any group.
  drained: List<Text> = [],
  // The groups that have weight on a draining server, and reach no healthy one.
  stuck: List<Text> = [],
}

pub type Balancer {
  pub readonly settings: Settings,
  // One for each group, in the order that the groups were given.
  pub readonly tables: List<Table>,
  // A server's history is none until its first report.
  servers: Map<Text, History?>,
  demands: Demands = Demands(),
  draining: Set<Text> = Set(),
}
  claim every server in @draining { @servers.has(server) }
  claim every table in @tables { adds_up(table.weights, @settings.total) }
  claim every at, table in @tables {
    every i in 0..at { @tables[i].group != table.group }
  }

// Starts with each group's total split evenly over the servers that it reaches.
pub fn Balancer.new(servers: [Text], groups: [Group], settings: Settings) -> Balancer
    fails SetupError {
  claim succeeds == fleet.is_valid(servers, groups)
  claim if succeeds {
    identical(result.settings, settings) and follows_reach(result.tables, groups)
  }

  claim if succeeds { result.has_exactly(servers) }
  claim if succeeds {
    every server: Text {
      result.reported_at(server) is none and not result.is_withdrawn(server)
    }
  }

  fleet.validate(servers, groups)
  tables = groups.map(group => fleet.even_table(group, settings.total))
  Balancer { settings, tables, servers: without_history(servers) }
}

// Starts from the tables that the clients already use, so that a restart moves no traffic.
pub fn Balancer.resume(servers: [Text], tables: [Table], settings: Settings) -> Balancer
    fails SetupError {
  spec have_totals = every table in tables { adds_up(table.weights, settings.total) }

  claim succeeds == (fleet.is_valid(servers, fleet.groups_of(tables)) and have_totals)
  claim if succeeds {
    identical(result.settings, settings) and result.tables == tables
  }

  claim if succeeds { result.has_exactly(servers) }
  claim if succeeds {
    every server: Text {
      result.reported_at(server) is none and not result.is_withdrawn(server)
    }
  }

  fleet.validate(servers, fleet.groups_of(tables))
  for table in tables {
    if not table.has_total(settings.total) { fail :bad_weights(table.group) }
  }

  Balancer { settings, tables, servers: without_history(servers) }
}

pub spec fn Balancer.has_exactly(self, servers: [Text]) -> Bool {
  every server: Text { @servers.has(server) == servers.has(server) }
}

fn without_history(servers: [Text]) -> Map<Text, History?> {
  Map.of(servers, server => (server, none))
}

// Replaces the servers and the groups, and keeps what's known about those that remain. This isn't a
// round, so a server that's now out of reach loses its weight at once, whatever the step limit.
pub fn Balancer.set_fleet(edit self, servers: [Text], groups: [Group], now: Moment)
    fails SetupError {
  claim if succeeds { follows_reach(@tables, groups) } else { identical(self, old self) }
  claim if succeeds {
    every table in @tables { (old self).adds_nothing_to_barred(table, now) }
  }

  // Only the weight that's been freed moves.
  claim if succeeds {
    every table in @tables { (old self).takes_no_weight(table) }
  }

  claim identical(@settings, old @settings)
  claim every server in servers { @reported_at(server) == (old self).reported_at(server) }

  // A valid fleet is only refused if some group has no server that may gain.
  claim if succeeds { fleet.is_valid(servers, groups) and @has_exactly(servers) }
  claim if fails and fleet.is_valid(servers, groups) {
    (fails :reaches_only_stale(_) or fails :reaches_only_unhealthy(_))
      and any group in groups { (old self).reaches_only_barred(group, now) }
  }

  claim if fails :reaches_only_unhealthy(_) and fleet.is_valid(servers, groups) {
    any group in groups { (old self).reaches_withdrawn(group) }
  }

  // What's been learned is kept, apart from the traffic that the change moves.
  claim every server in servers { @keeps_history_of(server, old self, now) }
  claim every server in servers { identical(@estimate(server), (old self).estimate(server)) }
  claim every server in servers {
    @is_draining(server) == (old self).is_draining(server)
      and @probation(server) == (old self).probation(server)
  }

  claim identical(@demands.tracker, old @demands.tracker)
  claim every group in groups {
    identical(@demands.inferred.get(group.name), (old @demands).inferred.get(group.name))
  }

  fleet.validate(servers, groups)
  tables = @refitted_tables(groups, now)
  fresh = @fresh_servers(now)
  inferred = @demands.infer(fresh, @tables, @settings.total).map(source => source.demand)
  changes = rate_changes(fresh, inferred, @tables, successors(@tables, tables), @settings.total)
  @anticipate(fresh, changes, now)

  @tables = tables
  @servers = Map.of(servers, server => (server, @servers.get(server) else none))
  @demands.keep_only(Set.of(groups.map(group => group.name)))
  @draining.retain(server => @servers.has(server))
}

// The new table for each old one. A group that has left keeps its own, since its clients may just
// have joined another group.
fn successors(before: [Table], after: [Table]) -> List<Table> {
  claim result.size == before.size

  by_group = Map.of(after, table => (table.group, table))
  before.map(table => by_group.get(table.group) else table)
}

// Notes how much each fresh server's rate is about to change.
fn Balancer.anticipate(edit self, fresh: Map<Text, History>, changes: [F64], now: Moment) {
  proved require changes.size == fresh.size
  proved require every server, _ in fresh { not @is_stale(server, now) }
  claim @knows_the_same_as(old self)
  claim every server: Text { @keeps_history_of(server, old self, now) }

  for at, change in changes {
    // Only an importer's proof needs this (slow/importer.sh).
    invariant @knows_the_same_as(old self)
    invariant every server: Text {
      if fresh.position(server) is some(i) and i < at {
        @keeps_history_of(server, old self, now)
      } else {
        identical(@history(server), (old self).history(server))
      }
    }

    edit history = @servers[fresh.key_at(at)] else never
    history.anticipate(change, now)
  }
}

// A stale server's history is untouched, and a fresh one's differs only by the traffic it now gets.
pub spec fn Balancer.keeps_history_of(self, server: Text, before: Balancer, now: Moment) -> Bool {
  if not before.is_stale(server, now) and before.history(server) is some(earlier) {
    @history(server) is some(history) and history.differs_only_in_traffic(earlier)
  } else {
    identical(@history(server), before.history(server))
  }
}

spec fn Balancer.history(self, server: Text) -> History? { @servers.get(server) else none }

pub spec fn Balancer.knows_the_same_as(self, other: Balancer) -> Bool {
  every server: Text {
    @servers.has(server) == other.servers.has(server)
      and @reported_at(server) == other.reported_at(server)
      and identical(@estimate(server), other.estimate(server))
      and @is_draining(server) == other.is_draining(server)
      and @probation(server) == other.probation(server)
  }
}

pub spec fn Balancer.reaches_only_barred(self, group: Group, now: Moment) -> Bool {
  every server in group.reaches { not @may_gain(server, group.reaches, now) }
}

pub spec fn Balancer.reaches_withdrawn(self, group: Group) -> Bool {
  any server in group.reaches { @is_withdrawn(server) }
}

// A server without a report may gain as it joins the fleet, or if its group has no fresh server.
pub spec fn Balancer.may_gain(self, server: Text, reaches: [Text], now: Moment) -> Bool {
  if @is_draining(server) or @is_failing(server) {
    false
  } else if @reported_at(server) is not none {
    not @is_stale(server, now)
  } else {
    not @servers.has(server) or every other in reaches { @is_stale(other, now) }
  }
}

pub spec fn Balancer.adds_nothing_to_barred(self, after: Table, now: Moment) -> Bool {
  every i, server in after.servers {
    if not @may_gain(server, after.servers, now) and after.weights[i] > 0 {
      any before in @tables {
        before.group == after.group and after.weights[i] <= before.weight(server)
      }
    }
  }
}

// Each server that the group still reaches has at least the weight that it had.
pub spec fn Balancer.takes_no_weight(self, after: Table) -> Bool {
  every before in @tables {
    if before.group == after.group { after.keeps_weights_of(before) }
  }
}

fn Balancer.refitted_tables(self, groups: [Group], now: Moment) -> List<Table> {
  proved require every group in groups { fleet.are_distinct(group.reaches) }
  claim if fails {
    (fails :reaches_only_stale(_) or fails :reaches_only_unhealthy(_))
      and any group in groups { @reaches_only_barred(group, now) }
  }

  claim if fails :reaches_only_unhealthy(_) {
    any group in groups { @reaches_withdrawn(group) }
  }

  claim if succeeds { follows_reach(result, groups) }
  claim if succeeds {
    every table in result {
      adds_up(table.weights, @settings.total) and @adds_nothing_to_barred(table, now)
    }
  }

  claim if succeeds {
    every table in result { @takes_no_weight(table) }
  }

  var positions = Map<Text, Int>()
  for at, table in @tables {
    invariant every name, i in positions { 0 <= i < at and @tables[i].group == name }
    invariant every i in 0..at { positions.get(@tables[i].group) == i }

    positions[table.group] = at
  }

  var tables = List<Table>()
  for at, group in groups {
    invariant follows_reach(tables, groups[..at])
    invariant every table in tables { @takes_no_weight(table) }
    invariant every table in tables {
      adds_up(table.weights, @settings.total) and @adds_nothing_to_barred(table, now)
    }

    blank = Table { group: group.name, servers: [], weights: [] }
    before = if positions.get(group.name) is some(i) { @tables[i] } else { blank }
    table = before.refitted(group, @settings.total, @barred_servers(group.reaches, now)) catch e {
      if group.reaches.all(server => @is_stale(server, now)) { fail e }
      fail SetupError.reaches_only_unhealthy(group.name)
    }

    tables.push(table)
  }

  tables
}

// Those of a group's servers that set_fleet mustn't add weight to.
fn Balancer.barred_servers(self, reaches: [Text], now: Moment) -> Set<Text> {
  claim every server in reaches { result.has(server) == not @may_gain(server, reaches, now) }

  has_fresh = reaches.any(server => not @is_stale(server, now))
  var barred = Set<Text>()
  for server in reaches {
    known = @servers.get(server) else continue
    is_silent = @is_stale(server, now) and (has_fresh or known is not none)
    if is_silent or @is_withdrawn(server) { barred.add(server) }
  }

  barred
}

// Starts to take a server out of service. No weight changes until the next round.
pub fn Balancer.drain(edit self, server: Str) fails UnknownServer {
  claim succeeds == (old @servers).has(server)
  claim identical(self, Balancer { ..old self, draining: @draining })
  claim every other: Text {
    @is_draining(other) == ((old self).is_draining(other) or (succeeds and other == server))
  }

  if not @servers.has(server) { fail UnknownServer { name: server } }
  @draining.add(server)
}

// Ends a drain. The server regains its weight through ordinary rounds, once it's healthy.
pub fn Balancer.restore(edit self, server: Str) fails UnknownServer {
  claim succeeds == (old @servers).has(server)
  claim identical(self, Balancer { ..old self, draining: @draining })
  claim every other: Text {
    @is_draining(other) == ((old self).is_draining(other) and other != server)
  }

  if not @servers.has(server) { fail UnknownServer { name: server } }
  @draining.swap_remove(server)
}

// Learns from a report. No weight changes until the next round.
pub fn Balancer.record(edit self, report: Report, now: Moment) fails ReportError {
  spec is_old =
    (old self).reported_at(report.server) is some(last) and report.ended_at <= last <= now

  claim succeeds == ((old @servers).has(report.server) and report.is_valid(now) and not is_old)
  claim @tables == old @tables and identical(@settings, old @settings)
  claim identical(@draining, old @draining)
  claim @has_exactly((old @servers).keys())
  claim every server: Text {
    if succeeds and server == report.server {
      @reported_at(server) == report.ended_at
    } else {
      @reported_at(server) == (old self).reported_at(server)
    }
  }

  claim every server: Text {
    if succeeds and server == report.server {
      report.takes_probation(
        (old self).probation(server),
        @probation(server),
        @settings.failure_limit,
      )
    } else {
      @probation(server) == (old self).probation(server)
    }
  }

  claim if @is_failing(report.server) {
    identical(@estimate(report.server), (old self).estimate(report.server))
  }

  report.validate(now)
  limit = @settings.failure_limit
  edit known = @servers.get(report.server) else fail :unknown_server
  if edit known is some(history) {
    history.add(report, limit, now)
  } else {
    known = History(report, limit)
  }
}

// Runs one round, which takes weight from draining and failing servers, raises healthy ones to the
// least weight, and then moves every group's weights a damped step toward balance.
pub fn Balancer.rebalance(edit self, now: Moment) -> Round {
  claim result.tables == @tables and @tables.size == old @tables.size
  claim every at, table in @tables { (old self).allows_step((old @tables)[at], table, now) }
  claim identical(@settings, old @settings) and @has_exactly((old @servers).keys())
  claim @knows_the_same_as(old self)
  claim every server: Text {
    result.stale.has(server) == (@servers.has(server) and (old self).is_stale(server, now))
  }

  claim every server: Text { result.failing.has(server) == @is_failing(server) }
  claim every server: Text {
    result.drained.has(server) == (@is_draining(server) and not @has_weight(server))
  }

  claim every table in @tables { result.stuck.has(table.group) == @is_stuck(table, now) }
  claim every named in result.overloaded { @is_healthy(named.server, now) }
  claim every named in result.underloaded { @is_healthy(named.server, now) }

  fresh = @fresh_servers(now)
  healthy = @healthy_loads(now)
  (total, least_weight) = (@settings.total, @settings.least_weight)
  known = @demands.update(fresh, @tables, total, now)
  var snapshot = Snapshot(healthy, typical_cost(fresh), known, @tables, total, least_weight)

  // With nothing to fall or rise, that stage would move nothing, so it's skipped to save its time.
  tables = if @may_fall_or_rise() {
    raised = @fall_and_raise_all_tables(edit snapshot, healthy, now)
    @step_all_tables(raised, snapshot, healthy, now)
  } else {
    @step_all_tables(@tables, snapshot, healthy, now)
  }

  changes = rate_changes(fresh, known.map(group => group.for_planning()), @tables, tables, total)
  @demands.note_round(tables, total, now)
  @tables = tables
  @anticipate(fresh, changes, now)

  limited = imbalances(snapshot, healthy.keys(), @settings.tolerance)
  Round {
    tables: @tables,
    stale: @servers.keys().filter(server => not fresh.has(server)),
    overloaded: limited.filter(server => server.within_reach > server.with_full_reach),
    underloaded: limited.filter(server => server.within_reach < server.with_full_reach),
    failing: @servers.keys().filter(server => @is_failing(server)),
    drained: @drained_servers(),
    stuck: @tables.filter_map(table => if @is_stuck(table, now) { table.group } else { none }),
  }
}

// Only a withdrawn server's weight falls, and only a weight below the least is raised.
fn Balancer.may_fall_or_rise(self) -> Bool {
  @servers.any((server, _) => @is_withdrawn(server)) or @tables.any(table => {
    least = @least_in(table)
    table.weights.any(weight => weight < least)
  })
}

fn Balancer.drained_servers(self) -> List<Text> {
  claim every server: Text {
    result.has(server) == (@is_draining(server) and not @has_weight(server))
  }

  if @draining.is_empty() { return [] }
  var in_use = Set<Text>()
  for at, table in @tables {
    invariant every name: Text {
      in_use.has(name) == any earlier in @tables[..at] { earlier.sends_to(name) }
    }

    spec known = in_use
    for i, server in table.servers {
      invariant every name: Text {
        in_use.has(name)
          == (known.has(name)
            or any j in 0..i { table.servers[j] == name and table.weights[j] > 0 })
      }

      if table.weights[i] > 0 { in_use.add(server) }
    }
  }

  @servers.keys().filter(server => @is_draining(server) and not in_use.has(server))
}

pub spec fn Balancer.has_weight(self, server: Text) -> Bool {
  any table in @tables { table.sends_to(server) }
}

fn Balancer.is_stuck(self, table: Table, now: Moment) -> Bool {
  claim result
    == (@has_draining_weight(table)
      and every server in table.servers { not @is_healthy(server, now) })

  if table.servers.any(server => @is_healthy(server, now)) { return false }
  for i, server in table.servers {
    if @is_draining(server) and table.weights[i] > 0 { return true }
  }

  false
}

pub spec fn Balancer.has_draining_weight(self, table: Table) -> Bool {
  any i, server in table.servers { @is_draining(server) and table.weights[i] > 0 }
}

// What one round may do to a table.
pub spec fn Balancer.allows_step(self, before: Table, after: Table, now: Moment) -> Bool {
  after.group == before.group
    and after.servers == before.servers
    and every i, server in before.servers {
      -@settings.step_limit <= after.weights[i] - before.weights[i] <= @settings.step_limit
        and (@is_healthy(server, now) or after.weights[i] <= before.weights[i])
        and (@is_withdrawn(server) or after.weights[i] >= min(before.weights[i], @least_in(before)))
        and if @is_stale(server, now) and not @is_withdrawn(server) {
          after.weights[i] == before.weights[i]
        }
    }
    and falls.are_as_due(
      before.weights,
      after.weights,
      @conditions(before, now),
      @settings.total,
      @settings.step_limit,
    )
    and raises.are_as_due(
      before.weights,
      after.weights,
      @conditions(before, now),
      @least_in(before),
      @settings.step_limit,
    )
    and @advances_drains(before, after, now)
}

// If the group has a healthy server, its weight on draining ones falls until there's none.
pub spec fn Balancer.advances_drains(self, before: Table, after: Table, now: Moment) -> Bool {
  if @has_draining_weight(before) and any server in before.servers { @is_healthy(server, now) } {
    any i, server in before.servers {
      @is_draining(server) and after.weights.get(i) is some(weight) and weight < before.weights[i]
    }
  }
}

fn Balancer.conditions(self, table: Table, now: Moment) -> List<Condition> {
  claim result.size == table.servers.size
  claim every i, server in table.servers {
    (result[i] is :healthy) == @is_healthy(server, now)
      and (result[i] is :draining) == @is_draining(server)
      and (result[i] is :failing) == (@is_failing(server) and not @is_draining(server))
  }

  table.servers.map(server => @condition(server, now))
}

fn Balancer.condition(self, server: Str, now: Moment) -> Condition {
  if @is_draining(server) { return :draining }
  if @is_failing(server) { return :failing }
  if @is_stale(server, now) { :stale } else { :healthy }
}

spec fn Balancer.are_ready_to_step(self, tables: [Table], now: Moment) -> Bool {
  tables.size == @tables.size
    and every at, table in tables { @is_ready_to_step(@tables[at], table, now) }
}

spec fn Balancer.is_ready_to_step(self, before: Table, after: Table, now: Moment) -> Bool {
  after.group == before.group
    and after.servers == before.servers
    and raises.is_outcome(
      before.weights,
      after.weights,
      @conditions(before, now),
      @least_in(before),
      @settings.total,
      @settings.step_limit,
    )
}

spec fn Balancer.are_healthy(self, servers: Map<Text, Load>, now: Moment) -> Bool {
  every server: Text { servers.has(server) == @is_healthy(server, now) }
}

// Returns the tables that this round's falls and raises leave, and moves the snapshot on to them.
fn Balancer.fall_and_raise_all_tables(
  self,
  edit snapshot: Snapshot,
  healthy: Map<Text, Load>,
  now: Moment,
) -> List<Table> {
  proved require snapshot.is_of(healthy, @tables), @are_healthy(healthy, now)
  claim snapshot.is_of(healthy, result) and @are_ready_to_step(result, now)

  (total, limit) = (@settings.total, @settings.step_limit)
  conditions = @tables.map(table => @conditions(table, now))
  freed = List.filled_by(
    @tables.size,
    at => wide_sum(falls.due(@tables[at].weights, conditions[at], total, limit)),
  )
  gains = snapshot.place(freed, @settings.step_percent, limit)
  tables = List.filled_by(@tables.size, at => {
    table = @tables[at]
    @fall_and_raise_one_table(table, conditions[at], for_each_server(table, gains[at], healthy))
  })

  incoming = List.filled_by(
    tables.size,
    at => wide_sum(falls.remaining(tables[at].weights, conditions[at], total)),
  )
  snapshot.advance(healthy, tables, incoming)
  tables
}

// `wanted` says which servers should get the weight that the falls free.
fn Balancer.fall_and_raise_one_table(
  self,
  table: Table,
  conditions: [Condition],
  wanted: [Change],
) -> Table {
  proved require conditions.size == table.servers.size, wanted.size == table.servers.size
  proved require adds_up(table.weights, @settings.total)
  claim result.group == table.group and result.servers == table.servers
  claim raises.is_outcome(
    table.weights,
    result.weights,
    conditions,
    @least_in(table),
    @settings.total,
    @settings.step_limit,
  )

  (total, limit) = (@settings.total, @settings.step_limit)
  fallen = falls.applied(table.weights, conditions, wanted, total, limit)
  raised = raises.applied(table.weights, fallen, conditions, @least_in(table), total, limit)
  Table { ..table, weights: raised }
}

// Takes the damped step from the tables that the falls and raises have left.
fn Balancer.step_all_tables(
  self,
  raised: [Table],
  snapshot: Snapshot,
  healthy: Map<Text, Load>,
  now: Moment,
) -> List<Table> {
  proved require snapshot.is_of(healthy, raised),
    @are_healthy(healthy, now),
    @are_ready_to_step(raised, now)
  claim result.size == @tables.size
  claim every at, table in result {
    adds_up(table.weights, @settings.total) and @allows_step(@tables[at], table, now)
  }

  plan = snapshot.plan(healthy, raised, @settings.step_percent, @settings.step_limit)
  List.filled_by(
    raised.size,
    at => @step_one_table(@tables[at], raised[at], plan[at], healthy, now),
  )
}

fn Balancer.fresh_servers(self, now: Moment) -> Map<Text, History> {
  claim every server: Text { result.has(server) == not @is_stale(server, now) }

  var fresh = Map<Text, History>()
  for server, known in @servers {
    if known is some(history) and not @is_stale(server, now) { fresh[server] = history }
  }

  fresh
}

fn Balancer.healthy_loads(self, now: Moment) -> Map<Text, Load> {
  claim @are_healthy(result, now)

  var healthy = Map<Text, Load>()
  for server, known in @servers {
    if known is some(history) and @is_healthy(server, now) {
      healthy[server] = history.load() else never
    }
  }

  healthy
}

// The step limit counts from `before`, which is the table that the round began with.
// `changes` has an entry for each of the table's healthy servers.
fn Balancer.step_one_table(
  self,
  before: Table,
  raised: Table,
  changes: [Change],
  healthy: Map<Text, Load>,
  now: Moment,
) -> Table {
  proved require adds_up(before.weights, @settings.total), @is_ready_to_step(before, raised, now)
  proved require @are_healthy(healthy, now), changes.size == count_among(raised.servers, healthy)
  claim adds_up(result.weights, @settings.total) and @allows_step(before, result, now)

  wanted = for_each_server(raised, changes, healthy)
  (percent, limit) = (@settings.step_percent, @settings.step_limit)
  prove @advances_drains(before, raised, now) by {
    if @has_draining_weight(before) and any server in before.servers { @is_healthy(server, now) } {
      falls.drain_advances(
        before.weights,
        raised.weights,
        @conditions(before, now),
        @settings.total,
        limit,
      )
    }
  }

  least = @least_in(before)
  Table {
    ..raised,
    weights: weights.step(before.weights, raised.weights, wanted, percent, limit, least),
  }
}

fn Balancer.least_in(self, table: Table) -> Weight {
  fleet.least_in(table, @settings.least_weight, @settings.total)
}

// Lines up the healthy servers' changes with the table, and gives the other servers none.
fn for_each_server(table: Table, changes: [Change], healthy: Map<Text, Load>) -> List<Change> {
  proved require changes.size == count_among(table.servers, healthy)
  claim result.size == table.servers.size
  claim every i, change in result { change == 0 or healthy.has(table.servers[i]) }

  if changes.size == table.servers.size { return copy changes }
  var wanted = List.filled(table.servers.size, Change(0)), next = 0
  for at, server in table.servers {
    invariant next == count_among(table.servers[..at], healthy)
    invariant wanted.size == table.servers.size
    invariant every i, change in wanted { change == 0 or healthy.has(table.servers[i]) }

    if not healthy.has(server) { continue }
    wanted[at] = changes[next]
    next += 1
  }

  wanted
}

fn imbalances(snapshot: Snapshot, names: [Text], tolerance: Tolerance) -> List<Imbalance> {
  proved require names.size == snapshot.likely_servers.size
  claim every named in result { names.has(named.server) }

  outlook = snapshot.outlook()
  servers = List.filled_by(names.size, at => Imbalance {
    server: names[at],
    within_reach: outlook.within_reach[at],
    with_full_reach: outlook.with_full_reach[at],
  })

  servers.filter(server => (server.within_reach - server.with_full_reach).abs() > tolerance)
}

// When the period of the server's last report ended, or none if it hasn't reported.
pub fn Balancer.reported_at(self, server: Str) -> Moment? {
  (try @servers.get(server))?.reported_at
}

pub fn Balancer.is_stale(self, server: Str, now: Moment) -> Bool {
  claim result == not (@reported_at(server) is some(at) and 0s <= now - at <= @settings.stale_after)

  at = @reported_at(server) else return true
  not at.is_within_last(@settings.stale_after, now)
}

pub fn Balancer.is_draining(self, server: Str) -> Bool { @draining.has(server) }

pub fn Balancer.is_failing(self, server: Str) -> Bool {
  claim result == (@probation(server) > 0)

  @servers.get(server) is some(some(history)) and history.is_failing()
}

// How many more good reports in a row the server needs to stop failing.
pub spec fn Balancer.probation(self, server: Str) -> Int {
  if @servers.get(server) is some(some(history)) { history.probation } else { 0 }
}

// Whether the server is being taken out of service, by hand or for failing.
pub fn Balancer.is_withdrawn(self, server: Str) -> Bool {
  @is_draining(server) or @is_failing(server)
}

// Only a healthy server can gain weight in a round.
pub fn Balancer.is_healthy(self, server: Str, now: Moment) -> Bool {
  not @is_stale(server, now) and not @is_withdrawn(server)
}

// Returns none if the server hasn't reported, or has been failing since its first report.
pub fn Balancer.estimate(self, server: Str) -> Estimate? {
  (try (try @servers.get(server))).estimate()
}

// Each group has a table that lists exactly the servers that it reaches.
pub spec fn follows_reach(tables: [Table], groups: [Group]) -> Bool {
  tables.size == groups.size and every at, table in tables { table.is_for(groups[at]) }
}
