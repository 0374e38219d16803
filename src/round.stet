// The stages of `rebalance`, in the order that it runs them. The snapshot proposes each change, and
// falls.stet, raises.stet and weights.stet make it in whole numbers, within the rules.
part of loadweights

fn Balancer.fresh_servers(self, now: Moment) -> Map<Text, History> {
  claim every server: Text { result.has(server) == not @is_stale(server, now) }

  var fresh = Map<Text, History>()
  for server, known in @servers {
    if known is some(history) and not @is_stale(server, now) { fresh[server] = history }
  }

  fresh
}

fn Balancer.healthy_loads(self, now: Moment) -> Map<Text, Load> {
  claim @are_healthy(result, now)

  var healthy = Map<Text, Load>()
  for server, known in @servers {
    if known is some(history) and @is_healthy(server, now) {
      healthy[server] = history.load() else never
    }
  }

  healthy
}

spec fn Balancer.are_healthy(self, servers: Map<Text, Load>, now: Moment) -> Bool {
  every server: Text { servers.has(server) == @is_healthy(server, now) }
}

// Only a withdrawn server's weight falls, and only a weight below the least is raised.
fn Balancer.may_fall_or_rise(self) -> Bool {
  @servers.any((server, _) => @is_withdrawn(server)) or @tables.any(table => {
    least = @least_in(table)
    table.weights.any(weight => weight < least)
  })
}

fn Balancer.least_in(self, table: Table) -> Weight {
  fleet.least_in(table, @settings.least_weight, @settings.total)
}

fn Balancer.conditions(self, table: Table, now: Moment) -> List<Condition> {
  claim result.size == table.servers.size
  claim every i, server in table.servers {
    (result[i] is :healthy) == @is_healthy(server, now)
      and (result[i] is :draining) == @is_draining(server)
      and (result[i] is :failing) == (@is_failing(server) and not @is_draining(server))
  }

  table.servers.map(server => @condition(server, now))
}

fn Balancer.condition(self, server: Str, now: Moment) -> Condition {
  if @is_draining(server) { return :draining }
  if @is_failing(server) { return :failing }
  if @is_stale(server, now) { :stale } else { :healthy }
}

// Returns the tables that this round's falls and raises leave, and moves the snapshot on to them.
fn Balancer.fall_and_raise_all_tables(
  self,
  edit snapshot: Snapshot,
  healthy: Map<Text, Load>,
  now: Moment,
) -> List<Table> {
  proved require snapshot.is_of(healthy, @tables), @are_healthy(healthy, now)
  claim snapshot.is_of(healthy, result) and @are_ready_to_step(result, now)

  (total, limit) = (@settings.total, @settings.step_limit)
  conditions = @tables.map(table => @conditions(table, now))
  freed = List.filled_by(
    @tables.size,
    at => wide_sum(falls.due(@tables[at].weights, conditions[at], total, limit)),
  )
  gains = snapshot.place(freed, @settings.step_percent, limit)
  tables = List.filled_by(@tables.size, at => {
    table = @tables[at]
    @fall_and_raise_one_table(table, conditions[at], for_each_server(table, gains[at], healthy))
  })

  incoming = List.filled_by(
    tables.size,
    at => wide_sum(falls.remaining(tables[at].weights, conditions[at], total)),
  )
  snapshot.advance(healthy, tables, incoming)
  tables
}

// `wanted` says which servers should get the weight that the falls free.
fn Balancer.fall_and_raise_one_table(
  self,
  table: Table,
  conditions: [Condition],
  wanted: [Change],
) -> Table {
  proved require conditions.size == table.servers.size, wanted.size == table.servers.size
  proved require adds_up(table.weights, @settings.total)
  claim result.group == table.group and result.servers == table.servers
  claim raises.is_outcome(
    table.weights,
    result.weights,
    conditions,
    @least_in(table),
    @settings.total,
    @settings.step_limit,
  )

  (total, limit) = (@settings.total, @settings.step_limit)
  fallen = falls.applied(table.weights, conditions, wanted, total, limit)
  raised = raises.applied(table.weights, fallen, conditions, @least_in(table), total, limit)
  Table { ..table, weights: raised }
}

spec fn Balancer.are_ready_to_step(self, tables: [Table], now: Moment) -> Bool {
  tables.size == @tables.size
    and every at, table in tables { @is_ready_to_step(@tables[at], table, now) }
}

spec fn Balancer.is_ready_to_step(self, before: Table, after: Table, now: Moment) -> Bool {
  after.group == before.group
    and after.servers == before.servers
    and raises.is_outcome(
      before.weights,
      after.weights,
      @conditions(before, now),
      @least_in(before),
      @settings.total,
      @settings.step_limit,
    )
}

// Takes the damped step from the tables that the falls and raises have left.
fn Balancer.step_all_tables(
  self,
  raised: [Table],
  snapshot: Snapshot,
  healthy: Map<Text, Load>,
  now: Moment,
) -> List<Table> {
  proved require snapshot.is_of(healthy, raised),
    @are_healthy(healthy, now),
    @are_ready_to_step(raised, now)
  claim result.size == @tables.size
  claim every at, table in result {
    adds_up(table.weights, @settings.total) and @allows_step(@tables[at], table, now)
  }

  plan = snapshot.plan(healthy, raised, @settings.step_percent, @settings.step_limit)
  List.filled_by(
    raised.size,
    at => @step_one_table(@tables[at], raised[at], plan[at], healthy, now),
  )
}

// The step limit counts from `before`, which is the table that the round began with.
// `changes` has an entry for each of the table's healthy servers.
fn Balancer.step_one_table(
  self,
  before: Table,
  raised: Table,
  changes: [Change],
  healthy: Map<Text, Load>,
  now: Moment,
) -> Table {
  proved require adds_up(before.weights, @settings.total), @is_ready_to_step(before, raised, now)
  proved require @are_healthy(healthy, now), changes.size == count_among(raised.servers, healthy)
  claim adds_up(result.weights, @settings.total) and @allows_step(before, result, now)

  wanted = for_each_server(raised, changes, healthy)
  (percent, limit) = (@settings.step_percent, @settings.step_limit)
  prove @advances_drains(before, raised, now) by {
    if @has_draining_weight(before) and any server in before.servers { @is_healthy(server, now) } {
      falls.drain_advances(
        before.weights,
        raised.weights,
        @conditions(before, now),
        @settings.total,
        limit,
      )
    }
  }

  least = @least_in(before)
  Table {
    ..raised,
    weights: weights.step(before.weights, raised.weights, wanted, percent, limit, least),
  }
}

// Lines up the healthy servers' changes with the table, and gives the other servers none.
fn for_each_server(table: Table, changes: [Change], healthy: Map<Text, Load>) -> List<Change> {
  proved require changes.size == count_among(table.servers, healthy)
  claim result.size == table.servers.size
  claim every i, change in result { change == 0 or healthy.has(table.servers[i]) }

  if changes.size == table.servers.size { return copy changes }
  var wanted = List.filled(table.servers.size, Change(0)), next = 0
  for at, server in table.servers {
    invariant next == count_among(table.servers[..at], healthy)
    invariant wanted.size == table.servers.size
    invariant every i, change in wanted { change == 0 or healthy.has(table.servers[i]) }

    if not healthy.has(server) { continue }
    wanted[at] = changes[next]
    next += 1
  }

  wanted
}

// Notes how much each fresh server's rate is about to change.
fn Balancer.anticipate(edit self, fresh: Map<Text, History>, changes: [F64], now: Moment) {
  proved require changes.size == fresh.size
  proved require every server, _ in fresh { not @is_stale(server, now) }
  claim @knows_the_same_as(old self)
  claim every server: Text { @keeps_history_of(server, old self, now) }

  for at, change in changes {
    // Only an importer's proof needs this (slow/importer.sh).
    invariant @knows_the_same_as(old self)
    invariant every server: Text {
      if fresh.position(server) is some(i) and i < at {
        @keeps_history_of(server, old self, now)
      } else {
        identical(@history(server), (old self).history(server))
      }
    }

    edit history = @servers[fresh.key_at(at)] else never
    history.anticipate(change, now)
  }
}

fn imbalances(snapshot: Snapshot, names: [Text], tolerance: Tolerance) -> List<Imbalance> {
  proved require names.size == snapshot.likely_servers.size
  claim every named in result { names.has(named.server) }

  outlook = snapshot.outlook()
  servers = List.filled_by(names.size, at => Imbalance {
    server: names[at],
    within_reach: outlook.within_reach[at],
    with_full_reach: outlook.with_full_reach[at],
  })

  servers.filter(server => (server.within_reach - server.with_full_reach).abs() > tolerance)
}

fn Balancer.drained_servers(self) -> List<Text> {
  claim every server: Text {
    result.has(server) == (@is_draining(server) and not @has_weight(server))
  }

  if @draining.is_empty() { return [] }
  var in_use = Set<Text>()
  for at, table in @tables {
    invariant every name: Text {
      in_use.has(name) == any earlier in @tables[..at] { earlier.sends_to(name) }
    }

    spec known = in_use
    for i, server in table.servers {
      invariant every name: Text {
        in_use.has(name)
          == (known.has(name)
            or any j in 0..i { table.servers[j] == name and table.weights[j] > 0 })
      }

      if table.weights[i] > 0 { in_use.add(server) }
    }
  }

  @servers.keys().filter(server => @is_draining(server) and not in_use.has(server))
}

fn Balancer.is_stuck(self, table: Table, now: Moment) -> Bool {
  claim result
    == (@has_draining_weight(table)
      and every server in table.servers { not @is_healthy(server, now) })

  if table.servers.any(server => @is_healthy(server, now)) { return false }
  for i, server in table.servers {
    if @is_draining(server) and table.weights[i] > 0 { return true }
  }

  false
}
