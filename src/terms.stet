// The terms in which the public calls state their claims. None of this runs.
part of loadweights

// Each group has a table that lists exactly the servers that it reaches.
pub spec fn follows_reach(tables: [Table], groups: [Group]) -> Bool {
  tables.size == groups.size and every at, table in tables { table.is_for(groups[at]) }
}

pub spec fn Balancer.has_exactly(self, servers: [Text]) -> Bool {
  every server: Text { @servers.has(server) == servers.has(server) }
}

// How many more good reports in a row the server needs to stop failing.
pub spec fn Balancer.probation(self, server: Str) -> Int {
  if @servers.get(server) is some(some(history)) { history.probation } else { 0 }
}

pub spec fn Balancer.knows_the_same_as(self, other: Balancer) -> Bool {
  every server: Text {
    @servers.has(server) == other.servers.has(server)
      and @reported_at(server) == other.reported_at(server)
      and identical(@estimate(server), other.estimate(server))
      and @is_draining(server) == other.is_draining(server)
      and @probation(server) == other.probation(server)
  }
}

// A stale server's history is untouched, and a fresh one's differs only by the traffic it now gets.
pub spec fn Balancer.keeps_history_of(self, server: Text, before: Balancer, now: Moment) -> Bool {
  if not before.is_stale(server, now) and before.history(server) is some(earlier) {
    @history(server) is some(history) and history.differs_only_in_traffic(earlier)
  } else {
    identical(@history(server), before.history(server))
  }
}

spec fn Balancer.history(self, server: Text) -> History? { @servers.get(server) else none }

// What one round may do to a table.
pub spec fn Balancer.allows_step(self, before: Table, after: Table, now: Moment) -> Bool {
  after.group == before.group
    and after.servers == before.servers
    and every i, server in before.servers {
      -@settings.step_limit <= after.weights[i] - before.weights[i] <= @settings.step_limit
        and (@is_healthy(server, now) or after.weights[i] <= before.weights[i])
        and (@is_withdrawn(server) or after.weights[i] >= min(before.weights[i], @least_in(before)))
        and if @is_stale(server, now) and not @is_withdrawn(server) {
          after.weights[i] == before.weights[i]
        }
    }
    and falls.are_as_due(
      before.weights,
      after.weights,
      @conditions(before, now),
      @settings.total,
      @settings.step_limit,
    )
    and raises.are_as_due(
      before.weights,
      after.weights,
      @conditions(before, now),
      @least_in(before),
      @settings.step_limit,
    )
    and @advances_drains(before, after, now)
}

// If the group has a healthy server, its weight on draining ones falls until there's none.
pub spec fn Balancer.advances_drains(self, before: Table, after: Table, now: Moment) -> Bool {
  if @has_draining_weight(before) and any server in before.servers { @is_healthy(server, now) } {
    any i, server in before.servers {
      @is_draining(server) and after.weights.get(i) is some(weight) and weight < before.weights[i]
    }
  }
}

pub spec fn Balancer.has_draining_weight(self, table: Table) -> Bool {
  any i, server in table.servers { @is_draining(server) and table.weights[i] > 0 }
}

pub spec fn Balancer.has_weight(self, server: Text) -> Bool {
  any table in @tables { table.sends_to(server) }
}

// A server without a report may gain as it joins the fleet, or if its group has no fresh server.
pub spec fn Balancer.may_gain(self, server: Text, reaches: [Text], now: Moment) -> Bool {
  if @is_draining(server) or @is_failing(server) {
    false
  } else if @reported_at(server) is not none {
    not @is_stale(server, now)
  } else {
    not @servers.has(server) or every other in reaches { @is_stale(other, now) }
  }
}

pub spec fn Balancer.reaches_only_barred(self, group: Group, now: Moment) -> Bool {
  every server in group.reaches { not @may_gain(server, group.reaches, now) }
}

pub spec fn Balancer.reaches_withdrawn(self, group: Group) -> Bool {
  any server in group.reaches { @is_withdrawn(server) }
}

pub spec fn Balancer.adds_nothing_to_barred(self, after: Table, now: Moment) -> Bool {
  every i, server in after.servers {
    if not @may_gain(server, after.servers, now) and after.weights[i] > 0 {
      any before in @tables {
        before.group == after.group and after.weights[i] <= before.weight(server)
      }
    }
  }
}

// Each server that the group still reaches has at least the weight that it had.
pub spec fn Balancer.takes_no_weight(self, after: Table) -> Bool {
  every before in @tables {
    if before.group == after.group { after.keeps_weights_of(before) }
  }
}
