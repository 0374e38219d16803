// How `set_fleet` fits the tables to a new fleet.
part of loadweights

fn Balancer.refitted_tables(self, groups: [Group], now: Moment) -> List<Table> {
  proved require every group in groups { fleet.are_distinct(group.reaches) }
  claim if fails {
    (fails :reaches_only_stale(_) or fails :reaches_only_unhealthy(_))
      and any group in groups { @reaches_only_barred(group, now) }
  }

  claim if fails :reaches_only_unhealthy(_) {
    any group in groups { @reaches_withdrawn(group) }
  }

  claim if succeeds { follows_reach(result, groups) }
  claim if succeeds {
    every table in result {
      adds_up(table.weights, @settings.total) and @adds_nothing_to_barred(table, now)
    }
  }

  claim if succeeds {
    every table in result { @takes_no_weight(table) }
  }

  var positions = Map<Text, Int>()
  for at, table in @tables {
    invariant every name, i in positions { 0 <= i < at and @tables[i].group == name }
    invariant every i in 0..at { positions.get(@tables[i].group) == i }

    positions[table.group] = at
  }

  var tables = List<Table>()
  for at, group in groups {
    invariant follows_reach(tables, groups[..at])
    invariant every table in tables { @takes_no_weight(table) }
    invariant every table in tables {
      adds_up(table.weights, @settings.total) and @adds_nothing_to_barred(table, now)
    }

    blank = Table { group: group.name, servers: [], weights: [] }
    before = if positions.get(group.name) is some(i) { @tables[i] } else { blank }
    table = before.refitted(group, @settings.total, @barred_servers(group.reaches, now)) catch e {
      if group.reaches.all(server => @is_stale(server, now)) { fail e }
      fail SetupError.reaches_only_unhealthy(group.name)
    }

    tables.push(table)
  }

  tables
}

// Those of a group's servers that set_fleet mustn't add weight to.
fn Balancer.barred_servers(self, reaches: [Text], now: Moment) -> Set<Text> {
  claim every server in reaches { result.has(server) == not @may_gain(server, reaches, now) }

  has_fresh = reaches.any(server => not @is_stale(server, now))
  var barred = Set<Text>()
  for server in reaches {
    known = @servers.get(server) else continue
    is_silent = @is_stale(server, now) and (has_fresh or known is not none)
    if is_silent or @is_withdrawn(server) { barred.add(server) }
  }

  barred
}

// The new table for each old one. A group that has left keeps its own, since its clients may just
// have joined another group.
fn successors(before: [Table], after: [Table]) -> List<Table> {
  claim result.size == before.size

  var positions = Map<Text, Size>()
  for at, table in after {
    // Without this, an importer's proof needs a long search (slow/importer.sh).
    invariant every _, i in positions { i < at }

    positions[table.group] = at
  }

  before.map(table => if positions.get(table.group) is some(at) { after[at] } else { table })
}
