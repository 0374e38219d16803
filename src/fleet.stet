// Which client groups reach which servers, and the table of weights that each group uses.
import ./weights { Total, Weight, add, adds_up, split, wide_sum }

// Clients that reach the same servers and share one table of weights.
pub data Group { name: Text, reaches: List<Text> }

// The servers are those that the group reaches, and weights[i] is the weight of servers[i].
pub data Table { group: Text, servers: List<Text>, weights: List<Int> }
  where servers.size == weights.size

// Where a case holds two names, they're a group and then a server.
pub type SetupError =
  | duplicate_server(Text)
  | duplicate_group(Text)
  | reaches_nothing(Text)
  | reaches_unknown(Text, Text)
  | reaches_twice(Text, Text)
  | bad_weights(Text)
  | reaches_only_stale(Text)
  | reaches_only_unhealthy(Text)

SetupError is Shown {
  fn text(self) -> Text {
    match self {
      :duplicate_server(server) => "two servers are named {server}"
      :duplicate_group(group) => "two groups are named {group}"
      :reaches_nothing(group) => "group {group} reaches no server"
      :reaches_unknown(group, server) => "group {group} reaches {server}, which isn't a server"
      :reaches_twice(group, server) => "group {group} lists {server} twice"
      :bad_weights(group) => "group {group} has a negative weight, or the wrong total"
      :reaches_only_stale(group) => "group {group} has weight to place, and only stale servers"
      :reaches_only_unhealthy(group) => "group {group} has weight to place, and no healthy server"
    }
  }
}

pub data UnknownServer { name: Text }

UnknownServer is Shown {
  fn text(self) -> Text { "no server is named {@name}" }
}

// Returns zero for a server that the group can't reach.
pub fn Table.weight(self, server: Str) -> Int {
  claim if not @servers.has(server) { result == 0 }
  claim every i, name in @servers {
    if name == server and not @servers[..i].has(name) { result == @weights[i] }
  }

  if @servers.find(server) is some(at) { @weights[at] } else { 0 }
}

pub spec fn Table.is_for(self, group: Group) -> Bool {
  @group == group.name and @servers == group.reaches
}

pub spec fn Table.sends_to(self, server: Text) -> Bool {
  any i, name in @servers { name == server and @weights[i] > 0 }
}

pub spec fn Table.keeps_weights_of(self, before: Table) -> Bool {
  every i, server in @servers { @weights[i] >= before.weight(server) }
}

pub fn groups_of(tables: [Table]) -> List<Group> {
  claim result.size == tables.size and every at, table in tables { table.is_for(result[at]) }

  tables.map(table => Group { name: table.group, reaches: table.servers })
}

pub fn Table.has_total(self, total: Total) -> Bool {
  claim result == adds_up(@weights, total)

  @weights.all(weight => 0 <= weight <= total) and wide_sum(@weights) == total
}

// The least weight that counts in this group, which has to leave as much for each of its servers.
pub fn least_in(table: Table, least_weight: Weight, total: Total) -> Weight {
  claim result <= least_weight and result * table.servers.size <= total
  claim result == least_weight or (result + 1) * table.servers.size > total

  if table.servers.is_empty() { return least_weight }
  min(least_weight, total / table.servers.size)
}

pub fn even_table(group: Group, total: Total) -> Table {
  proved require not group.reaches.is_empty()
  claim result.is_for(group) and adds_up(result.weights, total)

  weights = split(total, List.filled(group.reaches.size, 1))
  Table { group: group.name, servers: group.reaches, weights }
}

// Fits a table to its group's new reach. The weight of the servers that have left goes to those
// that remain and aren't barred, in proportion to what they have, or evenly if they have none.
pub fn Table.refitted(self, group: Group, total: Total, barred: Set<Text>) -> Table
    fails SetupError {
  proved require @weights.is_empty() or adds_up(@weights, total)
  proved require are_distinct(group.reaches)
  claim if fails {
    fails :reaches_only_stale(_) and every server in group.reaches { barred.has(server) }
  }

  claim if succeeds { result.is_for(group) and adds_up(result.weights, total) }
  claim if succeeds { result.keeps_weights_of(self) }
  claim if succeeds {
    every i, server in result.servers {
      if barred.has(server) { result.weights[i] <= @weight(server) }
    }
  }

  kept = @weights_for(group.reaches)
  freed = total - kept.sum()
  var parts = List.filled_by(kept.size, i => if barred.has(group.reaches[i]) { 0 } else { kept[i] })
  if wide_sum(parts) == 0 {
    parts = group.reaches.map(server => if barred.has(server) { 0 } else { 1 })
  }

  if wide_sum(parts) == 0 and freed > 0 { fail :reaches_only_stale(group.name) }
  Table { group: group.name, servers: group.reaches, weights: add(kept, split(freed, parts)) }
}

fn Table.weights_for(self, servers: [Text]) -> List<Int> {
  proved require are_distinct(servers)
  proved require every weight in @weights { weight >= 0 }
  claim result.size == servers.size and result.sum() <= @weights.sum()
  claim every i, weight in result { weight >= 0 and weight == @weight(servers[i]) }

  var unclaimed = @by_server(), weights = List<Int>()
  for at, server in servers {
    invariant weights.size == at and weights.sum() + unclaimed.values().sum() <= @weights.sum()
    invariant every name, weight in unclaimed { 0 <= weight and weight == @weight(name) }
    invariant every name in @servers { unclaimed.has(name) or servers[..at].has(name) }

    weights.push(unclaimed.swap_remove(server) else 0)
  }

  weights
}

fn Table.by_server(self) -> Map<Text, Int> {
  proved require every weight in @weights { weight >= 0 }
  claim result.values().sum() <= @weights.sum()
  claim every name in @servers { result.has(name) }
  claim every name, weight in result { 0 <= weight and weight == @weight(name) }

  var weights = Map<Text, Int>()
  for at, server in @servers {
    invariant weights.values().sum() <= @weights[..at].sum()

    if not weights.has(server) { weights[server] = @weights[at] }
  }

  weights
}

pub spec fn is_valid(servers: [Text], groups: [Group]) -> Bool {
  are_distinct(servers)
    and are_distinct(groups.map(group => group.name))
    and every group in groups { is_valid_reach(group.reaches, servers) }
}

spec fn is_valid_reach(reaches: [Text], servers: [Text]) -> Bool {
  reaches.size > 0 and are_distinct(reaches) and every server in reaches { servers.has(server) }
}

pub spec fn are_distinct(names: [Text]) -> Bool {
  every at, name in names { not names[..at].has(name) }
}

pub fn validate(servers: [Text], groups: [Group]) fails SetupError {
  claim succeeds == is_valid(servers, groups)

  if first_repeat(servers) is some(server) { fail :duplicate_server(server) }
  if first_repeat(groups.map(group => group.name)) is some(name) { fail :duplicate_group(name) }

  known = Set.of(servers)
  for group in groups {
    if group.reaches.is_empty() { fail :reaches_nothing(group.name) }

    // A repeat might be meant as a double share, or be a typo for a server that's been left out.
    if first_repeat(group.reaches) is some(server) { fail :reaches_twice(group.name, server) }
    for server in group.reaches {
      if not known.has(server) { fail :reaches_unknown(group.name, server) }
    }
  }
}

fn first_repeat(names: [Text]) -> Text? {
  claim (result is none) == are_distinct(names)

  var seen = Set<Str>()
  for at, name in names {
    invariant every other: Str { seen.has(other) == names[..at].has(other) }

    if not seen.add(name) { return name }
  }

  none
}
