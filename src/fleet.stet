// Which client groups reach which servers, and the table of weights that each group uses.
import ./weights { Total, adds_up, split }

// Clients that reach the same servers and share one table of weights.
pub data Group { name: Text, reaches: List<Text> }

// The servers are those that the group reaches, and weights[i] is the weight of servers[i].
pub data Table { group: Text, servers: List<Text>, weights: List<Int> }
  where servers.size == weights.size

// Where a case holds two names, they're a group and then a server.
pub type SetupError =
  | duplicate_server(Text)
  | duplicate_group(Text)
  | reaches_nothing(Text)
  | reaches_unknown(Text, Text)
  | reaches_twice(Text, Text)
  | bad_weights(Text)

SetupError is Shown {
  fn text(self) -> Text {
    match self {
      :duplicate_server(server) => "two servers are named {server}"
      :duplicate_group(group) => "two groups are named {group}"
      :reaches_nothing(group) => "group {group} reaches no server"
      :reaches_unknown(group, server) => "group {group} reaches {server}, which isn't a server"
      :reaches_twice(group, server) => "group {group} lists {server} twice"
      :bad_weights(group) => "group {group} has a negative weight, or the wrong total"
    }
  }
}

// Returns zero for a server that the group can't reach.
pub fn Table.weight(self, server: Str) -> Int {
  claim if not @servers.has(server) { result == 0 }

  if @servers.find(server) is some(at) { @weights[at] } else { 0 }
}

pub spec fn Table.is_for(self, group: Group) -> Bool {
  @group == group.name and @servers == group.reaches
}

pub fn Table.has_total(self, total: Total) -> Bool {
  claim result == adds_up(@weights, total)

  @weights.all(weight => 0 <= weight <= total) and @weights.sum() == total
}

pub fn even_table(group: Group, total: Total) -> Table {
  proved require not group.reaches.is_empty()
  claim result.is_for(group) and adds_up(result.weights, total)

  weights = split(total, List.filled(group.reaches.size, 1))
  Table { group: group.name, servers: group.reaches, weights }
}

pub fn validate(servers: [Text], groups: [Group]) fails SetupError {
  claim if succeeds {
    every group in groups { not group.reaches.is_empty() }
  }

  if first_repeat(servers) is some(server) { fail :duplicate_server(server) }
  if first_repeat(groups.map(group => group.name)) is some(name) { fail :duplicate_group(name) }

  known = Set.of(servers)
  for group in groups {
    if group.reaches.is_empty() { fail :reaches_nothing(group.name) }

    // A repeat might be meant as a double share, or be a typo for a server that's been left out.
    if first_repeat(group.reaches) is some(server) { fail :reaches_twice(group.name, server) }
    for server in group.reaches {
      if not known.has(server) { fail :reaches_unknown(group.name, server) }
    }
  }
}

fn first_repeat(names: [Text]) -> Text? {
  var seen = Set<Str>()
  for name in names {
    if not seen.add(name) { return name }
  }

  none
}
