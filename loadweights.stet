// Adjusts the traffic weights that groups of clients use until unequal servers report equal
// utilization, even when each group reaches only some of the servers.

pub module

import ./src/fleet
import ./src/weights { adds_up }

pub type Group = fleet.Group
pub type Table = fleet.Table
pub type SetupError = fleet.SetupError
pub type Total = weights.Total

pub data Settings {
  // What each group's weights add up to.
  total: Total,
}

pub type Balancer {
  pub readonly settings: Settings,
  // One for each group, in the order that the groups were given.
  pub readonly tables: List<Table>,
}
  claim every table in @tables { adds_up(table.weights, @settings.total) }

// Starts with each group's total split evenly over the servers that it reaches.
pub fn Balancer.new(servers: [Text], groups: [Group], settings: Settings) -> Balancer
    fails SetupError {
  claim if succeeds {
    identical(result.settings, settings) and follows_reach(result.tables, groups)
  }

  fleet.validate(servers, groups)
  Balancer { settings, tables: groups.map(group => fleet.even_table(group, settings.total)) }
}

// Starts from the tables that the clients already use, so that a restart moves no traffic.
pub fn Balancer.resume(servers: [Text], tables: [Table], settings: Settings) -> Balancer
    fails SetupError {
  claim if succeeds {
    identical(result.settings, settings) and result.tables == tables
  }

  fleet.validate(servers, tables.map(table => Group { name: table.group, reaches: table.servers }))
  for table in tables {
    if not table.has_total(settings.total) { fail :bad_weights(table.group) }
  }

  Balancer { settings, tables }
}

// Each group has a table that lists exactly the servers that it reaches.
pub spec fn follows_reach(tables: [Table], groups: [Group]) -> Bool {
  tables.size == groups.size and every at, table in tables { table.is_for(groups[at]) }
}
