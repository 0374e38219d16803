// Adjusts the traffic weights that groups of clients use until unequal servers report equal
// utilization, even when each group reaches only some of the servers.

pub module

import ./src/fleet
import ./src/reports { History }
import ./src/weights { adds_up }

pub type Group = fleet.Group
pub type Table = fleet.Table
pub type SetupError = fleet.SetupError
pub type Report = reports.Report
pub type ReportError = reports.ReportError
pub type Estimate = reports.Estimate
pub type Total = weights.Total

pub data Settings {
  // What each group's weights add up to.
  total: Total,
  // A report that's older than this is stale.
  stale_after: Duration,
}

pub type Balancer {
  pub readonly settings: Settings,
  // One for each group, in the order that the groups were given.
  pub readonly tables: List<Table>,
  // A server's history is none until its first report.
  servers: Map<Text, History?>,
}
  claim every table in @tables { adds_up(table.weights, @settings.total) }

// Starts with each group's total split evenly over the servers that it reaches.
pub fn Balancer.new(servers: [Text], groups: [Group], settings: Settings) -> Balancer
    fails SetupError {
  claim if succeeds {
    identical(result.settings, settings) and follows_reach(result.tables, groups)
  }

  fleet.validate(servers, groups)
  tables = groups.map(group => fleet.even_table(group, settings.total))
  Balancer { settings, tables, servers: without_history(servers) }
}

// Starts from the tables that the clients already use, so that a restart moves no traffic.
pub fn Balancer.resume(servers: [Text], tables: [Table], settings: Settings) -> Balancer
    fails SetupError {
  claim if succeeds {
    identical(result.settings, settings) and result.tables == tables
  }

  fleet.validate(servers, tables.map(table => Group { name: table.group, reaches: table.servers }))
  for table in tables {
    if not table.has_total(settings.total) { fail :bad_weights(table.group) }
  }

  Balancer { settings, tables, servers: without_history(servers) }
}

fn without_history(servers: [Text]) -> Map<Text, History?> {
  Map.of(servers, server => (server, none))
}

// Learns from a report. No weight changes until the next round.
pub fn Balancer.record(edit self, report: Report, now: Moment) fails ReportError {
  claim @tables == old @tables and identical(@settings, old @settings)
  claim every server: Text {
    if succeeds and server == report.server {
      @reported_at(server) == report.ended_at
    } else {
      @reported_at(server) == (old self).reported_at(server)
    }
  }

  report.validate(now)
  edit known = @servers.get(report.server) else fail :unknown_server
  if edit known is some(history) { history.add(report, now) } else { known = History(report) }
}

// When the period of the server's last report ended, or none if it hasn't reported.
pub fn Balancer.reported_at(self, server: Str) -> Moment? {
  (try @servers.get(server))?.reported_at
}

pub fn Balancer.is_stale(self, server: Str, now: Moment) -> Bool {
  claim result == not (@reported_at(server) is some(at) and 0s <= now - at <= @settings.stale_after)

  at = @reported_at(server) else return true
  not at.is_within_last(@settings.stale_after, now)
}

// Returns none if the server hasn't reported.
pub fn Balancer.estimate(self, server: Str) -> Estimate? {
  (try @servers.get(server)).map(history => history.estimate())
}

// Each group has a table that lists exactly the servers that it reaches.
pub spec fn follows_reach(tables: [Table], groups: [Group]) -> Bool {
  tables.size == groups.size and every at, table in tables { table.is_for(groups[at]) }
}
