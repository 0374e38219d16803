// The settings and the simulated fleets that the tests share.
import loadweights { Settings }
import ../../demo/simulation { Clients, Machine, World }

// For small fleets whose weights can be worked out by hand.
pub const settings = Settings { total: 900, step_limit: 50, stale_after: 30s }

// For fleets that are compared closely with the best balance.
pub const fine_settings = Settings { total: 10_000, step_limit: 500, stale_after: 60s }

pub const abc: List<Text> = ["a", "b", "c"]

// Equal servers, and a group for each demand and reach.
pub fn equal_world(servers: [Text], groups: [(F64, List<Text>)]) -> World {
  World {
    machines: servers.map(name => Machine { name, cost: 0.001 }),
    clients: List.filled_by(groups.size, at => {
      Clients { name: "g{at}", demand: groups[at].0, reaches: groups[at].1 }
    }),
  }
}
