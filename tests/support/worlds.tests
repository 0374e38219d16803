// The settings and the simulated fleets that the tests share.
import loadweights { Balancer, Round, Settings }
import ../../demo/simulation { Clients, Machine, World, random_world }

// For small fleets whose weights can be worked out by hand.
pub const settings = Settings { total: 900, step_limit: 50, stale_after: 30s }

// For fleets that are compared closely with the best balance.
pub const fine_settings = Settings { total: 10_000, step_limit: 500, stale_after: 60s }

// The same, for reports that are late or rare.
pub const patient_settings = Settings { ..fine_settings, stale_after: 10m }

pub const abc: List<Text> = ["a", "b", "c"]

// Equal servers, and a group for each demand and reach. The groups are named g0, g1 and so on.
pub fn equal_world(servers: [Text], groups: [(F64, List<Text>)]) -> World {
  World {
    machines: servers.map(name => Machine { name, cost: 0.001 }),
    clients: List.filled_by(groups.size, at => {
      Clients { name: "g{at}", demand: groups[at].0, reaches: groups[at].1 }
    }),
  }
}

// Six random servers in a ring, and three groups that each reach three in a row. That uses every
// server, and lets the reports tell the groups' demands apart.
pub fn ring_world(seed: Int) -> World {
  var world = random_world(u64(seed), 6, 3, 3)
  for at, edit clients in world.clients {
    clients.reaches = List.filled_by(3, i => "s{(2 * at + i) % 6}")
  }

  world
}

// Halves the traffic for some rounds, and brings it back for as many. That shows each cost, even
// where the weights can't move.
pub fn run_dips(edit world: World, edit balancer: Balancer, dips: Int = 1, rounds: Int = 20) {
  for _ in 0..dips {
    for factor in [0.5, 2.0] {
      for edit clients in world.clients { clients.demand *= factor }
      _ = world.run(edit balancer, rounds)
    }
  }
}

// One group shares a and b, and another is tied to c.
pub fn tied_to(c: Machine, demand: F64) -> World {
  var world = equal_world(["a", "b"], [(800.0, ["a", "b"]), (demand, ["c"])])
  for edit machine in world.machines { machine.background = 0.05 }
  world.machines.push(c)
  world
}

// Runs three rounds for each wave, at a half, one and a half, and one times the demands.
pub fn run_waves(edit world: World, edit balancer: Balancer, waves: Int) -> List<Round> {
  usual = copy world.clients
  List.filled_by(3 * waves, round => {
    scale = [0.5, 1.5, 1.0][round % 3]
    world.clients = usual.map(clients => Clients { ..clients, demand: scale * clients.demand })
    world.run(edit balancer, 1)
  })
}
