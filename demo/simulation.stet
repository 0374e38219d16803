// A pretend fleet whose true costs and demands are known. It stands in for real servers in the demo
// and the tests.
import loadweights { Balancer, Group, Report, Round, Settings, Table }
import random

pub const period = 10s

pub data Machine {
  name: Text,
  cost: F64,
  background: F64 = 0.0,
  is_silent: Bool = false,
  // It fails every request, at a twentieth of the cost.
  is_broken: Bool = false,
}

pub data Clients { name: Text, demand: F64, reaches: List<Text> }

pub data World {
  machines: List<Machine>,
  clients: List<Clients>,
  // The standard deviation of the relative jitter in each rate, and in each reading of utilization.
  noise: F64 = 0.0,
  // Leaves the jitter out of the rates, so that only the readings are noisy.
  is_steady: Bool = false,
  // The highest utilization that a machine can report.
  ceiling: F64 = F64.infinity(),
  now: Moment = Moment.epoch(),
  rng: random.Rng = random.new(1),
}

pub fn World.server_names(self) -> List<Text> { @machines.map(machine => machine.name) }

pub fn World.groups(self) -> List<Group> {
  @clients.map(clients => Group { name: clients.name, reaches: clients.reaches })
}

pub fn World.balancer(self, settings: Settings) -> Balancer {
  Balancer(@server_names(), @groups(), settings)
}

fn World.rates(self, tables: [Table]) -> List<F64> {
  var rates = Map.of(@machines, machine => (machine.name, 0.0))
  for at, table in tables {
    rate_per_weight = @clients[at].demand / F64(table.weights.sum())
    for i, server in table.servers { rates[server] += rate_per_weight * F64(table.weights[i]) }
  }

  rates.values()
}

fn Machine.utilization(self, rate: F64) -> F64 {
  @background + rate * if @is_broken { @cost / 20.0 } else { @cost }
}

pub fn World.utilizations(self, tables: [Table]) -> List<F64> {
  rates = @rates(tables)
  List.filled_by(rates.size, at => @machines[at].utilization(rates[at]))
}

// Lets a period pass with these tables in use, and returns the machines' reports.
pub fn World.serve(edit self, tables: [Table]) -> List<Report> {
  @now += period
  var reports = List<Report>()
  for at, mean_rate in @rates(tables) {
    if @machines[at].is_silent { continue }
    rate = if @is_steady { mean_rate } else { @jitter(mean_rate) }
    count = (rate * period.float_seconds()).round()
    requests = count.to_int() else panic("a simulated demand is far too large")
    utilization = min(@jitter(@machines[at].utilization(rate)), @ceiling)
    reports.push(Report {
      server: @machines[at].name,
      ended_at: @now,
      period,
      requests,
      utilization,
      failed: if @machines[at].is_broken { requests } else { 0 },
    })
  }

  reports
}

fn World.jitter(edit self, truth: F64) -> F64 { truth * max(1.0 + @noise * @rng.normal(), 0.0) }

// Serves, reports and rebalances this many times, and returns the last round.
pub fn World.run(edit self, edit balancer: Balancer, rounds: Int) -> Round {
  require rounds >= 1

  for _ in 1..rounds { _ = @run_once(edit balancer) }
  @run_once(edit balancer)
}

fn World.run_once(edit self, edit balancer: Balancer) -> Round {
  for report in @serve(balancer.tables) { balancer.record(report, @now) }
  balancer.rebalance(@now)
}

// Machines that differ by up to four times in speed, and groups that each reach a random few.
pub fn random_world(seed: u64, server_count: Size, group_count: Size, reach: Size) -> World {
  var rng = random.new(seed)
  machines = List.filled_by(server_count, at => Machine {
    name: "s{at}",
    cost: 0.0005 + 0.0015 * rng.float(),
    background: 0.3 * rng.float(),
  })

  names = machines.map(machine => machine.name)
  mean_demand = 400.0 * F64(server_count) / F64(group_count)
  clients = List.filled_by(group_count, at => Clients {
    name: "g{at}",
    demand: mean_demand * (0.1 + 1.8 * rng.float()),
    reaches: rng.sample(names, reach),
  })

  World { machines, clients, rng }
}
