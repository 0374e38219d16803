// Balances five unequal servers. The branch office's server is cut off from the rest, so it stays
// busier than they are, and the balancer says so.
import loadweights { Balancer, Round, Settings }
import ./simulation { Clients, Machine, World }

const rounds = 20

fn main() {
  var world = World {
    machines: [
      Machine { name: "old", cost: 0.002, background: 0.05 },
      Machine { name: "new", cost: 0.0004, background: 0.05 },
      Machine { name: "shared", cost: 0.001, background: 0.35 },
      Machine { name: "huge", cost: 0.0001, background: 0.1 },
      Machine { name: "branch", cost: 0.004, background: 0.0 },
    ],
    clients: [
      Clients { name: "east", demand: 900.0, reaches: ["old", "new"] },
      Clients { name: "west", demand: 1800.0, reaches: ["new", "shared", "huge"] },
      Clients { name: "batch", demand: 2500.0, reaches: ["huge"] },
      Clients { name: "office", demand: 200.0, reaches: ["branch"] },
    ],
  }

  settings = Settings { total: 1000, step_limit: 50, stale_after: 30s }
  var balancer = Balancer(world.server_names(), world.groups(), settings)

  print_row("round", world.server_names())
  for number in 0..=rounds {
    if number % 2 == 0 {
      print_row("{number}", world.utilizations(balancer.tables).map(percent))
    }

    // A real program gets these reports from its servers, and sends round.tables to its clients.
    for report in world.serve(balancer.tables) {
      balancer.record(report, world.now) catch e { Log.line("{report.server}: {e}") }
    }

    round = balancer.rebalance(world.now)
    if number == rounds { print_findings(balancer, round, world.server_names()) }
  }
}

fn print_findings(balancer: Balancer, round: Round, servers: [Text]) {
  Console.print("\nWeights")
  for table in round.tables {
    entries = table.servers.map(server => "{server} {table.weight(server)}")
    Console.print("  {table.group}: {entries.join(", ")}")
  }

  Console.print("\nEstimates")
  for server in servers {
    estimate = balancer.estimate(server) else continue
    cost = estimate.cost_per_request else continue
    load = "{(1000.0 * cost).to_fixed(2)} ms a request, {percent(estimate.background)} background"
    Console.print("  {server}: {load}{if estimate.is_measured { "" } else { " (a guess)" }}")
  }

  Console.print("\nKept out of balance by limited reach")
  for named in round.overloaded + round.underloaded {
    Console.print(
      "  {named.server}: {percent(named.within_reach)}, not {percent(named.with_full_reach)}"
    )
  }
}

fn print_row(label: Str, cells: [Text]) {
  Console.print(label.pad_start(5) + cells.map(cell => cell.pad_start(8)).join(""))
}

fn percent(utilization: F64) -> Text { "{(100.0 * utilization).to_fixed(0)}%" }
