// Small fleets of equal servers.
import loadweights { Balancer, Group, Report, Round, Settings }
import ../../demo/simulation { Clients, Machine, World, period }
import ./worlds { abc, settings }

// One group that sends 900 requests a second to three equal servers, after five rounds.
pub data Trio { world: World, balancer: Balancer }

pub fn Trio.new(
  chosen: Settings = settings,
  clients: [Clients] = [Clients { name: "all", demand: 900.0, reaches: abc }],
) -> Trio {
  world = World { machines: abc.map(name => Machine { name, cost: 0.001 }), clients }
  var trio = Trio { world, balancer: world.balancer(chosen) }
  _ = trio.run(5)
  trio
}

pub fn Trio.run(edit self, rounds: Int = 1) -> Round { @world.run(edit @balancer, rounds) }

// Leaves just these servers, which the one group all reaches.
pub fn Trio.keep(edit self, servers: [Text]) {
  @balancer.set_fleet(servers, [Group { name: "all", reaches: servers }], @world.now)
}

// Lets a period pass, in which only this server reports.
pub fn Trio.report(edit self, server: Str, failed: Int, requests: Int) {
  @world.now += period
  report = Report { server, ended_at: @world.now, period, requests, utilization: 0.3, failed }
  @balancer.record(report, @world.now)
}
