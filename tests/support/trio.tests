// A fleet of three equal servers, together with its balancer.
import loadweights { Balancer, Group, Report, Round, Settings }
import ../../demo/simulation { World, period }
import ./worlds { abc, equal_world, settings }

pub data Trio { world: World, balancer: Balancer }

// Returns the fleet after five rounds. By default, one group sends 900 requests a second to it all.
pub fn Trio.new(chosen: Settings = settings, groups: [(F64, List<Text>)] = [(900.0, abc)]) -> Trio {
  world = equal_world(abc, groups)
  var trio = Trio { world, balancer: world.balancer(chosen) }
  _ = trio.run(5)
  trio
}

pub fn Trio.run(edit self, rounds: Int = 1) -> Round { @world.run(edit @balancer, rounds) }

// Leaves just these servers, which the one group all reaches.
pub fn Trio.keep(edit self, servers: [Text]) {
  @balancer.set_fleet(servers, [Group { name: "g0", reaches: servers }], @world.now)
}

// Lets a period pass, in which only this server reports.
pub fn Trio.report(edit self, server: Str, failed: Int, requests: Int) {
  @world.now += period
  report = Report { server, ended_at: @world.now, period, requests, utilization: 0.3, failed }
  @balancer.record(report, @world.now)
}
