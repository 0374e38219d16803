const settings = Settings { total: 1000, step_limit: 50, stale_after: 30s }
const abc: List<Text> = ["a", "b", "c"]

fn east_and_west() -> Balancer {
  groups = [Group { name: "east", reaches: ["a", "b"] }, Group { name: "west", reaches: abc }]
  Balancer(abc, groups, settings)
}

fn second(n: Int) -> Moment { Moment.from_seconds(n) }

fn report(server: Str, at: Int, utilization: F64, requests: Int = 1000) -> Report {
  Report { server, ended_at: second(at), period: 10s, requests, utilization }
}

test "weights start even, and are zero where a group can't reach" {
  tables = east_and_west().tables
  expect abc.map(server => tables[0].weight(server)) == [500, 500, 0]
  expect abc.map(server => tables[1].weight(server)) == [333, 333, 334]
}

type Setup = new | resume | set_fleet

fn Setup.run(self, servers: [Text], groups: [Group]) {
  match self {
    :new => _ = Balancer(servers, groups, settings)
    :resume => _ = Balancer.resume(servers, groups.map(all_on_first), settings)
    :set_fleet => {
      var balancer = east_and_west()
      balancer.set_fleet(servers, groups, second(0))
    }
  }
}

fn all_on_first(group: Group) -> Table {
  weights = List.filled_by(group.reaches.size, at => if at == 0 { settings.total } else { 0 })
  Table { group: group.name, servers: group.reaches, weights }
}

test "a fleet that's described wrongly is refused, however it's set up" {
  setup = each(Setup.all)
  east = Group { name: "east", reaches: ["a"] }
  expect setup.run(abc, [east]) succeeds
  expect setup.run(["a", "a"], [east]) fails :duplicate_server("a")
  expect setup.run(abc, [east, east]) fails :duplicate_group("east")
  expect setup.run(abc, [Group { ..east, reaches: [] }]) fails :reaches_nothing("east")
  expect setup.run(["b"], [east]) fails :reaches_unknown("east", "a")

  twice = Group { ..east, reaches: ["a", "b", "a"] }
  expect setup.run(abc, [twice]) fails :reaches_twice("east", "a")
}

test "a refusal says which name is the group and which is the server" {
  expect SetupError.reaches_twice("east", "a").text() == "group east lists a twice"
  expect SetupError.reaches_unknown("east", "z").text()
    == "group east reaches z, which isn't a server"
}

test "a balancer resumes from the tables that are in use" {
  tables: List<Table> = [Table { group: "east", servers: abc, weights: [900, 0, 100] }]
  expect Balancer.resume(abc, tables, settings).tables == tables
}

test "a balancer doesn't resume from weights that break the rules" {
  huge = Int.max_value()
  wrong = each([900, 0, 99], [900, 2, 99], [900, -1, 101], [huge, huge, 1002])
  table = Table { group: "east", servers: abc, weights: wrong }
  expect Balancer.resume(abc, [table], settings) fails :bad_weights("east")
}

test "reports over periods of any length give an estimate" {
  var balancer = east_and_west()
  expect balancer.estimate("a") is none
  balancer.record(report("a", 10, 0.3), second(10))
  balancer.record(Report { ..report("a", 12, 0.7), period: 2s }, second(12))

  estimate = balancer.estimate("a") else panic("it has reported")
  expect estimate.cost_per_request is some(cost) and (cost - 0.001).abs() < 0.00001
  expect (estimate.background - 0.2).abs() < 0.002 and estimate.is_measured
}

test "a background is never negative" {
  var balancer = east_and_west()
  balancer.record(report("a", 10, 0.0), second(10))
  expect balancer.estimate("a")?.background == 0.0
}

test "a server is fresh from its report until stale_after has passed" {
  var balancer = east_and_west()
  expect balancer.is_stale("a", second(100))
  balancer.record(report("a", 100, 0.5), second(120))
  expect [99, 100, 130, 131].map(n => balancer.is_stale("a", second(n)))
    == [true, false, false, true]
}

test "a bad report is refused, and changes nothing" {
  var balancer = east_and_west()
  balancer.record(report("a", 10, 0.5), second(10))
  before = copy balancer
  now = second(20)

  expect balancer.record(report("z", 20, 0.5), now) fails :unknown_server
  expect balancer.record(Report { ..report("a", 20, 0.5), period: 0s }, now) fails :bad_period
  expect balancer.record(report("a", 20, 0.5, -1), now) fails :bad_requests
  expect balancer.record(report("a", 21, 0.5), now) fails :in_the_future
  for at in [9, 10] {
    expect balancer.record(report("a", at, 0.9), now) fails :out_of_order
  }

  for utilization in [-0.1, 2e6, F64.infinity(), 0.0 / 0.0] {
    expect balancer.record(report("a", 20, utilization), now) fails :bad_utilization
  }

  expect balancer == before
}

test "reports are still accepted after the clock is set back" {
  var balancer = east_and_west()
  balancer.record(report("a", 9000, 0.5), second(9000))
  balancer.record(report("a", 20, 0.5), second(20))
  expect not balancer.is_stale("a", second(20))
}

// One group that reaches a, b and c, with these weights.
fn one_group(weights: [Int], chosen: Settings = settings) -> Balancer {
  Balancer.resume(abc, [Table { group: "all", servers: abc, weights }], chosen)
}

test "a round goes part of the way to balance, and leaves a silent server alone" {
  var balancer = one_group([400, 400, 200])
  balancer.record(report("a", 10, 0.6), second(10))
  balancer.record(report("b", 10, 0.4), second(10))

  // Balance is at 320 and 480.
  round = balancer.rebalance(second(10))
  expect round.tables[0].weights == [376, 424, 200] and round.stale == ["c"]
}

test "a round goes step_percent of the way" {
  (percent, moved) = each((1, 1), (10, 8), (50, 40), (100, 80))
  chosen = Settings { ..settings, step_limit: 1000, step_percent: percent }
  var balancer = one_group([400, 400, 200], chosen)
  balancer.record(report("a", 10, 0.6), second(10))
  balancer.record(report("b", 10, 0.4), second(10))

  // Balance is 80 away.
  expect balancer.rebalance(second(10)).tables[0].weights == [400 - moved, 400 + moved, 200]
}

test "a round that's far from balance uses the whole step limit, whatever step_percent is" {
  chosen = Settings { ..settings, step_limit: 20, step_percent: each(10, 30, 100) }
  var balancer = one_group([400, 400, 200], chosen)
  balancer.record(report("a", 10, 0.9), second(10))
  balancer.record(report("b", 10, 0.1), second(10))
  expect balancer.rebalance(second(10)).tables[0].weights == [380, 420, 200]
}

test "a cool server gains nothing once its report is stale" {
  var balancer = one_group([400, 400, 200])
  balancer.record(report("c", 9, 0.01), second(40))
  balancer.record(report("a", 40, 0.9), second(40))
  balancer.record(report("b", 40, 0.1), second(40))
  expect balancer.rebalance(second(40)).tables[0].weights == [350, 450, 200]
}

test "rounds without new reports don't overshoot" {
  var balancer = one_group([400, 400, 200])
  balancer.record(report("a", 10, 0.6), second(10))
  balancer.record(report("b", 10, 0.4), second(10))
  for _ in 0..50 { _ = balancer.rebalance(second(10)) }
  expect balancer.tables[0].weights == [320, 480, 200]
}

test "a late report doesn't get the same imbalance corrected twice" {
  var balancer = one_group([400, 400, 200])

  // Both periods had ended before the first round.
  for ended_at in [10, 20] {
    now = second(ended_at + 15)
    balancer.record(report("a", ended_at, 0.6), now)
    balancer.record(report("b", ended_at, 0.4), now)
    for _ in 0..50 { _ = balancer.rebalance(now) }
    expect balancer.tables[0].weights == [320, 480, 200]
  }
}

test "nothing moves without reports, or without requests" {
  var balancer = one_group([400, 400, 200])
  expect balancer.rebalance(second(10)).stale == abc
  for at, server in abc {
    balancer.record(report(server, 10, 0.3 * F64(at), 0), second(10))
  }

  expect balancer.rebalance(second(10)).tables[0].weights == [400, 400, 200]
}

test "an empty fleet has empty rounds" {
  var balancer = Balancer([], [], settings)
  expect balancer.rebalance(second(0)).tables.is_empty()
}

fn all_reach(servers: [Text]) -> List<Group> { [Group { name: "all", reaches: servers }] }

test "a server that leaves hands its weight to the others, and one that joins starts at zero" {
  var balancer = one_group([300, 100, 600])
  for server in abc { balancer.record(report(server, 10, 0.5), second(10)) }
  balancer.set_fleet(["a", "b", "d"], all_reach(["d", "b", "a"]), second(10))
  expect ["a", "b", "c", "d"].map(server => balancer.tables[0].weight(server)) == [750, 250, 0, 0]
  expect balancer.reported_at("a") == second(10) and balancer.estimate("c") is none

  balancer.record(report("d", 10, 0.0, 0), second(10))
  expect balancer.rebalance(second(10)).tables[0].weight("d") == 50
}

test "a stale server gets none of the weight that's freed, and none from a new group" {
  var balancer = one_group([300, 100, 600])
  balancer.record(report("a", 10, 0.5), second(10))
  balancer.record(report("b", 90, 0.5), second(90))
  groups = [Group { name: "new", reaches: abc }, Group { name: "all", reaches: ["a", "b"] }]
  balancer.set_fleet(abc, groups, second(90))
  expect balancer.tables.map(table => table.weights) == [[0, 1000, 0], [300, 700]]
}

test "a server that's been silent since a restart gets none of the weight that's freed" {
  var balancer = one_group([300, 100, 600])
  balancer.record(report("b", 90, 0.5), second(90))
  expect balancer.rebalance(second(90)).stale == ["a", "c"]
  balancer.set_fleet(["a", "b"], all_reach(["a", "b"]), second(90))
  expect balancer.tables[0].weights == [300, 700]
}

test "a change that would put weight on a stale server is refused" {
  var balancer = one_group([300, 700, 0])
  for server in abc { balancer.record(report(server, 10, 0.5), second(10)) }
  before = copy balancer
  expect balancer.set_fleet(["a"], all_reach(["a"]), second(90)) fails :reaches_only_stale("all")
  expect balancer == before

  // c has no weight to hand over.
  balancer.set_fleet(["a", "b"], all_reach(["a", "b"]), second(90))
  expect balancer.tables[0].weights == [300, 700]
}

test "a group can move to servers that haven't reported yet" {
  var balancer = one_group([300, 100, 600])
  balancer.set_fleet(["x", "y"], all_reach(["x", "y"]), second(10))
  expect balancer.tables[0].weights == [500, 500]
}

test "a server without a report gains as it joins, or if its group has no fresh server" {
  var balancer = one_group([300, 100, 600])
  balancer.set_fleet(["a", "b"], all_reach(["a", "b"]), second(10))
  expect balancer.tables[0].weights == [750, 250]

  balancer.record(report("a", 10, 0.5), second(10))
  balancer.set_fleet(abc, [Group { name: "new", reaches: abc }], second(10))
  expect balancer.tables[0].weights == [500, 0, 500]
}

test "a round doesn't add to a server that set_fleet has just made the busiest" {
  free = Group { name: "free", reaches: ["a", "b"] }
  var balancer = Balancer(["a", "b"], [free, Group { name: "tied", reaches: ["a"] }], settings)
  balancer.record(report("a", 10, 0.9, 9000), second(10))
  balancer.record(report("b", 10, 0.4, 4000), second(10))
  balancer.set_fleet(["a", "b"], [free, Group { name: "tied", reaches: ["b"] }], second(10))
  expect balancer.rebalance(second(10)).tables[0].weights == [550, 450]
}

const large = Group { name: "large", reaches: ["a", "b"] }
const small = Group { name: "small", reaches: ["b", "c"] }

// Has seen one balanced round, in which the groups sent 900 and 100 requests a second.
fn large_and_small() -> Balancer {
  var balancer = Balancer(abc, [large, small], settings)
  for (server, requests) in [("a", 4500), ("b", 5000), ("c", 500)] {
    balancer.record(report(server, 10, 0.5, requests), second(10))
  }

  _ = balancer.rebalance(second(10))
  balancer
}

fn Balancer.rounded_demands(self) -> List<(Text, F64)> {
  @demands.inferred.map((group, demand) => (group, demand.round()))
}

test "earlier rounds say what each group sends, when the reports no longer do" {
  var balancer = large_and_small()

  // Only b is fresh now, and it gets half of each group's requests.
  balancer.record(report("b", 90, 0.5, 10_000), second(90))
  _ = balancer.rebalance(second(90))
  expect balancer.rounded_demands() == [("large", 1800.0), ("small", 200.0)]
}

test "a change of fleet keeps what's been learned about what remains, and forgets the rest" {
  var balancer = large_and_small()
  learned = balancer.estimate("a") else panic("it has reported")
  balancer.set_fleet(["a", "b"], [large], second(10))
  expect balancer.rounded_demands() == [("large", 900.0)] and balancer.estimate("a") == learned

  balancer.set_fleet(abc, [large, small], second(10))
  expect balancer.rounded_demands() == [("large", 900.0)] and balancer.estimate("c") is none
}

test "freed weight goes where balance needs it, and the damped step starts from there" {
  (hot, cool, after) = each((0.44, 0.4, [405, 445, 150]), (0.4, 0.4, [425, 425, 150]))
  var balancer = one_group([400, 400, 200])
  balancer.record(report("a", 10, hot, 4000), second(10))
  balancer.record(report("b", 10, cool, 4000), second(10))
  balancer.drain("c")
  expect balancer.rebalance(second(10)).tables[0].weights == after
}

test "healthy servers go on balancing while another falls" {
  var balancer = one_group([490, 490, 20])
  balancer.record(report("a", 10, 0.9), second(10))
  balancer.record(report("b", 10, 0.1), second(10))
  balancer.drain("c")
  expect balancer.rebalance(second(10)).tables[0].weights == [460, 540, 0]
}

test "a change of fleet alters a history only by the traffic that it moves" {
  var balancer = large_and_small()
  balancer.record(report("a", 20, 0.7, 4500), second(20))
  balancer.record(Report { ..report("c", 20, 0.1, 500), failed: 500 }, second(20))
  _ = balancer.rebalance(second(20))
  before = copy balancer
  balancer.set_fleet(abc, [large, small], second(25))
  expect balancer == before

  // The small group's 100 requests a second all go to b now.
  moved = F64(balancer.tables[1].weight("c")) / 10.0
  balancer.set_fleet(abc, [large, Group { ..small, reaches: ["b"] }], second(25))
  expect balancer.servers["a"] == before.servers["a"]
  for (server, change) in [("b", moved), ("c", -moved)] {
    history = balancer.servers[server] else panic("it has reported")
    earlier = before.servers[server] else panic("it has reported")
    expect (history.rate - earlier.rate - change).abs() < 0.1

    var expected = copy earlier
    expected.anticipate(history.rate - earlier.rate, second(25))
    expect history == expected
  }
}
