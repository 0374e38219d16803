// Servers that are drained by hand.
import loadweights { Balancer, Group, UnknownServer }
import ./support/checks { distance, names_nobody, runs_at }
import ./support/trio { Trio }
import ./support/worlds { abc, settings }

test "draining and restoring may be repeated, and move no weight" {
  var trio = Trio()
  before = copy trio.balancer
  for _ in 0..2 {
    trio.balancer.drain("c")
    expect trio.balancer.is_draining("c") and trio.balancer.tables == before.tables
  }

  for _ in 0..2 {
    trio.balancer.restore("c")
    expect trio.balancer == before
  }
}

test "an unlisted server is neither drained nor restored" {
  var trio = Trio()
  expect trio.balancer.drain("z") fails UnknownServer { name: "z" }
  expect trio.balancer.restore("z") fails UnknownServer { name: "z" }
  expect UnknownServer { name: "z" }.text() == "no server is named z"
}

test "a draining server falls by the step limit, even if it has long been silent" {
  var trio = Trio()
  trio.world.machines[2].is_silent = each(false, true)
  _ = trio.run(10)
  trio.balancer.drain("c")
  for expected in [250, 200, 150, 100, 50, 0] {
    round = trio.run()
    weights = round.tables[0].weights
    expect weights[2] == expected and (weights[0] - weights[1]).abs() <= 5
    expect round.drained == if expected == 0 { ["c"] } else { [] }
  }

  trio.balancer.restore("c")
  trio.world.machines[2].is_silent = false
  expect distance(trio.run(30).tables[0].weights, [300, 300, 300]) <= 5
}

test "servers drain in the table's order if the healthy one can't take it all" {
  var trio = Trio()
  for server in ["c", "b"] { trio.balancer.drain(server) }
  expect trio.run().tables[0].weights == [350, 250, 300]
  sixth = trio.run(5)
  expect sixth.tables[0].weights == [600, 0, 300] and sixth.drained == ["b"]
  twelfth = trio.run(6)
  expect twelfth.tables[0].weights == [900, 0, 0] and twelfth.drained == ["b", "c"]
}

test "a group is stuck until it has a healthy server" {
  var trio = Trio()
  for edit machine in trio.world.machines[..2] { machine.is_silent = true }
  expect trio.run(4).stale == ["a", "b"]
  trio.balancer.drain("c")
  stuck = trio.run()
  expect stuck.tables[0].weights == [300, 300, 300] and stuck.stuck == ["g0"]

  trio.world.machines[0].is_silent = false
  freed = trio.run()
  expect freed.tables[0].weights == [350, 300, 250] and freed.stuck.is_empty()
}

test "a server isn't drained while any group has weight on it" {
  var trio = Trio(groups: [(300.0, ["c", "a"]), (300.0, ["c"])])
  for server in ["b", "c"] { trio.balancer.drain(server) }
  round = trio.run(20)
  expect round.tables[0].weight("c") == 0 and round.drained == ["b"] and round.stuck == ["g1"]
}

test "a round's lists are in the fleet's order, whatever order things happened in" {
  var trio = Trio()
  groups = ["y", "x"].map(name => Group { name, reaches: ["a"] })
  trio.balancer.set_fleet(["c", "a", "b"], groups, trio.world.now)
  for server in ["b", "a", "c"] {
    trio.balancer.drain(server)
    trio.report(server, 5, 5)
  }

  round = trio.balancer.rebalance(trio.world.now)
  expect round.failing == ["c", "a", "b"] and round.drained == ["c", "b"]
  expect round.stuck == ["y", "x"]
}

test "a group that sends nothing is drained too" {
  var trio = Trio()
  trio.world.clients[0].demand = 0.0
  trio.balancer.drain("c")
  expect trio.run(6).tables[0].weights == [450, 450, 0]
}

test "a change of fleet gives a draining server nothing, and is refused if nobody else is left" {
  var trio = Trio()
  trio.balancer.drain("c")
  trio.keep(["a", "c"])
  expect trio.balancer.tables[0].weights == [600, 300]

  before = copy trio.balancer
  expect trio.keep(["c"]) fails :reaches_only_unhealthy("g0")
  expect trio.balancer == before
  expect trio.balancer.rebalance(trio.world.now).tables[0].weights == [650, 250]
  expect trio.balancer.drain("b") fails UnknownServer { name: "b" }
}

test "a new group gives a draining server nothing, even before any report" {
  var balancer = Trio().world.balancer(settings)
  balancer.drain("c")
  balancer.set_fleet(abc, [Group { name: "new", reaches: abc }], Moment.epoch())
  expect balancer.tables[0].weights == [450, 450, 0]
}

test "a server that has never reported doesn't gain just because the fresh one is draining" {
  var trio = Trio()
  trio.balancer = trio.world.balancer(settings)
  trio.report("c", 0, 3000)
  trio.balancer.drain("c")
  expect trio.keep(["a", "c"]) fails :reaches_only_unhealthy("g0")
}

test "a server that remains keeps both states, and removal or resuming forgets them" {
  var trio = Trio()
  trio.report("c", 5, 5)
  trio.balancer.drain("c")
  trio.keep(["c", "b"])
  expect trio.balancer.is_draining("c") and trio.balancer.is_failing("c")
  expect not Balancer.resume(abc, trio.balancer.tables, settings).is_withdrawn("c")

  trio.keep(["b"])
  trio.keep(abc)
  expect not trio.balancer.is_withdrawn("c")
}

test "a drain can overload the rest, and nobody is named for it" {
  var trio = Trio(groups: [(2400.0, abc)])
  trio.balancer.drain("c")
  round = trio.run(6)
  expect round.tables[0].weights == [450, 450, 0]
  expect runs_at(trio.world, trio.balancer, [1.2, 1.2, 0.0])
  expect round.drained == ["c"] and names_nobody(round) and round.stuck.is_empty()
}
