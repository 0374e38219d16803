// Servers that fail their requests.
import loadweights { Settings }
import ./support/trio { Trio }
import ./support/worlds { settings }

test "a server starts failing with five failures that are more than the limit" {
  (failed, requests, limit, fails_now) = each(
    (300, 3000, 10, false),
    (301, 3000, 10, true),
    (4, 4, 10, false),
    (5, 5, 10, true),
    (3000, 3000, 100, false),
    (5, Int.max_value(), 0, true),
    (Int.max_value() / 10, Int.max_value(), 10, false),
    (Int.max_value() / 10 + 1, Int.max_value(), 10, true),
  )

  var trio = Trio(Settings { ..settings, failure_limit: limit })
  trio.report("c", failed, requests)
  expect trio.balancer.rebalance(trio.world.now).failing == if fails_now { ["c"] } else { [] }
}

expect settings.failure_limit == 10

test "a count of failures that's negative or above the requests is refused" {
  var trio = Trio()
  before = copy trio.balancer
  expect trio.report("c", each(3001, -1), 3000) fails :bad_failed
  expect trio.balancer == before
}

// Whether c is failing after each of these counts of failures and requests.
fn Trio.verdicts(edit self, counts: [(Int, Int)]) -> List<Bool> {
  counts.map(((failed, requests)) => {
    @report("c", failed, requests)
    @balancer.is_failing("c")
  })
}

test "a server stops failing with its third good report, and one with no requests counts" {
  var trio = Trio()
  expect trio.verdicts([(5, 5), (10, 100), (0, 0), (0, 100), (4, 4)])
    == [true, true, true, false, false]
}

test "a report over the limit starts the count again, however few requests failed" {
  var trio = Trio()
  expect trio.verdicts([(5, 5), (0, 9), (0, 9), (1, 9), (0, 9), (0, 9), (0, 9)])
    == [true, true, true, true, true, true, false]
}

test "going stale neither ends failing nor loses the good reports" {
  var trio = Trio()
  expect trio.verdicts([(5, 5), (0, 9)]) == [true, true]
  trio.world.machines[2].is_silent = true
  round = trio.run(10)
  expect round.failing == ["c"] and round.stale == ["c"]
  expect trio.verdicts([(0, 9), (0, 9)]) == [true, false]
}

test "a server that fails from its first report is fresh, and has no estimate until it recovers" {
  var trio = Trio()
  trio.balancer = trio.world.balancer(settings)
  trio.world.machines[2].is_broken = true
  round = trio.run(8)
  expect round.failing == ["c"] and round.stale.is_empty() and round.tables[0].weight("c") <= 300

  trio.world.machines[2].is_broken = false
  _ = trio.run(2)
  expect trio.balancer.estimate("c") is none
  _ = trio.run()
  expect trio.balancer.estimate("c")?.cost_per_request is some(cost) and (cost - 0.001).abs() < 1e-9
}

test "draining and restoring don't end failing" {
  var trio = Trio()
  trio.report("c", 5, 5)
  trio.balancer.drain("c")
  expect trio.run().failing == ["c"]
  trio.balancer.restore("c")
  expect trio.run().failing == ["c"]
}

test "a change of fleet gives a failing server nothing, and is refused if nobody else is left" {
  var trio = Trio()
  trio.report("c", 5, 5)
  trio.keep(["a", "c"])
  expect trio.balancer.tables[0].weights == [600, 300]
  expect trio.keep(["c"]) fails :reaches_only_unhealthy("g0")
}

test "a failing server falls to a trickle, and regains weight once it's mended" {
  var trio = Trio()
  learned = trio.balancer.estimate("c")
  trio.world.machines[2].is_broken = true
  for expected in [250, 200, 150, 100, 50, 15, 15, 15] {
    round = trio.run()
    expect round.failing == ["c"] and round.tables[0].weight("c") == expected
    expect trio.balancer.estimate("c") == learned
  }

  trio.world.machines[2].is_broken = false
  for _ in 0..2 { expect trio.run().tables[0].weight("c") == 15 }
  recovered = trio.run()
  expect recovered.failing.is_empty() and 15 < recovered.tables[0].weight("c") <= 65
}

test "failing servers keep their weights if the trouble is shared, unless they're draining" {
  var trio = Trio()
  for edit machine in trio.world.machines[1..] { machine.is_broken = true }
  for _ in 0..5 {
    round = trio.run()
    expect round.failing == ["b", "c"] and round.tables[0].weights == [300, 300, 300]
  }

  trio.balancer.drain("b")
  expect trio.run().tables[0].weights == [350, 250, 300]
}

test "a silent server counts toward shared trouble, so a failing one can keep its traffic" {
  var trio = Trio()
  trio.world.machines[0].is_silent = true
  expect trio.run(4).stale == ["a"]
  trio.world.machines[2].is_broken = true
  round = trio.run(100)
  expect round.failing == ["c"] and round.tables[0].weights == [300, 300, 300]

  trio.world.machines[0].is_silent = false
  expect trio.run().tables[0].weight("c") == 250
}
