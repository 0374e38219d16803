// Groups that send nothing, and small ones that could be taken for them.
import loadweights { Balancer, Settings }
import random
import ../demo/simulation { Clients, World, random_world }
import ./support/checks { distance, distance_from_best }
import ./support/schedule { Courier, Schedule }
import ./support/worlds { abc, equal_world, settings }

// The first group is a batch group, and each of the others has one server.
fn batch_world(demand: F64) -> World {
  equal_world(abc, [(demand, abc), (250.0, ["a"]), (300.0, ["b"]), (350.0, ["c"])])
}

// Runs with the batch group at this demand, and returns its weights.
fn World.run_batch(edit self, edit balancer: Balancer, demand: F64, rounds: Int) -> List<Int> {
  @clients[0].demand = demand
  @run(edit balancer, rounds).tables[0].weights
}

fn World.peak_after_restart(edit self, edit balancer: Balancer) -> F64 {
  @clients[0].demand = 1200.0
  var peak = 0.0
  for _ in 0..30 {
    for utilization in @utilizations(balancer.tables) { peak = max(peak, utilization) }
    _ = @run(edit balancer, 1)
  }

  peak
}

test "a group that pauses keeps its weights" {
  var world = batch_world(1200.0)
  var balancer = world.balancer(Settings { ..settings, least_weight: each(0, 40) })
  before = world.run_batch(edit balancer, 1200.0, 100)
  expect distance(before, [337, 300, 263]) <= 5
  expect world.run_batch(edit balancer, 0.0, each(30, 1000)) == before
  expect world.peak_after_restart(edit balancer) <= 0.8
}

test "a paused group seldom overloads a server as it restarts, though reports are noisy" {
  var overloads = 0
  for seed in 0..20 {
    var world = World { ..batch_world(1200.0), noise: 0.01, rng: random.new(u64(seed)) }
    var balancer = world.balancer(settings)
    _ = world.run_batch(edit balancer, 1200.0, 100)
    _ = world.run_batch(edit balancer, 0.0, 30)
    if world.peak_after_restart(edit balancer) > 1.0 { overloads += 1 }
  }

  expect overloads <= 2
}

test "a group that has never sent anything keeps even weights" {
  var world = batch_world(0.0)
  var balancer = world.balancer(settings)
  _ = world.run(edit balancer, 29)
  for _ in 0..=1000 {
    expect world.run_batch(edit balancer, 0.0, 1) == [300, 300, 300]
  }
}

test "a group that has never sent anything takes one step out, and one step back" {
  var world = equal_world(abc, [(250.0, ["a"]), (300.0, ["b"]), (350.0, ["c"]), (0.0, abc)])
  var balancer = world.balancer(settings)
  expect world.run(edit balancer, 1).tables[3].weights == [350, 300, 250]
  for _ in 0..3 {
    expect world.run(edit balancer, 1).tables[3].weights == [300, 300, 300]
  }
}

test "a small group is balanced" {
  var world = batch_world(30.0)
  var balancer = world.balancer(settings)
  expect world.run_batch(edit balancer, 30.0, 200) == [900, 0, 0]
}

test "in any fleet of tied groups, idle ones keep their weights, and are balanced once they send" {
  batches = each(1, 2)
  var world = random_world(u64(each(0..20)), 5, batches, each(2, 5))
  for machine in world.machines {
    demand = 50.0 + 300.0 * world.rng.float()
    world.clients.push(Clients { name: machine.name, demand, reaches: [machine.name] })
  }

  least_weight = if world.rng.chance(0.5) { 20 } else { 0 }
  chosen = Settings { ..settings, step_limit: world.rng.between(10, 200), least_weight }
  var balancer = world.balancer(chosen)
  if world.rng.chance(0.7) { _ = world.run(edit balancer, 100) }

  // A move of less than a twentieth of the total isn't enough to judge by.
  before = copy balancer.tables
  for at in 0..batches { world.clients[at].demand = 0.0 }
  resting = world.run(edit balancer, 30).tables
  for at in 0..batches {
    expect distance(resting[at].weights, before[at].weights) <= 45
  }

  for _ in 0..20 { expect world.run(edit balancer, 1).tables == resting }

  for at in 0..batches {
    world.clients[at].demand = 10.0 * 100.0.pow(world.rng.float())
  }

  _ = world.run(edit balancer, 150)
  expect distance_from_best(world, balancer) < 0.003
}

test "an idle group is told from a small one, however the reports are timed" {
  (interval, window, delay) = each((1, 1, 5), (3, 3, 0), (1, 6, 2), (4, 1, 0))
  var courier = Courier { schedule: Schedule { interval, window, delay } }
  var world = batch_world(0.0)
  var balancer = world.balancer(Settings { ..settings, stale_after: 10m })
  for (demand, weights) in [
    (0.0, [300, 300, 300]),
    (1200.0, [337, 300, 263]),
    (0.0, [337, 300, 263]),
    (30.0, [900, 0, 0]),
  ] {
    world.clients[0].demand = demand
    courier.run(edit world, edit balancer, 100)
    expect distance(balancer.tables[0].weights, weights) <= 50
  }
}

test "a small group is balanced with noise, or with small steps" {
  var world = World {
    ..batch_world(30.0),
    noise: each(0.0, 0.01),
    rng: random.new(u64(each(0..5))),
  }

  var balancer = world.balancer(Settings { ..settings, step_limit: each(2, 50) })
  expect world.run_batch(edit balancer, each(5.0, 30.0), 320) == [900, 0, 0]
}

test "an idle group's weights don't creep while the other traffic rises and falls" {
  var world = batch_world(0.0)
  var balancer = world.balancer(settings)
  before = world.run_batch(edit balancer, each(0.0, 1200.0), 100)
  usual = copy world.clients
  for round in 1..=700 {
    scale = 1.0 + 0.3 * (F64(round) / 100.0).sin()
    for at in 1..4 { world.clients[at].demand = scale * usual[at].demand }
    expect distance(world.run_batch(edit balancer, 0.0, 1), before) <= 150
  }
}

test "falls and raises still apply to an idle group, and setting the same fleet doesn't wake it" {
  var world = batch_world(0.0)
  var balancer = world.balancer(Settings { ..settings, least_weight: 40 })
  _ = world.run(edit balancer, 30)
  balancer.drain("c")
  expect world.run_batch(edit balancer, 0.0, 6) == [450, 450, 0]
  balancer.restore("c")
  for _ in 0..20 {
    balancer.set_fleet(abc, world.groups(), world.now)
    expect world.run_batch(edit balancer, 0.0, 1) == [430, 430, 40]
  }
}

test "an idle group that starts while no server reports is balanced afterward" {
  var world = batch_world(0.0)
  var balancer = world.balancer(settings)
  _ = world.run(edit balancer, 30)
  for edit machine in world.machines { machine.is_silent = true }
  _ = world.run(edit balancer, 10)
  for edit machine in world.machines { machine.is_silent = false }
  expect distance(world.run_batch(edit balancer, 1200.0, 30), [337, 300, 263]) <= 5
}

test "a busy group isn't left unbalanced because its clients are slow to get their tables" {
  var world = batch_world(1200.0)
  world.machines[2].cost = 0.0015
  var balancer = world.balancer(Settings { ..settings, step_percent: 10 })
  var sent = List.filled(1 + each(1..=5), balancer.tables)
  for round in 0..200 {
    for report in world.serve(sent[round]) { balancer.record(report, world.now) }
    sent.push(balancer.rebalance(world.now).tables)
  }

  expect distance_from_best(world, balancer) < 0.02
}
