// Groups that send nothing, and small ones that could be taken for them.
import loadweights { Balancer, Settings }
import random
import ../demo/simulation { World }
import ./trio { abc, equal_world, settings }

// The first group is a batch group, and each of the others has one server.
fn batch_world(demand: F64) -> World {
  equal_world(abc, [(demand, abc), (250.0, ["a"]), (300.0, ["b"]), (350.0, ["c"])])
}

// Runs with the batch group at this demand, and returns its weights.
fn World.run_batch(edit self, edit balancer: Balancer, demand: F64, rounds: Int) -> List<Int> {
  @clients[0].demand = demand
  @run(edit balancer, rounds).tables[0].weights
}

fn distance(weights: [Int], others: [Int]) -> Int {
  gaps = List.filled_by(weights.size, i => (weights[i] - others[i]).abs())
  gaps.max() else panic("a table isn't empty")
}

fn World.peak_after_restart(edit self, edit balancer: Balancer) -> F64 {
  @clients[0].demand = 1200.0
  var peak = 0.0
  for _ in 0..30 {
    for utilization in @utilizations(balancer.tables) { peak = max(peak, utilization) }
    _ = @run(edit balancer, 1)
  }

  peak
}

test "a group that pauses keeps its weights" {
  var world = batch_world(1200.0)
  var balancer = world.balancer(Settings { ..settings, least_weight: each(0, 40) })
  before = world.run_batch(edit balancer, 1200.0, 100)
  expect distance(before, [337, 300, 263]) <= 5
  expect world.run_batch(edit balancer, 0.0, each(30, 1000)) == before
  expect world.peak_after_restart(edit balancer) <= 0.8
}

test "so no server is overloaded when it starts again, though reports are noisy" {
  var overloads = 0
  for seed in 0..20 {
    var world = World { ..batch_world(1200.0), noise: 0.01, rng: random.new(u64(seed)) }
    var balancer = world.balancer(settings)
    _ = world.run_batch(edit balancer, 1200.0, 100)
    _ = world.run_batch(edit balancer, 0.0, 30)
    if world.peak_after_restart(edit balancer) > 1.0 { overloads += 1 }
  }

  expect overloads <= 2
}

test "a group that has never sent anything keeps even weights" {
  var world = batch_world(0.0)
  var balancer = world.balancer(settings)
  _ = world.run(edit balancer, 29)
  for _ in 0..=1000 {
    expect world.run_batch(edit balancer, 0.0, 1) == [300, 300, 300]
  }
}

test "a small group is balanced" {
  var world = batch_world(30.0)
  var balancer = world.balancer(settings)
  expect world.run_batch(edit balancer, 30.0, 200) == [900, 0, 0]
}
