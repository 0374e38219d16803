// The names are about reach alone, even where a least weight hides how much each group sends.
import loadweights { Settings }
import ./trio { are_named, equal_world, settings }

test "a small group's least weights don't hide that reach keeps two servers apart" {
  var world = equal_world(["a", "b"], [(450.0, ["a"]), (550.0, ["b"]), (10.0, ["a", "b"])])
  var balancer = world.balancer(Settings { ..settings, least_weight: each(0, 40, 100) })
  round = world.run(edit balancer, 100)
  expect are_named(round.overloaded, ["b"], 0.55, 0.505)
  expect are_named(round.underloaded, ["a"], 0.46, 0.505)
}

test "or two halves of a fleet" {
  cool: List<Text> = ["a", "b", "c", "d"]
  hot: List<Text> = ["e", "f", "g", "h"]
  var world = equal_world(cool + hot, [(1700.0, cool), (2300.0, hot), (8.0, cool + hot)])
  var balancer = world.balancer(Settings { ..settings, least_weight: each(0, 50) })
  round = world.run(edit balancer, 100)
  expect are_named(round.overloaded, hot, 0.575, 0.501)
  expect are_named(round.underloaded, cool, 0.427, 0.501)
}

test "a server isn't named because a large group's least weight keeps it hot" {
  var groups: List<(F64, List<Text>)> = [(450.0, ["b"]), (600.0, ["a", "b"])]
  groups.grow_by(5, (2.0, ["a"]))
  var world = equal_world(["a", "b"], groups)
  var balancer = world.balancer(Settings { ..settings, least_weight: 300 })
  for rounds in [100, 900] {
    round = world.run(edit balancer, rounds)
    expect round.tables[1].weights == [600, 300]
    expect round.overloaded.is_empty() and round.underloaded.is_empty()
  }
}
