fn raised(weights: [Int], least: Weight, limit: Total) -> List<Int> {
  applied(weights, weights, weights.map(_ => Condition.healthy), least, weights.sum(), limit)
}

test "the highest weights give first, within the step limit" {
  expect raised([0, 300, 290, 50], 40, 50) == [40, 275, 275, 50]
  expect raised([0, 0, 600, 200], 40, 50) == [40, 40, 550, 170]
}

test "the lowest weights are raised first, if there isn't enough for all" {
  expect raised([35, 10, 0, 855], 40, 50) == [35, 30, 30, 805]
}

test "the limit counts from before the falls" {
  conditions: List<Condition> = [:healthy, :healthy, :healthy, :draining]
  expect applied([0, 0, 600, 300], [20, 0, 630, 250], conditions, 100, 900, 50)
    == [50, 50, 550, 250]
}

type Limit = Int where 1 <= it <= 30

test "raises take as few rounds as the step limit allows" (
  start: List<u8>,
  chosen: u8,
  limit: Limit,
) {
  var weights = start.map(weight => Int(weight))
  if weights.sum() == 0 { return }
  least = min(Int(chosen), weights.sum() / weights.size)
  needs = weights.map(weight => max(least - weight, 0))
  spares = weights.map(weight => max(weight - least, 0))

  // How far any one weight can have moved by now.
  var range = 0
  while needs.any(need => need > range) or spares.sum(spare => min(spare, range)) < needs.sum() {
    weights = raised(weights, least, limit)
    range += limit
  }

  expect weights.all(weight => weight >= least)
}
