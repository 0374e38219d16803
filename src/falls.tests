test "the trickle is rounded up, and a server with less keeps what it has" {
  conditions: List<Condition> = [:healthy, :healthy, :failing, :failing, :draining]
  expect remaining([400, 400, 100, 10, 91], conditions, 1001) == [0, 0, 89, 0, 91]
}

test "stale servers count toward shared trouble, and draining ones don't" {
  (third, fall) = each((Condition.stale, 0), (Condition.draining, 285))
  expect remaining([300, 300, 300], [:healthy, :failing, third], 900)[1] == fall
}

test "draining servers go first, and the next in line gets what room is left" {
  conditions: List<Condition> = [:failing, :healthy, :draining, :failing, :healthy, :draining]
  expect due([200, 200, 30, 200, 200, 40], conditions, 870, 50) == [30, 0, 30, 0, 0, 40]
}
