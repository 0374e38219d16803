expect split(100, [1, 1, 1]) == [33, 33, 34]
expect split(10, [3, 0, 2]) == [6, 0, 4]
expect split(0, [0, 0]) == [0, 0]
expect split(max_total, [max_total, max_total]) == [max_total / 2, max_total / 2 + 1]

fn first_step(
  weights: [Int],
  wanted: [Change],
  percent: Percent,
  limit: Total,
  least: Weight = 0,
) -> List<Int> {
  step(weights, weights, wanted, percent, limit, least)
}

test "a step goes the given percentage of the way" {
  expect first_step([500, 300, 200], [-200, 120, 80], 25, 1000) == [450, 330, 220]
}

test "a step stops at the limit" {
  expect first_step([500, 300, 200], [-200, 100, 100], 100, 10) == [490, 305, 205]
}

test "the last unit is moved, however small the percentage" {
  expect first_step([5, 5], [-1, 1], 1, 10) == [4, 6]
}

test "a weight gives no more than it has" {
  expect first_step([3, 97], [-50, 50], 100, 100) == [0, 100]
}

test "a weight stops at the least weight, and one that's below it stays" {
  expect first_step([13, 4, 83], [-9, -4, 13], 100, 100, least: 10) == [10, 4, 86]
}

test "nothing is gained unless another weight gives it up" {
  expect first_step([50, 50], [10, 0], 100, 100) == [50, 50]
}

test "what a weight has already gained in the round counts toward its limit" {
  expect step([500, 300, 200], [500, 308, 192], [-200, 100, 0], 100, 10, 0) == [498, 310, 192]
}

test "what a weight has already lost in the round counts toward its limit" {
  expect step([500, 300, 0], [492, 300, 8], [-100, 100, 0], 100, 10, 8) == [490, 302, 8]
}

test "freed weight goes where it's wanted, and the rest where there's room" {
  (wanted, after) = each(
    ([0, 20, 40], [0, 20, 40]),
    ([0, 40, 80], [0, 26, 34]),
    ([0, 0, 60], [0, 10, 50]),
    ([60, -5, 0], [0, 30, 30]),
  )

  expect hand_over([60, 0, 0], [60, 0, 0], wanted.map(gain => Change(gain)), [0, 50, 50]) == after
}
