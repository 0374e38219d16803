expect split(100, [1, 1, 1]) == [33, 33, 34]
expect split(10, [3, 0, 2]) == [6, 0, 4]
expect split(0, [0, 0]) == [0, 0]
expect split(max_total, [max_total, max_total]) == [max_total / 2, max_total / 2 + 1]

test "a step goes the given percentage of the way" {
  expect step([500, 300, 200], [-200, 120, 80], 25, 1000) == [450, 330, 220]
}

test "a step stops at the limit" {
  expect step([500, 300, 200], [-200, 100, 100], 100, 10) == [490, 305, 205]
}

test "the last unit is moved, however small the percentage" {
  expect step([5, 5], [-1, 1], 1, 10) == [4, 6]
}

test "a weight gives no more than it has" { expect step([3, 97], [-50, 50], 100, 100) == [0, 100] }

test "nothing is gained unless another weight gives it up" {
  expect step([50, 50], [10, 0], 100, 100) == [50, 50]
}
