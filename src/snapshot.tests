expect round_together([-2.0, 0.4, 0.45, 0.35, 0.42, 0.38]) == [-2, 0, 1, 0, 1, 0]
expect round_together([-0.001, 0.001]) == [0, 0]
expect round_together([]).is_empty()
expect round_together([F64(-max_total), F64(max_total)]) == [-max_total, max_total]

test "a plan that has overflowed moves nothing" {
  expect round_together([-5.0, 5.0, each(0.0 / 0.0, F64.infinity(), -1e30)]) == [0, 0, 0]
}
