expect round_together([-2.0, 0.4, 0.45, 0.35, 0.42, 0.38]) == [-2, 0, 1, 0, 1, 0]
expect round_together([-0.001, 0.001]) == [0, 0]
expect round_together([]).is_empty()
