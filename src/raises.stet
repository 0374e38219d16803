// Raises one group's healthy servers to the least weight, in whole numbers. It doesn't depend on
// the floating-point planning, so it needs no traffic.
import ./falls { Condition }
import ./weights { Total, Weight, add, adds_up, split, subtract, wide_sum }

// The weights after this round's raises. The limit counts from `start`, which has the weights from
// before its falls.
pub fn applied(
  start: [Int],
  weights: [Int],
  conditions: [Condition],
  least: Weight,
  total: Total,
  limit: Total,
) -> List<Int> {
  proved require falls.is_outcome(start, weights, conditions, total, limit)

  needs = List.filled_by(weights.size, i => {
    if conditions[i] is :healthy { max(min(least, start[i] + limit) - weights[i], 0) } else { 0 }
  })

  spares = List.filled_by(weights.size, i => {
    if conditions[i] is :healthy { max(weights[i] - max(least, start[i] - limit), 0) } else { 0 }
  })

  moved = Int(min(wide_sum(needs), wide_sum(spares)))
  if moved == 0 { return copy weights }

  // The limit is for each server, so raises end soonest if those with furthest to go move first.
  losses = skim(moved, weights, spares, total)
  gains = skim(moved, weights.map(weight => total - weight), needs, total)
  add(subtract(weights, losses), gains)
}

// Takes an amount off the top of some heights, highest first, and no more than its limit off each.
fn skim(amount: Int, heights: [Int], limits: [Int], top: Total) -> List<Int> {
  proved require limits.size == heights.size, 0 <= amount <= min(limits.sum(), top)
  proved require every i, limit in limits { 0 <= limit <= heights[i] <= top }

  var low = 0, high: Int = top
  while high - low > 1 {
    decreases high - low

    level = (low + high) / 2
    if wide_sum(above(level, heights, limits)) > amount { low = level } else { high = level }
  }

  taken = above(high, heights, limits)
  tied = subtract(above(low, heights, limits), taken)
  add(taken, split(amount - Int(wide_sum(taken)), tied))
}

fn above(level: Int, heights: [Int], limits: [Int]) -> List<Int> {
  List.filled_by(heights.size, i => (heights[i] - level).clamp(0, limits[i]))
}
