// Raises one group's healthy servers to the least weight, in whole numbers. It doesn't depend on
// the floating-point planning, so it needs no traffic.
import ./falls { Condition }
import ./weights { Total, Weight, add, adds_up, are_weights, split, subtract, wide_sum }

// What a round does to the healthy servers. None is lowered to below the least weight. Each that's
// below it rises to it, or by the whole limit, unless the others have given all that they can.
pub spec fn are_as_due(
  before: [Int],
  after: [Int],
  conditions: [Condition],
  least: Int,
  limit: Int,
) -> Bool {
  if before.size != conditions.size or after.size != conditions.size { return false }

  are_kept = every i, condition in conditions {
    if condition is :healthy { after[i] >= min(least, before[i]) }
  }

  are_raised = every i, condition in conditions {
    if condition is :healthy { after[i] >= min(least, before[i] + limit) }
  }

  are_spent = every i, condition in conditions {
    if condition is :healthy { after[i] <= max(least, before[i] - limit) }
  }

  are_kept and (are_raised or are_spent)
}

// The falls and the raises are as due, and have moved no healthy server by more than the limit.
pub spec fn is_outcome(
  before: [Int],
  after: [Int],
  conditions: [Condition],
  least: Int,
  total: Int,
  limit: Int,
) -> Bool {
  falls.are_as_due(before, after, conditions, total, limit)
    and are_as_due(before, after, conditions, least, limit)
    and adds_up(after, total)
    and every i, condition in conditions {
      if condition is :healthy { -limit <= after[i] - before[i] <= limit }
    }
}

// No connection is left cold for good: in a group that's all healthy, some low weight always rises.
pub proof fn raise_advances(
  before: [Int],
  after: [Int],
  conditions: [Condition],
  least: Int,
  total: Int,
  limit: Int,
) {
  require are_as_due(before, after, conditions, least, limit), limit > 0
  require adds_up(before, total), adds_up(after, total), least * before.size <= total
  require every condition in conditions { condition is :healthy }
  require any weight in before { weight < least }
  claim any i, weight in before { weight < least and after[i] > weight }
}

// The weights after this round's raises. The limit counts from `start`, which has the weights from
// before its falls.
pub fn applied(
  start: [Int],
  weights: [Int],
  conditions: [Condition],
  least: Weight,
  total: Total,
  limit: Total,
) -> List<Int> {
  proved require falls.is_outcome(start, weights, conditions, total, limit)
  claim is_outcome(start, result, conditions, least, total, limit)

  // Raising stops at the least weight, so with none it moves nothing.
  claim every i, weight in result { weight <= max(weights[i], least) }

  needs = List.filled_by(weights.size, i => {
    if conditions[i] is :healthy { max(min(least, start[i] + limit) - weights[i], 0) } else { 0 }
  })

  spares = List.filled_by(weights.size, i => {
    if conditions[i] is :healthy { max(weights[i] - max(least, start[i] - limit), 0) } else { 0 }
  })

  moved = Int(min(wide_sum(needs), wide_sum(spares)))
  if moved == 0 { return copy weights }

  // The limit is for each server, so raises end soonest if those with furthest to go move first.
  losses = skim(moved, weights, spares, total)
  gains = skim(moved, weights.map(weight => total - weight), needs, total)
  add(subtract(weights, losses), gains)
}

// Takes an amount off the top of some heights, highest first, and no more than its limit off each.
fn skim(amount: Int, heights: [Int], limits: [Int], top: Total) -> List<Int> {
  proved require limits.size == heights.size, 0 <= amount <= min(limits.sum(), top)
  proved require every i, limit in limits { 0 <= limit <= heights[i] <= top }
  claim result.size == limits.size and result.sum() == amount
  claim every i, part in result { 0 <= part <= limits[i] }

  var low = 0, high: Int = top
  while high - low > 1 {
    decreases high - low
    invariant above(high, heights, limits).sum() <= amount <= above(low, heights, limits).sum()

    level = (low + high) / 2
    if wide_sum(above(level, heights, limits)) > amount { low = level } else { high = level }
  }

  taken = above(high, heights, limits)
  tied = subtract(above(low, heights, limits), taken)
  add(taken, split(amount - Int(wide_sum(taken)), tied))
}

fn above(level: Int, heights: [Int], limits: [Int]) -> List<Int> {
  proved require limits.size == heights.size, level >= 0, are_weights(heights), are_weights(limits)

  List.filled_by(heights.size, i => (heights[i] - level).clamp(0, limits[i]))
}
