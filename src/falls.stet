// Takes weight from one group's draining and failing servers, in whole numbers. How much each one
// loses is decided here, so it doesn't depend on the floating-point planning.
import ./weights { Change, Total, add, adds_up, are_weights, hand_over, wide_sum }

// A server that's in several of these states counts as the last.
pub type Condition = healthy | stale | failing | draining

// A failing server keeps one of these parts of an even share, so that it can show recovery.
const trickle_parts = 20

// Where the weight of a server that isn't healthy is heading.
pub spec fn goal(weight: Int, condition: Condition, conditions: [Condition], total: Int) -> Int {
  is_shared = 2 * conditions.count(other => other is :healthy)
    < conditions.count(other => other is not :draining)
  match condition {
    :draining => 0
    :failing if not is_shared => min(weight, total.ceil_div(20 * conditions.size))
    else => weight
  }
}

// What a round does to the servers that aren't healthy. Each falls toward its goal by the whole
// limit, unless the healthy ones can take no more, and then those behind it in line lose nothing.
pub spec fn are_as_due(
  before: [Int],
  after: [Int],
  conditions: [Condition],
  total: Int,
  limit: Int,
) -> Bool {
  before.size == conditions.size
    and after.size == conditions.size
    and every i, condition in conditions {
      lowest = max(goal(before[i], condition, conditions, total), before[i] - limit)
      condition is :healthy
        or after[i] == lowest
        or (lowest < after[i] <= before[i] and is_held_up(i, before, after, conditions, limit))
    }
}

spec fn is_held_up(
  at: Int,
  before: [Int],
  after: [Int],
  conditions: [Condition],
  limit: Int,
) -> Bool {
  every i, condition in conditions {
    if condition is :healthy {
      after[i] == before[i] + limit
    } else {
      if is_behind(i, at, conditions) { after[i] == before[i] }
    }
  }
}

// Draining servers go first, and ties go in the table's order.
spec fn is_behind(at: Int, other: Int, conditions: [Condition]) -> Bool {
  if conditions.get(at) == conditions.get(other) {
    at > other
  } else {
    conditions.get(other) == :draining
  }
}

// The falls are as due, and each healthy server has gained no more than the limit from them.
pub spec fn is_outcome(
  before: [Int],
  after: [Int],
  conditions: [Condition],
  total: Int,
  limit: Int,
) -> Bool {
  are_as_due(before, after, conditions, total, limit)
    and adds_up(after, total)
    and every i, condition in conditions {
      if condition is :healthy { 0 <= after[i] - before[i] <= limit }
    }
}

// A drain can't stall while the group has a healthy server: if that one gains, some server loses.
pub proof fn drain_advances(
  before: [Int],
  after: [Int],
  conditions: [Condition],
  total: Int,
  limit: Int,
) {
  require are_as_due(before, after, conditions, total, limit), limit > 0
  require adds_up(before, total), adds_up(after, total), conditions.has(:healthy)
  require any i, condition in conditions { condition is :draining and before[i] > 0 }
  claim any i, condition in conditions { condition is :draining and after[i] < before[i] }
}

// How much each server has to lose before the falls are over.
pub fn remaining(weights: [Int], conditions: [Condition], total: Total) -> List<Int> {
  proved require conditions.size == weights.size, adds_up(weights, total)
  claim result.size == weights.size
  claim every i, fall in result { 0 <= fall <= weights[i] }
  claim if conditions.has(:healthy) {
    every i, fall in result {
      fall == weights[i] - goal(weights[i], conditions[i], conditions, total)
    }
  }

  healthy = conditions.count(condition => condition is :healthy)
  if healthy == 0 { return List.filled(weights.size, 0) }

  // If most of the group is in trouble, the cause is probably shared, and the rest would be
  // swamped.
  is_shared = 2 * healthy < conditions.count(condition => condition is not :draining)
  trickle = total.ceil_div(trickle_parts * weights.size)
  List.filled_by(weights.size, i => match conditions[i] {
    :draining => weights[i]
    :failing => if is_shared { 0 } else { max(weights[i] - trickle, 0) }
    :healthy | :stale => 0
  })
}

// How much each server loses in this round.
pub fn due(weights: [Int], conditions: [Condition], total: Total, limit: Total) -> List<Int> {
  proved require conditions.size == weights.size, adds_up(weights, total)
  spec full_room = gain_limits(conditions, limit).sum()

  claim result.size == weights.size and 0 <= result.sum() <= min(total, full_room)

  claim every i, fall in result {
    most = min(weights[i] - goal(weights[i], conditions[i], conditions, total), limit)
    0 <= fall <= most <= weights[i]
      and if fall < most {
        result.sum() == full_room and every j, other in result {
          if is_behind(j, i, conditions) { other == 0 }
        }
      }
  }

  left = remaining(weights, conditions, total)
  room = wide_sum(gain_limits(conditions, limit))
  draining = first_come(steps_of(:draining, left, conditions, limit), room)
  failing = first_come(steps_of(:failing, left, conditions, limit), room - wide_sum(draining))
  add(draining, failing)
}

// The weights after this round's falls. The healthy servers gain as is wanted, as far as they can.
pub fn applied(
  weights: [Int],
  conditions: [Condition],
  wanted: [Change],
  total: Total,
  limit: Total,
) -> List<Int> {
  proved require conditions.size == weights.size,
    wanted.size == weights.size,
    adds_up(weights, total)
  claim is_outcome(weights, result, conditions, total, limit)

  hand_over(weights, due(weights, conditions, total, limit), wanted, gain_limits(conditions, limit))
}

fn gain_limits(conditions: [Condition], limit: Total) -> List<Int> {
  conditions.map(condition => if condition is :healthy { limit } else { 0 })
}

fn steps_of(chosen: Condition, left: [Int], conditions: [Condition], limit: Total) -> List<Int> {
  proved require conditions.size == left.size

  List.filled_by(left.size, i => if conditions[i] == chosen { min(left[i], limit) } else { 0 })
}

// Grants the requests in order, while there's room.
fn first_come(requests: [Int], room: i128) -> List<Int> {
  proved require are_weights(requests), room >= 0
  claim result.size == requests.size and result.sum() <= room
  claim every i, granted in result { 0 <= granted <= requests[i] }
  claim every i, granted in result {
    if granted < requests[i] {
      result.sum() == room and every j in i + 1..result.size { result[j] == 0 }
    }
  }

  var grants = List<Int>(), left = room
  for request in requests {
    granted = min(i128(request), left)
    grants.push(Int(granted))
    left -= granted
  }

  grants
}
