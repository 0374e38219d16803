// Whole-number arithmetic on one group's weights. The promises about weights are kept here, so they
// hold whatever the floating-point planning proposes.

// Proxies and RPC libraries keep a weight in 32 bits.
pub const max_total = 0xffff_ffff

pub type Total = Int where 1 <= it <= max_total
pub type Weight = Int where 0 <= it <= max_total
pub type Change = Int where -max_total <= it <= max_total
pub type Percent = Int where 1 <= it <= 100

pub spec fn adds_up(weights: [Int], total: Int) -> Bool {
  weights.sum() == total and every weight in weights { 0 <= weight <= total }
}

pub spec fn are_weights(numbers: [Int]) -> Bool {
  every number in numbers { 0 <= number <= max_total }
}

// A sum that can't overflow, however many numbers there are.
pub fn wide_sum(numbers: [Int]) -> i128 {
  claim result == numbers.sum()

  var sum = i128(0)
  for number in numbers { sum += i128(number) }

  sum
}

// Divides an amount in proportion to the parts. Each share is less than 1 from its exact value.
pub fn split(amount: Int, parts: [Int]) -> List<Int> {
  proved require 0 <= amount <= max_total, are_weights(parts)
  proved require amount == 0 or parts.sum() > 0
  claim result.size == parts.size and adds_up(result, amount)
  claim every i, share in result { is_fair_share(share, parts[i], amount, parts.sum()) }

  if amount == 0 { return List.filled(parts.size, 0) }
  whole = wide_sum(parts)
  var shares = List<Int>(), carry = i128(0)
  for at, part in parts {
    invariant shares.size == at
    invariant 0 <= carry < whole and shares.sum() * whole + carry == amount * parts[..at].sum()
    invariant every i, share in shares { is_fair_share(share, parts[i], amount, parts.sum()) }

    due = i128(amount) * i128(part) + carry
    shares.push(Int(due / whole))
    carry = due % whole
  }

  shares
}

spec fn is_fair_share(share: Int, part: Int, amount: Int, whole: Int) -> Bool {
  share >= 0 and if part == 0 or amount <= whole { share <= part }
}

// Moves each weight by a percentage of the change that's wanted for it. The wanted changes needn't
// cancel out: only as much is moved as one side can give and the other can take. The limit counts
// from `start`, which has the weights that the round began with. Only what's above `least` is
// given.
pub fn step(
  start: [Int],
  weights: [Int],
  wanted: [Change],
  percent: Percent,
  limit: Total,
  least: Weight,
) -> List<Int> {
  proved require wanted.size == weights.size, adds_up(weights, weights.sum())
  proved require weights.sum() <= max_total
  proved require start.size == weights.size, are_weights(start)
  proved require every i, weight in weights { -limit <= weight - start[i] <= limit }
  claim result.size == weights.size and adds_up(result, weights.sum())
  claim every i, weight in result { start[i] - limit <= weight <= start[i] + limit }
  claim every i, weight in result { weight >= min(weights[i], least) }
  claim every i, weight in result {
    min(wanted[i], 0) <= weight - weights[i] <= max(wanted[i], 0)
  }

  // Nothing is lost unless something can be gained.
  claim if every i, weight in weights { wanted[i] == 0 or weight == start[i] + limit } {
    result == weights
  }

  // Nothing is gained unless something can be lost.
  claim if every i, weight in weights { wanted[i] == 0 or weight <= max(least, start[i] - limit) } {
    result == weights
  }

  can_gain = List.filled_by(
    weights.size,
    i => min(damped(wanted[i], percent, limit), start[i] + limit - weights[i]),
  )
  can_lose = List.filled_by(
    weights.size,
    i => min(damped(-wanted[i], percent, limit), max(weights[i] - max(least, start[i] - limit), 0)),
  )
  moved = Int(min(wide_sum(can_gain), wide_sum(can_lose)))
  add(subtract(weights, split(moved, can_lose)), split(moved, can_gain))
}

// Takes the losses away, and gives all of that out again within each weight's limit. What's left
// once the wanted gains are met is spread over the room that remains.
pub fn hand_over(weights: [Int], losses: [Int], wanted: [Change], limits: [Int]) -> List<Int> {
  proved require losses.size == weights.size,
    wanted.size == weights.size,
    limits.size == weights.size
  proved require adds_up(weights, weights.sum()), weights.sum() <= max_total, are_weights(limits)
  proved require every i, loss in losses { 0 <= loss <= weights[i] }
  proved require losses.sum() <= limits.sum()
  claim result.size == weights.size and adds_up(result, weights.sum())
  claim every i, weight in result { 0 <= weight - (weights[i] - losses[i]) <= limits[i] }
  claim if losses.sum() == limits.sum() {
    every i, weight in result { weight == weights[i] - losses[i] + limits[i] }
  }

  freed = Int(wide_sum(losses))
  asked = List.filled_by(weights.size, i => wanted[i].clamp(0, limits[i]))
  placed = Int(min(i128(freed), wide_sum(asked)))
  granted = split(placed, asked)
  spread = split(freed - placed, subtract(limits, granted))
  add(subtract(weights, losses), add(granted, spread))
}

// Rounds up, or a small percentage would leave the weights short of their goal for good.
fn damped(distance: Change, percent: Percent, limit: Total) -> Int {
  claim 0 <= result <= limit and result <= max(distance, 0)

  if distance <= 0 { 0 } else { min((distance * percent).ceil_div(100), limit) }
}

pub fn add(weights: [Int], gains: [Int]) -> List<Int> {
  proved require gains.size == weights.size, are_weights(weights), are_weights(gains)
  claim result.size == weights.size and result.sum() == weights.sum() + gains.sum()
  claim every i, weight in result { weight == weights[i] + gains[i] }

  List.filled_by(weights.size, i => weights[i] + gains[i])
}

pub fn subtract(weights: [Int], losses: [Int]) -> List<Int> {
  proved require losses.size == weights.size, are_weights(weights), are_weights(losses)
  claim result.size == weights.size and result.sum() == weights.sum() - losses.sum()
  claim every i, weight in result { weight == weights[i] - losses[i] }

  List.filled_by(weights.size, i => weights[i] - losses[i])
}
