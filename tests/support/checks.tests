// Reads a balancer's answers, and compares them with what's expected.
import loadweights { Balancer, Imbalance, Round }
import ../../demo/simulation { Machine, World }
import ./model { best_utilizations, common_level, largest_gap, with_least_weight }

// The largest difference between two tables' weights.
pub fn distance(weights: [Int], others: [Int]) -> Int {
  gaps = List.filled_by(weights.size, i => (weights[i] - others[i]).abs())
  gaps.max() else panic("a table isn't empty")
}

// Whether the servers' true utilizations are these, apart from rounding.
pub fn runs_at(world: World, balancer: Balancer, expected: [F64]) -> Bool {
  largest_gap(world.utilizations(balancer.tables), expected) < 1e-9
}

// How far the servers are from the best balance that reach and the least weight allow.
pub fn distance_from_best(world: World, balancer: Balancer) -> F64 {
  movable = with_least_weight(world, balancer.settings.least_weight, balancer.settings.total)
  largest_gap(world.utilizations(balancer.tables), best_utilizations(movable))
}

pub fn is_measured(balancer: Balancer, server: Str) -> Bool {
  balancer.estimate(server)?.is_measured == true
}

// A sound estimate is near the truth, or else isn't called measured.
pub fn is_sound(balancer: Balancer, machine: Machine) -> Bool {
  estimate = balancer.estimate(machine.name) else panic("it has reported")
  if not estimate.is_measured { return true }
  estimate.cost_per_request is some(cost)
    and 0.6 < cost / machine.cost < 1.5
    and (estimate.background - machine.background).abs() < 0.15
}

pub fn names(imbalances: [Imbalance]) -> List<Text> {
  imbalances.map(imbalance => imbalance.server)
}

pub fn names_nobody(round: Round) -> Bool {
  round.overloaded.is_empty() and round.underloaded.is_empty()
}

// Whether just these servers are named, each with figures within 0.01 of these.
pub fn are_named(named: [Imbalance], servers: [Text], within: F64, full: F64) -> Bool {
  names(named) == servers
    and named.all(one => (one.within_reach - within).abs() < 0.01)
    and named.all(one => (one.with_full_reach - full).abs() < 0.01)
}

// Expects the names and figures that the model finds for this world, to within 0.01.
pub fn check_names(world: World, round: Round, tolerance: F64) {
  level = common_level(world.machines, world.clients.sum(clients => clients.demand))
  everyone = round.overloaded + round.underloaded
  for at, settled in best_utilizations(world) {
    machine = world.machines[at]
    ideal = max(level, machine.background)
    if everyone.first_where(named => named.server == machine.name) is some(named) {
      expect are_named([named], [machine.name], settled, ideal)
    } else {
      expect (settled - ideal).abs() < tolerance + 0.01
    }
  }
}
