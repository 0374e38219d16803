// The best balance that a world allows, worked out from its true numbers by trying every set of
// servers. It shares no code with the package.
import ../../demo/simulation { Machine, World }

// The utilization that these machines rise to when they share a demand freely.
pub fn common_level(machines: [Machine], demand: F64) -> F64 {
  var low = 0.0, high = 100.0
  for _ in 0..40 {
    level = (low + high) / 2.0
    room = machines.sum(machine => max(level - machine.background, 0.0) / machine.cost)
    if room < demand { low = level } else { high = level }
  }

  low
}

// The set that's pushed highest by the groups that can't leave it has to be at that level. Take it
// and those groups away, and repeat.
pub fn best_utilizations(world: World) -> List<F64> {
  var best = Map.of(world.machines, machine => (machine.name, machine.background))
  var machines = copy world.machines, clients = copy world.clients
  while not machines.is_empty() {
    var hottest = List<Text>(), highest = -1.0
    for mask in 1..(1 << machines.size) {
      var chosen = List<Machine>()
      for at, machine in machines {
        if ((mask >> at) & 1) == 1 { chosen.push(machine) }
      }

      names = chosen.map(machine => machine.name)
      trapped = clients.filter(group => group.reaches.all(name => names.has(name)))
      level = common_level(chosen, trapped.sum(group => group.demand))
      if level > highest { (hottest, highest) = (names, level) }
    }

    for name in hottest { best[name] = max(best[name], highest) }
    machines.retain(machine => not hottest.has(machine.name))
    for edit group in clients { group.reaches.retain(name => not hottest.has(name)) }
    clients.retain(group => not group.reaches.is_empty())
  }

  best.values()
}

// The traffic that least weights carry can't be moved, so it's as good as background load.
pub fn with_least_weight(take world: World, least_weight: Int, total: Int) -> World {
  for edit group in world.clients {
    rate = group.demand * F64(min(least_weight, total / group.reaches.size)) / F64(total)
    for edit machine in world.machines {
      if not group.reaches.has(machine.name) { continue }
      machine.background += machine.cost * rate
      group.demand -= rate
    }
  }

  world
}

pub fn largest_gap(actual: [F64], expected: [F64]) -> F64 {
  var gap = 0.0
  for at, value in expected { gap = max(gap, (actual[at] - value).abs()) }
  gap
}
