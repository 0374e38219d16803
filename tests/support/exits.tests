// Takes servers out of simulated fleets, and puts them back.
import loadweights { Balancer, Table }
import ../../demo/simulation { Clients, World }

pub type Exit = drained | drained_and_silent | broken

pub fn take_out(edit world: World, edit balancer: Balancer, at: Int, exit: Exit) {
  if exit is not :broken { balancer.drain(world.machines[at].name) }
  world.machines[at].is_silent = exit is :drained_and_silent
  world.machines[at].is_broken = exit is :broken
}

pub fn put_back(edit world: World, edit balancer: Balancer, at: Int) {
  balancer.restore(world.machines[at].name)
  world.machines[at].is_silent = false
  world.machines[at].is_broken = false
}

// The world without its first servers, or the traffic that these tables leave on them.
pub fn without_first(world: World, count: Int, tables: [Table]) -> World {
  kept = world.server_names()[count..]
  clients = List.filled_by(tables.size, at => Clients {
    name: tables[at].group,
    demand: world.clients[at].demand * F64(kept.sum(server => tables[at].weight(server)))
      / F64(tables[at].weights.sum()),
    reaches: tables[at].servers.filter(server => kept.has(server)),
  })

  World {
    machines: world.machines[count..],
    clients: clients.filter(group => not group.reaches.is_empty()),
  }
}
