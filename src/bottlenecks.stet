// Works out where the servers' utilizations would settle, with and without the limits on reach.
//
// The planner can't answer this, since it stops early: a server that it hasn't balanced yet would
// look the same as one that it never will.
import graph { Network }
import ./leveling { Vessel, find_level }
import ./planner { Server }
import ./traffic { Source, links_fit }

// Flows are whole numbers, so a region's traffic is divided into this many units.
const flow_units = 1 << 31

// Some servers, and the sources whose traffic ends up on them.
type Region { servers: List<Int>, sources: List<Int> }

// Each list has a utilization for each server.
pub data Outlook { within_reach: List<F64>, with_full_reach: List<F64> }

// Tries to bring a region to one level. If some servers have to take more than that, no group that
// has a choice should use them, so they and the rest are solved as two separate regions.
pub fn outlook(servers: [Server], sources: [Source]) -> Outlook {
  proved require links_fit(sources, servers.size)

  arrivals = traffic.arrivals(sources, servers.size)
  supplies = sources.map(source => source.demand * source.total_share())
  everything = Region {
    servers: List.filled_by(servers.size, at => at),
    sources: List.filled_by(sources.size, at => at),
  }

  ideal_rates = level_rates(everything.servers, servers, arrivals, supplies.sum())
  var best_rates = List.filled(servers.size, 0.0), pending: List<Region> = [everything]
  while pending.pop() is some(region) {
    rates = level_rates(region.servers, servers, arrivals, region.sources.sum(at => supplies[at]))
    if region.split(rates, sources, supplies) is some((hot, cool)) {
      pending.append([hot, cool])
    } else {
      for i, server in region.servers { best_rates[server] = rates[i] }
    }
  }

  Outlook {
    within_reach: utilizations(servers, arrivals, best_rates),
    with_full_reach: utilizations(servers, arrivals, ideal_rates),
  }
}

fn utilizations(servers: [Server], arrivals: [F64], rates: [F64]) -> List<F64> {
  List.filled_by(servers.size, at => {
    servers[at].utilization + servers[at].cost * (rates[at] - arrivals[at])
  })
}

// The rates that level the chosen servers, if any request could go to any of them.
fn level_rates(chosen: [Int], servers: [Server], arrivals: [F64], supply: F64) -> List<F64> {
  if supply == 0.0 { return List.filled(chosen.size, 0.0) }

  vessels = chosen.map(at => Vessel {
    base: servers[at].utilization - servers[at].cost * arrivals[at],
    width: 1.0 / servers[at].cost,
    least: 0.0,
    most: supply,
  })

  level = find_level(vessels, supply)
  vessels.map(vessel => vessel.amount(level))
}

// Separates the servers that have to take more than these rates from the rest. Returns none if the
// sources can deliver the rates.
fn Region.split(self, rates: [F64], sources: [Source], supplies: [F64]) -> (Region, Region)? {
  cool = @servers_within(rates, sources, supplies)
  if cool.is_empty() or cool.size == @servers.size { return none }

  has_choice = Set.of(@sources.filter(at => sources[at].links.any(link => cool.has(link.server))))
  hot_region = Region {
    servers: @servers.filter(server => not cool.has(server)),
    sources: @sources.filter(source => not has_choice.has(source)),
  }

  (hot_region, Region { servers: cool.keys(), sources: has_choice.keys() })
}

// The servers that needn't take more than these rates: those beyond a maximum flow's minimum cut.
fn Region.servers_within(self, rates: [F64], sources: [Source], supplies: [F64]) -> Set<Int> {
  supply = @sources.sum(at => supplies[at])
  if supply == 0.0 { return Set.of(@servers) }

  // The nodes are the servers, the sources, the start and the end. Room is rounded up and supply
  // down, so that rounding never makes a bottleneck.
  start = @servers.size + @sources.size
  end = start + 1
  var nodes = Map<Int, Int>(), edges = List<(Int, Int)>(), capacities = List<u32>()
  for node, server in @servers {
    nodes[server] = node
    edges.push((node, end))
    capacities.push(units(rates[node], supply) + 1)
  }

  for i, source in @sources {
    node = @servers.size + i
    edges.push((start, node))
    capacities.push(units(supplies[source], supply))
    for link in sources[source].links {
      target = nodes.get(link.server) else continue
      edges.push((node, target))
      capacities.push(u32.max_value())
    }
  }

  network = Network.from_edges(end + 1, edges) else panic("the edges join the network's nodes")
  flow = network.max_flow(start, end, capacities)
  Set.of(@servers.filter(server => not flow.is_source_side[nodes[server]]))
}

fn units(rate: F64, supply: F64) -> u32 {
  count = (rate / supply * F64(flow_units)).floor()
  u32(count.to_int(0, flow_units) else panic("a rate is part of the supply"))
}
