// Works out where the servers' utilizations would settle once any falls are over, with and without
// the limits on reach.
//
// The planner can't answer this, since it stops early: a server that it hasn't balanced yet would
// look the same as one that it never will.
import ./flow { Network }
import ./leveling { Vessel, find_level }
import ./planner { Server }
import ./traffic { Source, links_fit }

// Each server gets this part of its region's traffic as extra room, so that rounding never makes a
// bottleneck.
const slack = 5e-10

// Some servers, and the sources whose traffic ends up on them.
type Region { servers: List<Int>, sources: List<Int> }

spec fn Region.fits(self, server_count: Int, source_count: Int) -> Bool {
  are_below(@servers, server_count) and are_below(@sources, source_count)
}

// How many regions this can be split into, counting itself and those in between.
spec fn Region.most_regions(self) -> Int { max(2 * @servers.size - 1, 1) }

spec fn are_below(positions: [Int], count: Int) -> Bool {
  every at in positions { 0 <= at < count }
}

// Each list has a utilization for each server.
pub data Outlook { within_reach: List<F64>, with_full_reach: List<F64> }

// Tries to bring a region to one level. If some servers have to take more than that, no group that
// has a choice should use them, so they and the rest are solved as two separate regions.
// `incoming` has the share that later falls will bring to each source's links.
pub fn outlook(servers: [Server], sources: [Source], incoming: [F64]) -> Outlook {
  proved require links_fit(sources, servers.size), incoming.size == sources.size
  claim result.within_reach.size == servers.size and result.with_full_reach.size == servers.size

  arrivals = traffic.arrivals(sources, servers.size)
  supplies = List.filled_by(sources.size, at => {
    sources[at].demand * (sources[at].total_share() + incoming[at])
  })

  everything = Region {
    servers: List.filled_by(servers.size, at => at),
    sources: List.filled_by(sources.size, at => at),
  }

  ideal_rates = level_rates(everything.servers, servers, arrivals, supplies.sum())
  var best_rates = List.filled(servers.size, 0.0), pending: List<Region> = [everything]
  max_regions = 2 * servers.size + 1
  for solved in 0..max_regions {
    invariant solved + pending.sum(waiting => waiting.most_regions()) <= max_regions
    invariant every waiting in pending { waiting.fits(servers.size, sources.size) }

    region = pending.pop() else break
    rates = level_rates(region.servers, servers, arrivals, region.sources.sum(at => supplies[at]))
    if region.split(rates, sources, supplies) is some((hot, cool)) {
      pending.append([hot, cool])
    } else {
      for i, server in region.servers { best_rates[server] = rates[i] }
    }
  }

  // The loop's bound never cuts the work short.
  prove pending.is_empty()

  Outlook {
    within_reach: utilizations(servers, arrivals, best_rates),
    with_full_reach: utilizations(servers, arrivals, ideal_rates),
  }
}

fn utilizations(servers: [Server], arrivals: [F64], rates: [F64]) -> List<F64> {
  proved require arrivals.size == servers.size, rates.size == servers.size
  claim result.size == servers.size

  List.filled_by(servers.size, at => {
    servers[at].utilization + servers[at].cost * (rates[at] - arrivals[at])
  })
}

// The rates that level the chosen servers, if any request could go to any of them.
fn level_rates(chosen: [Int], servers: [Server], arrivals: [F64], supply: F64) -> List<F64> {
  proved require are_below(chosen, servers.size), arrivals.size == servers.size
  claim result.size == chosen.size

  if supply == 0.0 or chosen.is_empty() { return List.filled(chosen.size, 0.0) }

  vessels = chosen.map(at => Vessel {
    base: servers[at].utilization - servers[at].cost * arrivals[at],
    width: 1.0 / servers[at].cost,
    least: 0.0,
    most: supply,
  })

  level = find_level(vessels, supply)
  vessels.map(vessel => vessel.amount(level))
}

// Separates the servers that have to take more than these rates from the rest. Returns none if the
// sources can deliver the rates.
fn Region.split(self, rates: [F64], sources: [Source], supplies: [F64]) -> (Region, Region)? {
  proved require rates.size == @servers.size, supplies.size == sources.size
  proved require are_below(@sources, sources.size)
  claim if result is some((hot, cool)) {
    hot.is_part_of(self)
      and cool.is_part_of(self)
      and hot.servers.size + cool.servers.size == @servers.size
  }

  within = @servers_within(rates, sources, supplies)
  var hot = Region { servers: [], sources: [] }, cool = Region { servers: [], sources: [] }
  for at, server in @servers {
    invariant hot.servers.size + cool.servers.size == at

    if within.has(server) { cool.servers.push(server) } else { hot.servers.push(server) }
  }

  if hot.servers.is_empty() or cool.servers.is_empty() { return none }
  for source in @sources {
    has_choice = sources[source].links.any(link => within.has(link.server))
    if has_choice { cool.sources.push(source) } else { hot.sources.push(source) }
  }

  (hot, cool)
}

spec fn Region.is_part_of(self, whole: Region) -> Bool {
  @servers.size > 0 and are_among(@servers, whole.servers) and are_among(@sources, whole.sources)
}

spec fn are_among(positions: [Int], all: [Int]) -> Bool {
  every at in positions { all.has(at) }
}

// The servers that needn't take more than these rates: those beyond a maximum flow's minimum cut.
fn Region.servers_within(self, rates: [F64], sources: [Source], supplies: [F64]) -> Set<Int> {
  proved require rates.size == @servers.size, supplies.size == sources.size
  proved require are_below(@sources, sources.size)

  own_supplies = @sources.map(at => supplies[at])
  supply = own_supplies.sum()
  if supply == 0.0 { return Set.of(@servers) }

  // The nodes are the servers, the sources, the start and the end.
  start = @servers.size + @sources.size
  end = start + 1
  var nodes = Map<Int, Size>(), network = Network(end + 1)
  for node, server in @servers {
    invariant every _, known in nodes { known < start }

    nodes[server] = node
    network.add_edge(node, end, rates[node] + slack * supply)
  }

  for i, source in @sources {
    node = @servers.size + i
    network.add_edge(start, node, own_supplies[i])
    for link in sources[source].links {
      target = nodes.get(link.server) else continue
      network.add_edge(node, target, F64.infinity())
    }
  }

  is_overfull = network.minimum_cut(start, end)
  Set.of(nodes.filter_map((server, node) => if is_overfull[node] { none } else { server }))
}
