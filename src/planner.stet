// Plans how every group should shift its traffic to even out the servers.
//
// Each pass has each group level its own servers, supposing that the other groups there do the
// same. So groups that share a cool server don't all rush in to fill it, and a wrong guess about
// which of them sends the most does little harm. That's projected gradient descent on the sum of
// utilization² / cost, whose minimum also has the lowest possible peak. Momentum carries load
// quickly along a chain of groups.
import ./leveling { Vessel, find_level }
import ./traffic { Source, links_fit }

// A server's utilization now, and what one more request per second would add to it. No group adds
// more than `max_gain` to its share.
pub data Server { utilization: F64, cost: F64, max_gain: F64 = 1.0 }

pub fn Server.add_rate(edit self, rate: F64) { @utilization += @cost * rate }

// What limits one source's changes, apart from the limits that all of them have.
pub data Leeway {
  // Balancing takes no link's share below this.
  least_share: F64 = 0.0,
  // The share that each link got or gave in this round's falls and raises, or empty if there were
  // none. As a field of Link, this made every round a sixth slower.
  gained: List<F64> = [],
}

// A plan that stops short is continued in the next round.
const max_passes = 100
const precision = 1e-5

// A change to one link's share. The next pass starts from `ahead`, which includes the momentum.
type Shift { planned: F64 = 0.0, ahead: F64 = 0.0 }

pub spec fn has_one_per_link<T: Exact>(rows: [List<T>], sources: [Source]) -> Bool {
  rows.size == sources.size and every at, row in rows { row.size == sources[at].links.size }
}

// Returns a change of share for each link of each source, of at most max_shift either way.
//
// The limit has to be part of the plan. If it were applied afterward, one group could fill a server
// faster than another is allowed to leave it. `damping` is the part of the plan that will be taken.
pub fn plan(
  servers: [Server],
  sources: [Source],
  leeways: [Leeway],
  max_shift: F64,
  damping: F64,
) -> List<List<F64>> {
  proved require links_fit(sources, servers.size), leeways.size == sources.size
  claim has_one_per_link(result, sources)

  solve(servers, sources, leeways, List.filled(sources.size, 0.0), max_shift, max_shift, damping)
}

// Divides each source's freed share among its links. None of them loses, or gains over max_gain.
pub fn place(
  servers: [Server],
  sources: [Source],
  freed: [F64],
  max_gain: F64,
  damping: F64,
) -> List<List<F64>> {
  proved require links_fit(sources, servers.size), freed.size == sources.size
  claim has_one_per_link(result, sources)

  solve(servers, sources, List.filled(sources.size, Leeway {}), freed, 0.0, max_gain, damping)
}

// Each source's changes add up to its freed share.
fn solve(
  servers: [Server],
  sources: [Source],
  leeways: [Leeway],
  freed: [F64],
  max_loss: F64,
  max_gain: F64,
  damping: F64,
) -> List<List<F64>> {
  proved require links_fit(sources, servers.size)
  proved require leeways.size == sources.size, freed.size == sources.size
  claim has_one_per_link(result, sources)

  in_reach = traffic.demand_in_reach(sources, servers.size)
  arrivals = traffic.arrivals(sources, servers.size)
  margins = sources.map(source => demand_margin(source, arrivals, damping))
  var shifts = sources.map(source => List.filled(source.links.size, Shift {}))
  var vessels = List<Vessel>(), streak = 0.0

  for _ in 0..max_passes {
    utilizations = predict(servers, sources, shifts)
    momentum = streak / (streak + 3.0)
    var largest_gap = 0.0, progress = 0.0

    for at, source in sources {
      if source.demand == 0.0 or source.links.is_empty() { continue }
      if freed[at] == 0.0 and max_loss == 0.0 { continue }

      leeway = leeways[at]
      vessels.clear()
      for i, link in source.links {
        full_load = servers[link.server].cost * in_reach[link.server]
        vessels.push(Vessel {
          base: utilizations[link.server] - shifts[at][i].ahead * full_load,
          width: 1.0 / (full_load + servers[link.server].cost * margins[at]),
          least: -min(max(link.share - leeway.least_share, 0.0), max_loss),
          most: min(servers[link.server].max_gain, max_gain),
        })
      }

      deduct_used_room(edit vessels, leeway.gained, max_loss, damping)
      level = find_level(vessels, freed[at])
      for i, edit shift in shifts[at] {
        planned = vessels[i].amount(level)
        gap = (planned - shift.ahead) / vessels[i].width
        largest_gap = max(largest_gap, gap.abs())
        progress += source.demand * gap * (planned - shift.planned)
        shift = Shift { planned, ahead: planned + momentum * (planned - shift.planned) }
      }
    }

    if largest_gap < precision { break }

    // Momentum that has begun to carry the plan uphill is dropped.
    streak = if progress > 0.0 { streak + 1.0 } else { 0.0 }
  }

  shifts.map(row => row.map(shift => shift.planned))
}

// The step limit counts from the start of the round, so a link that the falls and raises have moved
// has that much less room to go the same way. They aren't damped and the plan will be, so each
// share of theirs uses up 1 / damping of the plan's room.
fn deduct_used_room(edit vessels: [Vessel], gained: [F64], max_loss: F64, damping: F64) {
  for i, edit vessel in vessels {
    share = gained.get(i) else break
    if share < 0.0 {
      vessel.least = max(vessel.least, min(-max_loss - share / damping, 0.0))
    } else {
      vessel.most = max(vessel.most - share / damping, 0.0)
    }
  }
}

// Where the reports can't tell groups apart, one may send many times what was inferred, and would
// swing back and forth for ever. So it moves as if it had this much more demand, which is enough
// that a damped step doesn't overshoot even if it sends as much as it possibly could.
fn demand_margin(source: Source, arrivals: [F64], damping: F64) -> F64 {
  proved require every link in source.links { link.server < arrivals.size }

  most_demand = source.most_demand(arrivals) else return 0.0
  max(damping * most_demand - source.demand, 0.0)
}

fn predict(servers: [Server], sources: [Source], shifts: [List<Shift>]) -> List<F64> {
  proved require links_fit(sources, servers.size), has_one_per_link(shifts, sources)
  claim result.size == servers.size

  var utilizations = servers.map(server => server.utilization)
  for at, source in sources {
    for i, link in source.links {
      utilizations[link.server] += servers[link.server].cost * source.demand * shifts[at][i].ahead
    }
  }

  utilizations
}
