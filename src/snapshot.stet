// Turns named servers and whole-number weights into the numbers that a round is planned with, and
// turns the plan back into whole numbers.
import ./bottlenecks { Outlook }
import ./demands { GroupDemand, count_among, sources_of }
import ./estimator { Load }
import ./fleet { Table, least_in }
import ./pegging
import ./planner { Leeway, Server, has_one_per_link }
import ./reports { History }
import ./traffic { Source, links_fit }
import ./weights { Change, Percent, Total, Weight, max_total }

// This is more than a half, so that a weight whose ideal is between two numbers doesn't flicker.
const least_change = 0.75

// A gap in utilization that moves a weight even if the server's cost is only a guess.
const gap_worth_trying = 0.01

pub type Snapshot {
  // The servers that are being balanced, in order, with costs that are safe to plan with.
  servers: List<Server>,
  // The same, with the costs that they're named by.
  pub readonly likely_servers: List<Server>,
  // For each table: what's known of its group, its links with the demand to plan with, and what
  // limits its changes.
  demands: List<GroupDemand>,
  pub readonly sources: List<Source>,
  leeways: List<Leeway>,
  // The share of each table that later rounds' falls will free.
  incoming: List<F64>,
  total: Total,
}
  claim @likely_servers.size == @servers.size and links_fit(@sources, @servers.size)
  claim @demands.size == @sources.size
  claim @leeways.size == @sources.size and @incoming.size == @sources.size

// There's a server for each of these, and a link for each place where a table lists one.
pub spec fn Snapshot.is_of(self, loads: Map<Text, Load>, tables: [Table]) -> Bool {
  @likely_servers.size == loads.size
    and @sources.size == tables.size
    and every at, source in @sources { source.links.size == count_among(tables[at].servers, loads) }
}

// `typical` is the cost that's supposed where a server's own isn't known.
pub fn Snapshot.new(
  loads: Map<Text, Load>,
  typical: F64,
  demands: [GroupDemand],
  tables: [Table],
  total: Total,
  least_weight: Weight,
) -> Snapshot {
  proved require demands.size == tables.size
  claim result.is_of(loads, tables)

  sources = sources_of(tables, demands.map(demand => demand.for_planning()), loads, total)
  leeways = tables.map(table => Leeway {
    least_share: F64(least_in(table, least_weight, total)) / F64(total),
  })

  in_reach = traffic.demand_in_reach(sources, loads.size)
  servers = List.filled_by(loads.size, at => {
    planned_server(loads.value_at(at), typical, in_reach[at], total)
  })

  likely_servers =
    List.filled_by(loads.size, at => likely_server(servers[at], loads.value_at(at), typical))
  incoming = List.filled(tables.size, 0.0)
  Snapshot { servers, likely_servers, demands, sources, leeways, incoming, total }
}

// Where the servers would settle, with and without the limits on reach.
pub fn Snapshot.outlook(self) -> Outlook {
  claim result.within_reach.size == @likely_servers.size
  claim result.with_full_reach.size == @likely_servers.size

  sources = traffic.with_demands(@sources, @demands.map(demand => demand.for_naming()))
  bottlenecks.outlook(@likely_servers, sources, @incoming)
}

fn planned_server(load: Load, typical: F64, demand_in_reach: F64, total: Total) -> Server {
  cost = planning_cost(load, typical, demand_in_reach / F64(total))

  // An unused server may be as slow as it last was, so one unit of weight is risked to find out.
  is_on_trial = load.is_unused and load.cost is some(last) and cost < last
  Server {
    utilization: load.utilization,
    cost,
    max_gain: if is_on_trial { 1.0 / F64(total) } else { 1.0 },
  }
}

// The first guess at a cost can be far too high, if the server has few requests and much background
// load. Its weights would then never move a whole unit, and nothing would correct the guess. So a
// guess that's above the typical cost is believed only as far as lets them move.
fn planning_cost(load: Load, typical: F64, rate_per_weight: F64) -> F64 {
  cost = pegging.cautious_cost(load, typical) else return typical
  is_guess = load.is_unused or not load.is_cost_precise
  if not is_guess or rate_per_weight == 0.0 { return cost }
  min(cost, max(typical, gap_worth_trying / rate_per_weight))
}

// A cautious cost would blame limited reach for what's really background load, so a server is named
// by its fitted one, unless its readings may be hiding that.
fn likely_server(planned: Server, load: Load, typical: F64) -> Server {
  fitted = load.cost else return planned
  cost = if pegging.hidden_cost(load, typical) is some(hidden) {
    max(planned.cost, hidden)
  } else {
    min(planned.cost, fitted)
  }

  Server { ..planned, cost }
}

// The mean cost of the requests that are being handled.
pub fn typical_cost(fresh: Map<Text, History>) -> F64 {
  var load = 0.0, rate = 0.0
  for _, history in fresh {
    known = history.load() else continue
    cost = pegging.cost_if_pegged(known) else continue
    load += cost * history.rate
    rate += history.rate
  }

  // With no requests there's nothing to move, so any cost will do.
  if rate > 0.0 { load / rate } else { 1.0 }
}

// For each table, the undamped change of weight for each of its links.
pub fn Snapshot.plan(
  self,
  loads: Map<Text, Load>,
  tables: [Table],
  percent: Percent,
  step_limit: Total,
) -> List<List<Change>> {
  proved require @is_of(loads, tables)
  claim has_one_per_link(result, @sources)

  damping = F64(percent) / 100.0
  max_shift = min(F64(step_limit) / F64(@total) / damping, 1.0)
  shifts = planner.plan(@servers, @sources, @leeways, max_shift, damping)
  List.filled_by(tables.size, at => {
    // An idle group takes back the moves that showed it to be idle, or else each trial would leave
    // its weights further off. The sizes always match, but nothing proves that.
    if @demands[at] is :idle(some(home)) and home.size == tables[at].weights.size {
      changes_toward(home, tables[at], loads, percent)
    } else {
      round_together(shifts[at].map(shift => shift * F64(@total)))
    }
  })
}

// A plan for one table that takes its weights to a goal, and is large enough to undo the damping.
fn changes_toward(
  goal: [Int],
  table: Table,
  loads: Map<Text, Load>,
  percent: Percent,
) -> List<Change> {
  proved require goal.size == table.weights.size
  claim result.size == count_among(table.servers, loads)

  var changes = List<Change>()
  for at, server in table.servers {
    if not loads.has(server) { continue }
    change = (i128(goal[at]) - i128(table.weights[at])) * 100 / i128(percent)
    changes.push(Change(change.clamp(-max_total, max_total)))
  }

  changes
}

// For each table, how much of its freed weight each of its links should get.
pub fn Snapshot.place(
  self,
  freed: [i128],
  percent: Percent,
  step_limit: Total,
) -> List<List<Change>> {
  proved require freed.size == @sources.size
  claim has_one_per_link(result, @sources)

  shares = freed.map(weight => F64(weight) / F64(@total))
  max_gain = F64(step_limit) / F64(@total)
  shifts = planner.place(@servers, @sources, shares, max_gain, F64(percent) / 100.0)
  shifts.map(row => round_together(row.map(shift => shift * F64(@total)), threshold: 0.0))
}

// Moves on to the tables that a round's falls and raises have left. `incoming` has the weight that
// later rounds will free in each.
pub fn Snapshot.advance(edit self, loads: Map<Text, Load>, tables: [Table], incoming: [i128]) {
  proved require @is_of(loads, tables), incoming.size == tables.size
  claim @is_of(loads, tables)

  sources = sources_of(tables, @sources.map(source => source.demand), loads, @total)
  for at, source in sources {
    @incoming[at] = F64(incoming[at]) / F64(@total)
    for i, link in source.links {
      gained = link.share - @sources[at].links[i].share
      @leeways[at].gained.push(gained)
      @servers[link.server].add_rate(source.demand * gained)
      @likely_servers[link.server].add_rate(@demands[at].for_naming() * gained)
    }
  }

  @sources = sources
}

// Rounds by largest remainder, which keeps the sum. Nothing proves that the floats stay finite for
// all reports, so a plan that has overflowed moves nothing.
fn round_together(numbers: [F64], threshold: F64 = least_change) -> List<Change> {
  claim result.size == numbers.size

  is_usable = numbers.all(number => number.abs() <= F64(max_total))
  if not is_usable or numbers.all(number => number.abs() < threshold) {
    return List.filled(numbers.size, 0)
  }

  var rounded = numbers.map(number => number.floor())
  remainders = numbers.map(number => number - number.floor())
  spare_units = remainders.sum().round()
  largest_first = List.filled_by(numbers.size, i => i).sorted_by(i => -remainders[i])
  for rank, i in largest_first {
    if F64(rank) < spare_units { rounded[i] += 1.0 }
  }

  rounded.map(number => number.to_int_clamped(-max_total, max_total))
}
