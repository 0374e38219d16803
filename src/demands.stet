// Works out each group's demand, which is the requests per second that it sends. Servers report
// what they handled and not who sent it, so there are two estimates, each for its own job:
//
// - The inferred demand explains the latest rates (traffic.stet). It follows a change at once, and
//   the planner allows for it being wrong, so rounds are planned with it.
// - The learned demand also explains how the rates followed the group's moves (tracker.stet). It's
//   nearer the truth where groups share servers, so servers are named by it.
import ./fleet { Table }
import ./reports { History }
import ./tracker { Tracker }
import ./traffic { Link, Source, links_fit }
import ./weights { Total }

pub data Estimates { inferred: F64, learned: F64 }

// What a round knows of one group. It's idle once its moves have shown that it sends nothing. Until
// it has taken those moves back, that case holds the weights that it had before them.
pub type GroupDemand = sending(Estimates) | idle(List<Int>?)

// The planner leaves a group with no demand alone.
pub fn GroupDemand.for_planning(self) -> F64 {
  match self {
    :sending(estimates) => estimates.inferred
    :idle(_) => 0.0
  }
}

pub fn GroupDemand.for_naming(self) -> F64 {
  match self {
    :sending(estimates) => estimates.learned
    :idle(_) => 0.0
  }
}

// What a round knows of each table's group, and its links to the fresh servers, with the demand to
// plan with.
pub data Survey { groups: List<GroupDemand>, sources: List<Source> }

// What's carried from round to round.
pub type Demands {
  // Each group's inferred demand in the last round, which the next one starts from.
  pub readonly inferred: Map<Text, F64>,
  pub readonly tracker: Tracker,
}

pub fn Demands.new() -> Demands { Demands { inferred: Map(), tracker: Tracker() } }

// A source for each table, linked to its fresh servers, with its inferred demand.
pub fn Demands.infer(
  self,
  fresh: Map<Text, History>,
  tables: [Table],
  total: Total,
) -> List<Source> {
  claim result.size == tables.size and links_fit(result, fresh.size)

  last = tables.map(table => @inferred.get(table.group) else 0.0)
  var sources = sources_of(tables, last, fresh, total)
  traffic.fit_demands(edit sources, fresh.map((_, history) => history.rate))
  sources
}

// Takes in the reports since the last round.
pub fn Demands.update(
  edit self,
  fresh: Map<Text, History>,
  tables: [Table],
  total: Total,
  now: Moment,
) -> Survey {
  claim result.groups.size == tables.size and result.sources.size == tables.size
  claim links_fit(result.sources, fresh.size)

  var sources = @infer(fresh, tables, total)
  for at, table in tables { @inferred[table.group] = sources[at].demand }
  learned = @tracker.learn(fresh, tables, sources, now)
  groups: List<GroupDemand> = List.filled_by(tables.size, at => {
    if @tracker.is_idle(tables[at].group) { return :idle(@tracker.destination(tables[at].group)) }
    :sending(Estimates { inferred: sources[at].demand, learned: learned[at] })
  })

  for at, edit source in sources { source.demand = groups[at].for_planning() }
  Survey { groups, sources }
}

// Notes the tables that a round has made, so that later reports can show what its moves carried.
pub fn Demands.note_round(edit self, tables: [Table], total: Total, now: Moment) {
  @tracker.note_round(tables, total, now)
}

// Forgets the other groups' inferred demands. The tracker forgets them in the next round.
pub fn Demands.keep_only(edit self, groups: Set<Text>) {
  claim identical(@tracker, old @tracker)
  claim every group in groups { identical(@inferred.get(group), (old @inferred).get(group)) }

  @inferred.retain((group, _) => groups.has(group))
}

// How much each fresh server's rate will change when these sources switch to new tables.
pub fn rate_changes(
  fresh: Map<Text, History>,
  sources: [Source],
  tables: [Table],
  total: Total,
) -> List<F64> {
  proved require links_fit(sources, fresh.size), sources.size == tables.size
  claim result.size == fresh.size

  switched = sources_of(tables, sources.map(source => source.demand), fresh, total)
  (before, after) = (traffic.arrivals(sources, fresh.size), traffic.arrivals(switched, fresh.size))
  List.filled_by(fresh.size, at => after[at] - before[at])
}

// These demands, sent by these tables. Only the chosen servers get links.
pub fn sources_of<T>(
  tables: [Table],
  demands: [F64],
  chosen: Map<Text, T>,
  total: Total,
) -> List<Source> {
  proved require demands.size == tables.size
  claim result.size == tables.size and links_fit(result, chosen.size)
  claim every at, source in result { source.links.size == count_among(tables[at].servers, chosen) }

  List.filled_by(tables.size, at => Source {
    demand: demands[at],
    links: links_of(tables[at], chosen, total),
  })
}

fn links_of<T>(table: Table, servers: Map<Text, T>, total: Total) -> List<Link> {
  claim result.size == count_among(table.servers, servers)
  claim every link in result { link.server < servers.size }

  var links = List<Link>()
  for at, name in table.servers {
    server = servers.position(name) else continue
    links.push(Link { server, share: F64(table.weights[at]) / F64(total) })
  }

  links
}

pub spec fn count_among<T>(servers: [Text], chosen: Map<Text, T>) -> Int {
  servers.count(server => chosen.has(server))
}
