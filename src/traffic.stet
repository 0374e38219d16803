// How the groups' requests flow to the servers. Servers report what they handled and not who sent
// it, so each group's demand has to be inferred. Only fresh servers appear here, by number.

// The part of a group's requests that goes to one server.
pub data Link { server: Size, share: F64 }

// A group of clients, with its demand in requests per second. Its shares add up to less than 1 if
// it also sends to servers that are left out.
pub data Source { demand: F64, links: List<Link> }

// A fit that stops short is continued in the next round.
const max_passes = 100
const precision = 1e-4

// A demand below this is taken as none, so that nothing is divided by a vanishing number.
const least_demand = 1e-9

// Every link is to one of this many servers.
pub spec fn links_fit(sources: [Source], server_count: Int) -> Bool {
  every source in sources {
    every link in source.links { link.server < server_count }
  }
}

pub spec fn have_same_links(before: [Source], after: [Source]) -> Bool {
  after.size == before.size
    and every at, source in after { identical(source.links, before[at].links) }
}

pub fn Source.total_share(self) -> F64 { @links.sum(link => link.share) }

// The most that the group could be sending if the servers get these rates, or none if it uses none.
pub fn Source.most_demand(self, rates: [F64]) -> F64? {
  proved require every link in @links { link.server < rates.size }

  @links
    .filter_map(link => if link.share > 0.0 { rates[link.server] / link.share } else { none })
    .min()
}

// What the group would send if all the groups on each of its servers had the same demand.
pub fn Source.average_demand(self, rates: [F64], crowds: [F64]) -> F64 {
  proved require crowds.size == rates.size, every link in @links { link.server < rates.size }

  @links.sum(link => {
    if link.share > 0.0 { link.share * rates[link.server] / crowds[link.server] } else { 0.0 }
  })
}

// The sum of the groups' shares on each server.
pub fn crowds(sources: [Source], server_count: Size) -> List<F64> {
  proved require links_fit(sources, server_count)
  claim result.size == server_count

  var sums = List.filled(server_count, 0.0)
  for source in sources {
    for link in source.links { sums[link.server] += link.share }
  }

  sums
}

pub fn with_demands(sources: [Source], demands: [F64]) -> List<Source> {
  proved require demands.size == sources.size
  claim have_same_links(sources, result)

  List.filled_by(sources.size, at => Source { ..sources[at], demand: demands[at] })
}

// The requests per second that each server gets.
pub fn arrivals(sources: [Source], server_count: Size) -> List<F64> {
  proved require links_fit(sources, server_count)
  claim result.size == server_count

  var rates = List.filled(server_count, 0.0)
  for source in sources {
    for link in source.links { rates[link.server] += source.demand * link.share }
  }

  rates
}

// What each server would get if all the groups that reach it sent it everything.
pub fn demand_in_reach(sources: [Source], server_count: Size) -> List<F64> {
  proved require links_fit(sources, server_count)
  claim result.size == server_count

  var rates = List.filled(server_count, 0.0)
  for source in sources {
    for link in source.links { rates[link.server] += source.demand }
  }

  rates
}

// Adjusts the demands to explain the rates that the servers handled, by expectation-maximization.
// It starts from the demands that are there, so where one round's reports could be explained in
// several ways, what earlier rounds showed decides.
pub fn fit_demands(edit sources: List<Source>, handled: [F64]) {
  proved require links_fit(sources, handled.size)
  claim have_same_links(old sources, sources)

  // A pass only multiplies, so a group that may have started needs a little demand to grow from.
  for edit source in sources {
    nearby = source.links.sum(link => link.share * handled[link.server])
    source.demand = max(source.demand, nearby / 1000.0)
  }

  shares = sources.map(source => source.total_share())
  for _ in 0..max_passes {
    if rescale_demands(edit sources, shares, handled) < precision { break }
  }
}

// Credits each server's requests to the groups in proportion to what they're thought to send it.
// Returns the largest relative change of a demand.
fn rescale_demands(edit sources: List<Source>, shares: [F64], handled: [F64]) -> F64 {
  proved require links_fit(sources, handled.size), shares.size == sources.size
  claim have_same_links(old sources, sources)

  var ratios = arrivals(sources, handled.size)
  for server, edit ratio in ratios {
    if ratio > 0.0 { ratio = handled[server] / ratio }
  }

  var largest_change = 0.0
  for at, edit source in sources {
    if source.demand == 0.0 { continue }
    share = shares[at]
    if share == 0.0 {
      source.demand = 0.0  // All that it sends goes to stale servers, so none of it can be moved.
      continue
    }

    factor = source.links.sum(link => link.share * ratios[link.server]) / share
    source.demand = if source.demand * factor < least_demand { 0.0 } else { source.demand * factor }
    largest_change = max(largest_change, (factor - 1.0).abs())
  }

  largest_change
}
