// Learns what each group sends from how the servers' rates follow its moves.
//
// One round's rates can usually be divided among the groups in many ways, and traffic.stet just
// picks one. The planner allows for that being wrong, but the names need the true one. Moving a
// tenth of a group's weight moves a tenth of its demand, so each move says more of which that is.
import ./equations { Equation, Term, Unknown, terms_fit }
import ./fleet { Table }
import ./idleness { Outcome }
import ./meter { Meter, Reading, TrafficChange }
import ./reports { Count, History }
import ./sender { Sender, changed_share }
import ./traffic { Source, links_fit }
import ./weights { Total }

// Moves are only learned from if their likely effect has this many times the noise's variance.
// Smaller ones are mostly answers to noise, and would get the credit as it passed.
const least_signal = 2.0

pub type Tracker { meters: Map<Text, Meter>, senders: Map<Text, Sender> }

pub fn Tracker.new() -> Tracker { Tracker { meters: Map(), senders: Map() } }

pub fn Tracker.is_idle(self, group: Str) -> Bool {
  @senders.get(group) is some(sender) and sender.activity.is_idle()
}

// The weights that an idle group is on its way back to.
pub fn Tracker.destination(self, group: Str) -> List<Int>? {
  (try @senders.get(group)).activity.destination()
}

// Notes the tables that a round has made.
pub fn Tracker.note_round(edit self, tables: [Table], total: Total, now: Moment) {
  for table in tables {
    edit sender = @senders.get(table.group) else continue
    sender.note_step(table.weights, total, now)
  }
}

// Takes in the reports since the last round, and returns each group's likely demand. `sources`
// links each table to the fresh servers.
pub fn Tracker.learn(
  edit self,
  fresh: Map<Text, History>,
  tables: [Table],
  sources: [Source],
  now: Moment,
) -> List<F64> {
  proved require sources.size == tables.size, links_fit(sources, fresh.size)
  claim result.size == tables.size

  var senders = tables.map(table => @take_sender(table))
  var meters = fresh.map((name, history) => @meters.swap_remove(name) else Meter(history.count()))
  moves = List.filled_by(tables.size, at => senders[at].shown_moves(tables[at], fresh, meters, now))
  evidence = Evidence(fresh, sources, moves, edit meters)
  demands = evidence.corrected_demands(sources, senders)
  changes = evidence.traffic_changes(demands, edit meters)

  var likely = copy sources
  for at, edit sender in senders {
    update_sender(edit sender, evidence, at, sources[at], changes)
    likely[at].demand = demands[at]
    likely[at].is_idle = sender.activity.is_idle()
  }

  attribute_changes(edit likely, changes, evidence.rates)
  traffic.fit_demands(edit likely, evidence.rates)
  for at, edit sender in senders { sender.learned_demand = likely[at].demand }

  // Whatever is left in the maps has gone stale, or left the fleet.
  self = Tracker()
  for at, meter in take meters { @meters[fresh.key_at(at)] = meter }
  for at, sender in take senders { @senders[tables[at].group] = sender }

  likely.map(source => source.demand)
}

// Puts changes in traffic down to the groups that have most of their weight where they happened.
// Otherwise a spike would spoil what's been learned about all the groups near it.
fn attribute_changes(edit sources: List<Source>, changes: [TrafficChange], rates: [F64]) {
  proved require links_fit(sources, rates.size), changes.size == rates.size
  claim sources.size == old sources.size and links_fit(sources, rates.size)

  if changes.all(change => change is :steady) { return }
  var rest = copy rates
  var suspects = List.filled(sources.size, Source { demand: 0.0, links: [] })
  for at, source in sources {
    if changed_share(source, changes) > source.total_share() / 2.0 {
      suspects[at] = source
    } else {
      for link in source.links { rest[link.server] -= source.demand * link.share }
    }
  }

  traffic.fit_demands(edit suspects, rest.map(rate => max(rate, 0.0)))
  for at, suspect in suspects {
    if not suspect.links.is_empty() { sources[at].demand = suspect.demand }
  }
}

fn Tracker.take_sender(edit self, table: Table) -> Sender {
  claim result.weights.size == table.weights.size

  var sender = @senders.swap_remove(table.group) else return Sender(table.weights)
  sender.refit(table.weights)
  sender
}

// What the reports since the last round show.
type Evidence {
  // For each group: its moves, and the average demand of the groups around it.
  moves: List<Source>,
  averages: List<F64>,
  // For each fresh server: its rate, any new report, and the variance of the moves' effect on it.
  rates: List<F64>,
  readings: List<Reading?>,
  signals: List<F64>,
  // The sum of the groups' shares on it.
  crowds: List<F64>,
}
  claim @averages.size == @moves.size and links_fit(@moves, @rates.size)
  claim @readings.size == @rates.size and @signals.size == @rates.size
  claim @crowds.size == @rates.size

fn Evidence.new(
  fresh: Map<Text, History>,
  sources: [Source],
  take moves: List<Source>,
  edit meters: List<Meter>,
) -> Evidence {
  proved require links_fit(sources, fresh.size), links_fit(moves, fresh.size)
  proved require moves.size == sources.size, meters.size == fresh.size
  claim result.moves.size == sources.size and result.rates.size == fresh.size
  claim meters.size == fresh.size

  rates = fresh.map((_, history) => history.rate)
  crowds = traffic.crowds(sources, fresh.size)
  averages = sources.map(source => source.average_demand(rates, crowds))
  var signals = List.filled(fresh.size, 0.0), most_effects = List.filled(fresh.size, 0.0)
  for at, move in moves {
    if move.is_idle or move.links.is_empty() { continue }
    most_demand = max(sources[at].most_demand(rates) else 0.0, move.demand)
    for link in move.links {
      signals[link.server] += (link.share * max(averages[at], move.demand)).powi(2)
      most_effects[link.server] += link.share.abs() * most_demand
    }
  }

  counts = fresh.map((_, history) => history.count())
  readings = read_all(edit meters, counts, traffic.arrivals(moves, fresh.size), most_effects)
  Evidence { moves, averages, rates, readings, signals, crowds }
}

fn read_all(
  edit meters: List<Meter>,
  counts: [Count],
  expected: [F64],
  most_effects: [F64],
) -> List<Reading?> {
  proved require meters.size == counts.size, expected.size == counts.size
  proved require most_effects.size == counts.size
  claim result.size == counts.size and meters.size == counts.size

  surprises = List.filled_by(counts.size, at => meters[at].surprise(counts[at], expected[at]))

  // Moves only pass requests around, so the surprises that they cause cancel out. Noise doesn't.
  size = surprises.sum(surprise => surprise * surprise).sqrt()
  noisy_part = if size > 0.0 { min(surprises.sum().abs() / size, 1.0) } else { 0.0 }
  List.filled_by(counts.size, at => {
    noise = max(noisy_part * surprises[at].abs(), surprises[at].abs() - most_effects[at])
    change = counts[at].rate - meters[at].last.rate
    meters[at].read(counts[at], surprises[at], min(noise, change.abs()))
  })
}

// The server's new report, if the moves should stand out from its noise.
fn Evidence.clear_reading(self, server: Size) -> Reading? {
  proved require server < @rates.size

  reading = try @readings[server]
  if @signals[server] > least_signal * reading.noise.powi(2) { reading } else { none }
}

// The size that the group's demand could well have, and so how far off a guess at it may be.
fn Evidence.scale(self, group: Size) -> F64 {
  proved require group < @moves.size

  max(@averages[group], @moves[group].demand)
}

// The demands nearest to the last round's that explain both the changes and the rates themselves.
fn Evidence.corrected_demands(self, sources: [Source], senders: [Sender]) -> List<F64> {
  proved require sources.size == @moves.size, senders.size == @moves.size
  proved require links_fit(sources, @rates.size)
  claim result.size == @moves.size

  var known = List<Equation>()
  for server, terms in take terms_by_server(@moves, @rates.size) {
    reading = @clear_reading(server) else continue
    known.push(Equation { terms, total: reading.change, noise: reading.noise })
  }

  if known.is_empty() { return senders.map(sender => sender.learned_demand) }
  for server, terms in take terms_by_server(sources, @rates.size) {
    invariant every equation in known { terms_fit(equation.terms, senders.size) }

    reading = @readings[server] else continue
    known.push(Equation { terms, total: @rates[server], noise: reading.noise })
  }

  unknowns = List.filled_by(senders.size, at => {
    if @moves[at].is_idle { return Unknown { value: 0.0, variance: 0.0 } }
    Unknown {
      value: senders[at].learned_demand,
      variance: (senders[at].doubt * @scale(at)).powi(2),
    }
  })

  equations.solve(unknowns, known)
}

fn terms_by_server(sources: [Source], server_count: Size) -> List<List<Term>> {
  proved require links_fit(sources, server_count)
  claim result.size == server_count and every terms in result { terms_fit(terms, sources.size) }

  var rows = List.filled(server_count, List<Term>())
  for at, source in sources {
    for link in source.links {
      if link.share != 0.0 {
        rows[link.server].push(Term { unknown: at, factor: link.share })
      }
    }
  }

  rows
}

// Any change in each server's traffic, if the groups that moved have these demands.
fn Evidence.traffic_changes(self, demands: [F64], edit meters: List<Meter>) -> List<TrafficChange> {
  proved require demands.size == @moves.size, meters.size == @rates.size
  claim result.size == @rates.size and meters.size == @rates.size

  explained = traffic.arrivals(traffic.with_demands(@moves, demands), @rates.size)
  List.filled_by(@rates.size, server => {
    meters[server].follow_traffic(@readings[server], explained[server])
  })
}

fn update_sender(
  edit sender: Sender,
  evidence: Evidence,
  group: Size,
  source: Source,
  changes: [TrafficChange],
) {
  proved require group < evidence.moves.size, changes.size == evidence.rates.size
  proved require every link in source.links { link.server < evidence.rates.size }

  sender.narrow_doubt(evidence.precision(group))
  if sender.detect_change(source, changes) is some(change) {
    scale = evidence.scale(group)
    sender.start_trial(change, scale)

    // The change may have hidden what the last moves did.
    if change.abs() > idleness.least_trial * scale { return }
  }

  judge_idleness(edit sender, evidence, group, source)
}

fn judge_idleness(edit sender: Sender, evidence: Evidence, group: Size, source: Source) {
  proved require group < evidence.moves.size
  proved require every link in source.links { link.server < evidence.rates.size }

  // Requests on a server that no other group uses can only be its own.
  is_alone = source.links.any(link => {
    link.share == evidence.crowds[link.server] and link.share * evidence.rates[link.server] > 0.0
  })

  if is_alone { sender.note_own_traffic() }
  if is_alone or evidence.moves[group].links.is_empty() { return }

  // If one of its servers gets only a few requests, it's small at most, and they may be its own.
  var average = evidence.averages[group]
  if source.most_demand(evidence.rates) is some(most) and most > 0.0 {
    average = min(average, most)
  }

  sender.note_outcomes(evidence.outcomes(group), average)
}

// How much the reports say of the group's demand, compared with a first guess. The other groups'
// moves count as noise.
fn Evidence.precision(self, group: Size) -> F64 {
  proved require group < @moves.size

  scale = @scale(group)
  @moves[group].links.sum(link => {
    reading = @clear_reading(link.server) else return 0.0
    own = (link.share * scale).powi(2)
    own / (max(@signals[link.server] - own, 0.0) + reading.noise.powi(2))
  })
}

fn Evidence.outcomes(self, group: Size) -> List<Outcome> {
  proved require group < @moves.size

  var outcomes = @moves[group].links.filter_map(link => {
    reading = try @readings[link.server]
    effect = reading.surprise + @moves[group].demand * link.share
    doubt = reading.doubt(min(reading.surprise.abs(), effect.abs()))
    Outcome { share: link.share, effect, doubt, reading }
  })

  // If the rates hardly followed any of the moves, the other groups may be idle too.
  changes = outcomes.sum(outcome => outcome.reading.change.abs())
  if 2.0 * changes < outcomes.sum(outcome => outcome.reading.surprise.abs()) {
    for edit outcome in outcomes {
      outcome.effect = outcome.reading.change
      outcome.doubt = outcome.reading.doubt(outcome.effect)
    }
  }

  outcomes
}
