// Learns what each group sends from how the servers' rates follow its moves, and so which groups
// are idle, which means that they send nothing.
//
// One round's rates can usually be divided among the groups in many ways, and traffic.stet just
// picks one. The planner allows for that being wrong, but the names need the true one. Moving a
// tenth of a group's weight moves a tenth of its demand, so each move says more of which that is.
// If the rates don't follow at all, idleness.stet finds the group idle, and its demand is zero.
//
// This file only puts the steps in order. A Meter follows each fresh server, a Sender remembers
// each group, and Evidence weighs what one round's reports show.
import ./evidence { Evidence, Mover, Witness, expected_effects }
import ./fleet { Table }
import ./idleness
import ./meter { Meter, TrafficChange, read_all }
import ./reports { History }
import ./sender { Sender, changed_share }
import ./traffic { Source, links_fit }
import ./weights { Total }

pub type Tracker { meters: Map<Text, Meter>, senders: Map<Text, Sender> }

pub fn Tracker.new() -> Tracker { Tracker { meters: Map(), senders: Map() } }

pub fn Tracker.is_idle(self, group: Str) -> Bool {
  @senders.get(group) is some(sender) and sender.is_idle()
}

// The weights that an idle group is on its way back to.
pub fn Tracker.destination(self, group: Str) -> List<Int>? {
  (try @senders.get(group)).activity.destination()
}

// Notes the tables that a round has made.
pub fn Tracker.note_round(edit self, tables: [Table], total: Total, now: Moment) {
  for table in tables {
    edit sender = @senders.get(table.group) else continue
    sender.note_step(table.weights, total, now)
  }
}

// Takes in the reports since the last round, and returns each group's learned demand. `sources`
// links each table to the fresh servers.
pub fn Tracker.learn(
  edit self,
  fresh: Map<Text, History>,
  tables: [Table],
  sources: [Source],
  now: Moment,
) -> List<F64> {
  proved require sources.size == tables.size, links_fit(sources, fresh.size)
  claim result.size == tables.size

  var senders = tables.map(table => @take_sender(table))
  var meters = fresh.map((name, history) => @meters.swap_remove(name) else Meter(history.count()))
  rates = fresh.map((_, history) => history.rate)
  crowds = traffic.crowds(sources, fresh.size)
  movers = List.filled_by(tables.size, at => {
    shifts = senders[at].take_shown_shifts(tables[at], fresh, meters, now)
    Mover(shifts, senders[at].learned_demand, sources[at], rates, crowds)
  })

  effects = expected_effects(movers, senders, fresh.size)
  readings = read_all(edit meters, fresh.map((_, history) => history.count()), effects)
  witnesses = List.filled_by(fresh.size, at => {
    Witness { rate: rates[at], effect: effects[at], reading: readings[at] }
  })

  evidence = Evidence(movers, witnesses)
  corrected = evidence.corrected_demands(sources, senders)
  explained = evidence.explained_changes(corrected)
  changes = List.filled_by(fresh.size, at => meters[at].follow_traffic(readings[at], explained[at]))
  for at, edit sender in senders {
    update_sender(edit sender, evidence, at, sources[at], changes)
  }

  learned = fit_to_rates(traffic.with_demands(sources, corrected), senders, changes, rates)
  for at, edit sender in senders { sender.learned_demand = learned[at] }

  // Whatever is left in the maps has gone stale, or left the fleet.
  self = Tracker()
  for at, meter in take meters { @meters[fresh.key_at(at)] = meter }
  for at, sender in take senders { @senders[tables[at].group] = sender }
  learned
}

fn Tracker.take_sender(edit self, table: Table) -> Sender {
  claim result.weights.size == table.weights.size

  var sender = @senders.swap_remove(table.group) else return Sender(table.weights)
  sender.refit(table.weights)
  sender
}

fn update_sender(
  edit sender: Sender,
  evidence: Evidence,
  group: Size,
  source: Source,
  changes: [TrafficChange],
) {
  proved require group < evidence.movers.size
  proved require every link in source.links { link.server < changes.size }

  mover = evidence.movers[group]
  sender.narrow_doubt(evidence.precision(group))
  if sender.detect_change(source, changes) is some(change) {
    sender.start_trial(change, mover.scale)

    // The change may have hidden what the last moves did.
    if change.abs() > idleness.least_trial * mover.scale { return }
  }

  if mover.has_own_traffic {
    sender.note_own_traffic()
  } else {
    sender.note_outcomes(evidence.outcomes(group, sender.learned_demand), mover.usual_demand())
  }
}

// Stands in for a group that a fit should give no demand.
fn left_out() -> Source { Source { demand: 0.0, links: [] } }

// Adjusts the demands until the groups that aren't idle account for the servers' rates.
fn fit_to_rates(
  take sources: List<Source>,
  senders: [Sender],
  changes: [TrafficChange],
  rates: [F64],
) -> List<F64> {
  proved require senders.size == sources.size, changes.size == rates.size
  proved require links_fit(sources, rates.size)
  claim result.size == senders.size

  attribute_changes(edit sources, senders, changes, rates)
  for at, edit source in sources {
    if senders[at].is_idle() { source = left_out() }
  }

  traffic.fit_demands(edit sources, rates)
  sources.map(source => source.demand)
}

// Puts changes in traffic down to the groups that have most of their weight where they happened.
// Otherwise a spike would spoil what's been learned about all the groups near it.
fn attribute_changes(
  edit sources: List<Source>,
  senders: [Sender],
  changes: [TrafficChange],
  rates: [F64],
) {
  proved require senders.size == sources.size, changes.size == rates.size
  proved require links_fit(sources, rates.size)
  claim sources.size == old sources.size and links_fit(sources, rates.size)

  if changes.all(change => change is :steady) { return }
  var rest = copy rates, suspects = List.filled(sources.size, left_out())
  for at, source in sources {
    if changed_share(source, changes) > source.total_share() / 2.0 {
      if not senders[at].is_idle() { suspects[at] = source }
    } else {
      for link in source.links { rest[link.server] -= source.demand * link.share }
    }
  }

  traffic.fit_demands(edit suspects, rest.map(rate => max(rate, 0.0)))
  for at, suspect in suspects {
    if not suspect.links.is_empty() { sources[at].demand = suspect.demand }
  }
}
