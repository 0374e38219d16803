// Weighs what the reports since the last round show of each group's demand. Nothing here changes
// what's remembered.
import ./equations { Equation, Term, Unknown, terms_fit }
import ./idleness { Outcome }
import ./meter { Effect, Reading }
import ./sender { Sender, Shift }
import ./traffic { Source, links_fit }

// Moves are only learned from if their likely effect has this many times the noise's variance.
// Smaller ones are mostly answers to noise, and would get the credit as it passed.
const least_signal = 2.0

// How one group has moved, and what its servers' rates say of its size.
pub data Mover {
  shifts: List<Shift>,
  // The average demand of the groups around it.
  average_demand: F64,
  // The most that it could be sending, or zero if it uses no fresh server.
  most_demand: F64,
  // The size that its demand could well have, and so how far off a guess at it may be.
  scale: F64,
  // Whether a server that no other group uses has requests, which can only be its own.
  has_own_traffic: Bool,
}

pub spec fn shifts_fit(movers: [Mover], server_count: Int) -> Bool {
  every mover in movers {
    every shift in mover.shifts { shift.server < server_count }
  }
}

// `crowds` has the sum of the groups' shares on each server.
pub fn Mover.new(
  take shifts: List<Shift>,
  learned_demand: F64,
  source: Source,
  rates: [F64],
  crowds: [F64],
) -> Mover {
  proved require crowds.size == rates.size, every link in source.links { link.server < rates.size }
  claim identical(result.shifts, old shifts)

  average_demand = source.average_demand(rates, crowds)
  Mover {
    shifts,
    average_demand,
    most_demand: source.most_demand(rates) else 0.0,
    scale: max(average_demand, learned_demand),
    has_own_traffic: source.links.any(link => {
      link.share == crowds[link.server] and link.share * rates[link.server] > 0.0
    }),
  }
}

// The demand to expect of the group if it isn't idle. If one of its servers gets only a few
// requests, it's small at most, and they may be its own.
pub fn Mover.usual_demand(self) -> F64 {
  if @most_demand > 0.0 { min(@average_demand, @most_demand) } else { @average_demand }
}

// What the moves should have done to each server, going by what has been learned so far.
pub fn expected_effects(movers: [Mover], senders: [Sender], server_count: Size) -> List<Effect> {
  proved require senders.size == movers.size, shifts_fit(movers, server_count)
  claim result.size == server_count

  var effects = List.filled(server_count, Effect {})
  for at, mover in movers {
    if senders[at].is_idle() { continue }
    demand = senders[at].learned_demand
    most_demand = max(mover.most_demand, demand)
    for shift in mover.shifts {
      edit effect = effects[shift.server]
      effect.expected += demand * shift.gain
      effect.variance += (shift.gain * mover.scale).powi(2)
      effect.most += shift.gain.abs() * most_demand
    }
  }

  effects
}

// One fresh server's rate, what the moves should have done to it, and its new report if it has one.
pub data Witness { rate: F64, effect: Effect, reading: Reading? }

// The server's new report, if the moves should stand out from its noise.
fn Witness.clear_reading(self) -> Reading? {
  reading = try @reading
  if @effect.variance > least_signal * reading.noise.powi(2) { reading } else { none }
}

// A mover for each group, and a witness for each fresh server.
pub type Evidence { pub readonly movers: List<Mover>, pub readonly witnesses: List<Witness> }
  claim shifts_fit(@movers, @witnesses.size)

pub fn Evidence.new(take movers: List<Mover>, take witnesses: List<Witness>) -> Evidence {
  proved require shifts_fit(movers, witnesses.size)
  claim result.movers.size == old movers.size and result.witnesses.size == old witnesses.size

  Evidence { movers, witnesses }
}

// The demands nearest to the last round's that explain both the changes and the rates themselves.
pub fn Evidence.corrected_demands(self, sources: [Source], senders: [Sender]) -> List<F64> {
  proved require sources.size == @movers.size, senders.size == @movers.size
  proved require links_fit(sources, @witnesses.size)
  claim result.size == @movers.size

  var known = List<Equation>()
  for server, terms in take gains_by_server(@movers, @witnesses.size) {
    reading = @witnesses[server].clear_reading() else continue
    known.push(Equation { terms, total: reading.change, noise: reading.noise })
  }

  if known.is_empty() { return senders.map(sender => sender.learned_demand) }
  for server, terms in take shares_by_server(sources, @witnesses.size) {
    invariant every equation in known { terms_fit(equation.terms, senders.size) }

    reading = @witnesses[server].reading else continue
    known.push(Equation { terms, total: @witnesses[server].rate, noise: reading.noise })
  }

  unknowns = List.filled_by(senders.size, at => {
    sender = senders[at]
    if sender.is_idle() { return Unknown { value: 0.0, variance: 0.0 } }
    Unknown { value: sender.learned_demand, variance: (sender.doubt * @movers[at].scale).powi(2) }
  })

  equations.solve(unknowns, known)
}

fn gains_by_server(movers: [Mover], server_count: Size) -> List<List<Term>> {
  proved require shifts_fit(movers, server_count)
  claim result.size == server_count and every terms in result { terms_fit(terms, movers.size) }

  var rows = List.filled(server_count, List<Term>())
  for at, mover in movers {
    for shift in mover.shifts {
      rows[shift.server].push(Term { unknown: at, factor: shift.gain })
    }
  }

  rows
}

fn shares_by_server(sources: [Source], server_count: Size) -> List<List<Term>> {
  proved require links_fit(sources, server_count)
  claim result.size == server_count and every terms in result { terms_fit(terms, sources.size) }

  var rows = List.filled(server_count, List<Term>())
  for at, source in sources {
    for link in source.links {
      if link.share != 0.0 {
        rows[link.server].push(Term { unknown: at, factor: link.share })
      }
    }
  }

  rows
}

// How much the moves changed each server's rate, if the groups have these demands.
pub fn Evidence.explained_changes(self, demands: [F64]) -> List<F64> {
  proved require demands.size == @movers.size
  claim result.size == @witnesses.size

  var changes = List.filled(@witnesses.size, 0.0)
  for at, mover in @movers {
    for shift in mover.shifts { changes[shift.server] += demands[at] * shift.gain }
  }

  changes
}

// How much the reports say of the group's demand, compared with a first guess. The other groups'
// moves count as noise.
pub fn Evidence.precision(self, group: Size) -> F64 {
  proved require group < @movers.size

  mover = @movers[group]
  mover.shifts.sum(shift => {
    witness = @witnesses[shift.server]
    reading = witness.clear_reading() else return 0.0
    own = (shift.gain * mover.scale).powi(2)
    own / (max(witness.effect.variance - own, 0.0) + reading.noise.powi(2))
  })
}

// What each of the group's shifts did. `demand` is the one that they were expected to carry.
pub fn Evidence.outcomes(self, group: Size, demand: F64) -> List<Outcome> {
  proved require group < @movers.size

  var outcomes = @movers[group].shifts.filter_map(shift => {
    reading = try @witnesses[shift.server].reading
    effect = reading.surprise + demand * shift.gain
    doubt = reading.doubt(min(reading.surprise.abs(), effect.abs()))
    Outcome { gain: shift.gain, effect, doubt, reading }
  })

  // If the rates hardly followed any of the moves, the other groups may be idle too.
  changes = outcomes.sum(outcome => outcome.reading.change.abs())
  if 2.0 * changes < outcomes.sum(outcome => outcome.reading.surprise.abs()) {
    for edit outcome in outcomes {
      outcome.effect = outcome.reading.change
      outcome.doubt = outcome.reading.doubt(outcome.effect)
    }
  }

  outcomes
}
