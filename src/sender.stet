// What the tracker remembers about one group: its recent steps, the demand that has been learned
// from them, and whether it's idle.
import ./fleet { Table }
import ./idleness { Activity, Outcome }
import ./meter { Meter, TrafficChange }
import ./reports { History }
import ./traffic { Source }
import ./weights { Total }

// Small changes in traffic go unnoticed, so no demand is taken as known to better than 1%.
const least_doubt = 0.01

// One round's change to each of a table's shares.
type Step { made_at: Moment, gains: List<F64> }

// A change to a group's share of one fresh server. A loss is a negative gain.
pub data Shift { server: Size, gain: F64 }

pub type Sender {
  pub readonly weights: List<Int>,
  // Those that some fresh server hasn't yet reported on in full.
  steps: List<Step> = [],
  // In requests per second. It's zero while the group is idle.
  pub learned_demand: F64 = 0.0,
  // How far off that may be, compared with a first guess.
  pub readonly doubt: F64 = 1.0,
  // The share of its weight that's on servers whose traffic has lately changed.
  disturbed: F64 = 0.0,
  pub readonly activity: Activity,
}
  claim every step in @steps { step.gains.size == @weights.size }

pub fn Sender.new(weights: [Int]) -> Sender {
  claim result.weights == weights

  Sender { weights, activity: Activity(weights) }
}

// Catches up with a table that set_fleet may have changed, which isn't a step to learn from.
pub fn Sender.refit(edit self, weights: [Int]) {
  claim @weights == weights

  if @weights == weights { return }
  @activity.refit(weights)
  @steps = []
  @weights = weights
}

pub fn Sender.is_idle(self) -> Bool { @activity.is_idle() }

pub fn Sender.note_step(edit self, weights: [Int], total: Total, now: Moment) {
  @activity.note_step(@weights, weights)
  if weights == @weights or weights.size != @weights.size { return }
  gains = List.filled_by(weights.size, i => (F64(weights[i]) - F64(@weights[i])) / F64(total))
  @steps.push(Step { made_at: now, gains })
  @weights = weights
}

// Returns the changes of share that the newest reports show, and the ones before them didn't.
// Forgets the steps that they all show in full.
pub fn Sender.take_shown_shifts(
  edit self,
  table: Table,
  fresh: Map<Text, History>,
  meters: [Meter],
  now: Moment,
) -> List<Shift> {
  proved require @weights.size == table.weights.size, meters.size == fresh.size
  claim every shift in result { shift.server < fresh.size }
  claim @weights == old @weights

  if @steps.is_empty() { return [] }
  var shifts = List<Shift>(), shown_until = now
  for i, name in table.servers {
    server = fresh.position(name) else continue
    (before, after) = (meters[server].last, fresh.value_at(server).count())
    gain = @steps.sum(step => {
      step.gains[i] * (before.part_before(step.made_at) - after.part_before(step.made_at))
    })

    if gain != 0.0 { shifts.push(Shift { server, gain }) }
    shown_until = min(shown_until, after.ended_at - after.period)
  }

  @steps.retain(step => shown_until < step.made_at <= now)
  shifts
}

// `precision` is how much the latest reports say of the demand, compared with a first guess.
pub fn Sender.narrow_doubt(edit self, precision: F64) {
  @doubt = max(1.0 / (@doubt.powi(-2) + precision).sqrt(), least_doubt)
}

// A change in the group's own demand would show on the servers that have most of its weight. Once
// those have changed, this returns how much its demand would have had to change to be the cause.
// An idle group first gets back to its weights.
pub fn Sender.detect_change(edit self, source: Source, changes: [TrafficChange]) -> F64? {
  proved require every link in source.links { link.server < changes.size }

  @disturbed += changed_share(source, changes)
  is_disturbed = @disturbed > 0.0 and @disturbed >= source.total_share() / 2.0
  if not is_disturbed or @activity.destination() is not none { return none }

  @disturbed = 0.0
  source.links.sum(link => link.share * changes[link.server].known_part())
    / source.links.sum(link => link.share * link.share)
}

// The share of the group's weight that's on servers whose traffic has just changed.
pub fn changed_share(source: Source, changes: [TrafficChange]) -> F64 {
  proved require every link in source.links { link.server < changes.size }

  source.links.sum(link => if changes[link.server] is :steady { 0.0 } else { link.share })
}

// The demand may have changed by this much, so it's doubted again, and so is any idleness. `scale`
// is the size that the demand could well have.
pub fn Sender.start_trial(edit self, change: F64, scale: F64) {
  @doubt = if change.abs() < scale { min(@doubt + change.abs() / scale, 1.0) } else { 1.0 }
  @activity.start_trial(@weights, change, scale)
}

// Notes requests that can only have been this group's.
pub fn Sender.note_own_traffic(edit self) { @activity = Activity(@weights) }

// Notes how the rates followed the group's moves, which may show it to be idle or not.
pub fn Sender.note_outcomes(edit self, outcomes: [Outcome], average_demand: F64) {
  @activity.observe(outcomes, @weights, average_demand)
}
