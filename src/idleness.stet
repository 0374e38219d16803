// Decides whether a group sends nothing. No one report can say so, since other groups could have
// sent all that its servers handled. But if its weights move and the rates don't follow, it's idle.
// Those moves are then taken back, and it's left alone until the traffic changes.
import ./meter { Reading }

// A smaller move than this, as a share of the total, could hide a group that's only small.
pub const least_trial = 0.05

// A change in traffic of less than this part of a group's demand isn't taken for a start or a stop.
const least_change = 0.25

// A group is only found idle by reports that would have shown this part of the traffic that it may
// have lost, or else this part of what the groups around it send on average.
const visible_part_of_lost = 1.0 / 8.0
const visible_part_of_average = 1.0 / 50.0

// In standard errors: a demand below the first is no sign of traffic, and one above the second is
// a clear sign.
const no_sign = 0.5
const clear_sign = 2.0

// A trend in the other traffic is the same in each report, so unlike noise it doesn't average out.
// Once a group has been idle, up to this part of the average demand is put down to one.
const most_trend = 0.1

// A change to a link's share, and the report that first shows it. `effect` is how much the rate
// changed, apart from what the other groups' moves are thought to have done, give or take `doubt`.
pub data Outcome { gain: F64, effect: F64, doubt: F64, reading: Reading }

// The sums for a weighted least-squares fit of `effect = demand * gain`. Divided by `weight`,
// `effect` is the demand, `noise` is a demand whose effect is as large as the noise, and the root
// of `variance` is the standard error.
type Trial {
  moved: F64 = 0.0,
  weight: F64 = 0.0,
  effect: F64 = 0.0,
  noise: F64 = 0.0,
  variance: F64 = 0.0,
}

fn Trial.add(edit self, outcome: Outcome) {
  doubt = outcome.doubt
  (gain, effect) = (outcome.gain / doubt, outcome.effect / doubt)
  @moved += outcome.gain.abs() / 2.0
  @weight += gain * gain
  @effect += gain * effect
  @noise += gain.abs() * max(outcome.reading.usual_noise - outcome.reading.one_request, 0.0) / doubt
  @variance += gain * gain * max(effect * effect, 1.0)
}

type Phase = balancing | returning | resting

pub type Activity {
  phase: Phase = :balancing,
  // The weights from before the moves that may turn out to have carried nothing.
  home: List<Int>,
  // The moves since the traffic last changed.
  trial: Trial = Trial {},
  // The demand that it may have lost when its servers' traffic fell.
  lost_demand: F64 = 0.0,
  // Whether it has been found idle since it last showed traffic.
  was_idle: Bool = false,
}

pub fn Activity.new(weights: [Int]) -> Activity { Activity { home: weights } }

pub fn Activity.is_idle(self) -> Bool { @phase is not :balancing }

// The weights that an idle group is on its way back to.
pub fn Activity.destination(self) -> List<Int>? {
  if @phase is :returning { @home } else { none }
}

// The traffic has changed, so the group may have started or stopped. `change` is how much its
// demand would have had to change to be the cause, and `likely_demand` is how much it may have had.
pub fn Activity.start_trial(edit self, weights: [Int], change: F64, likely_demand: F64) {
  is_large = change.abs() > least_change * likely_demand
  if is_large and change > 0.0 {
    // If it has started again, it may be with far less than it lost.
    @lost_demand = if @was_idle { min(@lost_demand, max(change, likely_demand)) } else { 0.0 }
  } else if is_large and not @was_idle {
    if @lost_demand == 0.0 { @home = weights }
    @lost_demand = min(-change, likely_demand)
  }

  if @phase is :resting { @home = weights }
  @phase = :balancing
  @trial = Trial {}
}

// `average_demand` is that of the groups around it.
pub fn Activity.observe(edit self, outcomes: [Outcome], weights: [Int], average_demand: F64) {
  if outcomes.is_empty() { return }

  // With no sign that it has stopped, it may just be small, and is only judged by counts that are
  // still. Otherwise it's enough that the other groups' moves explain them.
  if @lost_demand == 0.0 and not outcomes.all(outcome => outcome.reading.is_still()) {
    self = Activity(weights)
    return
  }

  for outcome in outcomes { @trial.add(outcome) }
  trend = if @was_idle {
    min(@trial.noise / @trial.weight, most_trend * average_demand)
  } else {
    0.0
  }

  demand = @trial.effect / @trial.weight - trend
  error = @trial.variance.sqrt() / @trial.weight
  visible = max(visible_part_of_lost * @lost_demand, visible_part_of_average * average_demand)
  shows_nothing = @trial.moved >= least_trial and error < visible and demand < no_sign * error

  if demand > clear_sign * error {
    self = Activity { home: weights, trial: @trial }
  } else if shows_nothing and @phase is :balancing {
    @phase = :returning
    @was_idle = true
    @lost_demand = max(@lost_demand, average_demand)
  }
}

// The way back also ends if it's blocked, as by a drain or a least weight.
pub fn Activity.note_step(edit self, before: [Int], after: [Int]) {
  if @phase is :returning and (after == @home or after == before) { @phase = :resting }
}

// The group's reach has changed, so its earlier weights mean nothing.
pub fn Activity.refit(edit self, weights: [Int]) { @home = weights }
