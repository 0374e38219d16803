// Fits the line `utilization = background + cost * rate` to one server's reports, where the rate is
// in requests per second.
//
// Least squares would go wrong here. When the background load rises, the balancer takes requests
// away, so over time the reports show fewer requests going with more load. This is a Kalman filter
// instead, which lets the background wander, and learns the cost from what follows each change of
// rate. It keeps the line as a slope and an anchor: a running mean of the reports, whose error is
// independent of the slope's. So there's no covariance, and rounding can't make a variance
// negative.

// Utilizations that differ by less than this aren't told apart.
pub const resolution = 0.002

// Standard deviations: of a report's utilization until that's been learned, and of the cost's
// relative change from one report to the next.
const initial_noise = 0.01
const cost_drift = 0.003

// The range of the background's change per report, relative to the noise.
const least_background_drift = 0.02
const most_background_drift = 0.5

// How quickly the noise and the background's drift are learned.
const learning_rate = 0.1

// A report this many standard deviations off the line means that the server has changed.
pub const surprise = 4.0

// A change of rate is the traffic's own if the balancer's moves make up less than this part of it.
const most_steered_share = 1.0 / 3.0

// A cost is measured once this many standard deviations are within a quarter of it. It takes more
// at first, since the noise may be far above `initial_noise`.
const first_confidence = 5.0
const least_confidence = 1.5

// The cost is kept positive: it isn't lowered to where requests would explain less than this share
// of the utilization, which is too little to measure.
const least_request_share = 1e-6

// A cost is doubted afresh once this many reports have suggested over twice as much. Noise makes
// about half of them do that, so each one that doesn't cancels several.
const steep_reports_to_doubt = 16
const steep_reports_canceled = 3

// A server is unused after this many reports in a row without requests, however busy it was before.
const empty_reports_to_forget = 16

// The cost is checked once the reports have moved by this many standard deviations of a reading, so
// that noise seldom puts the slope out by a quarter.
const check_distance = 12.0

// A cost stops being measured if the background moves further than this without a confirmation.
const most_background_creep = 0.1

type Point { rate: F64, utilization: F64 }
type SteepCount = Int where 0 <= it < steep_reports_to_doubt
type EmptyCount = Int where 0 <= it <= empty_reports_to_forget

pub type Estimator {
  // This is none until the server has handled a request.
  pub readonly cost: F64?,
  pub readonly cost_variance: F64,
  anchor_rate: F64,
  pub readonly anchor_utilization: F64,
  anchor_variance: F64,
  pub readonly noise_variance: F64,
  background_drift: F64 = most_background_drift,
  // How far off the line the last report was, in standard deviations.
  last_misfit: F64 = 0.0,
  highest_noise_variance: F64 = square(initial_noise),
  confidence: F64 = first_confidence,
  // How far the balancer's own moves have taken the rate from the anchor's.
  steered_rate: F64 = 0.0,
  steep_reports: SteepCount = 0,
  empty_reports: EmptyCount = 0,
  // The mean of the last few reports, and what it was when the cost was last checked.
  recent: Point,
  checked: Point,
  // The report with which a change of rate last measured or confirmed the cost.
  confirmed: Point,
  // How far off the cost may be because it has changed, which its variance doesn't allow for.
  suspected_error: F64 = 0.0,
}

pub fn Estimator.new(rate: F64, utilization: F64) -> Estimator {
  var estimator = Estimator {
    cost: none,
    cost_variance: 0.0,
    anchor_rate: rate,
    anchor_utilization: utilization,
    anchor_variance: square(initial_noise),
    noise_variance: square(initial_noise),
    recent: Point { rate, utilization },
    checked: Point { rate, utilization },
    confirmed: Point { rate, utilization },
  }

  estimator.guess_first_cost(rate, utilization)
  estimator
}

// One report can't separate the two causes, so requests get all the blame. That's the safe error,
// since a cost that's too high makes steps too small.
fn Estimator.guess_first_cost(edit self, rate: F64, utilization: F64) {
  if @cost is none and rate > 0.0 {
    cost = highest_cost(rate, utilization)
    @cost = cost
    @cost_variance = guess_variance(cost)
  }
}

// Notes that the balancer has changed the server's rate.
pub fn Estimator.steer(edit self, rate_change: F64) { @steered_rate += rate_change }

pub spec fn Estimator.differs_only_in_steering(self, before: Estimator) -> Bool {
  identical(self, Estimator { ..before, steered_rate: @steered_rate })
}

pub fn Estimator.observe(edit self, rate: F64, utilization: F64) {
  was_precise = @is_cost_precise()
  @guess_first_cost(rate, utilization)
  @anchor_variance += square(@background_drift) * @noise_variance
  if @cost is some(cost) { @cost_variance += square(cost_drift * cost) }

  distance = rate - @anchor_rate
  shows_cost = @shows_cost(distance)
  error = utilization - @utilization_at(rate)
  @adapt_variances(rate, error)

  var cost_change = 0.0
  if shows_cost {
    variance = @report_variance(rate)
    cost_change = error * distance * @cost_variance / variance
    kept = (@anchor_variance + @noise_variance) / variance
    @cost_variance *= kept
    @suspected_error *= kept
  }

  gain = @anchor_variance / (@anchor_variance + @noise_variance)
  @anchor_rate += gain * distance
  @anchor_utilization += gain * (utilization - @anchor_utilization)
  @anchor_variance = gain * @noise_variance
  @steered_rate *= 1.0 - gain

  if @cost is some(cost) {
    highest = highest_cost(@anchor_rate, @anchor_utilization)
    @cost = (cost + cost_change).clamp(min(cost, least_request_share * highest), highest)
    if rate > 0.0 {
      is_steep = error.abs() > resolution and error * distance > cost * square(distance)
      @watch_for_underestimate(is_steep, highest_cost(rate, utilization))
    }
  }

  @watch_for_disuse(rate, utilization)
  @check_cost(rate, utilization)
  if was_precise { @watch_for_creep() } else { @confirmed = Point { rate, utilization } }
}

// If the rate changes a little at a time, the wandering background makes up for a wrong cost, and
// no report is a surprise. So the cost is also compared with the slope since its last check.
fn Estimator.check_cost(edit self, rate: F64, utilization: F64) {
  @recent.rate = (@recent.rate + rate) / 2.0
  @recent.utilization = (@recent.utilization + utilization) / 2.0

  cost = @cost else return
  run = @recent.rate - @checked.rate
  rise = @recent.utilization - @checked.utilization
  if max((cost * run).abs(), rise.abs()) < check_distance * @noise_variance.sqrt() { return }
  @checked = @recent

  // It's the background's doing if the rate has come to rest, or no cost could have this slope.
  (slope, margin) = (rise / run, cost / 4.0)
  if (rate - @recent.rate).abs() <= run.abs() / 1000.0 { return }
  if not (-margin <= slope <= @recent.utilization / @recent.rate + margin) { return }
  if (slope - cost).abs() > margin {
    @suspected_error = (slope - cost).abs()
  } else {
    @suspected_error = 0.0
    @confirmed = @recent
  }
}

// Under steady traffic, a creeping cost looks just like a creeping background.
fn Estimator.watch_for_creep(edit self) {
  creep = (@utilization_at(@confirmed.rate) - @confirmed.utilization).abs()
  if creep > most_background_creep and @cost is some(cost) {
    @suspected_error += cost
    @confirmed = @recent
  }
}

// A very slow server's readings are huge, and so is their noise. The anchor would take hundreds of
// reports to forget them, and that much noise would explain away a report that shows a recovery.
fn Estimator.watch_for_disuse(edit self, rate: F64, utilization: F64) {
  @empty_reports = if rate > 0.0 { 0 } else { min(@empty_reports + 1, empty_reports_to_forget) }
  if @empty_reports < empty_reports_to_forget or @is_unused() { return }

  @anchor_rate = 0.0
  @anchor_utilization = utilization
  @steered_rate = 0.0
  @noise_variance = min(@noise_variance, square(initial_noise))
  @anchor_variance = @noise_variance
}

// One false count can leave a cost both far too low and all but certain. The balancer then
// overshoots, in swings that grow too slowly to be a surprise, and would be learned as noise.
fn Estimator.watch_for_underestimate(edit self, is_steep: Bool, highest: F64) {
  if not is_steep {
    @steep_reports = max(@steep_reports - steep_reports_canceled, 0)
  } else if @steep_reports + 1 < steep_reports_to_doubt {
    @steep_reports += 1
  } else {
    @steep_reports = 0
    @doubt_cost(highest)
  }
}

// Makes the cost as doubtful as a first guess of this size.
pub fn Estimator.doubt_cost(edit self, guess: F64) { @cost_variance = guess_variance(guess) }

// Whether a report this far from the anchor's rate is evidence of the cost. When noise puts the
// anchor too high, the balancer takes requests away, and the next reports are lower whatever those
// cost. That error builds up over many reports. So after the first few, the balancer's own move
// counts only if the doubt about the cost matters about as much there as that about the anchor.
fn Estimator.shows_cost(self, distance: F64) -> Bool {
  is_early = @confidence > least_confidence
  is_steered = @steered_rate.abs() >= most_steered_share * distance.abs()
  if is_early or not is_steered { return true }

  // The largest moves follow the wildest readings, which leave the anchor further off than usual.
  anchor_doubt = @anchor_variance * max(square(@last_misfit), 1.0)
  square(distance) * @cost_variance > anchor_doubt / 2.0
}

// Learns how noisy the reports are. After a surprise, it also doubts both the background and the
// cost by enough for either to explain the error, and leaves the next reports to say which did.
fn Estimator.adapt_variances(edit self, rate: F64, error: F64) {
  misfit = (error / @report_variance(rate).sqrt()).clamp(-surprise, surprise)
  if misfit.abs() == surprise {
    @anchor_variance += square(error)
    if rate > 0.0 { @cost_variance += square(error / max(rate, @anchor_rate)) }
  }

  growth = 1.0 + learning_rate * (square(misfit) - 1.0)
  @noise_variance = max(@noise_variance * growth, square(resolution))
  @confidence = max(@confidence * (1.0 - learning_rate), least_confidence)
  if @noise_variance > @highest_noise_variance { @doubt_earlier_reports() }

  // Errors on the same side mean that the anchor lags, and alternating ones that it chases noise.
  // The balancer would then chase it too, and the echo of its own moves would inflate the cost.
  drift = @background_drift * (learning_rate * misfit * @last_misfit).exp()
  @background_drift = drift.clamp(least_background_drift, most_background_drift)
  @last_misfit = misfit
}

// The reports so far were trusted as if they were less noisy than they've turned out to be. This
// takes that back, though it doesn't make the cost more doubtful than a first guess.
fn Estimator.doubt_earlier_reports(edit self) {
  growth = @noise_variance / @highest_noise_variance
  @highest_noise_variance = @noise_variance
  @anchor_variance *= growth
  if @cost is some(cost) and @cost_variance < guess_variance(cost) {
    @cost_variance = min(@cost_variance * growth, guess_variance(cost))
  }
}

// How far off the line a report at this rate is expected to be.
fn Estimator.report_variance(self, rate: F64) -> F64 {
  square(rate - @anchor_rate) * @cost_variance + @anchor_variance + @noise_variance
}

pub fn Estimator.utilization_at(self, rate: F64) -> F64 {
  cost = @cost else return @anchor_utilization
  @anchor_utilization + cost * (rate - @anchor_rate)
}

// The line can end up to `resolution` below zero, which means that there's no background load.
pub fn Estimator.background(self) -> F64 { max(@utilization_at(0.0), 0.0) }

// Whether requests have lately added so little that the reports wouldn't show a change of cost.
pub fn Estimator.is_unused(self) -> Bool {
  cost = @cost else return true
  cost * @anchor_rate <= resolution
}

// Whether the cost is more than a guess, and no report since has put it in doubt.
pub fn Estimator.is_cost_measured(self) -> Bool {
  if @is_unused() { return false }
  @is_cost_precise() and @cost is some(cost) and @suspected_error < cost / 8.0
}

// Whether the rate has varied enough to give the cost to within a quarter.
pub fn Estimator.is_cost_precise(self) -> Bool {
  @cost is some(cost) and square(@confidence) * @cost_variance < square(cost / 4.0)
}

// What a round needs to know of a server to balance it.
pub data Load {
  rate: F64,
  utilization: F64,
  cost: F64?,
  is_unused: Bool,
  is_cost_precise: Bool,
  is_cost_measured: Bool,
}

pub fn Estimator.load_at(self, rate: F64) -> Load {
  Load {
    rate,
    utilization: @utilization_at(rate),
    cost: @cost,
    is_unused: @is_unused(),
    is_cost_precise: @is_cost_precise(),
    is_cost_measured: @is_cost_measured(),
  }
}

// The cost that leaves no background load.
pub fn highest_cost(rate: F64, utilization: F64) -> F64 { max(utilization, resolution) / rate }

fn guess_variance(cost: F64) -> F64 { square(cost / 2.0) }

fn square(x: F64) -> F64 { x * x }
