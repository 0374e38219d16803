// Fits the line `utilization = background + cost * rate` to one server's reports, where the rate is
// in requests per second.
//
// Least squares would go wrong here. When the background load rises, the balancer takes requests
// away, so over time the reports show fewer requests going with more load. This is a Kalman filter
// instead, which lets the background wander, and learns the cost from what follows each change of
// rate. It keeps the line as a slope and an anchor: a running mean of the reports, whose error is
// independent of the slope's. So there's no covariance, and rounding can't make a variance
// negative.

// Utilizations that differ by less than this aren't told apart.
pub const resolution = 0.002

// Standard deviations: of a report's utilization until that's been learned, and of the cost's
// relative change from one report to the next.
const initial_noise = 0.01
const cost_drift = 0.003

// The range of the background's change per report, relative to the noise.
const least_background_drift = 0.02
const most_background_drift = 0.5

// How quickly the noise and the background's drift are learned.
const learning_rate = 0.1

// A report this many standard deviations off the line means that the server has changed.
pub const surprise = 4.0

// A change of rate is the traffic's own if the balancer's moves make up less than this part of it.
const most_steered_share = 1.0 / 3.0

// A cost is measured once this many standard deviations are within a quarter of it. It takes more
// at first, since the noise may be far above `initial_noise`.
const first_confidence = 5.0
const least_confidence = 1.5

// The cost is kept positive: it isn't lowered to where requests would explain less than this share
// of the utilization, which is too little to measure.
const least_request_share = 1e-6

pub data Point { rate: F64, utilization: F64 }

// The cost that leaves no background load.
pub fn Point.highest_cost(self) -> F64 { max(@utilization, resolution) / @rate }

// What has been learned of how the reports scatter.
pub type Noise {
  pub readonly variance: F64 = square(initial_noise),
  highest_variance: F64 = square(initial_noise),
  background_drift: F64 = most_background_drift,
  // How far off the line the last report was, in standard deviations.
  last_misfit: F64 = 0.0,
  confidence: F64 = first_confidence,
}

// Learns from a report that was this many standard deviations off the line. If the noise is now
// higher than ever, returns the factor by which its variance has passed the old peak.
fn Noise.learn(edit self, misfit: F64) -> F64? {
  growth = 1.0 + learning_rate * (square(misfit) - 1.0)
  @variance = max(@variance * growth, square(resolution))
  @confidence = max(@confidence * (1.0 - learning_rate), least_confidence)

  // Errors on the same side mean that the anchor lags, and alternating ones that it chases noise.
  // The balancer would then chase it too, and the echo of its own moves would inflate the cost.
  drift = @background_drift * (learning_rate * misfit * @last_misfit).exp()
  @background_drift = drift.clamp(least_background_drift, most_background_drift)
  @last_misfit = misfit

  if @variance > @highest_variance {
    @variance / replace(edit @highest_variance, @variance)
  } else {
    none
  }
}

pub type Filter {
  // This is none until the server has handled a request.
  pub readonly cost: F64? = none,
  pub readonly cost_variance: F64 = 0.0,
  pub readonly anchor: Point,
  anchor_variance: F64 = square(initial_noise),
  pub readonly noise: Noise = Noise {},
  // How far the balancer's own moves have taken the rate from the anchor's.
  steered_rate: F64 = 0.0,
}

pub fn Filter.new(first: Point) -> Filter {
  var filter = Filter { anchor: first }
  filter.guess_first_cost(first)
  filter
}

// One report can't separate the two causes, so requests get all the blame. That's the safe error,
// since a cost that's too high makes steps too small.
fn Filter.guess_first_cost(edit self, report: Point) {
  if @cost is none and report.rate > 0.0 {
    cost = report.highest_cost()
    @cost = cost
    @cost_variance = guess_variance(cost)
  }
}

// Notes that the balancer has changed the server's rate.
pub fn Filter.steer(edit self, rate_change: F64) { @steered_rate += rate_change }

pub spec fn Filter.differs_only_in_steering(self, before: Filter) -> Bool {
  identical(self, Filter { ..before, steered_rate: @steered_rate })
}

// What one report said of the cost.
pub data Lesson {
  // The part of the cost's variance that it left.
  doubt_kept: F64 = 1.0,
  // Whether it suggested over twice the cost.
  is_steep: Bool = false,
}

pub fn Filter.observe(edit self, report: Point) -> Lesson {
  @guess_first_cost(report)
  @anchor_variance += square(@noise.background_drift) * @noise.variance
  if @cost is some(cost) { @cost_variance += square(cost_drift * cost) }

  distance = report.rate - @anchor.rate
  shows_cost = @shows_cost(distance)
  error = report.utilization - @utilization_at(report.rate)
  @adapt_variances(report.rate, error)

  var lesson = Lesson {}, cost_change = 0.0
  if shows_cost {
    variance = @report_variance(report.rate)
    cost_change = error * distance * @cost_variance / variance
    lesson.doubt_kept = (@anchor_variance + @noise.variance) / variance
    @cost_variance *= lesson.doubt_kept
  }

  @move_anchor(report)
  if @cost is some(cost) {
    highest = @anchor.highest_cost()
    @cost = (cost + cost_change).clamp(min(cost, least_request_share * highest), highest)
    lesson.is_steep = error.abs() > resolution and error * distance > cost * square(distance)
  }

  lesson
}

fn Filter.move_anchor(edit self, report: Point) {
  gain = @anchor_variance / (@anchor_variance + @noise.variance)
  @anchor.rate += gain * (report.rate - @anchor.rate)
  @anchor.utilization += gain * (report.utilization - @anchor.utilization)
  @anchor_variance = gain * @noise.variance
  @steered_rate *= 1.0 - gain
}

// Keeps the cost, but starts again from a report with no requests and this utilization.
pub fn Filter.restart_unused(edit self, utilization: F64) {
  @anchor = Point { rate: 0.0, utilization }
  @steered_rate = 0.0
  @noise.variance = min(@noise.variance, square(initial_noise))
  @anchor_variance = @noise.variance
}

// Makes the cost as doubtful as a first guess of this size.
pub fn Filter.doubt_cost(edit self, guess: F64) { @cost_variance = guess_variance(guess) }

// Whether a report this far from the anchor's rate is evidence of the cost. When noise puts the
// anchor too high, the balancer takes requests away, and the next reports are lower whatever those
// cost. That error builds up over many reports. So after the first few, the balancer's own move
// counts only if the doubt about the cost matters about as much there as that about the anchor.
fn Filter.shows_cost(self, distance: F64) -> Bool {
  is_early = @noise.confidence > least_confidence
  is_steered = @steered_rate.abs() >= most_steered_share * distance.abs()
  if is_early or not is_steered { return true }

  // The largest moves follow the wildest readings, which leave the anchor further off than usual.
  anchor_doubt = @anchor_variance * max(square(@noise.last_misfit), 1.0)
  square(distance) * @cost_variance > anchor_doubt / 2.0
}

// Learns how noisy the reports are. After a surprise, it also doubts both the background and the
// cost by enough for either to explain the error, and leaves the next reports to say which did.
fn Filter.adapt_variances(edit self, rate: F64, error: F64) {
  misfit = (error / @report_variance(rate).sqrt()).clamp(-surprise, surprise)
  if misfit.abs() == surprise {
    @anchor_variance += square(error)
    if rate > 0.0 { @cost_variance += square(error / max(rate, @anchor.rate)) }
  }

  if @noise.learn(misfit) is some(growth) { @doubt_earlier_reports(growth) }
}

// The reports so far were trusted as if they were less noisy than they've turned out to be. This
// takes that back, though it doesn't make the cost more doubtful than a first guess.
fn Filter.doubt_earlier_reports(edit self, growth: F64) {
  @anchor_variance *= growth
  if @cost is some(cost) and @cost_variance < guess_variance(cost) {
    @cost_variance = min(@cost_variance * growth, guess_variance(cost))
  }
}

// How far off the line a report at this rate is expected to be.
fn Filter.report_variance(self, rate: F64) -> F64 {
  square(rate - @anchor.rate) * @cost_variance + @anchor_variance + @noise.variance
}

pub fn Filter.utilization_at(self, rate: F64) -> F64 {
  cost = @cost else return @anchor.utilization
  @anchor.utilization + cost * (rate - @anchor.rate)
}

// The line can end up to `resolution` below zero, which means that there's no background load.
pub fn Filter.background(self) -> F64 { max(@utilization_at(0.0), 0.0) }

// Whether requests have lately added so little that the reports wouldn't show a change of cost.
pub fn Filter.is_unused(self) -> Bool {
  cost = @cost else return true
  cost * @anchor.rate <= resolution
}

// Whether the rate has varied enough to give the cost to within a quarter.
pub fn Filter.is_cost_precise(self) -> Bool {
  @cost is some(cost) and square(@noise.confidence) * @cost_variance < square(cost / 4.0)
}

fn guess_variance(cost: F64) -> F64 { square(cost / 2.0) }

fn square(x: F64) -> F64 { x * x }
