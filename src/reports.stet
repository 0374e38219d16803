// Load reports, and what's remembered about a server that has sent some.
import ./estimator { Load }
import ./pegging { Fit }

// This is far beyond any real reading, and keeps the estimator's squares finite.
const max_utilization = 1e6

// Fewer failures than this don't start a server failing, since they may be chance.
const least_failures = 5
const good_reports_to_recover = 3

pub type FailureLimit = Int where 0 <= it <= 100

// How many more good reports in a row a server needs. It's zero unless the server is failing.
pub type Probation = Int where 0 <= it <= good_reports_to_recover

// What one server did in one period.
pub data Report {
  server: Text,
  // When the period ended, by the same clock as the `now` that the balancer is given.
  ended_at: Moment,
  period: Duration,
  // How many of the groups' requests it handled, including those that failed.
  requests: Int,
  // Its mean over the period, from all causes. 1.0 is fully busy, and more than that is allowed.
  utilization: F64,
  // How many of its requests failed.
  failed: Int = 0,
}

pub table ReportError | message: Str {
  unknown_server      | "no server has the report's name"
  bad_period          | "the report's period isn't positive"
  bad_requests        | "the report's count of requests is negative"
  bad_utilization     | "the report's utilization isn't a number from 0 to a million"
  in_the_future       | "the report's period hasn't ended yet"
  out_of_order        | "the report is no newer than the server's last one"
  bad_failed          | "the report's count of failures is negative, or above its requests"
}

ReportError is Shown {
  fn text(self) -> Text { @message }
}

// A server's utilization is `background + cost_per_request * requests per second`.
pub data Estimate {
  // In seconds of the whole server's time. It's none until the server has handled a request.
  cost_per_request: F64?,
  background: F64,
  // Whether the rate has varied enough, and lately enough, to tell the cost from the background,
  // and no later reports have put that cost in doubt.
  is_measured: Bool,
}

pub spec fn Report.is_valid(self, now: Moment) -> Bool {
  @period > 0s and 0 <= @failed <= @requests and 0.0 <= @utilization <= 1e6 and @ended_at <= now
}

pub fn Report.validate(self, now: Moment) fails ReportError {
  claim succeeds == @is_valid(now)

  if @period <= 0s { fail :bad_period }
  if @requests < 0 { fail :bad_requests }
  if not (0 <= @failed <= @requests) { fail :bad_failed }
  if not (0.0 <= @utilization <= max_utilization) { fail :bad_utilization }

  // It would pass for fresh later on, when its server may long have been silent.
  if @ended_at > now { fail :in_the_future }
}

fn Report.rate(self) -> F64 { F64(@requests) / @period.float_seconds() }

// The requests that a report counted, per second.
pub data Count { ended_at: Moment, period: Duration, rate: F64 }

// The part of the period that came before this moment, and so doesn't show a change made then.
pub fn Count.part_before(self, moment: Moment) -> F64 {
  (1.0 - (@ended_at - moment).float_seconds() / @period.float_seconds()).clamp(0.0, 1.0)
}

fn Report.probation_after(self, before: Probation, limit: FailureLimit) -> Probation {
  claim @takes_probation(before, result, limit)

  is_good = 100 * i128(@failed) <= i128(limit) * i128(@requests)
  if is_good { return max(before - 1, 0) }
  if before > 0 or @failed >= least_failures { good_reports_to_recover } else { 0 }
}

// The rule for starting and stopping failing, by how many good reports a server still needs.
pub spec fn Report.takes_probation(self, before: Int, after: Int, limit: Int) -> Bool {
  is_over_limit = @failed * 100 > @requests * limit
  if before == 0 {
    after == if is_over_limit and @failed >= 5 { 3 } else { 0 }
  } else {
    after == if is_over_limit { 3 } else { before - 1 }
  }
}

// A change that the balancer made to a server's rate.
type Move { made_at: Moment, rate_change: F64 }

pub type History {
  pub readonly reported_at: Moment,
  period: Duration,
  reported_rate: F64,
  pub readonly probation: Probation,
  // This is none if the server has been failing since its first report.
  fit: Fit?,
  // The last reported rate, plus the moves that the report doesn't show. Without those, every round
  // until a report showed them would correct the same imbalance again.
  pub readonly rate: F64,
  // Those since the last report's period began.
  moves: List<Move> = [],
}
  claim @fit is not none or @probation > 0

pub fn History.new(first: Report, limit: FailureLimit) -> History {
  claim result.reported_at == first.ended_at and first.takes_probation(0, result.probation, limit)
  claim (result.estimate() is none) == result.is_failing()

  rate = first.rate()
  probation = first.probation_after(0, limit)
  History {
    reported_at: first.ended_at,
    period: first.period,
    reported_rate: rate,
    probation,
    fit: if probation > 0 { none } else { Fit(rate, first.utilization) },
    rate,
  }
}

pub fn History.is_failing(self) -> Bool { @probation > 0 }

pub fn History.count(self) -> Count {
  Count { ended_at: @reported_at, period: @period, rate: @reported_rate }
}

pub fn History.add(edit self, report: Report, limit: FailureLimit, now: Moment) fails ReportError {
  claim fails == (report.ended_at <= old @reported_at <= now)
  claim if succeeds { @reported_at == report.ended_at } else { identical(self, old self) }
  claim if succeeds { report.takes_probation(old @probation, @probation, limit) }
  claim if @is_failing() { identical(@estimate(), (old self).estimate()) }

  // If the last report is after now, the clock was set back, and that mustn't lock the server out.
  if report.ended_at <= @reported_at <= now { fail :out_of_order }

  @reported_at = report.ended_at
  @period = report.period
  @reported_rate = report.rate()

  count = @count()
  @moves.retain(move => move.made_at <= now and count.part_before(move.made_at) > 0.0)
  unseen = @moves.sum(move => move.rate_change * count.part_before(move.made_at))
  @rate = max(report.rate() + unseen, 0.0)

  // A request that fails can be far cheaper than one that's served, so it says nothing of the cost.
  @probation = report.probation_after(@probation, limit)
  if @probation > 0 { return }

  if edit @fit is some(fit) {
    fit.observe(report.rate(), report.utilization, unseen)
  } else {
    var first = Fit(report.rate(), report.utilization)
    first.steer(unseen)
    @fit = first
  }
}

// The change comes from inferred demands, so it may take away more than the server had.
pub fn History.anticipate(edit self, rate_change: F64, now: Moment) {
  claim @differs_only_in_traffic(old self)

  rate = max(@rate + rate_change, 0.0)
  if rate == @rate { return }
  @moves.push(Move { made_at: now, rate_change: rate - @rate })
  if edit @fit is some(fit) { fit.steer(rate - @rate) }
  @rate = rate
}

// All is as it was, but for one more move and its effect on the rate.
pub spec fn History.differs_only_in_traffic(self, before: History) -> Bool {
  identical(self, before)
    or (identical(self, History { ..before, rate: @rate, moves: @moves, fit: @fit })
      and @moves.size == before.moves.size + 1
      and identical(@moves[..before.moves.size], before.moves[..])
      and is_only_steered(@fit, before.fit))
}

spec fn is_only_steered(after: Fit?, before: Fit?) -> Bool {
  match (after, before) {
    (some(steered), some(earlier)) => steered.differs_only_in_steering(earlier)
    (none, none) => true
    else => false
  }
}

pub fn History.load(self) -> Load? {
  claim result is not none or @is_failing()

  (try @fit).load_at(@rate)
}

pub fn History.estimate(self) -> Estimate? {
  fit = try @fit
  Estimate {
    cost_per_request: fit.cost(),
    background: fit.background(),
    is_measured: fit.is_cost_measured(),
  }
}
