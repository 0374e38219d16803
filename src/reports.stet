// Load reports, and what's remembered about a server that has sent some.
import ./estimator { Estimator, pegged_request_share }

// This is far beyond any real reading, and keeps the estimator's squares finite.
const max_utilization = 1e6

// What one server did in one period.
pub data Report {
  server: Text,
  // When the period ended, by the same clock as the `now` that the balancer is given.
  ended_at: Moment,
  period: Duration,
  // How many of the groups' requests it handled.
  requests: Int,
  // Its mean over the period, from all causes. 1.0 is fully busy, and more than that is allowed.
  utilization: F64,
}

pub table ReportError | message: Str {
  unknown_server      | "no server has the report's name"
  bad_period          | "the report's period isn't positive"
  bad_requests        | "the report's count of requests is negative"
  bad_utilization     | "the report's utilization isn't a number from 0 to a million"
  in_the_future       | "the report's period hasn't ended yet"
  out_of_order        | "the report is no newer than the server's last one"
}

ReportError is Shown {
  fn text(self) -> Text { @message }
}

// A server's utilization is `background + cost_per_request * requests per second`.
pub data Estimate {
  // In seconds of the whole server's time. It's none until the server has handled a request.
  cost_per_request: F64?,
  background: F64,
  // Whether the rate has varied enough, and lately enough, to tell the cost from the background.
  is_measured: Bool,
}

pub spec fn Report.is_valid(self, now: Moment) -> Bool {
  @period > 0s and @requests >= 0 and 0.0 <= @utilization <= 1e6 and @ended_at <= now
}

pub fn Report.validate(self, now: Moment) fails ReportError {
  claim succeeds == @is_valid(now)

  if @period <= 0s { fail :bad_period }
  if @requests < 0 { fail :bad_requests }
  if not (0.0 <= @utilization <= max_utilization) { fail :bad_utilization }

  // It would pass for fresh later on, when its server may long have been silent.
  if @ended_at > now { fail :in_the_future }
}

fn Report.rate(self) -> F64 { F64(@requests) / @period.float_seconds() }

// The part of the period that came before this moment, and so doesn't show a change made then.
fn Report.part_before(self, moment: Moment) -> F64 {
  (1.0 - (@ended_at - moment).float_seconds() / @period.float_seconds()).clamp(0.0, 1.0)
}

// A change that the balancer made to a server's rate.
type Move { made_at: Moment, rate_change: F64 }

pub type History {
  pub readonly reported_at: Moment,
  estimator: Estimator,
  // The last reported rate, plus the moves that the report doesn't show. Without those, every round
  // until a report showed them would correct the same imbalance again.
  pub readonly rate: F64,
  // Those since the last report's period began.
  moves: List<Move> = [],
}

pub fn History.new(first: Report) -> History {
  claim result.reported_at == first.ended_at

  rate = first.rate()
  History { reported_at: first.ended_at, estimator: Estimator(rate, first.utilization), rate }
}

pub fn History.add(edit self, report: Report, now: Moment) fails ReportError {
  claim fails == (report.ended_at <= old @reported_at <= now)
  claim if succeeds { @reported_at == report.ended_at } else { identical(self, old self) }

  // If the last report is after now, the clock was set back, and that mustn't lock the server out.
  if report.ended_at <= @reported_at <= now { fail :out_of_order }

  @reported_at = report.ended_at
  @moves.retain(move => move.made_at <= now and report.part_before(move.made_at) > 0.0)
  unseen = @moves.sum(move => move.rate_change * report.part_before(move.made_at))
  @rate = max(report.rate() + unseen, 0.0)

  // The estimator judges the report by just the moves that it shows.
  @estimator.steer(-unseen)
  @estimator.observe(report.rate(), report.utilization)
  @estimator.steer(unseen)
}

// The change comes from inferred demands, so it may take away more than the server had.
pub fn History.anticipate(edit self, rate_change: F64, now: Moment) {
  rate = max(@rate + rate_change, 0.0)
  if rate == @rate { return }
  @moves.push(Move { made_at: now, rate_change: rate - @rate })
  @estimator.steer(rate - @rate)
  @rate = rate
}

// What a round needs to know of a server to balance it.
pub data Load { rate: F64, estimator: Estimator }

pub fn History.load(self) -> Load { Load { rate: @rate, estimator: @estimator } }

// A server that's pegged at its maximum seems to handle extra requests for free. So this raises a
// cost that's next to nothing to what it might be on such a server.
pub fn Load.cost_if_pegged(self) -> F64? {
  cost = try @estimator.cost
  if @rate == 0.0 { return cost }
  max(cost, pegged_request_share * @estimator.utilization_at(@rate) / @rate)
}

pub fn History.estimate(self) -> Estimate {
  Estimate {
    cost_per_request: @estimator.cost,
    background: @estimator.background(),
    is_measured: @estimator.is_cost_measured(),
  }
}
