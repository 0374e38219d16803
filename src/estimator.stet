// Estimates one server's cost per request and background load. A filter fits the line, and three
// watches look out for what it would miss.
import ./filter { Filter, Point }
import ./watches { ChangeWatch, DisuseWatch, UnderestimateWatch }

pub type Estimator {
  pub filter: Filter,
  underestimate: UnderestimateWatch = UnderestimateWatch {},
  disuse: DisuseWatch = DisuseWatch {},
  change: ChangeWatch,
}

pub fn Estimator.new(rate: F64, utilization: F64) -> Estimator {
  first = Point { rate, utilization }
  Estimator { filter: Filter(first), change: ChangeWatch(first) }
}

pub fn Estimator.observe(edit self, rate: F64, utilization: F64) {
  report = Point { rate, utilization }
  was_precise = @filter.is_cost_precise()
  lesson = @filter.observe(report)
  @underestimate.observe(edit @filter, report, lesson)
  @disuse.observe(edit @filter, report)
  @change.observe(@filter, report, lesson, was_precise)
}

// Notes that the balancer has changed the server's rate.
pub fn Estimator.steer(edit self, rate_change: F64) { @filter.steer(rate_change) }

pub spec fn Estimator.differs_only_in_steering(self, before: Estimator) -> Bool {
  identical(self, Estimator { ..before, filter: @filter })
    and @filter.differs_only_in_steering(before.filter)
}

// This is none until the server has handled a request.
pub fn Estimator.cost(self) -> F64? { @filter.cost }

pub fn Estimator.background(self) -> F64 { @filter.background() }

// Whether the cost is more than a guess, and no report since has put it in doubt.
pub fn Estimator.is_cost_measured(self) -> Bool {
  cost = @filter.cost else return false
  not @filter.is_unused() and @filter.is_cost_precise() and @change.trusts(cost)
}

// What a round needs to know of a server to balance it.
pub data Load {
  rate: F64,
  utilization: F64,
  cost: F64?,
  is_unused: Bool,
  is_cost_precise: Bool,
  is_cost_measured: Bool,
}

pub fn Estimator.load_at(self, rate: F64) -> Load {
  Load {
    rate,
    utilization: @filter.utilization_at(rate),
    cost: @filter.cost,
    is_unused: @filter.is_unused(),
    is_cost_precise: @filter.is_cost_precise(),
    is_cost_measured: @is_cost_measured(),
  }
}
