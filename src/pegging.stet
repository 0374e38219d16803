// Allows for servers that are pegged: their readings have stopped at a maximum, so extra requests
// seem to be free. The estimator knows nothing of this, and all three defenses are here:
//
// 1. Readings that seem pegged only count while they last (Fit).
// 2. Some pegged readings don't seem so. A cost that they left next to nothing is learned again
//    once the server has been relieved (Line).
// 3. Meanwhile, a round doesn't trust a cost that may have come from pegged readings (the functions
//    on a Load, at the end).
import ./estimator { Estimator, Load }
import ./filter { Point, resolution, surprise }

// A server that's this busy may be pegged at its maximum, where extra requests seem to be free.
const nearly_full = 0.95

// A reading above this comes from a meter that doesn't stop at full utilization.
const beyond_full = 1.05

// Requests seem free if they explain less than this share of the utilization.
const pegged_request_share = 0.05

// A server that was pegged has been relieved once it's down to this.
const relieved = 0.9

// What one server's reports have shown, with its pegged readings and without them.
pub type Fit {
  current: Line,
  // The line as of the last reading that wasn't pegged or full.
  unpegged: Line?,
  // Whether the last reading seemed pegged.
  is_pegged: Bool = false,
}

pub fn Fit.new(rate: F64, utilization: F64) -> Fit {
  line = Line { estimator: Estimator(rate, utilization) }
  Fit { current: line, unpegged: if is_full(utilization) { none } else { line } }
}

// Pegged readings say that a server is full, and nothing of what requests cost. So the first report
// after them goes on from the line that came before. `unseen` is how much the balancer has changed
// the rate too late for the report to show.
pub fn Fit.observe(edit self, rate: F64, utilization: F64, unseen: F64) {
  @is_pegged = @seems_pegged(rate, utilization)
  @current = taught(if @is_pegged { @current } else { @unpegged }, rate, utilization, unseen)
  if not @is_pegged and not is_full(utilization) { @unpegged = @current }
}

// Whether a reading seems to have stopped at its maximum, going by the line from before any did.
fn Fit.seems_pegged(self, rate: F64, utilization: F64) -> Bool {
  if not (nearly_full <= utilization <= beyond_full) { return false }
  line = @unpegged?.estimator.filter else return is_full(utilization)

  shortfall = line.utilization_at(rate) - utilization
  if is_full(utilization) { return shortfall.abs() > resolution }

  // If the server is always nearly full, it's likelier that its requests are cheap.
  shortfall > surprise * line.noise.variance.sqrt() and line.anchor.utilization < nearly_full
}

fn is_full(utilization: F64) -> Bool { 1.0 - resolution <= utilization <= 1.0 }

// Notes that the balancer has changed the server's rate.
pub fn Fit.steer(edit self, rate_change: F64) {
  claim @differs_only_in_steering(old self)

  @current.estimator.steer(rate_change)
  if edit @unpegged is some(line) { line.estimator.steer(rate_change) }
}

pub spec fn Fit.differs_only_in_steering(self, before: Fit) -> Bool {
  identical(self, Fit { ..before, current: @current, unpegged: @unpegged })
    and @current.differs_only_in_steering(before.current)
    and match (@unpegged, before.unpegged) {
      (some(steered), some(earlier)) => steered.differs_only_in_steering(earlier)
      (none, none) => true
      else => false
    }
}

pub fn Fit.load_at(self, rate: F64) -> Load {
  Load { ..@current.estimator.load_at(rate), is_cost_measured: @is_cost_measured() }
}

pub fn Fit.cost(self) -> F64? { @current.estimator.cost() }

pub fn Fit.background(self) -> F64 { @current.estimator.background() }

pub fn Fit.is_cost_measured(self) -> Bool {
  not @is_pegged and @current.estimator.is_cost_measured()
}

// An estimator, and whether requests have seemed free to it since the server was last relieved.
type Line { estimator: Estimator, seemed_free: Bool = false }

spec fn Line.differs_only_in_steering(self, before: Line) -> Bool {
  identical(self, Line { ..before, estimator: @estimator })
    and @estimator.differs_only_in_steering(before.estimator)
}

// The estimator judges a report by just the moves that it shows.
fn taught(known: Line?, rate: F64, utilization: F64, unseen: F64) -> Line {
  var line = known else Line { estimator: Estimator(rate, utilization) }
  if known is not none {
    line.estimator.steer(-unseen)
    line.observe(rate, utilization)
  }

  line.estimator.steer(unseen)
  line
}

fn Line.observe(edit self, rate: F64, utilization: F64) {
  earlier_cost = @estimator.cost()
  @estimator.observe(rate, utilization)
  if rate > 0.0 and earlier_cost is some(cost) {
    @watch_for_relief(cost, Point { rate, utilization }.highest_cost())
  }
}

// A server can be pegged without seeming so, if its readings stop at an unusual maximum. What it
// showed then isn't its cost, and a gradual relief brings no surprise to say so.
fn Line.watch_for_relief(edit self, cost: F64, highest: F64) {
  level = @estimator.filter.anchor.utilization
  if level >= nearly_full and cost < pegged_request_share * highest {
    @seemed_free = true
  } else if @seemed_free and level < relieved {
    @seemed_free = false
    @estimator.filter.doubt_cost(highest)
  }
}

// Raises a cost that's next to nothing to what it might be if the server is pegged.
pub fn cost_if_pegged(load: Load) -> F64? {
  cost = try load.cost
  if load.rate == 0.0 { return cost }
  max(cost, pegged_request_share * load.utilization / load.rate)
}

// The cost to plan with, since one that's too low makes steps too large. But a server that has only
// a few requests isn't pegged by them, so its cost isn't raised above the typical one.
pub fn cautious_cost(load: Load, typical: F64) -> F64? {
  max(try load.cost, min(try cost_if_pegged(load), typical))
}

// The least cost to name a server by, or none if it can't be pegged. One that may be hides its
// cost, so it's supposed to be typical, unless that would explain more than its whole load.
pub fn hidden_cost(load: Load, typical: F64) -> F64? {
  may_be_pegged = load.utilization >= nearly_full and not load.is_cost_measured
  if may_be_pegged { min(typical, load.utilization / load.rate) } else { none }
}
