// Watches a server's reports for the ways in which the filter can be wrong without being surprised.
import ./filter { Filter, Lesson, Point }

// A cost is doubted afresh once this many reports have suggested over twice as much. Noise makes
// about half of them do that, so each one that doesn't cancels several.
const steep_reports_to_doubt = 16
const steep_reports_canceled = 3

// A server is unused after this many reports in a row without requests, however busy it was before.
const empty_reports_to_forget = 16

// The cost is checked once the reports have moved by this many standard deviations of a reading, so
// that noise seldom puts the slope out by a quarter.
const check_distance = 12.0

// A cost stops being measured if the background moves further than this without a confirmation.
const most_background_creep = 0.1

type SteepCount = Int where 0 <= it < steep_reports_to_doubt
type EmptyCount = Int where 0 <= it <= empty_reports_to_forget

// One false count can leave a cost both far too low and all but certain. The balancer then
// overshoots, in swings that grow too slowly to be a surprise, and would be learned as noise.
pub data UnderestimateWatch { steep_reports: SteepCount = 0 }

pub fn UnderestimateWatch.observe(edit self, edit filter: Filter, report: Point, lesson: Lesson) {
  if report.rate == 0.0 { return }
  if not lesson.is_steep {
    @steep_reports = max(@steep_reports - steep_reports_canceled, 0)
  } else if @steep_reports + 1 < steep_reports_to_doubt {
    @steep_reports += 1
  } else {
    @steep_reports = 0
    filter.doubt_cost(report.highest_cost())
  }
}

// A very slow server's readings are huge, and so is their noise. The anchor would take hundreds of
// reports to forget them, and that much noise would explain away a report that shows a recovery.
pub data DisuseWatch { empty_reports: EmptyCount = 0 }

pub fn DisuseWatch.observe(edit self, edit filter: Filter, report: Point) {
  @empty_reports = if report.rate > 0.0 {
    0
  } else {
    min(@empty_reports + 1, empty_reports_to_forget)
  }

  if @empty_reports == empty_reports_to_forget and not filter.is_unused() {
    filter.restart_unused(report.utilization)
  }
}

// Suspects a cost that has changed since it was measured. It never alters the filter, and only
// decides whether the cost is still called measured.
pub type ChangeWatch {
  // The mean of the last few reports, and what it was when the cost was last checked.
  recent: Point,
  checked: Point,
  // The report with which a change of rate last measured or confirmed the cost.
  confirmed: Point,
  // How far off the cost may be because it has changed, which its variance doesn't allow for.
  suspected_error: F64 = 0.0,
}

pub fn ChangeWatch.new(first: Point) -> ChangeWatch {
  ChangeWatch { recent: first, checked: first, confirmed: first }
}

pub fn ChangeWatch.trusts(self, cost: F64) -> Bool { @suspected_error < cost / 8.0 }

// `was_precise` is whether the cost was precise before this report.
pub fn ChangeWatch.observe(
  edit self,
  filter: Filter,
  report: Point,
  lesson: Lesson,
  was_precise: Bool,
) {
  @suspected_error *= lesson.doubt_kept
  @recent.rate = (@recent.rate + report.rate) / 2.0
  @recent.utilization = (@recent.utilization + report.utilization) / 2.0
  @check_slope(filter, report.rate)
  if was_precise { @check_creep(filter) } else { @confirmed = report }
}

// If the rate changes a little at a time, the wandering background makes up for a wrong cost, and
// no report is a surprise. So the cost is also compared with the slope since its last check.
fn ChangeWatch.check_slope(edit self, filter: Filter, rate: F64) {
  cost = filter.cost else return
  run = @recent.rate - @checked.rate
  rise = @recent.utilization - @checked.utilization
  if max((cost * run).abs(), rise.abs()) < check_distance * filter.noise.variance.sqrt() { return }
  @checked = @recent

  // It's the background's doing if the rate has come to rest, or no cost could have this slope.
  (slope, margin) = (rise / run, cost / 4.0)
  if (rate - @recent.rate).abs() <= run.abs() / 1000.0 { return }
  if not (-margin <= slope <= @recent.utilization / @recent.rate + margin) { return }
  if (slope - cost).abs() > margin {
    @suspected_error = (slope - cost).abs()
  } else {
    @suspected_error = 0.0
    @confirmed = @recent
  }
}

// Under steady traffic, a creeping cost looks just like a creeping background.
fn ChangeWatch.check_creep(edit self, filter: Filter) {
  creep = (filter.utilization_at(@confirmed.rate) - @confirmed.utilization).abs()
  if creep > most_background_creep and filter.cost is some(cost) {
    @suspected_error += cost
    @confirmed = @recent
  }
}
