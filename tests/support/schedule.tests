// Delivers reports out of step with the balancer's rounds.
import loadweights { Balancer, Report, Round }
import ../../demo/simulation { World, period }

// In rounds: how often a server reports, how much a report covers, and how late it arrives.
pub data Schedule { interval: Int, window: Int, delay: Int }

// One report that covers consecutive ones.
fn merged(parts: [Report]) -> Report {
  Report {
    ..parts[parts.size - 1],
    period: period * parts.size,
    requests: parts.sum(part => part.requests),
    utilization: parts.sum(part => part.utilization) / F64(parts.size),
  }
}

// The reports that arrive now, given what each server did in each round. The servers take turns.
fn Schedule.arrivals(self, served: [List<Report>]) -> List<Report> {
  end = served.size - @delay
  if end < @window { return [] }

  var due = List<Report>()
  for server in 0..served[0].size {
    if (end + server) % @interval != 0 { continue }
    due.push(merged(served[end - @window..end].map(reports => reports[server])))
  }

  due
}

// Holds what each server did in each round, and reports it on a schedule.
pub data Courier { schedule: Schedule, served: List<List<Report>> = [] }

// Takes one period's reports, records those that are due, and rebalances.
pub fn Courier.deliver(
  edit self,
  take reports: List<Report>,
  edit balancer: Balancer,
  now: Moment,
) -> Round {
  @served.push(reports)
  for report in @schedule.arrivals(@served) { balancer.record(report, now) }
  balancer.rebalance(now)
}

pub fn Courier.run(edit self, edit world: World, edit balancer: Balancer, rounds: Int) {
  for _ in 0..rounds {
    reports = world.serve(balancer.tables)
    _ = @deliver(reports, edit balancer, world.now)
  }
}
