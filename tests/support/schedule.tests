// Delivers reports out of step with the balancer's rounds.
import loadweights { Report }
import ../../demo/simulation { period }

// In rounds: how often a server reports, how much a report covers, and how late it arrives.
pub data Schedule { interval: Int, window: Int, delay: Int }

// One report that covers consecutive ones.
fn merged(parts: [Report]) -> Report {
  Report {
    ..parts[parts.size - 1],
    period: period * parts.size,
    requests: parts.sum(part => part.requests),
    utilization: parts.sum(part => part.utilization) / F64(parts.size),
  }
}

// The reports that arrive now, given what each server did in each round. The servers take turns.
pub fn Schedule.arrivals(self, served: [List<Report>]) -> List<Report> {
  end = served.size - @delay
  if end < @window { return [] }

  var due = List<Report>()
  for server in 0..served[0].size {
    if (end + server) % @interval != 0 { continue }
    due.push(merged(served[end - @window..end].map(reports => reports[server])))
  }

  due
}
