// Reads a balancer's answers, and compares them with what's expected.
import loadweights { Imbalance }

// Whether just these servers are named, each with figures within 0.01 of these.
pub fn are_named(named: [Imbalance], servers: [Text], within: F64, full: F64) -> Bool {
  named.map(one => one.server) == servers
    and named.all(one => (one.within_reach - within).abs() < 0.01)
    and named.all(one => (one.with_full_reach - full).abs() < 0.01)
}
