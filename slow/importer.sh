#!/bin/sh
# A program that adds this package can prove that its calls neither panic nor hang, as README.md
# says. That takes some invariants which the package's own proofs can do without.
set -eu

package=$(cd "$(dirname "$0")/.." && pwd)
scratch=$(mktemp -d)
trap 'rm -rf "$scratch"' EXIT

stet new "$scratch/app" tool empty
cd "$scratch/app"
stet add "$package" local/loadweights
cat > src/main.stet <<'END'
import local/loadweights { Balancer, Group, Report, Settings, Table }

pub fn start(servers: [Text], groups: [Group], tables: [Table], settings: Settings) {
  claim never panics
  claim terminates

  _ = Balancer(servers, groups, settings)
  _ = Balancer.resume(servers, tables, settings)
}

pub fn tick(edit balancer: Balancer, servers: [Text], groups: [Group], report: Report, now: Moment) {
  claim never panics
  claim terminates

  balancer.record(report, now)
  balancer.set_fleet(servers, groups, now)
  balancer.drain(report.server)
  balancer.restore(report.server)
  _ = balancer.rebalance(now)
  _ = balancer.estimate(report.server)
}

fn main() {}
END
stet prove --thorough
