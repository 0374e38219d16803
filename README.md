# loadweights

Adjusts the traffic weights that many clients use until unequal servers report equal utilization, even when each client reaches only some servers.

You say which client groups reach which servers, and pass in the servers' load reports. The package estimates each server's cost per request and background load. Each round then moves every group's whole-number weights a damped step toward balance, and names the servers that limited reach keeps out of balance. It reads no clock and does no input or output.

## Using it

Add it with `stet add PATH/TO/THIS/FOLDER local/loadweights`.

```stet
import local/loadweights { Balancer, Group, Report, Settings }

fn main() {
  groups = [
    Group { name: "east", reaches: ["old", "new"] },
    Group { name: "office", reaches: ["branch"] },
  ]

  settings = Settings { total: 1000, step_limit: 50, stale_after: 30s }
  var balancer = Balancer(["old", "new", "branch"], groups, settings)

  // Repeat the rest once per reporting period.
  now = Clock.now()
  for (server, utilization) in [("old", 0.8), ("new", 0.2), ("branch", 0.9)] {
    report = Report { server, ended_at: now, period: 10s, requests: 4000, utilization }
    balancer.record(report, now) catch e { Log.line("{server}: {e}") }
  }

  round = balancer.rebalance(now)
  Console.print("east: {round.tables[0].weights}")  // east: [450, 550]
  for hot in round.overloaded { Console.print("overloaded: {hot.server}") }  // overloaded: branch
}
```

| Call | What it does |
|-|-|
| `Balancer(servers, groups, settings)` | Starts with even weights. |
| `Balancer.resume(servers, tables, settings)` | Starts from the tables in use, as after a restart. |
| `record(report, now)` | Takes a report. It fails for one that's malformed, dated after `now`, or no newer than the server's last. |
| `rebalance(now)` | Runs a round. Returns the `tables`, and the `stale`, `overloaded` and `underloaded` servers. |
| `table.weight(server)` | Looks up one weight, which is zero if the group can't reach the server. |
| `estimate(server)` | Returns its cost per request and background load, and whether they're still a guess. |
| `set_fleet(servers, groups, now)` | Changes the servers, groups or reach, and keeps what's been learned. |

| Setting | Meaning |
|-|-|
| `total` | What each group's weights add up to, at most 2³² − 1. Balance is no finer than one unit, so allow 100 or more for each server that a group reaches. |
| `step_limit` | The most that one weight moves in a round. |
| `stale_after` | How long a report stays fresh. Date reports by your own clock, and not the server's, and by when the period ended, not when they arrived. |
| `step_percent` | How much of the way to balance a round goes. The default is 30. Lower it for noisy reports, or if clients take several rounds to get their tables. |
| `tolerance` | How far from balance limited reach has to keep a server for it to be named. The default is 0.02. |

This isn't a health check. A server that fails every request cheaply looks cool, and one that goes silent keeps its weight, so remove broken servers with `set_fleet`.

`stet run demo/main.stet` shows a simulated fleet coming into balance. bench/main.stet times larger ones: a round took about 35 ms for 1,000 groups that each reach 50 servers, and about a second for 10,000 that each reach 100.

## What's proved

These hold whatever the reports say.

- No call panics, and every call ends. That doesn't cover running out of memory, or say how long a call takes, and it trusts the claims of Stet's standard library.
- Each group's weights add up to exactly the total, and none is negative.
- A group's table lists exactly the servers that it reaches, and any other server's weight is zero.
- No weight moves more than the step limit in a round, and recording a report moves none.
- A round doesn't change the weights of a server whose last report is stale, or that hasn't reported. It lists exactly those servers as `stale`.
- `Balancer` and `resume` accept a fleet exactly when no name is repeated, and each group reaches at least one server and only listed ones. For `resume`, each table's weights also have to keep the rule above on totals.
- `set_fleet` refuses the same fleets, and refuses a good one only if a group reaches nothing but stale servers. It changes nothing if it fails.
- `set_fleet` takes no weight from a server that its group still reaches.
- `set_fleet` adds no weight to a server whose last report is stale. Nor does it to one that hasn't reported, unless that one is joining the fleet or the group has no fresh server.
- `set_fleet` keeps the estimates of the servers that remain, and the inferred demands of the groups that remain.
- `record` accepts a report exactly when it's for a listed server, its numbers are in range, it isn't dated after `now`, and it's newer than the server's last one, unless that one is itself after `now`.

To prove in your own program that a call neither panics nor hangs, put `claim never panics` and `claim terminates` on the function that makes it. A `must` line there isn't enough, since it doesn't use this package's claims.

## What's only tested

No proof says anything about the floating-point results, so a round that moved nothing would meet every claim.

- That the weights move `step_percent` of the way toward balance, and settle. Simulated fleets are compared with a brute-force model of the best balance, also with noise, late or overlapping reports, a false report, a slowdown that ends and a change of reach. A settled weight can still flicker by one unit.
- That the right servers are named, against the same model.
- That the estimates approach the true cost and background, and that each group's demand is inferred and carried from round to round.
- That an estimate which `is_measured` has 0.6 to 1.5 times the true cost, and a background within 0.15 of the truth, after every round of the tests' simulations.
- That the estimates stay finite under extreme reports. Each round also checks every group's plan, and one that isn't finite moves nothing.

The ranges in `Settings`, and that a `Table` has one weight for each server, are checked at run time where you build the value, unless the compiler can prove them there. A value that breaks them panics in your code.

## Where the estimates can be wrong

- They suppose that utilization is linear in requests, and they need the request rate to vary. A steady, noisy fleet balances, but its costs may never be measured.
- `is_measured` is a statistical judgment. In longer simulations with up to 3% noise, at most 6 in 1,000 measured costs were outside the range above. It can be wrong more often with more noise, or just after an overload. One false count of requests can leave it wrong for as long as the rate stays steady, and counts that vary without changing the load make it too low.
- The names rest on the estimates, so they can change in the first rounds. Until a server's rate has varied, all of its load is put down to requests, and one that's busy with background load can be named. Look at `is_measured` before you act on a name.
- A server that's pegged at full utilization doesn't show how far over it is. It's supposed to have the fleet's mean cost, so a much slower one may not be named. The level that the others are compared with is then a guess too.
- A utilization has to be the mean over its report's period. A smoothed one, such as a load average, lags behind the weights, and can keep them swinging unless you lower `step_percent`.
