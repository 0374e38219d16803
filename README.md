# loadweights

Adjusts the traffic weights that many clients use until unequal servers report equal utilization, even when each client reaches only some servers.

You say which client groups reach which servers, and pass in the servers' load reports. The package estimates each server's cost per request and background load. Each round then moves every group's whole-number weights a damped step toward balance, and names the servers that limited reach keeps out of balance. It also takes servers out of service gently, by hand or when they fail requests. It reads no clock and does no input or output.

## Using it

Add it with `stet add PATH/TO/THIS/FOLDER local/loadweights`.

```stet
import local/loadweights { Balancer, Group, Report, Settings }

fn main() {
  groups = [
    Group { name: "east", reaches: ["old", "new"] },
    Group { name: "office", reaches: ["branch"] },
  ]

  settings = Settings { total: 1000, step_limit: 50, stale_after: 30s }
  var balancer = Balancer(["old", "new", "branch"], groups, settings)

  // Repeat the rest once per reporting period.
  now = Clock.now()
  for (server, utilization) in [("old", 0.8), ("new", 0.2), ("branch", 0.9)] {
    report = Report { server, ended_at: now, period: 10s, requests: 4000, utilization }
    balancer.record(report, now) catch e { Log.line("{server}: {e}") }
  }

  round = balancer.rebalance(now)
  Console.print("east: {round.tables[0].weights}")  // east: [450, 550]
  for hot in round.overloaded { Console.print("overloaded: {hot.server}") }  // overloaded: branch
}
```

| Call | What it does |
|-|-|
| `Balancer(servers, groups, settings)` | Starts with even weights. |
| `Balancer.resume(servers, tables, settings)` | Starts from the tables in use, as after a restart. It forgets which servers were draining or failing. |
| `record(report, now)` | Takes a report, which may say how many of its requests `failed`. It fails for one that's malformed, dated after `now`, or no newer than the server's last. |
| `rebalance(now)` | Runs a round. Returns the `tables`, the `stale`, `failing`, `drained`, `overloaded` and `underloaded` servers, and the `stuck` groups. |
| `drain(server)`, `restore(server)` | Starts or ends a drain. Both fail for an unlisted server, may be repeated, and move no weight themselves. |
| `is_draining(server)`, `is_failing(server)` | Says whether it's in that state. `is_withdrawn` is true for either, and `is_healthy(server, now)` if it's fresh and in neither. |
| `table.weight(server)` | Looks up one weight, which is zero if the group can't reach the server. |
| `estimate(server)` | Returns its cost per request and background load, and whether they're still a guess. |
| `set_fleet(servers, groups, now)` | Changes the servers, groups or reach, and keeps what's been learned. A server that's removed loses its weight at once, and its states. |

| Setting | Meaning |
|-|-|
| `total` | What each group's weights add up to, at most 2³² − 1. Balance is no finer than one unit, so allow 100 or more for each server that a group reaches. |
| `step_limit` | The most that one weight moves in a round. |
| `stale_after` | How long a report stays fresh. Date reports by your own clock, and not the server's, and by when the period ended, not when they arrived. |
| `step_percent` | How much of the way to balance a round goes. The default is 30. Lower it for noisy reports, or if clients take several rounds to get their tables. |
| `tolerance` | How far from balance limited reach has to keep a server for it to be named. The default is 0.02. |
| `failure_limit` | The whole percentage of its requests that a server may fail, from 0 to 100. The default is 10, and with 100 no server is ever failing. |
| `least_weight` | The weight that each group keeps on each healthy server that it reaches, from 0 to 2³² − 1. The default is 0. |

`stet run demo/main.stet` shows a simulated fleet coming into balance. bench/main.stet times larger ones: a round took about 40 ms for 1,000 groups that each reach 50 servers, and about a second and a half for 10,000 that each reach 100. A round with drains can take up to twice as long, and one that raises half of all the weights up to four times.

## Groups that send nothing

Servers don't say who sent their requests, so where groups share servers, one round's reports can't tell an idle group from a busy or a small one. The rule is that **a group is balanced until it has moved a twentieth of its weight and the counts clearly haven't followed.** It's then idle. Those moves are taken back, and balancing leaves it alone, though falls and raises still apply. With exact reports, that's typically one step out and one step back, and with 1% noise a few. Whenever the traffic on its servers changes, it may have started, so it's tried again in the same way.

The rule has limits on both sides:
- A group is taken for idle if that move shifts less than about one request in a report, which for 10-second reports means under about two requests a second. With noise, so may one that has just lost over seven eighths of its traffic, or that starts again too quietly to stand out. Rarely, so is a small one whose moves another group's cancel. It then stays unbalanced until the traffic next changes.
- An idle group goes on being balanced, as a small one would be, while noise or other groups' moves on the same servers hide its own. That's usual for one of many groups that all balance the same servers. If it has never sent anything, it takes counts that are steady to within one request to show that. One that fades out slowly is balanced as it fades.

## Keeping connections warm

Balancing often takes a weight to zero, and clients then close the idle connections. Set `least_weight` to prevent that. In a group whose even share over all that it reaches is smaller, that share, rounded down, counts instead.

- Balancing never takes a weight below it, however hot or slow the server is, so choose one that your slowest server can bear from every group. Other weights and other groups make up for that traffic.
- A weight may start out below it, since `resume` and `set_fleet` take no notice of it. Once the server is healthy, rounds raise it as fast as the step limit allows, without damping, even if the group shows no traffic. That weight comes from the group's healthy servers that have more than the least.
- A stale server is neither raised nor made to give. A draining server still falls to zero, and a failing one to its trickle.
- **Naming is about reach alone, so its figures suppose no least weight.** A server isn't named because a least weight keeps it hot, and one that's named may not settle at exactly its `within_reach`.
- **That takes room for the weights to move.** Where groups share servers, reports only show what one sends by how the counts follow its moves. So its traffic stays partly a guess if a least weight near the even share holds it still, if its moves are lost in the noise, or if other groups always move with it. It's a guess again if the traffic changes on most of its servers while it's held at the least weight, and it's learned less well if servers report in different rounds. The figures can then be out by as much as the least weights could carry.

## Taking servers out of service

A server is *healthy* if it's fresh, and neither draining nor failing. Only healthy servers gain weight in a round, or are named as overloaded or underloaded. They're named by where they'll settle once the falls below are over.

A draining server's weight falls to zero, as fast as the step limit allows for it and for the healthy servers. To deploy to one:

```stet
balancer.drain("old")

// Each period, record the reports and send out the tables as usual.
round = balancer.rebalance(now)
for group in round.stuck { Log.line("{group} has no healthy server to move to") }
if round.drained.has("old") {
  // Once the clients have these tables and its last requests have ended, deploy to it.
}

// When it's serving again, later rounds give it its weight back.
balancer.restore("old")
```

**Drain again after a restart.** `resume` doesn't know what was draining, so keep that list yourself, and call `drain` for each server before the first round or `set_fleet`. Do the same for a server that you remove and add again.

A server starts *failing* with a report in which at least five requests, and more than `failure_limit`, failed. It stops with its third report in a row that's within the limit. Meanwhile its estimate is left alone, and its weight falls to a twentieth of an even share, so that it can show recovery. But if fewer than half of a group's servers that aren't draining are healthy, the trouble is probably shared, and its failing servers keep their weights.

Count the failed requests in `requests` too. If your reports leave out `failed`, a server that fails cheaply looks cool, and draws traffic. One that goes silent keeps its weight until you drain or remove it.

## What's proved

These hold whatever the reports say. They don't say that the servers end up balanced, or that the names and estimates are right. That's only tested, and REVIEWS.md lists known gaps in each.

**Every call**
- No call panics, and every call ends. That doesn't cover running out of memory, or say how long a call takes, and it trusts the claims of Stet's standard library.
- Each group's weights add up to exactly the total, and none is negative.
- A group's table lists exactly the servers that it reaches, and any other server's weight is zero.
- No call adds weight to a draining or failing server. But `resume` forgets both states, as does removing the server, and it can then gain again.

**Rounds**
- No weight moves more than the step limit in a round. Recording a report, draining and restoring move none.
- A server is stale if it has no fresh report, and a round lists exactly those as `stale`. It adds no weight to them, and takes none unless they're draining or failing.
- A draining server falls toward zero, and a failing one toward a twentieth of an even share, unless the trouble is shared. Each falls as far as the step limit allows, unless every healthy server in the group gains the whole limit. Then draining servers go first, and ties go in the table's order.
- A group that reaches a healthy server has less weight on draining servers after each round, until it has none.
- A round lists exactly the servers that are failing or drained, and says of each group whether it's stuck. It names only healthy servers as overloaded or underloaded.

**The least weight,** or the group's even share, rounded down, if that's smaller
- A round never takes a weight below it, or lowers one that's already below it, unless the server is draining or failing.
- A round raises each healthy server that's below it, either all the way or by the whole step limit. It stops short only if no healthy server in the group can give more, because each has no more than the least weight or has lost the whole step limit.
- If a group's servers are all healthy and some are below it, at least one of those rises in each round.

**Reports and drains**
- `record` accepts a report exactly when it's for a listed server, its numbers are in range, it isn't dated after `now`, and it's newer than the server's last one. It needn't be newer if the clock has been set back to before that one.
- Reports start and stop a server's failing exactly as described above, and one that leaves it failing doesn't change its estimate.
- `drain` and `restore` accept exactly the listed servers, and change nothing but whether that server is draining. Reports don't change what's draining, and rounds don't change what's draining or failing.

**Starting, and changing the fleet**
- `Balancer` and `resume` accept a fleet exactly when no name is repeated, and each group reaches at least one server and only listed ones. For `resume`, each table's weights also have to add up to the total, with none negative.
- `set_fleet` refuses the same bad fleets. It refuses a good one only if a group reaches nothing but servers that it mustn't add weight to. It changes nothing if it fails.
- `set_fleet` takes no weight from a server that its group still reaches. The step limit doesn't apply to what it adds.
- `set_fleet` adds no weight to a server whose last report is stale. Nor does it to one that hasn't reported, unless that one is joining the fleet or the group has no fresh server.
- `set_fleet` keeps what's been learned about the groups and servers that remain, and which are draining or failing. It may only adjust the request rate that it expects of a fresh server. That the adjustment matches the traffic that it moved is only tested.

To prove in your own program that a call neither panics nor hangs, put `claim never panics` and `claim terminates` on the function that makes it. A `must` line there isn't enough, since it doesn't use this package's claims. slow/importer.sh checks this. It takes minutes, so CI doesn't run it: run it after you prune or change the proofs.

## What's only tested

No proof says anything about the floating-point results, so a round that moved nothing but the falls and raises would meet every claim.

- That the weights move `step_percent` of the way toward balance, and settle. Simulated fleets are compared with a brute-force model of the best balance, also with noise, late or overlapping reports, a false report, a slowdown that ends and a change of reach. A server that was too slow for any weight regains its share once it recovers, with noisy readings or without. A settled weight can still flicker by one unit.
- That the weight which falls free goes where balance needs it, that the healthy servers end up balanced, and that a restored or mended server regains its share. Placing that weight isn't damped, so noisy reports shake a fleet about twice as much while a fall lasts.
- That the servers end up as even as reach and the least weight allow, and stay there, and that the names are the same as with no least weight, where the weights have room to move. While other weights flicker, a hot server's can stop one unit above the least.
- That an idle group keeps its weights, that a small one is balanced, and that an idle one is balanced again once it sends.
- That a raise takes from the highest weights first, and gives to the lowest first.
- That the right servers are named, against the same model, also after a spike, and that a round's lists are in the fleet's order.
- That the estimates approach the true cost and background, and that each group's demand is inferred and carried from round to round.
- That an estimate which `is_measured` has 0.6 to 1.5 times the true cost, and a background within 0.15 of the truth, after every round of the tests' steady simulations, and once a fleet has settled after a cost has changed.
- That the estimates stay finite under extreme reports. Each round also checks every group's plan, and one that isn't finite moves nothing.

The ranges in `Settings`, and that a `Table` has one weight for each server, are checked at run time where you build the value, unless the compiler can prove them there. A value that breaks them panics in your code.

## Where the estimates can be wrong

- They suppose that utilization is linear in requests, and they need the request rate to vary. A steady, noisy fleet balances, but its costs may never be measured.
- `is_measured` is a statistical judgment. In longer simulations with up to 3% noise, at most 6 in 1,000 measured costs were outside the range above. It can be wrong more often with more noise, or just after an overload. One false count of requests can leave it wrong for as long as the rate stays steady, and counts that vary without changing the load make it too low.
- A cost can change, as in a deploy. It stops being measured once a change of rate shows it to be out by over a quarter. Under steady traffic, reports can't tell a creeping cost from a creeping background load, so a cost also stops being measured once the estimated background has moved by more than 0.1 since a change in traffic last confirmed the cost. **A smaller creep can go unnoticed,** and on a lightly loaded server that can be several times the cost.
- The names rest on the estimates, so they can change in the first rounds. Until a server's rate has varied, all of its load is put down to requests, and one that's busy with background load can be named. Under steady load, that can last for as long as a least weight holds its weights still. Look at `is_measured` before you act on a name.
- A server that's pegged at full utilization doesn't show how far over it is. It's supposed to have the fleet's mean cost, so a much slower one may not be named. The level that the others are compared with is then a guess too. Its cost isn't measured while it's pegged, and those readings are forgotten afterward. But a server that lingers within noise of its maximum, or creeps up to a maximum other than 1, can be left with a cost that's too low.
- A group whose weight is all on stale servers shows no traffic. If they're drained, the first weight that's freed is shared evenly, and the names leave that group out until a report shows it.
- A utilization has to be the mean over its report's period. A smoothed one, such as a load average, lags behind the weights, and can keep them swinging unless you lower `step_percent`.
