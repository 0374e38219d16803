# loadweights

Sending equal traffic to unequal machines leaves some with little to do and others overloaded. This Stet package adjusts the traffic weights that your clients use until the servers report equal utilization, even when each client reaches only some of them.

You say which groups of clients reach which servers, and pass in the servers' load reports. The package estimates each server's cost per request and its background load, which is the load that has other causes. It returns a table of whole-number weights for each group, and names the servers that limited reach keeps out of balance. It can also take servers out of service gently, by hand or when they fail requests. It reads no clock and does no input or output, so your program collects the reports and sends out the tables.

## Getting started

Make a program, and add the package to it:

```sh
stet new app tool empty
cd app
stet add PATH/TO/THIS/FOLDER local/loadweights
```

Put this in src/main.stet:

```stet
import local/loadweights { Balancer, Group, Report, Settings }

fn main() {
  groups = [
    Group { name: "east", reaches: ["old", "new"] },
    Group { name: "office", reaches: ["branch"] },
  ]

  settings = Settings { total: 1000, step_limit: 50, stale_after: 30s }
  var balancer = Balancer(["old", "new", "branch"], groups, settings)

  // Repeat the rest once per reporting period.
  now = Clock.now()
  for (server, utilization) in [("old", 0.8), ("new", 0.2), ("branch", 0.9)] {
    report = Report { server, ended_at: now, period: 10s, requests: 4000, utilization }
    balancer.record(report, now) catch e { Log.line("{server}: {e}") }
  }

  round = balancer.rebalance(now)
  Console.print("east: {round.tables[0].weights}")
  for hot in round.overloaded { Console.print("overloaded: {hot.server}") }
}
```

Then `stet run` prints:

```
east: [450, 550]
overloaded: branch
```

The east group started at 500 and 500, and has moved the step limit of 50 from the busy server to the cool one. The office group has nowhere else to go, so its server is named as overloaded. To watch a simulated fleet come into balance, run `stet run demo/main.stet` in this folder.

Read [Limits](#limits) before you use it on real traffic.

## How a round works

Each call of `rebalance` is a *round*. What it does to a server depends on the server's state.

- A server is *fresh* while its last report is no older than `stale_after`, and *stale* otherwise.
- It's *draining* from when you call `drain` until you call `restore`.
- It's *failing* while its reports say that too many of its requests fail.
- It's *healthy* if it's fresh, and neither draining nor failing. Only healthy servers gain weight in a round. A server that's only stale keeps exactly what it has.

A round changes each group's weights in three stages, which together move no weight by more than the step limit.

1. *Falls* take weight from draining and failing servers, even stale ones, and give it to healthy ones where balance needs it.
2. *Raises* bring healthy servers up to the least weight, if you've set one.
3. *Balancing* moves the weights of the healthy servers toward equal utilization. It's *damped*, which means that it goes only part of the way. Falls and raises aren't.

The `Round` that you get back has the new `tables`, and these lists, in the fleet's order:

- `stale` and `failing` have the servers in those states.
- `drained` has the draining servers that now have no weight in any group.
- `stuck` has the groups that have weight on a draining server, and reach no healthy one.
- `overloaded` and `underloaded` *name* the healthy servers that limited reach keeps out of balance. Each has the utilization that it should settle at once the falls are over (`within_reach`), and the one that it would have if every group reached every server (`with_full_reach`). Both figures suppose no least weight.

## Calls and settings

| Call | What it does |
|-|-|
| `Balancer(servers, groups, settings)` | It starts with even weights. |
| `Balancer.resume(servers, tables, settings)` | It starts from the tables in use, as after a restart. |
| `record(report, now)` | It takes a report. It fails for one that's malformed, dated after `now`, or no newer than the server's last. |
| `rebalance(now)` | It runs a round. |
| `table.weight(server)` | It looks up one weight, which is zero if the group can't reach the server. |
| `drain(server)`, `restore(server)` | They start and end a drain. Both fail for an unlisted server, may be repeated, and move no weight themselves. |
| `set_fleet(servers, groups, now)` | It changes the servers, groups or reach, and keeps what's been learned. A server that's removed or goes out of reach loses its weight at once. |
| `estimate(server)` | It returns the server's `cost_per_request` and `background`. They're only a guess unless `is_measured` is true. |
| `is_stale(server, now)`, `is_draining(server)`, `is_failing(server)`, `is_healthy(server, now)` | They say whether the server is in that state. `is_withdrawn(server)` is true if it's draining or failing. |
| `reported_at(server)` | It returns when the period of the server's last report ended. |

| Setting | Meaning |
|-|-|
| `total` | Each group's weights add up to this, which is at most 2³² − 1. Balance is no finer than one unit, so allow 100 or more for each server that a group reaches. |
| `step_limit` | No weight moves more than this in a round. |
| `stale_after` | A report stays fresh for this long. Date reports by your own clock, and not the server's, and by when the period ended, not when they arrived. |
| `step_percent` | A round goes this much of the way to balance. The default is 30. Lower it for noisy reports, or if clients take several rounds to get their tables. |
| `tolerance` | A server is named if limited reach keeps it further than this from balance. The default is 0.02. |
| `failure_limit` | A server may fail this whole percentage of its requests, from 0 to 100. The default is 10, and with 100 no server is ever failing. |
| `least_weight` | Each group keeps this weight on each healthy server that it reaches. It's from 0 to 2³² − 1, and the default is 0. |

## Everyday jobs

### Deploying to a server

Drain it first. Its weight falls to zero, as fast as the step limit allows for it and for the healthy servers.

```stet
balancer.drain("old")

// Each period, record the reports and send out the tables as usual.
round = balancer.rebalance(now)
for group in round.stuck { Log.line("{group} has no healthy server to move to") }
if round.drained.has("old") {
  // Once the clients have these tables and its last requests have ended, deploy to it.
}

// When it's serving again, later rounds give it its weight back.
balancer.restore("old")
```

### Replacing a server

Add the new server, drain the old one, and only then remove it. Doing it all in one `set_fleet` can swamp the servers that stay. Here d replaces a:

```stet
balancer.set_fleet(["a", "b", "d"], [Group { name: "all", reaches: ["a", "b", "d"] }], now)
balancer.drain("a")

// Each period, record the reports, d's too, and send out the tables as usual.
round = balancer.rebalance(now)
if round.drained.has("a") {
  balancer.set_fleet(["b", "d"], [Group { name: "all", reaches: ["b", "d"] }], now)
}
```

### Restarting your program

Save the tables, and pass them to `Balancer.resume`, so that the restart moves no traffic. It keeps only the weights, and the estimates start afresh.

**Drain again after a restart.** `resume` doesn't know what was draining or failing. So keep the list of draining servers yourself, and call `drain` for each before the first round or `set_fleet`. Do the same for a server that you remove and add again.

### Moving away from a server that fails requests

Say in each report how many requests `failed`, and count those in `requests` too. A server starts failing with a report in which at least five requests, and more than `failure_limit`, failed. It stops with its third report in a row that's within the limit. Meanwhile its estimate is left alone, and its weight falls to a *trickle*, a twentieth of an even share, so that it can show recovery.

If fewer than half of a group's servers that aren't draining are healthy, the trouble is probably *shared*. The group's failing servers then keep their weights, unless they're draining.

### Keeping connections warm

Balancing often takes a weight to zero, and clients then close the unused connections. Set `least_weight` to prevent that. In a group whose even share over all that it reaches is smaller, that share, rounded down, counts instead.

- Balancing never takes a weight below it. Other weights and other groups make up for that traffic.
- A weight may start out below it, since `resume` and `set_fleet` take no notice of it. Once the server is healthy, rounds raise it as fast as the step limit allows, even if the group shows no traffic. That weight comes from the group's healthy servers that have more than the least.
- A stale server is neither raised nor made to give. A draining server still falls to zero, and a failing one to its trickle.

### Groups that send nothing

You don't need to tell the balancer when a group pauses. Servers don't say who sent their requests, so a group is balanced until it has moved a twentieth of its weight and the counts of requests clearly haven't followed. It's then *idle*. Those moves are taken back, and balancing leaves it alone, though falls and raises still apply. With exact reports, that's typically one step out and one step back, and with 1% noise a few. Whenever the traffic on its servers changes, it may have started, so it's tried again in the same way.

## Limits

### Ways to overload a server

- **A quiet spell can put all the weight on the slowest server,** which is swamped if the traffic returns at once. With few requests, the server with the least background load is the coolest, however slow it is. In one test, 30 rounds at a hundredth of the traffic took the weights from 394, 395, 111 to 0, 0, 900, and that server ran at 3.6 when the traffic came back.
- **Replacing a server in one `set_fleet` can swamp those that stay.** They get all of the old server's weight at once, and the new one starts at zero. [Add, drain and then remove](#replacing-a-server) instead.
- **A drain can overload the rest, and nobody is named for it,** since the names are only about reach. Draining one of three servers at 0.8 leaves the other two at 1.2, so check first that they have room.
- **A least weight can overload a slow server,** and nobody is named for that either. Choose one that your slowest server can bear from every group.
- **A silent server keeps its weight** until you drain or remove it.
- **A silent server counts toward shared trouble,** so it can let a failing one keep its traffic. With three servers, one silent one is enough.
- **A server that fails cheaply looks cool, and draws traffic,** if your reports leave out `failed`.

### Clocks and late news

- Setting the clock back can make an old report fresh again. Weight then moves by that report, even if its server has long been silent.
- A utilization has to be the mean over its report's period. A smoothed one, such as a load average, lags behind the weights, and can keep them swinging unless you lower `step_percent`. Clients that take several rounds to get their tables can do the same.
- Placing the weight that a fall frees isn't damped, so noisy reports shake a fleet about twice as much while a fall lasts.
- A settled weight can still flicker by one unit. While other weights flicker, a hot server's can stop one unit above the least weight.

### Telling idle groups from busy ones

- A group is taken for idle if moving a twentieth of its weight shifts less than about one request in a report. For 10-second reports, that means under about two requests a second. With noise, so may one that has just lost over seven eighths of its traffic, or that starts again too quietly to stand out. Rarely, so is a small one whose moves another group's cancel. It then stays unbalanced until the traffic next changes.
- If clients take up their tables late, even a busy group can, rarely, be held as idle. With exact counts and clients two or three rounds late, 2 of 800 simulated fleets stayed more than 0.03 out of balance, the worse by 0.07.
- An idle group goes on being balanced, as a small one would be, while noise or other groups' moves on the same servers hide its own. That's usual for one of many groups that all balance the same servers. If it has never sent anything, it takes counts that are steady to within one request to show that. One that fades out slowly is balanced as it fades.

### Estimates

- The estimates suppose that utilization is linear in requests, and they need the request rate to vary. A steady, noisy fleet balances, but its costs may never be measured.
- `is_measured` is a statistical judgment. In longer simulations with up to 3% noise, at most 6 in 1,000 measured costs were outside 0.6 to 1.5 times the truth. It can be wrong more often with more noise, or just after an overload. One false count of requests can leave it wrong for as long as the rate stays steady, and counts that vary without changing the load make it too low.
- A cost can change, as in a deploy. It stops being measured once a change of rate shows it to be out by over a quarter. Under steady traffic, reports can't tell a creeping cost from a creeping background load, so a cost also stops being measured once the estimated background has moved by more than 0.1 since a change in traffic last confirmed the cost. **A smaller creep can go unnoticed,** and on a lightly loaded server that can be several times the cost.
- A server is *pegged* if its readings have stopped at full utilization, so it doesn't show how far over it is. Its cost isn't measured meanwhile, and those readings are forgotten afterward. But a server that lingers within noise of its maximum, or creeps up to a maximum other than 1, can be left with a cost that's too low.

### Names

- The names rest on the estimates, so they can change in the first rounds. Until a server's rate has varied, all of its load is put down to requests, and one that's busy with background load can be named. Under steady load, that can last for as long as a least weight holds its weights still. Look at `is_measured` before you act on a name.
- A pegged server is supposed to have the fleet's mean cost, so a much slower one may not be named. The level that the others are compared with is then a guess too.
- The names' figures suppose no least weight, so with one, a named server may not settle at exactly its `within_reach`.
- Where groups share servers, reports only show what one sends by how the counts follow its moves. So its traffic stays partly a guess if a least weight near the even share holds it still, if its moves are lost in the noise, or if other groups always move with it. It's a guess again if the traffic changes on most of its servers while it's held at the least weight, and it's learned less well if servers report in different rounds. The figures can then be out by as much as the least weights could carry.
- A group whose weight is all on stale servers shows no traffic. If they're drained, the first weight that's freed is shared evenly, and the names leave that group out until a report shows it.

### Speed

A round took about 40 ms for 1,000 groups that each reach 50 servers, and about a second and a half for 10,000 that each reach 100. A round with drains can take up to twice as long, and one that raises half of all the weights up to four times. bench/main.stet times these on your machine.

## What's proved

The compiler proves that these hold, whatever the reports say. They don't say that the servers end up balanced, or that the names and estimates are right. That's only tested.

**Every call**
- No call panics, and every call ends. That doesn't cover running out of memory, or say how long a call takes, and it trusts the claims of Stet's standard library.
- Each group's weights add up to exactly the total, and none is negative.
- A group's table lists exactly the servers that it reaches, and any other server's weight is zero.
- No call adds weight to a draining or failing server. But `resume` forgets both states, as does removing the server, and it can then gain again.

**Rounds**
- No weight moves more than the step limit in a round. Recording a report, draining and restoring move none.
- A server is stale if it has no fresh report, and a round lists exactly those as `stale`. It adds no weight to them, and takes none unless they're draining or failing.
- A draining server falls toward zero, and a failing one toward a twentieth of an even share, unless the trouble is shared. Each falls as far as the step limit allows, unless every healthy server in the group gains the whole limit. Then draining servers go first, and ties go in the table's order.
- A group that reaches a healthy server has less weight on draining servers after each round, until it has none.
- A round lists exactly the servers that are failing or drained, and says of each group whether it's stuck. It names only healthy servers as overloaded or underloaded.

**The least weight,** or the group's even share, rounded down, if that's smaller
- A round never takes a weight below it, or lowers one that's already below it, unless the server is draining or failing.
- A round raises each healthy server that's below it, either all the way or by the whole step limit. It stops short only if no healthy server in the group can give more, because each has no more than the least weight or has lost the whole step limit.
- If a group's servers are all healthy and some are below it, at least one of those rises in each round.

**Reports and drains**
- `record` accepts a report exactly when it's for a listed server, its numbers are in range, it isn't dated after `now`, and it's newer than the server's last one. It needn't be newer if the clock has been set back to before that one.
- Reports start and stop a server's failing exactly as described above, and one that leaves it failing doesn't change its estimate.
- `drain` and `restore` accept exactly the listed servers, and change nothing but whether that server is draining. Reports don't change what's draining, and rounds don't change what's draining or failing.

**Starting, and changing the fleet**
- `Balancer` and `resume` accept a fleet exactly when no name is repeated, and each group reaches at least one server and only listed ones. For `resume`, each table's weights also have to add up to the total, with none negative.
- `set_fleet` refuses the same bad fleets. It refuses a good one only if a group reaches nothing but servers that it mustn't add weight to. It changes nothing if it fails.
- `set_fleet` takes no weight from a server that its group still reaches. The step limit doesn't apply to what it adds.
- `set_fleet` adds no weight to a server whose last report is stale. Nor does it to one that hasn't reported, unless that one is joining the fleet or the group has no fresh server.
- `set_fleet` keeps what's been learned about the groups and servers that remain, and which are draining or failing. It may only adjust the request rate that it expects of a fresh server. That the adjustment matches the traffic that it moved is only tested.

The ranges in `Settings`, and that a `Table` has one weight for each server, are checked at run time where you build the value, unless the compiler can prove them there. A value that breaks them panics in your code.

To prove in your own program that a call neither panics nor hangs, put `claim never panics` and `claim terminates` on the function that makes it. A `must` line there isn't enough, since it doesn't use this package's claims.

## What's only tested

No proof says anything about the floating-point results, so a round that moved nothing but the falls and raises would meet every claim. Tests on simulated fleets check the following, within the limits above.

- The weights move `step_percent` of the way toward balance, and settle. The fleets are compared with a brute-force model of the best balance, also with noise, late or overlapping reports, a false report, a slowdown that ends and a change of reach. A server that was too slow for any weight regains its share once it recovers, with noisy readings or without.
- The weight that falls free goes where balance needs it, the healthy servers end up balanced, and a restored or mended server regains its share.
- The servers end up as even as reach and the least weight allow, and stay there. The names are the same as with no least weight, where the weights have room to move.
- An idle group keeps its weights, a small one is balanced, and an idle one is balanced again once it sends.
- A raise takes from the highest weights first, and gives to the lowest first.
- The named servers are those that the model finds, also after a spike, and a round's lists are in the fleet's order.
- The estimates approach the true cost and background, and what each group sends is inferred and carried from round to round.
- An estimate that `is_measured` has 0.6 to 1.5 times the true cost, and a background within 0.15 of the truth. That's checked after every round of the steady simulations, and once a fleet has settled after a cost has changed.
- The estimates stay finite under extreme reports. Each round also checks every group's plan, and one that isn't finite moves nothing.

## Working on the package

Run `stet test` as you work, and `stet prove --thorough` and `stet test --thorough --scripts` before a change lands. slow/importer.sh checks that an importing program can still prove its calls. It takes minutes, so CI doesn't run it: run it after you prune or change the proofs. NOTES.md has the rules that must always hold, and the finer ones that this page leaves out.

| For | Look in |
|-|-|
| The public calls and their claims | loadweights.stet, and its parts in src/: round, refit and terms |
| The rules on whole-number weights | src/: fleet, weights, falls and raises |
| A server's cost and background | src/: reports, pegging, estimator, filter and watches |
| What each group sends, and whether it's idle | src/: demands, traffic, tracker, sender, meter, evidence, equations and idleness |
| The plan and the names | src/: snapshot, planner, bottlenecks, leveling and flow |
| Tests of whole fleets | tests/, which has a file for each subject, and shared helpers in tests/support/ |
