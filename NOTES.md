# Notes

## Open questions
None.

## Rules that must always hold
1. Each group's weights are whole numbers, none negative, that add up to exactly the chosen total.
2. A server that a group can't reach gets zero from that group.
3. No weight moves more than the step limit in a round.
4. A server whose report is stale never gains weight.
5. A draining or failing server never gains weight, by any call.
6. Under steady load, a drain finishes wherever a group keeps a healthy server, which is one that's fresh, and neither draining nor failing.
7. Under steady load, the healthy servers end up as evenly utilized as reach and the least weight allow, and stay there.
8. Under steady load, where the reports can show it, the servers that are named are the healthy ones that limited reach keeps out of balance, whatever the least weight or any past spike.
9. An estimate that's called measured is near the truth, as far as noise allows. A cost that the reports go on contradicting isn't called measured, and doesn't keep a server idle.
10. No call panics or hangs, whatever is reported.
11. Balancing never takes a weight below the least weight, or lowers one that's already below it.
12. Once reports show that a group sends nothing, balancing leaves its weights alone. Falls and raises still apply.

## The least weight
- It's a whole number from 0 to 2³² − 1, and 0 by default. In a group whose even share over all that it reaches is smaller, that share, rounded down, counts instead.
- Rounds raise a healthy server's weight to it as fast as the step limit allows, without damping, even if the group shows no traffic. Rules 4 to 6 outrank it: no other server is raised, a drain still ends at zero, and a failing server still falls to its trickle.
- Raises follow a round's falls, and take from the healthy servers that then have more than the least weight, highest weights first. A stale server gives nothing. If those can't give enough, the lowest weights are raised first.
- Balancing allows for the traffic that least weights carry. The names and their figures suppose no least weight.
- Starting, `resume` and `set_fleet` take no notice of it, so they may leave a weight below it.

## Draining and failing
- `drain` and `restore` refuse an unlisted server, may be repeated, and move no weight. A restored server regains weight through ordinary rounds.
- A report's count of failed requests is zero by default, and is refused if it's negative or above its requests. The failure limit is a whole percentage from 0 to 100, and 10 by default.
- A server starts failing with a report in which at least five requests, and more than the limit, failed. It stops with its third report in a row in which no more than the limit failed, and one with no requests counts. Draining, restoring and going stale don't end it.
- Reports that leave a server failing keep it fresh, but leave its estimate as it was, or absent.
- In each round and group, a draining server's weight falls toward zero. A failing one's falls toward a trickle, which is a twentieth of the group's even share over all that it reaches, rounded up. If it has less, it keeps that.
- If fewer than half of a group's servers that aren't draining are healthy, its failing servers keep their weights, unless they're draining.
- Falls aren't damped, and happen to stale servers too. They're as large as the step limit allows, both for the servers that lose and for the healthy ones, which alone gain. If those can't take it all, draining servers go first, and ties go in the table's order. The freed weight goes where balance needs it.
- A round lists, in the fleet's order, the failing servers, the drained ones (draining, with no weight in any group), and the stuck groups (with weight on a draining server, and no healthy one in reach).
- Healthy servers are named by where they'll settle once the falls are over, leaving out the traffic that stays on unhealthy servers.
- `set_fleet` gives no weight to a draining or failing server, and is refused if that leaves weight with nowhere to go. A server that remains keeps both states, and all else that's been learned, apart from the traffic that the change moves. Removal or `resume` forgets both states.

## Other rules
- `set_fleet` isn't a round, so a server that goes out of reach loses its weight at once.
- A stale server that's neither draining nor failing keeps exactly what it has, so that an outage of the reporting doesn't move any traffic.
- A server that has never reported is stale, and that includes every server after `resume`. But it gets its share at the start, and `set_fleet` may give it weight as it joins, or if its group has no fresh server. A fresh one counts even if it's draining or failing.
- With no least weight, a server that's too slow for one unit of weight is given one by each group now and then, since only requests can show that it has recovered.
- What each group sends is inferred from the weights and the request counts of all the fresh servers, healthy or not. A count includes the requests that failed. The names also use how the counts have followed each group's moves.
- A server can be named while its cost is only a guess, and one unusual report can be enough to measure a cost.
- A report over the failure limit restarts a failing server's count of good reports, even if fewer than five requests failed. A gap between reports doesn't.
- A report that's exactly `stale_after` old is still fresh. If the clock is set back to before a server's last report, the server is stale until the clock catches up, and its next report is accepted.
- Clients are supposed to use a table from the `now` that made it. A report is adjusted for the moves that came too late for it to show in full.
- A utilization may be above 1, up to a million. A period has to be positive.
- Names have to be unique. A group has to reach at least one server, and only listed ones. A server that no group reaches is allowed.
- With no least weight, balancing can take a weight to zero, and raise it again. An idle group takes back the moves that showed it to be idle, and then keeps its weights, apart from raises to the least weight, and falls, which its healthy servers share evenly.
- A server is named by comparing where it would settle with and without the limits on reach. So one that's busy only with background load isn't named, and in a split fleet both sides are.
- A cost is measured once it's known to about a quarter. The balancer's own small moves don't count toward that, and it lapses after some 3,000 reports at a steady rate, while requests add no more than 0.002 to the utilization, or after 16 reports in a row with no requests.
- A cost also stops being measured if a change of rate shows it to be out by over a quarter, or if the estimated background has moved by more than 0.1 since a change in traffic last confirmed it. Later changes of rate measure it again.
- A reading counts as pegged if it's 1.0 where the estimate gives something else, or if it's from 0.95 to 1.05, clearly less than the estimate gives, and the server was below 0.95 before. The cost isn't measured while such readings last, and they're forgotten afterward.
- A server at 95% or more whose cost isn't measured may be pegged. It's named as if its requests had at least the fleet's mean cost, or caused all of its load if that's less. If they seemed free, its cost is learned again once it's below 90%.
- A server that has handled no requests is supposed to have the fleet's mean cost per request.
- `set_fleet` gives freed weight to the group's other servers in proportion to their weights, or evenly if those are all zero, as in a new group. So a server that joins a group normally starts at zero.
- `set_fleet` also skips servers whose reports are stale. If weight has nowhere to go, it fails with `reaches_only_stale` when all of the group's servers are stale, and otherwise with `reaches_only_unhealthy`.
- Rounds allow at once for the traffic that `set_fleet` moves. A group that joins or leaves only counts once reports show it, since its clients may just have changed groups.
- `resume` keeps only the weights. The estimates start afresh.
