# Notes

## Open questions
None.

## Rules that must always hold
1. Each group's weights are whole numbers, none negative, that add up to exactly the chosen total.
2. A server that a group can't reach gets zero from that group.
3. No weight moves more than the step limit in a round.
4. A server whose report is stale never gains weight.
5. A draining or failing server never gains weight, by any call.
6. Under steady load, a drain finishes wherever a group keeps a healthy server, which is one that's fresh, and neither draining nor failing.
7. Under steady load, the healthy servers end up as evenly utilized as reach and the least weight allow, and stay there.
8. Under steady load, where the reports can show it, the servers that are named are the healthy ones that limited reach keeps out of balance, whatever the least weight or any past spike.
9. An estimate that's called measured is near the truth, as far as noise allows. A cost that the reports go on contradicting isn't called measured, and doesn't keep a server unused.
10. No call panics or hangs, whatever is reported.
11. Balancing never takes a weight below the least weight, or lowers one that's already below it.
12. Once reports show that a group sends nothing, balancing leaves its weights alone. Falls and raises still apply.

## Other rules
SPEC.md and README.md give the rest.

**Reports**
- A report's period has to be positive. Its utilization may be above 1, up to a million. Its count of failures is zero by default, and can't be negative or above its requests.
- A server that has never reported is stale, and that includes every server after `resume`. It still gets its share at the start.
- If the clock is set back to before a server's last report, the server is stale until the clock catches up or it reports again.
- Clients are supposed to use a table from the `now` that made it. A report is adjusted for the moves that came too late for it to show in full.

**Failing servers**
- A report with no requests counts as a good one. A report over the limit restarts the count of good ones, even if fewer than five requests failed. A gap between reports, a drain or a restore neither restarts the count nor ends the failing.
- Reports keep a failing server fresh. One that has failed from its first report has no estimate.
- The trickle is a twentieth of the group's even share over all that it reaches, rounded up. A failing server that has less keeps that.

**Balancing and names**
- What each group sends is inferred from the weights and the request counts of all the fresh servers, healthy or not.
- With no least weight, each group now and then gives one unit of weight to a server that's too slow even for that, since only requests can show that it has recovered.
- The weight that falls free in an idle group is shared evenly by its healthy servers.
- The names leave out the traffic that stays on unhealthy servers. One that's busy only with background load isn't named, and in a split fleet both sides are.

**Costs**
- A cost is measured once it's known to about a quarter. One unusual report can be enough, but the balancer's own small moves don't count. Besides the cases in README.md, it stops being measured after some 3,000 reports at a steady rate, while requests add no more than 0.002 to the utilization, or after 16 reports in a row with no requests. Later changes of rate measure it again.
- A reading counts as pegged if it's 1.0 where the estimate gives something else, or if it's from 0.95 to 1.05, clearly less than the estimate gives, and the server was below 0.95 before. Any server at 95% or more whose cost isn't measured may be pegged too. It's named as if its requests had at least the fleet's mean cost, or caused all of its load if that's less. If they seemed free, its cost is learned again once it's below 90%.
- A server that has handled no requests is supposed to have the fleet's mean cost per request.

**Changing the fleet**
- A server that no group reaches is allowed.
- `set_fleet` gives freed weight to those of the group's servers that may gain, in proportion to their weights, or evenly if those are all zero, as in a new group. A server that has never reported may gain if its group has no fresh server, and a fresh one counts even if it's draining or failing.
- If weight has nowhere to go, `set_fleet` fails with `reaches_only_stale` when all of the group's servers are stale, and otherwise with `reaches_only_unhealthy`.
- Rounds allow at once for the traffic that `set_fleet` moves. A group that joins or leaves only counts once reports show it, since its clients may just have changed groups.
