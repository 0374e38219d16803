# Notes

## Open questions
- **What wins when a server goes out of reach?** It can't both get zero and keep to the step limit. Here `set_fleet` isn't a round, so the weight moves at once.
- **Should a stale server lose weight?** The spec only says that it never gains. Here it keeps exactly what it has, so that an outage of the reporting doesn't move any traffic.
- **Is a server that has never reported stale?** Here it is, and that includes every server after `resume`. But it gets its share at the start, and `set_fleet` may give it weight as it joins, or if its group has no fresh server. The alternative is to refuse a group of new servers, and most changes just after a restart.
- **Should a server that's too slow for one unit of weight be tried again?** Only requests can show that it has recovered, so here each group gives it one unit now and then, which overloads it for that round. The alternative is to leave it idle until `set_fleet` removes it and adds it again.
- **How much does each group send?** The spec's reports don't say, so it's inferred from the servers' request counts and the weights.
- **Should a server be named while its cost is only a guess?** At a steady rate, a server that its group overloads reports the same as one that's busy with background load. Here both are named, since a missed overload does more harm.
- **Should one unusual report be enough to measure a cost?** Here it is, so a false count can leave a wrong cost marked as measured, though the fleet balances. The alternative is to wait for a second one, and measure fewer costs.

## Rules that must always hold
1. Each group's weights are whole numbers, none negative, that add up to exactly the chosen total.
2. A server that a group can't reach gets zero from that group.
3. No weight moves more than the step limit in a round.
4. A server whose report is stale never gains weight.
5. Under steady load, the servers end up as evenly utilized as reach allows, and stay there.
6. The servers that are named are the ones that limited reach keeps out of balance.
7. An estimate that's called measured is near the truth, as far as noise allows.
8. No call panics or hangs, whatever is reported.

## Other rules
- A report that's exactly `stale_after` old is still fresh. If the clock is set back to before a server's last report, the server is stale until the clock catches up, and its next report is accepted.
- Clients are supposed to use a table from the `now` that made it. A report is adjusted for the moves that came too late for it to show in full.
- A utilization may be above 1, up to a million. A period has to be positive.
- Names have to be unique. A group has to reach at least one server, and only listed ones. A server that no group reaches is allowed.
- A weight can fall to zero, and rise again. A group with no sign of traffic keeps its weights.
- A server is named by comparing where it would settle with and without the limits on reach. So one that's busy only with background load isn't named, and in a split fleet both sides are.
- Stale servers, and the traffic that goes to them, are left out of that comparison.
- A cost is measured once it's known to about a quarter. The balancer's own small moves don't count toward that, and it lapses after some 3,000 reports at a steady rate, or while requests add no more than 0.002 to the utilization.
- A server at 95% or more whose cost isn't measured may be pegged. It's named as if its requests had at least the fleet's mean cost, or caused all of its load if that's less. If they seemed free, its cost is learned again once it's below 90%.
- A server that has handled no requests is supposed to have the fleet's mean cost per request.
- `set_fleet` gives freed weight to the group's other servers in proportion to their weights, or evenly if those are all zero, as in a new group. So a server that joins a group normally starts at zero.
- `set_fleet` skips servers whose reports are stale, and fails if that leaves weight with nowhere to go.
- Rounds allow at once for the traffic that `set_fleet` moves. A group that joins or leaves only counts once reports show it, since its clients may just have changed groups.
- `resume` keeps only the weights. The estimates start afresh.
