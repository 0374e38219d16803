# Notes

## Open questions
- **Should a stale server lose weight?** The spec only says that it never gains. Here it keeps exactly what it has, so that an outage of the reporting doesn't move any traffic.
- **How much does each group send?** The spec's reports don't say, so it's inferred from the servers' request counts and the weights.

## Rules that must always hold
1. Each group's weights are whole numbers, none negative, that add up to exactly the chosen total.
2. A server that a group can't reach gets zero from that group.
3. No weight moves more than the step limit in a round.
4. A server whose report is stale never gains weight.
5. Under steady load, the servers end up as evenly utilized as reach allows, and stay there.
6. The servers that are named are the ones that limited reach keeps out of balance.
