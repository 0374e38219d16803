# loadweights

Adjusts the traffic weights that many clients use until unequal servers report equal utilization, even when each client reaches only some servers.
