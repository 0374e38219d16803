# Reviews

## 2027-01-08, at a6c54e3

Two bugs, both in what the package tells its caller. I found none in the weights.

I tried about 12,000 simulated fleets of 3 to 60 servers against a model of my own. They mixed least weights, totals up to 2³² − 1, drains, failures, silence, slowdowns, restarts and changes of reach, and some had noise, pegged readings or staggered reports. Those without noise settled within 0.015 of the best balance, and the rest reached it and shook with the noise. I also compared the names with the model in 3,800 fleets, left a fleet idle for 100,000 rounds, and timed chains, rings, stars and nested reach of 20,000 servers (4 s a round at most).

In the cases below, the total is 900, the step limit 50 and `stale_after` 30 s, and a request a second adds 0.001 to a server's utilization, unless a case says otherwise. Before each round, every server reports the last 10 seconds without noise, as `World.run` in demo/simulation.stet does.

### Bug 1: a least weight changes which servers are named

**Input.** Servers a and b have no background load. Group A sends 450 requests a second to a alone, B sends 550 to b alone, and C sends 10 to both. The least weight is 100. Run 100 rounds.

**Right answer.** b is overloaded (0.550 within reach, 0.505 with full reach), and a is underloaded (0.460 and 0.505), since C is too small to even them out. That's what the program says with no least weight, and README.md says that naming "is about reach alone, so its figures suppose no least weight". See also rule 8 in NOTES.md. The reports do show that C is small: 350 of its weight moves, and the rates change by only 4 a second.

**What it did.** It names nobody, while the servers run at 0.459 and 0.551. It still names nobody after all traffic has twice halved and come back, which gets both costs measured exactly, and 1,000 more rounds have run. With a least weight of 40 it names both, but at 0.538 and 0.472 within reach.

- A smaller least weight does it in a wider fleet. With eight servers, A sending 1,700 to four, B 2,300 to the other four, and C 8 to all, the halves run at 0.427 and 0.575. All eight are named with no least weight, and none with one of 50.
- It also names servers that reach doesn't limit. B sends 450 to b, C sends 600 to a and b, and five groups each send 2 to a. Reach allows 0.530 on both, and with no least weight nobody is named. With one of 300, round 1,000 names b as overloaded (0.568 and 0.530) and a as underloaded. README.md says that "a server isn't named because a least weight keeps it hot".

### Bug 2: after a deploy, a wrong cost is called measured for hours

**Input.** One group sends 300 requests a second to a, b and c, which each have a background load of 0.2. The step limit is 20, and there's no least weight. Run 5 rounds, drain c, and run 40. Then deploy a release that cuts c's cost to 0.00025, restore it, and run 100 rounds.

**Right answer.** `estimate("c")` has a cost near 0.00025 and a background near 0.2, or else isn't measured (rule 9 in NOTES.md). Every report since c was drained lies on that line, at rates from 0 to 200 a second. None of README.md's exceptions applies: there's no noise, overload or false count.

**What it did.** It gives a cost of 0.00102, four times the truth, and a background of 0.047, with `is_measured` true. The cost stays wrong and measured until round 723 after the restore. The weights do balance.

- With a step limit of 50 and a new cost of 0.0005, it gives 0.00087, measured until round 1,807, which is five hours.
- A slower release is missed too. With a step limit of 10 and a new cost of 0.002, it gives 0.001, measured until round 1,049.

### Known gaps, for the owner to decide

README.md or NOTES.md already names each of these. I tried them, and each could hurt a user. One group sends 900 a second to a, b and c, and the least weight is 40, unless a line says otherwise.

- **A restart forgets a drain.** After `resume`, the first round gave a drained c a weight of 40, though a deploy was keeping it at 0.9.
- **A least weight can overload a slow server without warning.** With 50 times the cost, c stayed at a utilization of 2.0, and was in none of the round's lists.
- **A silent server keeps its traffic.** c still had 300 after 1,000 rounds without a report.
- **Reports that leave out `failed` draw traffic to a broken server.** c failed everything at a twentieth of the cost, and ended with 818 of the 900.
- **The least weight isn't always kept** (the two open questions). A failing c fell to 15. From 850, 50, 0 with a silent, c stayed at 10.
- **A pegged server can go unnamed.** A second group, tied to c, sent it 15 a second at a cost of 0.3, while the first used only a and b. c reported 1.0 against their 0.45, and once the traffic had varied, nobody was named.
- **A server can be named for its background load.** In that fleet with the usual cost and a background of 0.8 on c, and 5 requests a second to it, round 1,000 still said that full reach would bring it to 0.45.
- **Draining a stale server can feed a hot one.** From 900, 0, 0 with no least weight, the first round gave 25 each to an idle b and to c at 0.9. Later rounds mended it.
- **One false count spoils an estimate under steady load.** 500 rounds after one doubled count, c's cost was still near zero, though not called measured.
- **A smoothed utilization keeps weights swinging.** With c four times as slow and a five-minute average, its weight still ranged from 40 to 260 after 500 rounds, where 100 is right. With a one-minute average it settled.
