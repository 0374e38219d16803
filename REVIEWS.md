# Reviews

## 2027-01-08, at a6c54e3

Two bugs, both in what the package tells its caller. I found none in the weights.

I tried about 12,000 simulated fleets of 3 to 60 servers against a model of my own. They mixed least weights, totals up to 2³² − 1, drains, failures, silence, slowdowns, restarts and changes of reach, and some had noise, pegged readings or staggered reports. Those without noise settled within 0.015 of the best balance, and the rest reached it and shook with the noise. I also compared the names with the model in 3,800 fleets, left a fleet idle for 100,000 rounds, and timed chains, rings, stars and nested reach of 20,000 servers (4 s a round at most).

In the cases below, the total is 900, the step limit 50 and `stale_after` 30 s, and a request a second adds 0.001 to a server's utilization, unless a case says otherwise. Before each round, every server reports the last 10 seconds without noise, as `World.run` in demo/simulation.stet does.

### Bug 1: a least weight changes which servers are named

**Input.** Servers a and b have no background load. Group A sends 450 requests a second to a alone, B sends 550 to b alone, and C sends 10 to both. The least weight is 100. Run 100 rounds.

**Right answer.** b is overloaded (0.550 within reach, 0.505 with full reach), and a is underloaded (0.460 and 0.505), since C is too small to even them out. That's what the program says with no least weight, and README.md says that naming "is about reach alone, so its figures suppose no least weight". See also rule 8 in NOTES.md. The reports do show that C is small: 350 of its weight moves, and the rates change by only 4 a second.

**What it did.** It names nobody, while the servers run at 0.459 and 0.551. It still names nobody after all traffic has twice halved and come back, which gets both costs measured exactly, and 1,000 more rounds have run. With a least weight of 40 it names both, but at 0.538 and 0.472 within reach.

- A smaller least weight does it in a wider fleet. With eight servers, A sending 1,700 to four, B 2,300 to the other four, and C 8 to all, the halves run at 0.427 and 0.575. All eight are named with no least weight, and none with one of 50.
- It also names servers that reach doesn't limit. B sends 450 to b, C sends 600 to a and b, and five groups each send 2 to a. Reach allows 0.530 on both, and with no least weight nobody is named. With one of 300, round 1,000 names b as overloaded (0.568 and 0.530) and a as underloaded. README.md says that "a server isn't named because a least weight keeps it hot".

### Bug 2: after a deploy, a wrong cost is called measured for hours

**Input.** One group sends 300 requests a second to a, b and c, which each have a background load of 0.2. The step limit is 20, and there's no least weight. Run 5 rounds, drain c, and run 40. Then deploy a release that cuts c's cost to 0.00025, restore it, and run 100 rounds.

**Right answer.** `estimate("c")` has a cost near 0.00025 and a background near 0.2, or else isn't measured (rule 9 in NOTES.md). Every report since c was drained lies on that line, at rates from 0 to 200 a second. None of README.md's exceptions applies: there's no noise, overload or false count.

**What it did.** It gives a cost of 0.00102, four times the truth, and a background of 0.047, with `is_measured` true. The cost stays wrong and measured until round 723 after the restore. The weights do balance.

- With a step limit of 50 and a new cost of 0.0005, it gives 0.00087, measured until round 1,807, which is five hours.
- A slower release is missed too. With a step limit of 10 and a new cost of 0.002, it gives 0.001, measured until round 1,049.

### Known gaps, for the owner to decide

README.md or NOTES.md already names each of these. I tried them, and each could hurt a user. One group sends 900 a second to a, b and c, and the least weight is 40, unless a line says otherwise.

- **A restart forgets a drain.** After `resume`, the first round gave a drained c a weight of 40, though a deploy was keeping it at 0.9.
- **A least weight can overload a slow server without warning.** With 50 times the cost, c stayed at a utilization of 2.0, and was in none of the round's lists.
- **A silent server keeps its traffic.** c still had 300 after 1,000 rounds without a report.
- **Reports that leave out `failed` draw traffic to a broken server.** c failed everything at a twentieth of the cost, and ended with 818 of the 900.
- **The least weight isn't always kept** (the two open questions). A failing c fell to 15. From 850, 50, 0 with a silent, c stayed at 10.
- **A pegged server can go unnamed.** A second group, tied to c, sent it 15 a second at a cost of 0.3, while the first used only a and b. c reported 1.0 against their 0.45, and once the traffic had varied, nobody was named.
- **A server can be named for its background load.** In that fleet with the usual cost and a background of 0.8 on c, and 5 requests a second to it, round 1,000 still said that full reach would bring it to 0.45.
- **Draining a stale server can feed a hot one.** From 900, 0, 0 with no least weight, the first round gave 25 each to an idle b and to c at 0.9. Later rounds mended it.
- **One false count spoils an estimate under steady load.** 500 rounds after one doubled count, c's cost was still near zero, though not called measured.
- **A smoothed utilization keeps weights swinging.** With c four times as slow and a five-minute average, its weight still ranged from 40 to 260 after 500 rounds, where 100 is right. With a one-minute average it settled.

## 2027-01-08, at 0db4188 (second review)

Three more bugs, one of them in the weights. The code hasn't changed since the review above, so I've carried on its numbering, and the cases have its settings and reports. None has a least weight unless it says so.

I called the package from an importing program, on about 17,000 simulated fleets of 2 to 6 servers, against a model of my own. They had groups that pause, spikes past full load, gradual changes of cost, background and demand, lopsided `resume` tables, `step_percent` from 10 to 100, and late, rare or overlapping reports during drains, failures and joins. All but 36 settled within 0.02 of the best balance, plus two units of weight. Those 36 all had costs of 0.02 or more, so few requests, and my rounded counts didn't match their load. I don't count them, since a fleet with equally few requests and true counts balanced on average. I also tried random arrivals, periodic background jobs, rounded and nonlinear readings, and README.md's first example. A round took about a second for 100,000 servers, for 200,000 groups, and for a grid of 22,500.

### Bug 3: a group that sends nothing has all its weight moved to one server

**Input.** Group A sends 250 requests a second to a alone, B sends 300 to b, and C sends 350 to c. A batch group sends 1,200 to all three. After 100 rounds it has 337, 300, 263, and every server is at 0.70. It then sends nothing for 30 rounds, which is five minutes, and starts again.

**Right answer.** It still has about 337, 300, 263, and the servers return to 0.70. NOTES.md says that "a group with no sign of traffic keeps its weights". The rates fall by exactly its shares as it stops, and no later move of its weights changes any count by even one request.

**What it did.** It had 900, 0, 0 after 21 idle rounds. When it started again, a went to 1.45, and was above 1.0 for seven rounds.

- It's the same with 1% noise in the rates and readings. With a least weight of 40 it ends at 820, 40, 40.
- A batch group that has never sent a request also gets to 900, 0, 0, in 22 rounds.
- Weights move even when one report rules out any traffic. One group sends 4,500 to nine servers, and an idle one reaches those and a tenth, which always reports no requests. Its weight there goes from 90 to 140 in the first round, and is 190 after 100.

### Bug 4: after one pegged report, an overloaded server is no longer named

**Input.** Group A sends 850 requests a second to a alone, and B sends 550 to b alone. Readings stop at 1.0 (`World.ceiling`). Run 100 rounds. For one period A sends 3,400, so a truly reports 34,000 requests and a utilization of 1.0. Then A is back at 850. Run 100 more rounds.

**Right answer.** As before the spike, a is overloaded (0.85 within reach, 0.70 with full reach), and b is underloaded (0.55 and 0.70). a's cost is near 0.001, or isn't measured. See rules 8 and 9 in NOTES.md, which also says that a pegged server's cost "is learned again once it's below 90%". README.md allows for a wrong cost only "just after an overload", and the known gap above is about a server that's still pegged.

**What it did.** Nobody is overloaded, and b's figure with full reach is 0.833. a has a cost of 0.000059, a seventeenth of the truth, and a background of 0.8 where there's none. `is_measured` stays true for about 3,000 rounds, or eight hours, and a still isn't named 20,000 rounds after that.

- It's the same if both costs were measured exactly beforehand, or if the spike lasts 30 rounds.
- With 1% noise in the readings, a was unnamed for all 5,000 rounds, in each of 20 runs. With 1% in the rates too, its name came back after about 120 rounds in the median run, and 460 in the worst.

### Bug 5: a server that slows down gradually keeps its old cost, as measured

**Input.** One group sends 900 requests a second to a, b and c, which have no background load. Run 20 rounds, 20 at half the traffic, and 20 at 900 again, which measures every cost. Then add 0.00001 to c's cost before each of 200 rounds, as a leak might, and run 100 more.

**Right answer.** `estimate("c")` has a cost near 0.003 and no background, or else isn't measured (rule 9). These reports could also come from a rising background, so "not measured" would do. README.md's exceptions don't include a cost that changes. Unlike bug 2, this needs no drain or deploy.

**What it did.** It gives a cost of 0.001 and a background of 0.257, and `is_measured` stays true for 2,752 more rounds. With 1% noise in the rates and readings, a similar run stayed wrong and measured for 759. The weights do balance.

### More gaps, for the owner to decide

Each follows from a rule in SPEC.md, README.md or NOTES.md, and could hurt a user. One group sends 900 a second to a, b and c, unless a line says otherwise.

- **A quiet spell can put all the weight on the slowest server.** a and b have a background of 0.05, and c has none but four times the cost. Thirty rounds at 9 requests a second took 394, 395, 111 to 0, 0, 900. When the traffic came back, c went to 3.6, and was above 1.0 for 13 rounds.
- **Replacing a server in one `set_fleet` swamps the one that stays.** The fleet is a and a four times slower b, at 720 and 180. Swapping a for an equal d gave b all 900 and d none. b went to 3.6, and was above 1.0 for 14 rounds.
- **One silent server lets a failing one keep its traffic.** With a stale and c failing every request, the trouble counts as shared. c still had 300 after 1,000 rounds, though b was at 0.3.
- **A drain can overload the rest.** At 2,400 a second, draining c left a and b at 1.2, and neither was named.
- **Setting the clock back can feed a dead server.** c, at a quarter of the cost, reported once and was then silent for an hour. When the clock went back an hour, that report was fresh again, and c rose from 495 to 565.
- **Slow clients keep weights swinging.** With c four times as slow, and tables that take five rounds to arrive, its weight still ranged from 14 to 195 after 500 rounds, where 100 is right. With a `step_percent` of 10 it stayed within 5.
