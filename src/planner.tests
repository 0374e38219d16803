import ./traffic { Link }

const damping = 0.1

fn servers_at(utilizations: [F64]) -> List<Server> {
  utilizations.map(utilization => Server { utilization, cost: 0.001 })
}

fn halves(demand: F64, first: Size, second: Size) -> Source {
  Source { demand, links: [first, second].map(server => Link { server, share: 0.5 }) }
}

// Plans for sources that have no least share, in a round with no falls or raises.
fn plan_freely(servers: [Server], sources: [Source], max_shift: F64) -> List<List<F64>> {
  plan(servers, sources, List.filled(sources.size, Leeway {}), max_shift, damping)
}

fn percentages(shifts: [List<F64>]) -> List<List<F64>> {
  shifts.map(row => row.map(shift => (100.0 * shift).round()))
}

test "groups that share servers close the gap once between them" {
  shifts = plan_freely(servers_at([0.7, 0.5]), List.filled(4, halves(250.0, 0, 1)), 1.0)
  expect percentages(shifts).all(row => row == [-10.0, 10.0])
}

test "load is passed along a chain of groups" {
  shifts =
    plan_freely(servers_at([0.8, 0.6, 0.4]), [halves(500.0, 0, 1), halves(1000.0, 1, 2)], 1.0)
  expect percentages(shifts) == [[-40.0, 40.0], [-20.0, 20.0]]
}

test "a large group doesn't fill a server faster than a small one can leave it" {
  shifts =
    plan_freely(servers_at([0.9, 0.9, 0.1]), [halves(1000.0, 0, 1), halves(200.0, 1, 2)], 0.1)
  expect percentages(shifts) == [[-1.0, 1.0], [-10.0, 10.0]]
}

test "a server gives up no more than it gets, and an idle group stays put" {
  shifts = plan_freely(servers_at([0.9, 0.1]), [halves(100.0, 0, 1), halves(0.0, 0, 1)], 1.0)
  expect percentages(shifts) == [[-50.0, 50.0], [0.0, 0.0]]
}

test "a group that may be far larger than was inferred doesn't overshoot" {
  locals = [0, 1].map(server => Source { demand: 499.5, links: [Link { server, share: 1.0 }] })
  shifts = plan_freely(servers_at([0.51, 0.49]), [halves(1.0, 0, 1)] + locals, 1.0)

  // If it sent all 1000 requests a second, a tenth of this would just close the gap.
  expect percentages(shifts)[0] == [-10.0, 10.0]
}

test "a freed share goes to the coolest server, and what that can't take to the next" {
  thirds = Source { demand: 1000.0, links: [0, 1, 2].map(server => Link { server, share: 0.2 }) }
  shifts =
    place(servers_at([0.9, 0.1, 0.5]), [thirds, halves(500.0, 0, 1)], [0.15, 0.0], 0.1, damping)
  expect percentages(shifts) == [[0.0, 10.0, 5.0], [0.0, 0.0]]
}

test "a group doesn't count on room that the falls have used" {
  sources = [halves(2000.0, 0, 1), halves(200.0, 1, 2)]
  leeways = [Leeway {}, Leeway { gained: [0.0, 0.005] }]
  shifts = plan(servers_at([0.9, 0.9, 0.1]), sources, leeways, 0.1, damping)
  expect percentages(shifts)[1] == [-5.0, 5.0]
}

test "a group doesn't count on room that the raises have used" {
  sources = [halves(2000.0, 0, 1), halves(200.0, 1, 2)]
  leeways = [Leeway {}, Leeway { gained: [-0.005, 0.0] }]
  shifts = plan(servers_at([0.9, 0.9, 0.1]), sources, leeways, 0.1, damping)
  expect percentages(shifts)[1] == [-5.0, 5.0]
}
