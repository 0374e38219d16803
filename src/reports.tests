const limit = 10

fn second(n: Int) -> Moment { Moment.from_seconds(n) }

fn report(ended_at: Int, rate: Int, utilization: F64 = 0.5) -> Report {
  Report { server: "a", ended_at: second(ended_at), period: 10s, requests: 10 * rate, utilization }
}

test "a move counts for the part of a report's period that came before it" {
  (moved_at, unseen) = each((5, 0.0), (10, 0.0), (15, 20.0), (20, 40.0), (25, 40.0))
  var history = History(report(0, 100), limit)
  history.anticipate(40.0, second(moved_at))
  history.add(report(20, 120), limit, second(30))
  expect history.rate == 120.0 + unseen and history.moves.is_empty() == (unseen == 0.0)
}

test "moves are forgotten if the clock is set back to before them" {
  var history = History(report(9000, 100), limit)
  history.anticipate(40.0, second(9000))
  history.add(report(20, 140), limit, second(20))
  expect history.rate == 140.0
}

test "a move never makes a rate negative" {
  var history = History(report(0, 100), limit)
  history.anticipate(-150.0, second(15))
  expect history.rate == 0.0
  history.add(report(10, 50), limit, second(20))
  expect history.rate == 0.0
}

test "what a report teaches doesn't depend on the moves that came after it" {
  var history = History(report(0, 100), limit)
  for n in 1..=50 {
    history.add(report(10 * n, 100 + 50 * (n % 2)), limit, second(10 * n))
  }

  var moved = copy history
  moved.anticipate(40.0, second(515))
  history.add(report(510, 120, 0.501), limit, second(520))
  moved.add(report(510, 120, 0.501), limit, second(520))
  expect moved.estimate() == history.estimate()
}
