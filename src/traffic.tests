fn source(shares: [F64]) -> Source {
  Source {
    demand: 0.0,
    links: List.filled_by(shares.size, server => Link { server, share: shares[server] }),
  }
}

fn rounded_demands(sources: [Source]) -> List<F64> { sources.map(source => source.demand.round()) }

test "a shared server's requests are divided between its groups" {
  var sources: List<Source> = [source([0.5, 0.5, 0.0]), source([0.0, 0.25, 0.75])]
  fit_demands(edit sources, [50.0, 150.0, 300.0])
  expect rounded_demands(sources) == [100.0, 400.0]
}

test "a demand includes what goes to stale servers" {
  var sources: List<Source> = [source([0.25]), source([0.0]), source([])]
  fit_demands(edit sources, [50.0])
  expect rounded_demands(sources) == [200.0, 0.0, 0.0]
}

test "a group that was idle is noticed when it starts to send" {
  var sources: List<Source> = [source([1.0, 0.0]), source([0.5, 0.5])]
  for _ in 0..50 { fit_demands(edit sources, [100.0, 0.0]) }
  expect rounded_demands(sources) == [100.0, 0.0]
  fit_demands(edit sources, [140.0, 40.0])
  expect rounded_demands(sources) == [100.0, 80.0]
}

test "groups that can't be told apart get equal demands" {
  var sources = List.filled(3, source([0.5, 0.5]))
  fit_demands(edit sources, [150.0, 150.0])
  expect rounded_demands(sources) == [100.0, 100.0, 100.0]
}
