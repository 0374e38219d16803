import graph
import random

test "flow is taken back from an edge to make room for more" {
  // 1 can send to 3 or 4, and 2 only to 3, whichever of them is tried first.
  edges = [(0, 1), (0, 2), (1, 3), (1, 4), (2, 3), (3, 5), (4, 5)]
  var network = Network(6)
  for (from, to) in each(copy edges[..], edges.reversed()) { network.add_edge(from, to, 1.0) }
  expect network.minimum_cut(0, 5) == [true, false, false, false, false, false]
}

test "a path may visit every node" {
  var network = Network(4)
  for node, capacity in [3.0, F64.infinity(), 2.0] { network.add_edge(node, node + 1, capacity) }
  expect network.minimum_cut(0, 3) == [true, true, true, false]
}

test "the cut is the one that the graph library finds" (seed: u64) {
  var rng = random.new(seed)
  node_count = rng.between(2, 30)
  edge_count = rng.below(6 * node_count)
  edges = List.filled_by(edge_count, _ => (rng.below(node_count), rng.below(node_count)))
  capacities = edges.map(((from, to)) => u32(rng.below(if from == 0 or to == 1 { 12 } else { 4 })))

  var network = Network(node_count)
  for at, (from, to) in edges { network.add_edge(from, to, F64(capacities[at])) }
  reference = graph.Network.from_edges(node_count, edges) else panic("the edges join its nodes")
  expect network.minimum_cut(0, 1) == reference.max_flow(0, 1, capacities).is_source_side
}
