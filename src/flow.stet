// Finds a network's minimum cut, by Dinic's algorithm for the maximum flow. The graph library has
// one too, but that isn't proved not to panic.

// One direction of an edge. Its `id` and the other direction's are positions in the list of rooms.
type Arc { target: Size, id: Size, reverse_id: Size }

pub type Network {
  // The arcs that leave each node.
  arcs: List<List<Arc>>,
  // How much more each arc can carry.
  rooms: List<F64> = [],
}
  claim every leaving in @arcs { all_fit(leaving, @arcs.size, @rooms.size) }

spec fn all_fit(arcs: [Arc], node_count: Int, arc_count: Int) -> Bool {
  every arc in arcs {
    arc.target < node_count and arc.id < arc_count and arc.reverse_id < arc_count
  }
}

pub fn Network.new(node_count: Size) -> Network {
  claim result.node_count() == node_count

  Network { arcs: List.filled(node_count, List<Arc>()) }
}

pub fn Network.node_count(self) -> Size { @arcs.size }

pub fn Network.add_edge(edit self, from: Size, to: Size, capacity: F64) {
  proved require from < @node_count(), to < @node_count()
  claim @node_count() == (old self).node_count()

  id = @rooms.size
  @rooms.extend([capacity, 0.0])
  @arcs[from].push(Arc { target: to, id, reverse_id: id + 1 })
  @arcs[to].push(Arc { target: from, id: id + 1, reverse_id: id })
}

// Sends all that it can from start to end, and returns whether each node could still be sent more.
pub fn Network.minimum_cut(edit self, start: Size, end: Size) -> List<Bool> {
  proved require start < @node_count(), end < @node_count()
  claim result.size == (old self).node_count()

  // Each pass makes the shortest path longer.
  var depths = @depths_from(start, end)
  for _ in 0..depths.size {
    if depths[end] is none { break }
    @fill_shortest_paths(start, end, depths)
    depths = @depths_from(start, end)
  }

  depths.map(depth => depth is not none)
}

// How many arcs with room it takes to reach each node. The search stops if it reaches the end.
fn Network.depths_from(self, start: Size, end: Size) -> List<Size?> {
  proved require start < @node_count()
  claim result.size == @node_count()

  var depths: List<Size?> = List.filled(@node_count(), none), reached: List<Size> = [start]
  depths[start] = 0
  for depth in 1..@node_count() {
    // Only an importer's proof needs this (slow/importer.sh).
    invariant every node in reached { node < depths.size }

    var next = List<Size>()
    for node in reached {
      for arc in @arcs[node] {
        if depths[arc.target] is none and @rooms[arc.id] > 0.0 {
          depths[arc.target] = depth
          if arc.target == end { return depths }
          next.push(arc.target)
        }
      }
    }

    if next.is_empty() { break }
    reached = next
  }

  depths
}

fn Network.fill_shortest_paths(edit self, start: Size, end: Size, depths: [Size?]) {
  proved require start < @node_count(), depths.size == @node_count()
  claim @node_count() == (old self).node_count()

  // Each pass fills an arc.
  var untried = @arcs.map(leaving => leaving.size)
  for _ in 0..@rooms.size {
    path = @find_path(start, end, depths, edit untried)
    narrowest = path.min_by(arc => @rooms[arc.id]) else return
    amount = @rooms[narrowest.id]
    for arc in path {
      @rooms[arc.id] -= amount
      @rooms[arc.reverse_id] += amount
    }
  }
}

// Returns a shortest path with room, or an empty one if there's none. Only the first
// `untried[node]` of a node's arcs may still lead to the end. The end's own are never tried.
fn Network.find_path(
  self,
  start: Size,
  end: Size,
  depths: [Size?],
  edit untried: List<Int>,
) -> List<Arc> {
  proved require start < @node_count(), depths.size == @node_count(), counts_fit(untried, @arcs)
  claim counts_fit(untried, @arcs) and all_fit(result, @arcs.size, @rooms.size)

  // A step gives up an arc, enters a node or leaves one, and none of those is done twice.
  var path = List<Arc>(), node = start
  for _ in 0..@rooms.size + 2 * @node_count() {
    // Only an importer's proof needs these (slow/importer.sh).
    invariant node < @node_count() and counts_fit(untried, @arcs)
    invariant all_fit(path, @arcs.size, @rooms.size)

    if node == end { break }
    if untried[node] == 0 {
      _ = path.pop() else break
      node = path.last()?.target else start
    } else {
      arc = @arcs[node][untried[node] - 1]
      if depths[arc.target] == path.size + 1 and @rooms[arc.id] > 0.0 and untried[arc.target] > 0 {
        path.push(arc)
        node = arc.target
      } else {
        untried[node] -= 1
      }
    }
  }

  path
}

spec fn counts_fit(counts: [Int], arcs: [List<Arc>]) -> Bool {
  counts.size == arcs.size and every node, count in counts { 0 <= count <= arcs[node].size }
}
