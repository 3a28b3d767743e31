// The length of the shortest path between every two routers.
must only panic explicitly

import graph
import ./topology { Hop, Topology, max_metric, max_routers }
import ./walks { is_path, length }

pub const max_distance = max_metric * max_routers

// A router's distance to each router, or none where there's no path.
type Row = List<Int?>

pub type Distances { pub readonly topology: Topology, rows: List<Row> }
  claim @rows.size == @topology.routers.size
  claim every from, row in @rows { is_settled(@topology, from, row) }

// The lemmas below show that only the true distances are like this.
spec fn is_settled(topology: Topology, from: Int, row: [Int?]) -> Bool {
  is_accounted_for(topology, from, row) and has_no_shortcut(topology, row)
}

// Each router that has a distance is reached by a hop that accounts for it.
spec fn is_accounted_for(topology: Topology, from: Int, row: [Int?]) -> Bool {
  row.size == topology.routers.size
    and 0 <= from < row.size
    and row[from] == some(0)
    and every to in 0..row.size {
      if row[to] is not none and to != from {
        any hop in topology.hops { hop.to == to and is_tight(row, hop) }
      }
    }
}

spec fn has_no_shortcut(topology: Topology, row: [Int?]) -> Bool {
  row.size == topology.routers.size and every hop in topology.hops {
    if row[hop.from] is some(near) { row[hop.to] is some(far) and far <= near + hop.metric }
  }
}

spec fn is_tight(row: [Int?], hop: Hop) -> Bool {
  row.get(hop.from) is some(some(near))
    and row.get(hop.to) is some(some(far))
    and far == near + hop.metric
}

pub fn Distances.of(take topology: Topology) -> Distances {
  claim result.topology == old topology

  rows = List.filled_by(topology.routers.size, from => row_from(topology, from))
  Distances { topology, rows }
}

fn row_from(topology: Topology, from: Size) -> Row {
  require from < topology.routers.size
  claim is_settled(topology, from, result)

  edges: List<(Int, Int)> = topology.hops.map(hop => (Int(hop.from), Int(hop.to)))
  network = graph.Network.from_edges(topology.routers.size, edges) else panic("hops join routers")
  metrics = topology.hops.map(hop => u32(hop.metric))
  paths = network.shortest_paths([from], metrics)
  row = List.filled_by(topology.routers.size, to => paths.cost(to))
  prove every at, hop in topology.hops {
    edges[at].0 == hop.from and edges[at].1 == hop.to and metrics[at] == hop.metric
  }

  prove is_accounted_for(topology, from, row)

  // The library's own "no path" is a very large number, which no distance comes near.
  prove every to in 0..row.size { (row[to] else 0) <= max_distance } by {
    is_bounded(topology, from, row, to)
  }

  row
}

// `between`, for claims. It's none if either number isn't a router's.
pub spec fn Distances.at(self, from: Int, to: Int) -> Int? { try (try @rows.get(from)).get(to) }

// Returns none if there's no path.
pub fn Distances.between(self, from: Size, to: Size) -> Int? {
  require from < @topology.routers.size, to < @topology.routers.size
  claim result == @at(from, to)
  claim if result is some(distance) { 0 <= distance <= max_distance }

  proof is_bounded(@topology, from, @rows[from], to)
  @rows[from][to]
}

spec fn count_nearer(row: [Int?], limit: Int) -> Int {
  row.count(entry => entry is some(distance) and distance < limit)
}

proof fn count_nearer_rises(row: [Int?], near: Int, far: Int) {
  require near < far
  claim count_nearer(row, near) + Int(row.has(some(near))) <= count_nearer(row, far)
}

// Each hop of a shortest path leaves behind another router that's nearer.
proof fn is_bounded(topology: Topology, from: Int, row: [Int?], to: Int) {
  require is_accounted_for(topology, from, row), 0 <= to < row.size
  claim if row[to] is some(far) { 0 <= far <= max_metric * count_nearer(row, far) }
  decreases count_nearer(row, row[to] else 0)

  far = row[to] else return
  if to == from { return }
  last = topology.hops.first_where(hop => hop.to == to and is_tight(row, hop)) else return

  // The router before this one has fewer that are nearer, so the induction ends.
  count_nearer_rises(row, far - last.metric, far)
  is_bounded(topology, from, row, last.from)
}

pub proof fn Distances.is_in_range(self, from: Int, to: Int) {
  claim if @at(from, to) is some(distance) { 0 <= distance <= max_distance }

  if @at(from, to) is not none { is_bounded(@topology, from, @rows[from], to) }
}

// Wherever there's a path there's a distance, and the path is no shorter.
pub proof fn Distances.no_path_is_shorter(self, from: Int, to: Int, path: [Hop]) {
  require 0 <= from < @topology.routers.size, is_path(@topology, from, to, path)
  claim @at(from, to) is some(distance) and distance <= length(path)

  last = path.last() else return
  @no_path_is_shorter(from, last.from, path[..path.size - 1])
}

// Wherever there's a distance, there's a path of just that length.
pub spec fn Distances.a_shortest_path(self, from: Int, to: Int) -> [Hop] {
  claim if @at(from, to) is some(distance) {
    is_path(@topology, from, to, result) and length(result) == distance
  }

  decreases @at(from, to) else 0

  if from == to or @at(from, to) is none { return [] }
  last =
    @topology.hops.first_where(hop => hop.to == to and is_tight(@rows[from], hop)) else return []
  proof is_bounded(@topology, from, @rows[from], last.from)
  @a_shortest_path(from, last.from) + [last]
}

pub spec fn Distances.is_shortest_path(self, from: Int, to: Int, path: [Hop]) -> Bool {
  is_path(@topology, from, to, path)
    and @at(from, to) is some(distance)
    and length(path) == distance
}
