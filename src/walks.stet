// What a path is, for claims. Nothing here is built into the program.
import ./topology { Hop, Topology }

// Whether these hops of the topology lead from one router to the other.
pub spec fn is_path(topology: Topology, from: Int, to: Int, path: [Hop]) -> Bool {
  last = path.last() else return from == to
  topology.hops.has(last)
    and last.to == to
    and is_path(topology, from, last.from, path[..path.size - 1])
}

pub spec fn length(path: [Hop]) -> Int { path.sum(hop => hop.metric) }
