// What a path is, for claims. Nothing here is built into the program.
import ./topology { Hop, Topology }

// For claims about every path, since a plain list's size is limited.
pub spec data Walk { hops: List<Hop> }

// Whether these hops of the topology lead from one router to the other.
pub spec fn is_path(topology: Topology, from: Int, to: Int, path: [Hop]) -> Bool {
  last = path.last() else return from == to
  topology.hops.has(last)
    and last.to == to
    and is_path(topology, from, last.from, path[..path.size - 1])
}

pub spec fn length(path: [Hop]) -> Int { path.sum(hop => hop.metric) }

pub proof fn paths_join(
  topology: Topology,
  from: Int,
  via: Int,
  to: Int,
  first: [Hop],
  second: [Hop],
) {
  require is_path(topology, from, via, first), is_path(topology, via, to, second)
  claim is_path(topology, from, to, first + second)

  last = second.last() else return
  rest = second[..second.size - 1]
  paths_join(topology, from, via, last.from, first, rest)
}

// A path can be cut after any number of hops, at the router that it has reached by then.
pub proof fn path_splits(topology: Topology, from: Int, to: Int, path: [Hop], at: Int) {
  require is_path(topology, from, to, path), 0 <= at < path.size
  claim topology.hops.has(path[at])
  claim is_path(topology, from, path[at].from, path[..at])
  claim is_path(topology, path[at].to, to, path[at + 1..])
  claim length(path) == length(path[..at]) + path[at].metric + length(path[at + 1..])

  end = path.size - 1
  if at < end { path_splits(topology, from, path[end].from, path[..end], at) }
}
