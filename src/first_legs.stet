// Lists the ways from a router to each end that its tunnels could have. Those are the first legs,
// which src/tunnels.stet chooses from.
must only panic explicitly

import ./alternates { avoids }
import ./distances { Distances, max_distance }
import ./topology { Hop }
import ./tunnel_rules { is_first_leg }

// Links carry traffic both ways, so there's a path between any two routers that a tunnel concerns.
pub fn distance(distances: Distances, from: Size, to: Size) -> Int {
  require max(from, to) < distances.topology.routers.size
  claim distances.at(from, to) == some(result) and 0 <= result <= max_distance

  distances.between(from, to) else panic("the routers are connected")
}

pub fn reach_of(distances: Distances, hop: Hop, end: Size) -> Int {
  require max(hop.to, end) < distances.topology.routers.size

  hop.metric + distance(distances, hop.to, end)
}

// Whether one hop is the other, or a parallel link that's a better way to the same neighbor.
pub spec fn stands_in(one: Hop, other: Hop) -> Bool {
  one.from == other.from
    and one.to == other.to
    and (one.metric < other.metric or (one.metric == other.metric and one.link <= other.link))
}

pub spec fn are_from_one_router(hops: [Hop]) -> Bool {
  every hop in hops { hop.from == hops[0].from }
}

// Of parallel links, a tunnel only ever takes the cheapest, and there may be thousands.
fn cheapest_to_each_neighbor(router_count: Size, hops: [Hop]) -> List<Hop> {
  proved require are_from_one_router(hops), every hop in hops { hop.to < router_count }
  claim every kept in result { hops.has(kept) }
  claim every hop in hops {
    any kept in result { stands_in(kept, hop) }
  }

  by_neighbor = List.filled_by(router_count, neighbor => cheapest_to(hops, neighbor))
  prove every hop in hops { by_neighbor[hop.to] is some(kept) and stands_in(kept, hop) }
  by_neighbor.filter_map(hop => hop)
}

fn cheapest_to(hops: [Hop], neighbor: Int) -> Hop? {
  proved require are_from_one_router(hops)
  claim if result is some(kept) { hops.has(kept) }
  claim every hop in hops {
    if hop.to == neighbor { result is some(kept) and stands_in(kept, hop) }
  }

  hops.filter(hop => hop.to == neighbor).min_by(hop => (hop.metric, hop.link))
}

// Whether one hop has a shorter reach to the end than another, or the same and no later a link.
pub spec fn is_as_near(distances: Distances, end: Int, one: Hop, other: Hop) -> Bool {
  rest = distances.at(one.to, end) else return false
  other_rest = distances.at(other.to, end) else return true
  (reach, other_reach) = (one.metric + rest, other.metric + other_rest)
  reach < other_reach or (reach == other_reach and one.link <= other.link)
}

spec fn are_legs_to(distances: Distances, end: Int, hops: [Hop]) -> Bool {
  (every hop in hops { is_first_leg(distances, hop, end) }) and every later in 0..hops.size {
    every earlier in 0..later { is_as_near(distances, end, hops[earlier], hops[later]) }
  }
}

pub spec fn are_first_legs(distances: Distances, legs: [List<Hop>]) -> Bool {
  legs.size == distances.topology.routers.size
    and every end, hops in legs { are_legs_to(distances, end, hops) }
}

// Whether these are all of a router's first legs, but for those that another stands in for.
pub spec fn are_all_legs(distances: Distances, router: Int, legs: [List<Hop>]) -> Bool {
  are_first_legs(distances, legs) and every end, hops in legs {
    (every kept in hops { kept.from == router }) and every hop in distances.topology.hops {
      if hop.from == router and is_first_leg(distances, hop, end) {
        any kept in hops { stands_in(kept, hop) }
      }
    }
  }
}

// Lists, for each end, the hops that begin a first leg to it, by reach and then by link. They're
// the same for every destination. `is_open` says whether the way from a neighbor to an end may be
// used.
pub fn first_legs(
  distances: Distances,
  hops: [Hop],
  is_open: pure fn(Size, Size) -> Bool,
) -> List<List<Hop>> {
  proved require every hop in hops { distances.topology.hops.has(hop) }
  proved require are_from_one_router(hops)
  claim are_first_legs(distances, result)
  claim every end, legs in result {
    every kept in legs { hops.has(kept) and is_open(kept.to, end) }
  }

  claim every end, legs in result {
    every hop in hops {
      if is_first_leg(distances, hop, end) and is_open(hop.to, end) {
        any kept in legs { stands_in(kept, hop) }
      }
    }
  }

  cheapest = cheapest_to_each_neighbor(distances.topology.routers.size, hops)
  legs = List.filled_by(distances.topology.routers.size, end => {
    legs_to(distances, end, cheapest.filter(hop => is_open(hop.to, end)))
  })

  prove every end, to_end in legs {
    every hop in cheapest {
      if is_first_leg(distances, hop, end) and is_open(hop.to, end) { to_end.has(hop) }
    }
  }

  legs
}

fn legs_to(distances: Distances, end: Size, hops: [Hop]) -> List<Hop> {
  require end < distances.topology.routers.size
  proved require every hop in hops { distances.topology.hops.has(hop) }
  claim are_legs_to(distances, end, result)
  claim every hop in result { hops.has(hop) }
  claim every hop in hops {
    if is_first_leg(distances, hop, end) { result.has(hop) }
  }

  is_listed = distances.topology.is_tunnel_router
  if not is_listed[end] { return [] }
  hops
    .filter(hop => is_listed[hop.from] and avoids(distances, hop.to, hop.from, end))
    .sorted_by(hop => (reach_of(distances, hop, end), hop.link))
}
