// What a right repair is. src/repairs.stet searches for them.
//
// A plain repair hands traffic to a neighbor whose shortest paths to the destination are all
// intact. Failing that, a tunnel takes it by intact paths to another router whose own are. So
// neither relies on another router's repair.
must only panic explicitly

part proofs/packets, proofs/repairs

import ./alternates { Route, is_first_hop, is_loop_free, is_preferred }
import ./distances { Distances, max_distance }
import ./outage { Outage }
import ./plan { Plan }
import ./topology { Hop }
import ./tunnels { Tunnel, is_tunnel }
import ./walks { Walk, is_path, length, path_splits, paths_join }

pub type Way = plain(Hop) | tunnel(Tunnel) | unrepairable
pub data Repair { destination: Size, way: Way }

// Whether the router itself would hand traffic to something that has failed.
pub spec fn needs_repair(
  distances: Distances,
  outage: Outage,
  router: Int,
  destination: Int,
) -> Bool {
  any hop in distances.topology.hops {
    hop.from == router
      and is_first_hop(distances, hop, destination)
      and not outage.spares(distances.topology, hop)
  }
}

// Whether traffic that takes this hop goes on to the destination without meeting a failure.
pub spec fn is_safe(distances: Distances, outage: Outage, hop: Hop, destination: Int) -> Bool {
  outage.spares(distances.topology, hop)
    and distances.at(hop.to, destination) is not none
    and not outage.endangers(distances, hop.to, destination)
}

pub spec fn has_safe_hop(
  distances: Distances,
  outage: Outage,
  router: Int,
  destination: Int,
) -> Bool {
  any hop in distances.topology.hops {
    hop.from == router and is_safe(distances, outage, hop, destination)
  }
}

// Whether traffic in the tunnel over this hop meets no failure, before its end or after.
pub spec fn is_safe_tunnel(
  distances: Distances,
  outage: Outage,
  hop: Hop,
  end: Int,
  destination: Int,
) -> Bool {
  is_tunnel(distances, hop, end, destination)
    and is_safe(distances, outage, hop, end)
    and not outage.endangers(distances, end, destination)
}

pub spec fn has_safe_tunnel(
  distances: Distances,
  outage: Outage,
  router: Int,
  destination: Int,
) -> Bool {
  any hop in distances.topology.hops {
    any end in 0..distances.topology.routers.size {
      hop.from == router and is_safe_tunnel(distances, outage, hop, end, destination)
    }
  }
}

pub spec fn is_right_repair(
  distances: Distances,
  outage: Outage,
  router: Int,
  repair: Repair,
) -> Bool {
  destination = repair.destination
  needs_repair(distances, outage, router, destination) and match repair.way {
    :plain(hop) => hop.from == router
      and is_safe(distances, outage, hop, destination)
      and is_loop_free(distances, hop, destination)
    :tunnel(tunnel) => tunnel.hop.from == router
      and is_safe_tunnel(distances, outage, tunnel.hop, tunnel.end, destination)
      and not has_safe_hop(distances, outage, router, destination)
    :unrepairable => not has_safe_hop(distances, outage, router, destination)
      and not has_safe_tunnel(distances, outage, router, destination)
  }
}

// Of the safe hops, a repair takes the primary, then the plan's backup, and then the best other.
spec fn is_first_choice(
  distances: Distances,
  outage: Outage,
  route: Route,
  destination: Int,
  hop: Hop,
) -> Bool {
  if is_safe(distances, outage, route.primary, destination) { return hop == route.primary }
  if route.backup is some(backup) and is_safe(distances, outage, backup.hop, destination) {
    return hop == backup.hop
  }

  every other in distances.topology.hops {
    if other.from == route.primary.from and is_safe(distances, outage, other, destination) {
      is_preferred(distances, route.primary, destination, hop, other)
    }
  }
}

pub spec fn is_first_tunnel(
  distances: Distances,
  outage: Outage,
  primary: Hop,
  destination: Int,
  tunnel: Tunnel,
) -> Bool {
  every hop in distances.topology.hops {
    every end in 0..distances.topology.routers.size {
      if hop.from == primary.from and is_safe_tunnel(distances, outage, hop, end, destination) {
        tunnel.is_preferred(distances, primary, destination, hop, end)
      }
    }
  }
}

pub spec fn is_best_repair(plan: Plan, outage: Outage, router: Int, repair: Repair) -> Bool {
  (distances, destination) = (plan.distances, repair.destination)
  is_right_repair(distances, outage, router, repair)
    and plan.routes.get(router)?.get(destination) is some(some(route))
    and match repair.way {
      :plain(hop) => is_first_choice(distances, outage, route, destination, hop)
      :tunnel(tunnel) => is_first_tunnel(distances, outage, route.primary, destination, tunnel)
      :unrepairable => true
    }
}

// Whether a router may send the destination's traffic over this hop, by routing or by a repair.
// Either is allowed, since its agent may not have installed the repair yet.
pub spec fn may_forward(distances: Distances, outage: Outage, destination: Size, hop: Hop) -> Bool {
  is_first_hop(distances, hop, destination)
    or is_right_repair(distances, outage, hop.from, Repair { destination, way: :plain(hop) })
}

// Agents don't hear of a failure at the same moment. So each hop of a packet's trail has an outage
// of its own: the one that its router's repairs were for as the packet passed.
pub spec fn is_forwarded(
  distances: Distances,
  known: [Outage],
  destination: Size,
  trail: [Hop],
) -> Bool {
  known.size == trail.size
    and every at in 0..trail.size { may_forward(distances, known[at], destination, trail[at]) }
}

// While failures only add up, one of any two outages has all of the other's failures.
pub spec fn are_nested(one: Outage, other: Outage) -> Bool {
  one.is_within(other) or other.is_within(one)
}

// A packet that's been repaired meets none of the failures that the repair was for, however far
// behind or ahead the routers are that forward it from there.
pub proof fn repaired_traffic_is_spared(
  distances: Distances,
  outage: Outage,
  known: [Outage],
  destination: Size,
  repaired: Hop,
  trail: [Hop],
  end: Int,
) {
  require is_right_repair(distances, outage, repaired.from, Repair {
    destination,
    way: :plain(repaired),
  })

  require is_path(distances.topology, repaired.to, end, trail)
  require is_forwarded(distances, known, destination, trail)
  require every other in known { are_nested(outage, other) }
  claim outage.spares(distances.topology, repaired)
  claim every hop in trail { outage.spares(distances.topology, hop) }

  trail_stays_clear(distances, outage, known, destination, repaired.to, end, trail)
}

// Without tunnels, no packet comes back to a router that it has left, however far behind each agent
// is. proofs/packets.stet has the same two rules for packets that tunnels carry.
pub proof fn traffic_never_loops(
  distances: Distances,
  known: [Outage],
  destination: Size,
  start: Int,
  end: Int,
  trail: [Hop],
) {
  require not trail.is_empty(), is_path(distances.topology, start, end, trail)
  require is_forwarded(distances, known, destination, trail)
  require every one in known {
    every other in known { are_nested(one, other) }
  }

  claim end != start

  at = trail.find_where(hop => not is_first_hop(distances, hop, destination)) else {
    routing_gets_nearer(distances, destination, start, end, trail)
    return
  }

  if end != start { return }

  // A repair takes the packet from a router that's in danger to one that isn't. A loop would take
  // it back into danger.
  (repaired, outage) = (trail[at], known[at])
  repairer_is_endangered(distances, outage, repaired.from, destination)
  path_splits(distances.topology, start, end, trail, at)
  trail_stays_clear(
    distances,
    outage,
    known[at + 1..],
    destination,
    repaired.to,
    end,
    trail[at + 1..],
  )
  trail_stays_clear(distances, outage, known[..at], destination, start, repaired.from, trail[..at])
}
