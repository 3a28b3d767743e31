// What a right repair is. src/repairs.stet searches for them.
//
// A plain repair hands traffic to a neighbor whose shortest paths to the destination are all
// intact. Failing that, a tunnel takes it by intact paths to another router whose own are. So
// neither relies on another router's repair, and proofs/loops.stet shows that they never loop.
must only panic explicitly

part proofs/danger, proofs/loops

import ./alternates { Route, is_first_hop, is_loop_free, is_preferred }
import ./distances { Distances, max_distance }
import ./outage { Outage }
import ./plan { Plan }
import ./topology { Hop }
import ./tunnel_rules { Tunnel, is_tunnel }
import ./walks { Walk, is_path, length, path_splits, paths_join }

pub type Way = plain(Hop) | tunnel(Tunnel) | unrepairable
pub data Repair { destination: Size, way: Way }

// Whether the router itself would hand traffic to something that has failed.
pub spec fn needs_repair(
  distances: Distances,
  outage: Outage,
  router: Int,
  destination: Int,
) -> Bool {
  any hop in distances.topology.hops {
    hop.from == router
      and is_first_hop(distances, hop, destination)
      and not outage.spares(distances.topology, hop)
  }
}

// Whether traffic that takes this hop goes on to the destination without meeting a failure.
pub spec fn is_safe(distances: Distances, outage: Outage, hop: Hop, destination: Int) -> Bool {
  outage.spares(distances.topology, hop)
    and distances.at(hop.to, destination) is not none
    and not outage.endangers(distances, hop.to, destination)
}

pub spec fn has_safe_hop(
  distances: Distances,
  outage: Outage,
  router: Int,
  destination: Int,
) -> Bool {
  any hop in distances.topology.hops {
    hop.from == router and is_safe(distances, outage, hop, destination)
  }
}

// Whether traffic in the tunnel over this hop meets no failure, before its end or after.
pub spec fn is_safe_tunnel(
  distances: Distances,
  outage: Outage,
  hop: Hop,
  end: Int,
  destination: Int,
) -> Bool {
  is_tunnel(distances, hop, end, destination)
    and is_safe(distances, outage, hop, end)
    and not outage.endangers(distances, end, destination)
}

pub spec fn has_safe_tunnel(
  distances: Distances,
  outage: Outage,
  router: Int,
  destination: Int,
) -> Bool {
  any hop in distances.topology.hops {
    any end in 0..distances.topology.routers.size {
      hop.from == router and is_safe_tunnel(distances, outage, hop, end, destination)
    }
  }
}

pub spec fn is_right_repair(
  distances: Distances,
  outage: Outage,
  router: Int,
  repair: Repair,
) -> Bool {
  destination = repair.destination
  needs_repair(distances, outage, router, destination) and match repair.way {
    :plain(hop) => hop.from == router
      and is_safe(distances, outage, hop, destination)
      and is_loop_free(distances, hop, destination)
    :tunnel(tunnel) => tunnel.hop.from == router
      and is_safe_tunnel(distances, outage, tunnel.hop, tunnel.end, destination)
      and not has_safe_hop(distances, outage, router, destination)
    :unrepairable => not has_safe_hop(distances, outage, router, destination)
      and not has_safe_tunnel(distances, outage, router, destination)
  }
}

// Of the safe hops, a repair takes the primary, then the plan's backup, and then the best other.
spec fn is_first_choice(
  distances: Distances,
  outage: Outage,
  route: Route,
  destination: Int,
  hop: Hop,
) -> Bool {
  if is_safe(distances, outage, route.primary, destination) { return hop == route.primary }
  if route.backup is some(backup) and is_safe(distances, outage, backup.hop, destination) {
    return hop == backup.hop
  }

  every other in distances.topology.hops {
    if other.from == route.primary.from and is_safe(distances, outage, other, destination) {
      is_preferred(distances, route.primary, destination, hop, other)
    }
  }
}

pub spec fn is_first_tunnel(
  distances: Distances,
  outage: Outage,
  primary: Hop,
  destination: Int,
  tunnel: Tunnel,
) -> Bool {
  every hop in distances.topology.hops {
    every end in 0..distances.topology.routers.size {
      if hop.from == primary.from and is_safe_tunnel(distances, outage, hop, end, destination) {
        tunnel.is_preferred(distances, primary, destination, hop, end)
      }
    }
  }
}

pub spec fn is_best_repair(plan: Plan, outage: Outage, router: Int, repair: Repair) -> Bool {
  (distances, destination) = (plan.distances, repair.destination)
  is_right_repair(distances, outage, router, repair)
    and plan.routes.get(router)?.get(destination) is some(some(route))
    and match repair.way {
      :plain(hop) => is_first_choice(distances, outage, route, destination, hop)
      :tunnel(tunnel) => is_first_tunnel(distances, outage, route.primary, destination, tunnel)
      :unrepairable => true
    }
}
