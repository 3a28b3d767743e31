// Works out how a router gets round an outage, until routing settles again.
//
// A plain repair hands traffic to a neighbor whose shortest paths to the destination are all
// intact. Failing that, a tunnel takes it by intact paths to another router whose own are. So
// neither relies on another router's repair.
must only panic explicitly

part proofs/obstacles, proofs/packets, proofs/repairs

import ./alternates {
  Route, best_alternate, first_hops, has_first_hop, is_first_hop, is_loop_free, is_nearer_than_via,
  is_preferred, is_right_route,
}
import ./damage { Damage }
import ./distances { Distances, max_distance }
import ./outage { Outage }
import ./plan { Plan }
import ./topology { Hop, is_in_link_order }
import ./tunnels {
  Tunnel, are_first_legs, best_is_preferred, best_tunnel, first_legs, is_first_leg, is_tunnel,
  shortlist, stands_in,
}
import ./walks { Walk, is_path, length, path_splits, paths_join }

pub type Way = plain(Hop) | tunnel(Tunnel) | unrepairable
pub data Repair { destination: Size, way: Way }

// Whether the router itself would hand traffic to something that has failed.
pub spec fn needs_repair(
  distances: Distances,
  outage: Outage,
  router: Int,
  destination: Int,
) -> Bool {
  any hop in distances.topology.hops {
    hop.from == router
      and is_first_hop(distances, hop, destination)
      and not outage.spares(distances.topology, hop)
  }
}

// Whether traffic that takes this hop goes on to the destination without meeting a failure.
pub spec fn is_safe(distances: Distances, outage: Outage, hop: Hop, destination: Int) -> Bool {
  outage.spares(distances.topology, hop)
    and distances.at(hop.to, destination) is not none
    and not outage.endangers(distances, hop.to, destination)
}

spec fn has_safe_hop(distances: Distances, outage: Outage, router: Int, destination: Int) -> Bool {
  any hop in distances.topology.hops {
    hop.from == router and is_safe(distances, outage, hop, destination)
  }
}

// Whether traffic in the tunnel over this hop meets no failure, before its end or after.
pub spec fn is_safe_tunnel(
  distances: Distances,
  outage: Outage,
  hop: Hop,
  end: Int,
  destination: Int,
) -> Bool {
  is_tunnel(distances, hop, end, destination)
    and is_safe(distances, outage, hop, end)
    and not outage.endangers(distances, end, destination)
}

spec fn has_safe_tunnel(
  distances: Distances,
  outage: Outage,
  router: Int,
  destination: Int,
) -> Bool {
  any hop in distances.topology.hops {
    any end in 0..distances.topology.routers.size {
      hop.from == router and is_safe_tunnel(distances, outage, hop, end, destination)
    }
  }
}

pub spec fn is_right_repair(
  distances: Distances,
  outage: Outage,
  router: Int,
  repair: Repair,
) -> Bool {
  destination = repair.destination
  needs_repair(distances, outage, router, destination) and match repair.way {
    :plain(hop) => hop.from == router
      and is_safe(distances, outage, hop, destination)
      and is_loop_free(distances, hop, destination)
    :tunnel(tunnel) => tunnel.hop.from == router
      and is_safe_tunnel(distances, outage, tunnel.hop, tunnel.end, destination)
      and not has_safe_hop(distances, outage, router, destination)
    :unrepairable => not has_safe_hop(distances, outage, router, destination)
      and not has_safe_tunnel(distances, outage, router, destination)
  }
}

// Of the safe hops, a repair takes the primary, then the plan's backup, and then the best other.
spec fn is_first_choice(
  distances: Distances,
  outage: Outage,
  route: Route,
  destination: Int,
  hop: Hop,
) -> Bool {
  if is_safe(distances, outage, route.primary, destination) { return hop == route.primary }
  if route.backup is some(backup) and is_safe(distances, outage, backup.hop, destination) {
    return hop == backup.hop
  }

  every other in distances.topology.hops {
    if other.from == route.primary.from and is_safe(distances, outage, other, destination) {
      is_preferred(distances, route.primary, destination, hop, other)
    }
  }
}

spec fn is_first_tunnel(
  distances: Distances,
  outage: Outage,
  primary: Hop,
  destination: Int,
  tunnel: Tunnel,
) -> Bool {
  every hop in distances.topology.hops {
    every end in 0..distances.topology.routers.size {
      if hop.from == primary.from and is_safe_tunnel(distances, outage, hop, end, destination) {
        tunnel.is_preferred(distances, primary, destination, hop, end)
      }
    }
  }
}

pub spec fn is_best_repair(plan: Plan, outage: Outage, router: Int, repair: Repair) -> Bool {
  (distances, destination) = (plan.distances, repair.destination)
  is_right_repair(distances, outage, router, repair)
    and plan.routes.get(router)?.get(destination) is some(some(route))
    and match repair.way {
      :plain(hop) => is_first_choice(distances, outage, route, destination, hop)
      :tunnel(tunnel) => is_first_tunnel(distances, outage, route.primary, destination, tunnel)
      :unrepairable => true
    }
}

// Returns one repair for each destination that needs one at this router, in the routers' order.
pub fn repairs_at(plan: Plan, outage: Outage, router: Size) -> List<Repair> {
  require router < plan.distances.topology.routers.size
  claim every repair in result { is_best_repair(plan, outage, router, repair) }
  claim every later in 0..result.size {
    every earlier in 0..later { result[earlier].destination < result[later].destination }
  }

  claim every destination in 0..plan.routes.size {
    if needs_repair(plan.distances, outage, router, destination) {
      any repair in result { repair.destination == destination }
    }
  }

  topology = plan.distances.topology
  if not topology.hops_from[router].any(hop => outage.breaks(topology, hop)) { return [] }

  exits = Exits.of(plan.distances, outage, router)
  detours = Detours.of(plan.distances, outage, router, exits)
  var repairs = List<Repair>()
  for destination in 0..plan.routes.size {
    invariant every repair in repairs {
      repair.destination < destination and is_best_repair(plan, outage, router, repair)
    }

    invariant every later in 0..repairs.size {
      every earlier in 0..later { repairs[earlier].destination < repairs[later].destination }
    }

    invariant every done in 0..destination {
      if needs_repair(plan.distances, outage, router, done) {
        any repair in repairs { repair.destination == done }
      }
    }

    if repair_for(plan, outage, router, destination, exits, detours) is some(repair) {
      repairs.push(repair)
    }
  }

  repairs
}

// A router's working hops, and the destinations that are endangered from each neighbor that they
// lead to. Any other router's list is empty.
data Exits { hops: List<Hop>, endangered: List<List<Bool>> }

spec fn Exits.are_of(self, distances: Distances, outage: Outage, router: Int) -> Bool {
  topology = distances.topology
  @endangered.size == topology.routers.size
    and is_in_link_order(@hops)
    and (every hop in topology.hops {
      if hop.from == router and outage.spares(topology, hop) { @hops.has(hop) }
    })
    and every hop in @hops {
      hop.from == router
        and outage.spares(topology, hop)
        and @endangered[hop.to].size == topology.routers.size
        and every to in 0..topology.routers.size {
          @endangered[hop.to][to] == outage.endangers(distances, hop.to, to)
        }
    }
}

fn Exits.of(distances: Distances, outage: Outage, router: Size) -> Exits {
  require router < distances.topology.routers.size
  claim result.are_of(distances, outage, router)

  topology = distances.topology
  hops = outage.working_hops(topology, router)
  endangered = List.filled_by(topology.routers.size, neighbor => {
    if hops.any(hop => hop.to == neighbor) {
      outage.endangered_from(distances, neighbor)
    } else {
      []
    }
  })

  Exits { hops, endangered }
}

// What a router chooses its tunnels from: the first legs that are safe, and what's in the way of
// second legs.
data Detours { legs: List<List<Hop>>, damage: Damage }

spec fn Detours.are_of(self, distances: Distances, outage: Outage, router: Int) -> Bool {
  @damage.is_of(distances.topology, outage)
    and are_first_legs(distances, @legs)
    and every end, hops in @legs {
      (every kept in hops {
        kept.from == router and is_safe(distances, outage, kept, end)
      })
        and every hop in distances.topology.hops {
          if hop.from == router
              and is_first_leg(distances, hop, end)
              and is_safe(distances, outage, hop, end) {
            any kept in hops { stands_in(kept, hop) }
          }
        }
    }
}

spec fn are_detours(distances: Distances, outage: Outage, router: Int, detours: Detours?) -> Bool {
  match detours {
    some(found) => found.are_of(distances, outage, router)
    none => distances.topology.is_tunnel_router.get(router) == some(false)
  }
}

// Returns none if the router doesn't begin tunnels.
fn Detours.of(distances: Distances, outage: Outage, router: Size, exits: Exits) -> Detours? {
  require router < distances.topology.routers.size
  proved require exits.are_of(distances, outage, router)
  claim are_detours(distances, outage, router, result)

  if not distances.topology.is_tunnel_router[router] { return none }
  Detours {
    legs: first_legs(
      distances,
      exits.hops,
      (neighbor, end) => exits.endangered.get(neighbor)?.get(end) == false,
    ),
    damage: Damage.of(distances.topology, outage),
  }
}

// The way round for a destination that no hop is safe for.
fn way_by_tunnel(
  distances: Distances,
  outage: Outage,
  primary: Hop,
  destination: Size,
  detours: Detours?,
) -> Way {
  require destination < distances.topology.routers.size
  proved require distances.topology.hops.has(primary)
  proved require are_detours(distances, outage, primary.from, detours)
  proved require not has_safe_hop(distances, outage, primary.from, destination)
  claim match result {
    :plain(_) => false
    :tunnel(tunnel) => tunnel.hop.from == primary.from
      and is_safe_tunnel(distances, outage, tunnel.hop, tunnel.end, destination)
      and is_first_tunnel(distances, outage, primary, destination, tunnel)
    :unrepairable => not has_safe_tunnel(distances, outage, primary.from, destination)
  }

  Detours { legs, damage } = detours else return :unrepairable
  candidates = shortlist(distances, primary, legs)
  obstacles = damage.obstacles(distances, destination)
  best = best_tunnel(distances, primary, destination, candidates, obstacles)
  prove every end in 0..legs.size {
    if end != destination and distances.at(end, destination) is not none {
      outage.endangers(distances, end, destination) == any obstacle in obstacles {
        not is_nearer_than_via(distances, end, obstacle, destination)
      }
    }
  } by {
    obstacles_show_danger(distances, outage, damage, obstacles, end, destination)
  }

  prove every hop in distances.topology.hops {
    every end in 0..legs.size {
      if hop.from == primary.from and is_safe_tunnel(distances, outage, hop, end, destination) {
        best is some(tunnel) and tunnel.is_preferred(distances, primary, destination, hop, end)
      }
    }
  } by {
    best_is_preferred(
      distances, primary, destination, legs, none, candidates, obstacles, best, hop, end,
    )
  }

  :tunnel(best else return :unrepairable)
}

fn repair_for(
  plan: Plan,
  outage: Outage,
  router: Size,
  destination: Size,
  exits: Exits,
  detours: Detours?,
) -> Repair? {
  require max(router, destination) < plan.distances.topology.routers.size
  proved require exits.are_of(plan.distances, outage, router)
  proved require are_detours(plan.distances, outage, router, detours)
  claim (result is not none) == needs_repair(plan.distances, outage, router, destination)
  claim if result is some(repair) {
    repair.destination == destination and is_best_repair(plan, outage, router, repair)
  }

  distances = plan.distances
  firsts = first_hops(distances, router, destination)
  if not firsts.any(hop => outage.breaks(distances.topology, hop)) { return none }

  route =
    plan.routes[router][destination] else panic("there's a route wherever there's a first hop")
  safe = exits.hops.filter(hop => not exits.endangered[hop.to][destination])
  prove needs_repair(distances, outage, router, destination)
  prove every hop in distances.topology.hops {
    if hop.from == router and is_safe(distances, outage, hop, destination) { safe.has(hop) }
  }

  proof safe_is_loop_free(distances, outage, router, destination)
  if choose(distances, route, destination, safe) is some(hop) {
    return Repair { destination, way: :plain(hop) }
  }

  Repair { destination, way: way_by_tunnel(distances, outage, route.primary, destination, detours) }
}

// Keeps to the plan where that's safe. The primary can be, if what broke is an equal-cost hop.
fn choose(distances: Distances, route: Route, destination: Size, safe: [Hop]) -> Hop? {
  require destination < distances.topology.routers.size
  proved require is_right_route(distances, route.primary.from, destination, route)
  proved require every hop in safe { distances.topology.hops.has(hop) }
  proved require is_in_link_order(safe)
  claim match result {
    some(hop) => safe.has(hop) and is_loop_free(distances, hop, destination)
    none => every hop in safe { not is_loop_free(distances, hop, destination) }
  }

  claim if safe.has(route.primary) {
    result == some(route.primary)
  } else if route.backup is some(backup) and safe.has(backup.hop) {
    result == some(backup.hop)
  } else {
    every hop in safe {
      if is_loop_free(distances, hop, destination) {
        result is some(chosen) and is_preferred(distances, route.primary, destination, chosen, hop)
      }
    }
  }

  proof distances.is_in_range(route.primary.to, route.primary.from)
  if safe.has(route.primary) { return route.primary }
  if route.backup is some(backup) and safe.has(backup.hop) { return backup.hop }
  best_alternate(distances, route.primary, destination, safe)?.hop
}

// Whether a router may send the destination's traffic over this hop, by routing or by a repair.
// Either is allowed, since its agent may not have installed the repair yet.
pub spec fn may_forward(distances: Distances, outage: Outage, destination: Size, hop: Hop) -> Bool {
  is_first_hop(distances, hop, destination)
    or is_right_repair(distances, outage, hop.from, Repair { destination, way: :plain(hop) })
}

// Agents don't hear of a failure at the same moment. So each hop of a packet's trail has an outage
// of its own: the one that its router's repairs were for as the packet passed.
pub spec fn is_forwarded(
  distances: Distances,
  known: [Outage],
  destination: Size,
  trail: [Hop],
) -> Bool {
  known.size == trail.size
    and every at in 0..trail.size { may_forward(distances, known[at], destination, trail[at]) }
}

// While failures only add up, one of any two outages has all of the other's failures.
pub spec fn are_nested(one: Outage, other: Outage) -> Bool {
  one.is_within(other) or other.is_within(one)
}

// A packet that's been repaired meets none of the failures that the repair was for, however far
// behind or ahead the routers are that forward it from there.
pub proof fn repaired_traffic_is_spared(
  distances: Distances,
  outage: Outage,
  known: [Outage],
  destination: Size,
  repaired: Hop,
  trail: [Hop],
  end: Int,
) {
  require is_right_repair(distances, outage, repaired.from, Repair {
    destination,
    way: :plain(repaired),
  })

  require is_path(distances.topology, repaired.to, end, trail)
  require is_forwarded(distances, known, destination, trail)
  require every other in known { are_nested(outage, other) }
  claim outage.spares(distances.topology, repaired)
  claim every hop in trail { outage.spares(distances.topology, hop) }

  trail_stays_clear(distances, outage, known, destination, repaired.to, end, trail)
}

// Without tunnels, no packet comes back to a router that it has left, however far behind each agent
// is. proofs/packets.stet has the same two rules for packets that tunnels carry.
pub proof fn traffic_never_loops(
  distances: Distances,
  known: [Outage],
  destination: Size,
  start: Int,
  end: Int,
  trail: [Hop],
) {
  require not trail.is_empty(), is_path(distances.topology, start, end, trail)
  require is_forwarded(distances, known, destination, trail)
  require every one in known {
    every other in known { are_nested(one, other) }
  }

  claim end != start

  at = trail.find_where(hop => not is_first_hop(distances, hop, destination)) else {
    routing_gets_nearer(distances, destination, start, end, trail)
    return
  }

  if end != start { return }

  // A repair takes the packet from a router that's in danger to one that isn't. A loop would take
  // it back into danger.
  (repaired, outage) = (trail[at], known[at])
  repairer_is_endangered(distances, outage, repaired.from, destination)
  path_splits(distances.topology, start, end, trail, at)
  trail_stays_clear(
    distances,
    outage,
    known[at + 1..],
    destination,
    repaired.to,
    end,
    trail[at + 1..],
  )
  trail_stays_clear(distances, outage, known[..at], destination, start, repaired.from, trail[..at])
}
