// Works out how a router gets round an outage, until routing settles again. src/repair_rules.stet
// says what the answer has to be.
must only panic explicitly

part proofs/obstacles

import ./alternates {
  Route, best_alternate, first_hops, has_first_hop, is_first_hop, is_loop_free, is_nearer_than_via,
  is_preferred, is_right_route,
}
import ./damage { Damage }
import ./distances { Distances }
import ./first_legs { are_first_legs, first_legs, stands_in }
import ./outage { Outage }
import ./plan { Plan }
import ./repair_rules {
  Repair, Way, danger_reaches_back, has_safe_hop, has_safe_tunnel, is_best_repair, is_first_tunnel,
  is_safe, is_safe_tunnel, needs_repair, repairer_is_endangered, safe_is_loop_free,
}
import ./topology { Hop, is_in_link_order }
import ./tunnel_rules { is_first_leg }
import ./tunnels { best_is_preferred, best_tunnel, shortlist }
import ./walks { Walk, path_splits, paths_join }

// Returns one repair for each destination that needs one at this router, in the routers' order.
pub fn repairs_at(plan: Plan, outage: Outage, router: Size) -> List<Repair> {
  require router < plan.distances.topology.routers.size
  claim every repair in result { is_best_repair(plan, outage, router, repair) }
  claim every later in 0..result.size {
    every earlier in 0..later { result[earlier].destination < result[later].destination }
  }

  claim every destination in 0..plan.routes.size {
    if needs_repair(plan.distances, outage, router, destination) {
      any repair in result { repair.destination == destination }
    }
  }

  topology = plan.distances.topology
  if not topology.hops_from[router].any(hop => outage.breaks(topology, hop)) { return [] }

  exits = Exits.of(plan.distances, outage, router)
  detours = Detours.of(plan.distances, outage, router, exits)
  var repairs = List<Repair>()
  for destination in 0..plan.routes.size {
    invariant every repair in repairs {
      repair.destination < destination and is_best_repair(plan, outage, router, repair)
    }

    invariant every later in 0..repairs.size {
      every earlier in 0..later { repairs[earlier].destination < repairs[later].destination }
    }

    invariant every done in 0..destination {
      if needs_repair(plan.distances, outage, router, done) {
        any repair in repairs { repair.destination == done }
      }
    }

    if repair_for(plan, outage, router, destination, exits, detours) is some(repair) {
      repairs.push(repair)
    }
  }

  repairs
}

// A router's working hops, and the destinations that are endangered from each neighbor that they
// lead to. Any other router's list is empty.
data Exits { hops: List<Hop>, endangered: List<List<Bool>> }

spec fn Exits.are_of(self, distances: Distances, outage: Outage, router: Int) -> Bool {
  topology = distances.topology
  @endangered.size == topology.routers.size
    and is_in_link_order(@hops)
    and (every hop in topology.hops {
      if hop.from == router and outage.spares(topology, hop) { @hops.has(hop) }
    })
    and every hop in @hops {
      hop.from == router
        and outage.spares(topology, hop)
        and @endangered[hop.to].size == topology.routers.size
        and every to in 0..topology.routers.size {
          @endangered[hop.to][to] == outage.endangers(distances, hop.to, to)
        }
    }
}

fn Exits.of(distances: Distances, outage: Outage, router: Size) -> Exits {
  require router < distances.topology.routers.size
  claim result.are_of(distances, outage, router)

  topology = distances.topology
  hops = outage.working_hops(topology, router)
  endangered = List.filled_by(topology.routers.size, neighbor => {
    if hops.any(hop => hop.to == neighbor) {
      outage.endangered_from(distances, neighbor)
    } else {
      []
    }
  })

  Exits { hops, endangered }
}

// What a router chooses its tunnels from: the first legs that are safe, and what's in the way of
// second legs.
data Detours { legs: List<List<Hop>>, damage: Damage }

spec fn Detours.are_of(self, distances: Distances, outage: Outage, router: Int) -> Bool {
  @damage.is_of(distances.topology, outage)
    and are_first_legs(distances, @legs)
    and every end, hops in @legs {
      (every kept in hops {
        kept.from == router and is_safe(distances, outage, kept, end)
      })
        and every hop in distances.topology.hops {
          if hop.from == router
              and is_first_leg(distances, hop, end)
              and is_safe(distances, outage, hop, end) {
            any kept in hops { stands_in(kept, hop) }
          }
        }
    }
}

spec fn are_detours(distances: Distances, outage: Outage, router: Int, detours: Detours?) -> Bool {
  match detours {
    some(found) => found.are_of(distances, outage, router)
    none => distances.topology.is_tunnel_router.get(router) == some(false)
  }
}

// Returns none if the router doesn't begin tunnels.
fn Detours.of(distances: Distances, outage: Outage, router: Size, exits: Exits) -> Detours? {
  require router < distances.topology.routers.size
  proved require exits.are_of(distances, outage, router)
  claim are_detours(distances, outage, router, result)

  if not distances.topology.is_tunnel_router[router] { return none }
  Detours {
    legs: first_legs(
      distances,
      exits.hops,
      (neighbor, end) => exits.endangered.get(neighbor)?.get(end) == false,
    ),
    damage: Damage.of(distances.topology, outage),
  }
}

// The way round for a destination that no hop is safe for.
fn way_by_tunnel(
  distances: Distances,
  outage: Outage,
  primary: Hop,
  destination: Size,
  detours: Detours?,
) -> Way {
  require destination < distances.topology.routers.size
  proved require distances.topology.hops.has(primary)
  proved require are_detours(distances, outage, primary.from, detours)
  proved require not has_safe_hop(distances, outage, primary.from, destination)
  claim match result {
    :plain(_) => false
    :tunnel(tunnel) => tunnel.hop.from == primary.from
      and is_safe_tunnel(distances, outage, tunnel.hop, tunnel.end, destination)
      and is_first_tunnel(distances, outage, primary, destination, tunnel)
    :unrepairable => not has_safe_tunnel(distances, outage, primary.from, destination)
  }

  Detours { legs, damage } = detours else return :unrepairable
  candidates = shortlist(distances, primary, legs)
  obstacles = damage.obstacles(distances, destination)
  best = best_tunnel(distances, primary, destination, candidates, obstacles)
  prove every end in 0..legs.size {
    if end != destination and distances.at(end, destination) is not none {
      outage.endangers(distances, end, destination) == any obstacle in obstacles {
        not is_nearer_than_via(distances, end, obstacle, destination)
      }
    }
  } by {
    obstacles_show_danger(distances, outage, damage, obstacles, end, destination)
  }

  prove every hop in distances.topology.hops {
    every end in 0..legs.size {
      if hop.from == primary.from and is_safe_tunnel(distances, outage, hop, end, destination) {
        best is some(tunnel) and tunnel.is_preferred(distances, primary, destination, hop, end)
      }
    }
  } by {
    best_is_preferred(
      distances, primary, destination, legs, none, candidates, obstacles, best, hop, end,
    )
  }

  :tunnel(best else return :unrepairable)
}

fn repair_for(
  plan: Plan,
  outage: Outage,
  router: Size,
  destination: Size,
  exits: Exits,
  detours: Detours?,
) -> Repair? {
  require max(router, destination) < plan.distances.topology.routers.size
  proved require exits.are_of(plan.distances, outage, router)
  proved require are_detours(plan.distances, outage, router, detours)
  claim (result is not none) == needs_repair(plan.distances, outage, router, destination)
  claim if result is some(repair) {
    repair.destination == destination and is_best_repair(plan, outage, router, repair)
  }

  distances = plan.distances
  firsts = first_hops(distances, router, destination)
  if not firsts.any(hop => outage.breaks(distances.topology, hop)) { return none }

  route =
    plan.routes[router][destination] else panic("there's a route wherever there's a first hop")
  safe = exits.hops.filter(hop => not exits.endangered[hop.to][destination])
  prove needs_repair(distances, outage, router, destination)
  prove every hop in distances.topology.hops {
    if hop.from == router and is_safe(distances, outage, hop, destination) { safe.has(hop) }
  }

  proof safe_is_loop_free(distances, outage, router, destination)
  if choose(distances, route, destination, safe) is some(hop) {
    return Repair { destination, way: :plain(hop) }
  }

  Repair { destination, way: way_by_tunnel(distances, outage, route.primary, destination, detours) }
}

// Keeps to the plan where that's safe. The primary can be, if what broke is an equal-cost hop.
fn choose(distances: Distances, route: Route, destination: Size, safe: [Hop]) -> Hop? {
  require destination < distances.topology.routers.size
  proved require is_right_route(distances, route.primary.from, destination, route)
  proved require every hop in safe { distances.topology.hops.has(hop) }
  proved require is_in_link_order(safe)
  claim match result {
    some(hop) => safe.has(hop) and is_loop_free(distances, hop, destination)
    none => every hop in safe { not is_loop_free(distances, hop, destination) }
  }

  claim if safe.has(route.primary) {
    result == some(route.primary)
  } else if route.backup is some(backup) and safe.has(backup.hop) {
    result == some(backup.hop)
  } else {
    every hop in safe {
      if is_loop_free(distances, hop, destination) {
        result is some(chosen) and is_preferred(distances, route.primary, destination, chosen, hop)
      }
    }
  }

  proof distances.is_in_range(route.primary.to, route.primary.from)
  if safe.has(route.primary) { return route.primary }
  if route.backup is some(backup) and safe.has(backup.hop) { return backup.hop }
  best_alternate(distances, route.primary, destination, safe)?.hop
}
