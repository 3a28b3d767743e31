// Works out how a router gets round an outage, until routing settles again.
//
// A repair hands traffic to a neighbor whose shortest paths to the destination are all intact. So
// it relies on no other router's repair, and from there on the traffic never meets one.
import ./alternates { Route, best_alternate, first_hops }
import ./outage { Outage }
import ./plan { Plan }
import ./topology { Hop }

// `via` is none if no neighbor is safe.
pub data Repair { destination: Size, via: Hop? }

// Returns a repair for each destination to which one of the router's own first hops is broken.
pub fn repairs_at(plan: Plan, outage: Outage, router: Size) -> List<Repair> {
  require router < plan.distances.topology.routers.size

  distances = plan.distances
  topology = distances.topology
  working = topology.hops_from[router].filter(hop => not outage.breaks(topology, hop))
  if working.size == topology.hops_from[router].size { return [] }

  endangered = List.filled_by(topology.routers.size, neighbor => {
    if working.any(hop => hop.to == neighbor) {
      outage.endangered_from(distances, neighbor)
    } else {
      []
    }
  })

  var repairs = List<Repair>()
  for destination, entry in plan.routes[router] {
    route = entry else continue
    if not first_hops(distances, router, destination).any(hop => outage.breaks(topology, hop)) {
      continue
    }

    safe = working.filter(hop => not endangered[hop.to][destination])
    repairs.push(Repair { destination, via: choose(plan, route, destination, safe) })
  }

  repairs
}

// Keeps to the plan where that's safe. The primary can be, if what broke is an equal-cost hop.
fn choose(plan: Plan, route: Route, destination: Size, safe: [Hop]) -> Hop? {
  if safe.has(route.primary) { return route.primary }
  if route.backup is some(backup) and safe.has(backup.hop) { return backup.hop }
  best_alternate(plan.distances, route.primary, destination, safe)?.hop
}
