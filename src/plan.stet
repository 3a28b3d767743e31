// Every router's route to every destination, worked out ahead of any failure.
must only panic explicitly

import ./alternates { Route, is_right_route, route_for }
import ./distances { Distances }
import ./packed { Glossary }
import ./topology { Topology }
import ./tunnel_rules { Tunnel, are_right_tunnels, is_right_tunnel }
import ./tunnels { tunnels_from }

// Tunnels are kept apart from the routes, so that a router with none can have an empty row.
pub type Plan {
  pub readonly distances: Distances,
  pub readonly routes: List<List<Route?>>,
  pub readonly tunnels: List<List<Tunnel?>>,
  // Streams share this while they send, without keeping the rest of an old plan in memory.
  pub readonly router_names: Frozen<Glossary>,
}
  claim @routes.size == @distances.topology.routers.size
  claim every router, row in @routes { is_right_row(@distances, router, row) }
  claim @tunnels.size == @routes.size
  claim every router, row in @tunnels { are_right_tunnels(@distances, @routes[router], row) }

// A router has a route to every other router that it can reach.
spec fn is_right_row(distances: Distances, router: Int, row: [Route?]) -> Bool {
  row.size == distances.topology.routers.size and every destination, entry in row {
    match entry {
      some(route) => is_right_route(distances, router, destination, route)
      none => router == destination or distances.at(router, destination) is none
    }
  }
}

pub fn Plan.of(topology: Topology) -> Plan {
  claim result.distances.topology == topology

  distances = Distances.of(topology)
  routes = List.filled_by(topology.routers.size, router => routes_from(distances, router))
  tunnels = List.filled_by(routes.size, router => tunnels_from(distances, router, routes[router]))
  Plan { distances, routes, tunnels, router_names: Frozen.of(Glossary.of(topology.routers)) }
}

pub fn Plan.tunnel(self, router: Int, destination: Int) -> Tunnel? {
  claim if @routes.get(router)?.get(destination) is some(route) {
    is_right_tunnel(@distances, destination, route, result)
  }

  try (try @tunnels.get(router)).get(destination)
}

fn routes_from(distances: Distances, router: Size) -> List<Route?> {
  require router < distances.topology.routers.size
  claim is_right_row(distances, router, result)

  List.filled_by(distances.topology.routers.size, to => route_for(distances, router, to))
}
