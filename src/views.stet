// A plan as operators read it, with names in place of positions.
import json { Json }
import ./alternates { Route, first_hops }
import ./plan { Plan }
import ./topology { Hop, Name, Topology }

pub data NextHop is Json { neighbor: Name, link: Name }

pub fn next_hop(topology: Topology, hop: Hop) -> NextHop {
  NextHop { neighbor: topology.routers[hop.to], link: topology.links[hop.link] }
}

pub data Backup is Json { neighbor: Name, link: Name, node_protecting: Bool }
pub data TunnelView is Json { neighbor: Name, link: Name, end: Name, node_protecting: Bool }

pub data RouteView {
  destination: Name,
  distance: Int,
  primary: NextHop,
  backup: Backup?,
  tunnel: TunnelView?,
}

pub RouteView is Json { writes_null = true }

spec fn names_hop(topology: Topology, hop: Hop, neighbor: Name, link: Name) -> Bool {
  topology.routers.get(hop.to) == some(neighbor) and topology.links.get(hop.link) == some(link)
}

// Whether this shows the plan's route from the router, under the name of its own destination.
spec fn RouteView.is_planned(self, plan: Plan, router: Int) -> Bool {
  topology = plan.distances.topology
  destination = topology.routers.find(@destination) else return false
  route = plan.routes.get(router)?.get(destination) else return false
  route is some(planned)
    and plan.distances.at(router, destination) == some(@distance)
    and names_hop(topology, planned.primary, @primary.neighbor, @primary.link)
    and match @backup {
      some(shown) => planned.backup is some(backup)
        and names_hop(topology, backup.hop, shown.neighbor, shown.link)
        and shown.node_protecting == backup.is_node_protecting
      none => planned.backup is none
    }
    and match @tunnel {
      some(shown) => plan.tunnel(router, destination) is some(tunnel)
        and names_hop(topology, tunnel.hop, shown.neighbor, shown.link)
        and topology.routers.get(tunnel.end) == some(shown.end)
        and shown.node_protecting == tunnel.is_node_protecting
      none => plan.tunnel(router, destination) is none
    }
}

fn route_view(plan: Plan, destination: Size, route: Route) -> RouteView {
  claim plan.distances.topology.routers.get(destination) == some(result.destination)
  claim if plan.routes.get(route.primary.from)?.get(destination) == some(some(route)) {
    result.is_planned(plan, route.primary.from)
  }

  topology = plan.distances.topology
  RouteView {
    destination: topology.routers[destination],
    distance: plan.distances.between(route.primary.from, destination)
      else panic("a route has a distance"),
    primary: next_hop(topology, route.primary),
    backup: route.backup.map(backup => Backup {
      neighbor: topology.routers[backup.hop.to],
      link: topology.links[backup.hop.link],
      node_protecting: backup.is_node_protecting,
    }),
    tunnel: plan.tunnel(route.primary.from, destination).map(tunnel => TunnelView {
      neighbor: topology.routers[tunnel.hop.to],
      link: topology.links[tunnel.hop.link],
      end: topology.routers[tunnel.end],
      node_protecting: tunnel.is_node_protecting,
    }),
  }
}

pub data RouteTable is Json {
  version: Int,
  routes: List<RouteView> = [],
  unprotected: List<Name> = [],  // the destinations that have a route, but no backup or tunnel
  unreachable: List<Name> = [],
}

spec fn RouteTable.has_route_to(self, name: Name) -> Bool {
  any view in @routes { view.destination == name }
}

// Whether a destination is in each of the lists that it belongs in, and in no other.
spec fn RouteTable.lists_rightly(self, plan: Plan, router: Int, destination: Int) -> Bool {
  name = plan.distances.topology.routers.get(destination) else return false
  route = plan.routes.get(router)?.get(destination) else return false
  @has_route_to(name) == (route is not none)
    and @unprotected.has(name)
      == (route is some(planned)
        and planned.backup is none
        and plan.tunnel(router, destination) is none)
    and @unreachable.has(name) == (plan.distances.at(router, destination) is none)
}

pub fn route_table(version: Int, plan: Plan, router: Size) -> RouteTable {
  require router < plan.routes.size
  claim result.version == version
  claim every view in result.routes { view.is_planned(plan, router) }
  claim every to in 0..plan.routes.size { result.lists_rightly(plan, router, to) }

  spec names = plan.distances.topology.routers
  var table = RouteTable { version }
  for destination, name in plan.distances.topology.routers {
    invariant every view in table.routes { view.is_planned(plan, router) }
    invariant every done in 0..destination { table.lists_rightly(plan, router, done) }
    invariant every left in destination..names.size {
      not table.has_route_to(names[left])
        and not table.unprotected.has(names[left])
        and not table.unreachable.has(names[left])
    }

    if plan.routes[router][destination] is some(route) {
      table.routes.push(route_view(plan, destination, route))
      if route.backup is none and plan.tunnel(router, destination) is none {
        table.unprotected.push(name)
      }
    } else if destination != router {
      table.unreachable.push(name)
    }
  }

  table
}

pub data RouteDetail is Json {
  version: Int,
  route: RouteView,
  path: List<NextHop>,        // each router's primary hop, as far as the destination
  equal_cost: List<NextHop>,  // the first hops of the other shortest paths
}

pub fn route_detail(version: Int, plan: Plan, router: Size, destination: Size) -> RouteDetail? {
  claim (result is none) == (plan.routes.get(router)?.get(destination) is not some(some(_)))
  claim if result is some(detail) {
    plan.distances.topology.routers.get(destination) == some(detail.route.destination)
      and detail.route.is_planned(plan, router)
  }

  topology = plan.distances.topology
  route = try plan.routes[router][destination]
  var path = List<NextHop>(), at = router
  while plan.routes[at][destination] is some(onward) {
    path.push(next_hop(topology, onward.primary))
    at = onward.primary.to
  }

  equal_cost = first_hops(plan.distances, router, destination)
    .filter(hop => hop != route.primary)
    .map(hop => next_hop(topology, hop))
  RouteDetail { version, route: route_view(plan, destination, route), path, equal_cost }
}

// How many of a router's destinations have each kind of backup or tunnel.
pub data RouterCoverage is Json {
  router: Name,
  node_protected: Int,
  link_protected: Int,
  tunnel_node_protected: Int,
  tunnel_link_protected: Int,
  unprotected: Int,
  unreachable: Int,
}

pub data Coverage is Json { version: Int, routers: List<RouterCoverage> }

pub fn coverage(version: Int, plan: Plan) -> Coverage {
  routers = List.filled_by(plan.routes.size, router => {
    (row, tunnels) = (plan.routes[router], plan.tunnels[router])
    without_backup = row.count(entry => entry is some(route) and route.backup is none)
    RouterCoverage {
      router: plan.distances.topology.routers[router],
      node_protected: row.count(route => route?.backup?.is_node_protecting == true),
      link_protected: row.count(route => route?.backup?.is_node_protecting == false),
      tunnel_node_protected: tunnels.count(tunnel => tunnel?.is_node_protecting == true),
      tunnel_link_protected: tunnels.count(tunnel => tunnel?.is_node_protecting == false),
      unprotected: without_backup - tunnels.count(tunnel => tunnel is not none),
      unreachable: row.count(route => route is none) - 1,  // It has no route to itself either.
    }
  })

  Coverage { version, routers }
}
