import ./model { Step }
import ./sketch { Rings, Wiring, wired }
import ./topology { Description }

fn named(step: Step) -> NextHop { NextHop { neighbor: step.to, link: step.link } }

fn modeled_route(network: Description, from: Name, to: Name) -> RouteView? {
  primary = try model.primary(network, from, to)
  RouteView {
    destination: to,
    distance: try model.distance(network, from, to),
    primary: named(primary),
    backup: model.backup(network, from, to).map(step => Backup {
      neighbor: step.to,
      link: step.link,
      node_protecting: model.stays_off(network, step.to, to, primary.to),
    }),
    tunnel: model.route_tunnel(network, from, to).map(tunnel => TunnelView {
      neighbor: tunnel.step.to,
      link: tunnel.step.link,
      end: tunnel.end,
      node_protecting: tunnel.is_node_protecting,
    }),
  }
}

fn expect_modeled_tables(network: Description) {
  plan = Plan.of(Topology.of(network))
  for router, from in network.routers {
    routes = network.routers.filter_map(to => modeled_route(network, from, to))
    unprotected = routes
      .filter(route => route.backup is none and route.tunnel is none)
      .map(route => route.destination)
    unreachable = network.routers.filter(to => model.distance(network, from, to) is none)
    expect coverage(7, plan).routers[router] == RouterCoverage {
      router: from,
      node_protected: routes.count(route => route.backup is some(it) and it.node_protecting),
      link_protected: routes.count(route => route.backup is some(it) and not it.node_protecting),
      tunnel_node_protected: routes.count(route => route.tunnel is some(it) and it.node_protecting),
      tunnel_link_protected: routes.count(
        route => route.tunnel is some(it) and not it.node_protecting
      ),
      unprotected: unprotected.size,
      unreachable: unreachable.size,
    }

    expect route_table(7, plan, router)
      == RouteTable { version: 7, routes, unprotected, unreachable }
  }
}

test "each router's table and coverage agree with the model" (wiring: Wiring) {
  expect_modeled_tables(wired(wiring))
}

test "tables and coverage agree with the model where there are tunnels" (rings: Rings) {
  expect_modeled_tables(rings.network())
}

fn modeled_detail(network: Description, from: Name, to: Name) -> RouteDetail? {
  route = try modeled_route(network, from, to)
  var path = List<NextHop>()
  while model.primary(network, path.last()?.neighbor else from, to) is some(step) {
    path.push(named(step))
  }

  firsts = model.first_links(network, from, to)
  equal_cost = model.steps_from(network, from)
    .filter(step => firsts.has(step.link) and step.link != route.primary.link)
    .map(step => named(step))
  RouteDetail { version: 7, route, path, equal_cost }
}

test "each route's path and equal-cost hops agree with the model" (wiring: Wiring) {
  network = wired(wiring)
  plan = Plan.of(Topology.of(network))
  for router, from in network.routers {
    for destination, to in network.routers {
      expect route_detail(7, plan, router, destination) == modeled_detail(network, from, to)
    }
  }
}
