// A slow model of routing, written from the spec. It works on names, and tries every path.
import ./topology { Description }

pub data Step { link: Text, to: Text, metric: Int }

pub fn steps_from(network: Description, router: Str) -> List<Step> {
  var steps = List<Step>()
  for link in network.links {
    back = link.reverse_metric else link.metric
    if link.from == router {
      steps.push(Step { link: link.id, to: link.to, metric: link.metric })
    }

    if link.to == router {
      steps.push(Step { link: link.id, to: link.from, metric: back })
    }
  }

  steps
}

fn all_paths(network: Description, from: Str, to: Str, visited: List<Text>) -> List<List<Step>> {
  if from == to { return [[]] }
  var found = List<List<Step>>(), behind = copy visited
  behind.push(from)
  for step in steps_from(network, from) {
    if visited.has(step.to) { continue }
    for rest in all_paths(network, step.to, to, behind) { found.push([copy step] + rest) }
  }

  found
}

fn cost(path: [Step]) -> Int { path.sum(step => step.metric) }

pub fn shortest_paths(network: Description, from: Str, to: Str) -> List<List<Step>> {
  paths = all_paths(network, from, to, [])
  least = paths.map(path => cost(path)).min()
  paths.filter(path => some(cost(path)) == least)
}

pub fn distance(network: Description, from: Str, to: Str) -> Int? {
  shortest_paths(network, from, to).first().map(path => cost(path))
}

pub fn first_links(network: Description, from: Str, to: Str) -> Set<Text> {
  Set.of(shortest_paths(network, from, to).filter_map(path => path.first()?.link))
}

// Whether traffic from one router gets to another, and no shortest path takes it through a third.
pub fn stays_off(network: Description, from: Str, to: Str, avoided: Str) -> Bool {
  paths = shortest_paths(network, from, to)
  from != avoided
    and not paths.is_empty()
    and paths.all(path => path.all(step => step.to != avoided))
}

// `steps_from` lists the links in the upload's order, so here and below the first wins a tie.
pub fn primary(network: Description, from: Str, to: Str) -> Step? {
  firsts = first_links(network, from, to)
  steps_from(network, from).first_where(step => firsts.has(step.link))
}

// Narrows the steps to those that stay off the next router, if any do, and then to the cheapest.
fn best_of(network: Description, steps: [Step], next_router: Str, to: Str) -> Step? {
  protecting = steps.filter(step => stays_off(network, step.to, to, next_router))
  left = if protecting.is_empty() { copy steps } else { protecting }
  costs = left.map(step => step.metric + (distance(network, step.to, to) else panic("no path")))
  left[try costs.find(try costs.min())]
}

pub fn backup(network: Description, from: Str, to: Str) -> Step? {
  first = try primary(network, from, to)
  loop_free = steps_from(network, from)
    .filter(step => step != first and stays_off(network, step.to, to, from))
  best_of(network, loop_free, first.to, to)
}

pub data Tunnel { step: Step, end: Text, is_node_protecting: Bool }

// Every tunnel from one router to another, in the order of the links and then of the ends.
fn tunnels(network: Description, from: Str, to: Str) -> List<Tunnel> {
  listed = network.routers.filter(name => network.tunnel_routers?.has(name) == true)
  first = primary(network, from, to) else return []
  if not listed.any(name => name == from) { return [] }

  ends = listed.filter(end => stays_off(network, end, to, from))
  steps_from(network, from).flat_map(step => {
    ends.filter(end => stays_off(network, step.to, end, from)).map(end => Tunnel {
      step,
      end,
      is_node_protecting: stays_off(network, step.to, end, first.to)
        and stays_off(network, end, to, first.to),
    })
  })
}

fn keep_least(tunnels: [Tunnel], measure: fn(Tunnel) -> Int) -> List<Tunnel> {
  least = tunnels.map(tunnel => measure(tunnel)).min()
  tunnels.filter(tunnel => some(measure(tunnel)) == least)
}

fn reach(network: Description, tunnel: Tunnel) -> Int {
  tunnel.step.metric + (distance(network, tunnel.step.to, tunnel.end) else panic("no path"))
}

fn first_tunnel(network: Description, tunnels: [Tunnel], to: Str) -> Tunnel? {
  protecting = keep_least(tunnels, tunnel => Int(not tunnel.is_node_protecting))
  cheapest = keep_least(protecting, tunnel => {
    reach(network, tunnel) + (distance(network, tunnel.end, to) else panic("no path"))
  })

  keep_least(cheapest, tunnel => reach(network, tunnel)).first()
}

pub fn route_tunnel(network: Description, from: Str, to: Str) -> Tunnel? {
  first = try primary(network, from, to)
  if backup(network, from, to) is not none { return none }
  others = tunnels(network, from, to).filter(tunnel => tunnel.step.link != first.link)
  first_tunnel(network, others, to)
}

pub data Down { links: Set<Text>, routers: Set<Text> }

pub fn Down.hits(self, step: Step) -> Bool { @links.has(step.link) or @routers.has(step.to) }

// Whether traffic that takes this step then gets to the destination by any shortest path.
pub fn is_safe(network: Description, down: Down, step: Step, destination: Str) -> Bool {
  paths = shortest_paths(network, step.to, destination)
  not down.hits(step)
    and not paths.is_empty()
    and paths.all(path => not path.any(next => down.hits(next)))
}

fn is_safe_tunnel(network: Description, down: Down, tunnel: Tunnel, destination: Str) -> Bool {
  is_safe(network, down, tunnel.step, tunnel.end)
    and shortest_paths(network, tunnel.end, destination)
      .all(path => not path.any(next => down.hits(next)))
}

// `via` is none if the destination is unrepairable, and only a tunnel has an `end`.
pub data Repair { destination: Text, via: Step?, end: Text? = none }

pub fn repairs(network: Description, down: Down, router: Str) -> List<Repair> {
  is_dead = down.routers.has(router)
  var found = List<Repair>()
  for to in network.routers {
    first = primary(network, router, to) else continue
    if not is_dead and not shortest_paths(network, router, to).any(path => down.hits(path[0])) {
      continue
    }

    safe =
      steps_from(network, router).filter(step => not is_dead and is_safe(network, down, step, to))
    planned = [some(first), backup(network, router, to)].filter_map(step => step)
    via = planned.first_where(step => safe.has(step)) else best_of(network, safe, first.to, to)
    if via is not none or is_dead {
      found.push(Repair { destination: to, via })
      continue
    }

    intact = tunnels(network, router, to).filter(it => is_safe_tunnel(network, down, it, to))
    tunnel = first_tunnel(network, intact, to)
    found.push(Repair { destination: to, via: tunnel?.step, end: tunnel?.end })
  }

  found
}

// Each router and link as a line of text, which is the same just when NOTES.md says that they are.
fn parts(network: Description) -> List<Text> {
  network.routers.map(router => "router {router}")
    + network.links.map(link => "link {link.id} {[link.from, link.to].sorted()}")
}

// The failures that an upload may be refused for, as in "link S-E". It's accepted if there are
// none.
pub fn renamed(last: Description, next: Description, down: Down) -> List<Text> {
  if parts(next).all(part => parts(last).has(part)) { return [] }
  failed = down.routers.map(name => "router {name}") + down.links.map(id => "link {id}")
  left_out = parts(last).filter(part => not parts(next).has(part))
  failed.filter(name => left_out.any(part => part == name or part.starts_with("{name} ")))
}
