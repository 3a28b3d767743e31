// Short ways for tests to describe a network.
import ./topology { Description, Link, Name, Topology }

// Reads links such as "A-B 5, B-C 1 9", where a second number is the reverse metric. A link's id is
// its first word, which may end in a suffix, as in "A-B.2". A name by itself is a router.
pub fn described(sketch: Str) -> Description {
  var routers = List<Name>(), links = List<Link>()
  for part in sketch.split(',') {
    words = part.words().list()
    ends = words[0].cut('.').0.split('-').list()
    for end in ends { routers.push_unique(end) }
    [from, to] = ends else continue
    metrics = words[1..].map(word => u16(word.to_int() else panic("a metric is a number")))
    links.push(Link { id: words[0], from, to, metric: metrics[0], reverse_metric: metrics.get(1) })
  }

  Description { routers, links }
}

// `names` are its tunnel routers, as in "S B". "*" lists every router.
pub fn listing(names: Str, take network: Description) -> Description {
  network.tunnel_routers = if names == "*" {
    copy network.routers
  } else {
    names.words().map(name => Name(name))
  }

  network
}

// The ring of the ticket that brought tunnels in.
pub const ring = "S-E 1, E-D 1, D-C 1, C-B 1, B-A 1, A-S 1"

pub fn drawn(sketch: Str) -> Topology { Topology.of(described(sketch)) }

type Few = Int where 0 <= it < 6
type Cheap = u16 where 1 <= it <= 3
pub data Wire { from: Few, to: Few, metric: Cheap, reverse_metric: Cheap }

// A small network to generate. With so few metrics, paths often tie.
pub type Wiring = List<Wire> where it.size <= 12

pub fn wired(wiring: Wiring) -> Description {
  var links = List<Link>()
  for at, wire in wiring {
    if wire.from == wire.to { continue }
    links.push(Link {
      id: "L{at}",
      from: "R{wire.from}",
      to: "R{wire.to}",
      metric: wire.metric,
      reverse_metric: wire.reverse_metric,
    })
  }

  Description { routers: ["R0", "R1", "R2", "R3", "R4", "R5"], links }
}
