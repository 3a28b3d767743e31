// Short ways for tests to describe a network.
import ./outage { Outage }
import ./topology { Description, Link, Metric, Name, Topology }

// Reads links such as "A-B 5, B-C 1 9", where a second number is the reverse metric. A link's id is
// its first word, which may end in a suffix, as in "A-B.2". A name by itself is a router.
pub fn described(sketch: Str) -> Description {
  var routers = List<Name>(), links = List<Link>()
  for part in sketch.split(',') {
    words = part.words().list()
    ends = words[0].cut('.').0.split('-').list()
    for end in ends { routers.push_unique(end) }
    [from, to] = ends else continue
    metrics = words[1..].map(word => u16(word.to_int() else panic("a metric is a number")))
    links.push(Link { id: words[0], from, to, metric: metrics[0], reverse_metric: metrics.get(1) })
  }

  Description { routers, links }
}

// `names` are its tunnel routers, as in "S B". "*" lists every router.
pub fn listing(names: Str, take network: Description) -> Description {
  network.tunnel_routers = if names == "*" {
    copy network.routers
  } else {
    names.words().map(name => Name(name))
  }

  network
}

// S reaches D through E, and N is its only other way.
pub const square = "S-E 5, E-D 4, S-N 8, N-D 3"

// S reaches D through E. Its backup is N, and M is a dearer way round.
pub const three_ways = "S-E 1, E-D 1, S-N 2, N-D 2, S-M 5, M-D 5"

// A link or a router of `three_ways`, for generated tests to report.
pub table Part | kind: Str | id: Str {
  first_link   | "link"    | "S-E"
  backup_link  | "link"    | "S-N"
  far_link     | "link"    | "N-D"
  next_router  | "router"  | "E"
  own_router   | "router"  | "S"
}

pub fn Part.failure(self) -> Text { "{@kind}/{@id}" }

// S has no backup for E or D, since A may send their traffic back, so those need tunnels.
pub const ring = "S-E 1, E-D 1, D-C 1, C-B 1, B-A 1, A-S 1"

pub fn drawn(sketch: Str) -> Topology { Topology.of(described(sketch)) }

type Few = Int where 0 <= it < 6
type Cheap = u16 where 1 <= it <= 3
pub data Wire { from: Few, to: Few, metric: Cheap, reverse_metric: Cheap }

// A small network to generate. With so few metrics, paths often tie.
pub type Wiring = List<Wire> where it.size <= 12

pub fn wired(wiring: Wiring) -> Description {
  var links = List<Link>()
  for at, wire in wiring {
    if wire.from == wire.to { continue }
    links.push(Link {
      id: "L{at}",
      from: "R{wire.from}",
      to: "R{wire.to}",
      metric: wire.metric,
      reverse_metric: wire.reverse_metric,
    })
  }

  Description { routers: ["R0", "R1", "R2", "R3", "R4", "R5"], links }
}

type Pick = Int where 0 <= it < 18

// Failures to generate, of links L0 to L11 and routers R0 to R5.
pub type Picks = List<Pick> where 1 <= it.size <= 3

pub fn outage_of(picks: [Pick]) -> Outage {
  var outage = Outage {}
  for pick in picks {
    if pick < 12 { outage.links.add("L{pick}") } else { outage.routers.add("R{pick - 12}") }
  }

  outage
}

// Most links are alike, as in a real ring. With many metrics, a neighbor would usually do.
table Costs | there: Metric | back: Metric {
  usual     | 2             | 2
  common    | 2             | 2
  cheap     | 1             | 1
  dear      | 3             | 3
  uphill    | 3             | 2
  downhill  | 1             | 2
}

type Place = Int where 0 <= it < 12
type Span = List<Costs> where it.size <= 2

// A path between two routers that are there already, through a new router for each of `through`.
data Detour { from: Place, to: Place, through: Span, last: Costs }
type Detours = List<Detour> where it.size <= 3
type Places = List<Place> where it.size <= 3

// A network to generate that has use for tunnels: a ring of six, with detours that make more rings.
pub data Rings { ring: [Costs; 6], detours: Detours, unlisted: Places }

fn join(edit network: Description, from: Int, to: Int, costs: Costs) {
  if from == to { return }
  network.links.push(Link {
    id: "L{network.links.size}",
    from: "R{from}",
    to: "R{to}",
    metric: costs.there,
    reverse_metric: costs.back,
  })
}

pub fn Rings.network(self) -> Description {
  var network = wired([])
  for at, costs in @ring { join(edit network, at, (at + 1) % 6, costs) }
  for detour in @detours {
    to = detour.to % network.routers.size
    var at = detour.from % network.routers.size
    for costs in detour.through {
      added = network.routers.size
      network.routers.push("R{added}")
      join(edit network, at, added, costs)
      at = added
    }

    join(edit network, at, to, detour.last)
  }

  network.tunnel_routers =
    network.routers.filter(name => not @unlisted.any(place => name == "R{place}"))
  network
}
