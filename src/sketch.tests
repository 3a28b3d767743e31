// Short ways for tests to describe a network.
import ./topology { Description, Link, Topology }

// Reads links such as "A-B 5, B-C 1 9", where a second number is the reverse metric. A link's id is
// its first word, which may end in a suffix, as in "A-B.2". A name by itself is a router.
pub fn described(sketch: Str) -> Description {
  var routers = List<topology.Name>(), links = List<Link>()
  for part in sketch.split(',') {
    words = part.words().list()
    ends = words[0].cut('.').0.split('-').list()
    for end in ends { routers.push_unique(end) }
    [from, to] = ends else continue
    metrics = words[1..].map(word => word.to_int() else panic("a metric is a number"))
    links.push(Link { id: words[0], from, to, metric: metrics[0], reverse_metric: metrics.get(1) })
  }

  Description { routers, links }
}

pub fn drawn(sketch: Str) -> Topology { Topology.of(described(sketch)) }
