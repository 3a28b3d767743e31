// A network's routers and links, as an operator describes them and as a graph to search.
must only panic explicitly

import json { Json }

pub const max_routers = 1_000
pub const max_links = 10_000
pub const max_metric = 65_535

const name_characters = ascii_set_where(c => c.is_letter() or c.is_digit() or "._:-".has(c))

// Names appear in paths, so one can't have a slash or be "..".
pub type Name = Text
  where 1 <= it.size <= 64 and it.skip(0, name_characters) == it.size and not it.starts_with("."),
    "must be 1 to 64 letters, digits or ._:- and not begin with a dot"

pub type Metric = u16 where 1 <= it <= max_metric

// A link carries traffic both ways. `metric` is its cost from `from` to `to`, and back too unless
// there's a `reverse_metric`.
pub data Link is Json { id: Name, from: Name, to: Name, metric: Metric, reverse_metric: Metric? }

pub type RouterList = List<Name> where it.size <= max_routers
pub type LinkList = List<Link> where it.size <= max_links

// Only the `tunnel_routers` begin or end tunnels, though any router may carry one.
pub data Description is Json {
  routers: RouterList,
  links: LinkList,
  tunnel_routers: List<Name>? = none,
}

fn Description.lists_for_tunnels(self, name: Name) -> Bool {
  @tunnel_routers is some(listed) and listed.has(name)
}

// Each has the position, in its own list, of the entry that's at fault.
pub type Flaw =
  | repeated_router(Size)
  | repeated_link(Size)
  | unknown_router(Size)
  | link_to_itself(Size)
  | unknown_tunnel_router(Size)
  | repeated_tunnel_router(Size)

// One direction of a link. Its link and routers are positions in a Topology's lists. They're
// small because a plan holds two hops for each pair of routers.
pub data Hop { link: u16, from: u16, to: u16, metric: Metric }

pub type Topology {
  pub readonly routers: List<Name>,
  pub readonly links: List<Name>,
  pub readonly hops: List<Hop>,
  pub readonly hops_from: List<List<Hop>>,    // by router
  pub readonly is_tunnel_router: List<Bool>,  // by router
}
  claim @routers.size <= max_routers
  // Failures and repairs go by name, so each name stands for one router or one link.
  claim @routers.all_distinct(name => name) and @links.all_distinct(id => id)
  claim every hop in @hops {
    hop.link < @links.size and hop.from < @routers.size and hop.to < @routers.size
  }
  claim @hops_from.size == @routers.size and @is_tunnel_router.size == @routers.size
  claim every hop in @hops { @hops_from[hop.from].has(hop) }
  claim every router, leaving in @hops_from {
    every hop in leaving { hop.from == router and @hops.has(hop) }
  }
  claim every leaving in @hops_from { is_in_link_order(leaving) }

// Ties between hops go to the link that comes first in the upload.
pub spec fn is_in_link_order(hops: [Hop]) -> Bool {
  every later in 0..hops.size {
    every earlier in 0..later { hops[earlier].link < hops[later].link }
  }
}

// Whether this has just the upload's routers, tunnel routers and links, and two hops for each link:
// there and back.
pub fn Topology.is_graph_of(self, upload: Description) -> Bool {
  @routers == upload.routers
    and (every at, name in @routers { @is_tunnel_router[at] == upload.lists_for_tunnels(name) })
    and @links.size == upload.links.size
    and @hops.size == 2 * upload.links.size
    and (every at, link in upload.links { @links[at] == link.id })
    and every at, hop in @hops {
      hop.link == at / 2 and is_direction(upload, hop, at % 2 == 1)
    }
}

// Whether the hop has the ends of its link, and the metric for that direction.
fn is_direction(upload: Description, hop: Hop, is_back: Bool) -> Bool {
  link = upload.links.get(hop.link) else return false
  from = upload.routers.get(hop.from) else return false
  to = upload.routers.get(hop.to) else return false
  if is_back {
    from == link.to and to == link.from and hop.metric == (link.reverse_metric else link.metric)
  } else {
    from == link.from and to == link.to and hop.metric == link.metric
  }
}

spec fn Description.is_flawless(self) -> Bool {
  @routers.all_distinct(name => name)
    and @links.all_distinct(link => link.id)
    and (every link in @links {
      @routers.has(link.from) and @routers.has(link.to) and link.from != link.to
    })
    and if @tunnel_routers is some(listed) {
      listed.all_distinct(name => name) and every name in listed { @routers.has(name) }
    }
}

pub fn Topology.of(description: Description) -> Topology {
  claim succeeds == description.is_flawless()
  claim if succeeds { result.is_graph_of(description) }

  var positions = Map<Text, u16>()
  for at, name in description.routers {
    invariant every known, position in positions {
      position < at and description.routers[position] == known
    }

    invariant every done in 0..at { positions.get(description.routers[done]) == some(u16(done)) }

    if positions.has(name) { fail Flaw.repeated_router(at) }
    positions[name] = u16(at)
  }

  var ids = Set<Text>(), hops = List<Hop>()
  for at, link in description.links {
    invariant every hop in hops {
      hop.link < at and hop.from < description.routers.size and hop.to < description.routers.size
    }

    invariant hops.size == 2 * at
    invariant every later in 0..hops.size {
      every earlier in 0..later {
        if hops[earlier].from == hops[later].from { hops[earlier].link < hops[later].link }
      }
    }

    invariant every done, hop in hops {
      hop.link == done / 2 and is_direction(description, hop, done % 2 == 1)
    }

    invariant every id in ids {
      any done in 0..at { description.links[done].id == id }
    }

    invariant every done in 0..at { ids.has(description.links[done].id) }
    invariant description.links[..at].all_distinct(link => link.id)

    if ids.has(link.id) { fail Flaw.repeated_link(at) }
    ids.add(link.id)
    from = positions.get(link.from) else fail Flaw.unknown_router(at)
    to = positions.get(link.to) else fail Flaw.unknown_router(at)
    if from == to { fail Flaw.link_to_itself(at) }
    hops.push(Hop { link: u16(at), from, to, metric: link.metric })
    hops.push(Hop {
      link: u16(at),
      from: to,
      to: from,
      metric: link.reverse_metric else link.metric,
    })
  }

  hops_from = List.filled_by(description.routers.size, at => hops.filter(hop => hop.from == at))
  links = description.links.map(link => link.id)
  is_tunnel_router = flag_tunnel_routers(description.routers, description.tunnel_routers else [])
  Topology { routers: description.routers, links, hops, hops_from, is_tunnel_router }
}

fn flag_tunnel_routers(routers: [Name], listed: [Name]) -> List<Bool> {
  claim succeeds
    == (listed.all_distinct(name => name) and every name in listed { routers.has(name) })
  claim if succeeds {
    result.size == routers.size and every at, name in routers { result[at] == listed.has(name) }
  }

  for at, name in listed {
    if not routers.has(name) { fail Flaw.unknown_tunnel_router(at) }
    if listed[..at].has(name) { fail Flaw.repeated_tunnel_router(at) }
  }

  routers.map(name => listed.has(name))
}
