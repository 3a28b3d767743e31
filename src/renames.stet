// Failures go by name, so an upload that renamed one would have repairs cross it. What the operator
// meant can't be known, so a rename is any upload that both leaves out something that's failed and
// brings in something new.
must only panic explicitly

import ./topology { Description, Link, Name }

// A link is the same if its id and its two routers are, either way round and whatever its metrics.
pub spec fn has_link(upload: Description, link: Link) -> Bool {
  any other in upload.links {
    other.id == link.id
      and ((other.from == link.from and other.to == link.to)
        or (other.from == link.to and other.to == link.from))
  }
}

pub spec fn brings_in_new(last: Description, next: Description) -> Bool {
  (any router in next.routers { not last.routers.has(router) })
    or any link in next.links { not has_link(last, link) }
}

pub fn routers_only_in(one: Description, other: Description) -> List<Name> {
  claim every router in one.routers { other.routers.has(router) or result.has(router) }
  claim every router in result { one.routers.has(router) and not other.routers.has(router) }

  others = Set.of(other.routers)
  one.routers.filter(router => not others.has(router))
}

pub fn links_only_in(one: Description, other: Description) -> List<Link> {
  claim every link in one.links { has_link(other, link) or result.has(link) }
  claim every link in result { one.links.has(link) and not has_link(other, link) }

  others = Set.of(other.links.map(link => (link.id, link.from, link.to)))
  one.links.filter(link => {
    not others.has((link.id, link.from, link.to)) and not others.has((link.id, link.to, link.from))
  })
}
