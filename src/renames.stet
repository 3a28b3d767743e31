// Failures go by name, so an upload that renamed one would have repairs cross it. What the operator
// meant can't be known, so a rename is any upload that both leaves out something that's failed and
// brings in something new.
must only panic explicitly

import ./topology { Description, Link }

// A link is the same if its id and its two routers are, either way round and whatever its metrics.
pub spec fn has_link(upload: Description, link: Link) -> Bool {
  any other in upload.links {
    other.id == link.id
      and ((other.from == link.from and other.to == link.to)
        or (other.from == link.to and other.to == link.from))
  }
}

pub spec fn brings_in_new(last: Description, next: Description) -> Bool {
  (any router in next.routers { not last.routers.has(router) })
    or any link in next.links { not has_link(last, link) }
}
