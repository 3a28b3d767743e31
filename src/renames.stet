// Failures go by name, so an upload that renamed one would have repairs cross it. What the operator
// meant can't be known, so a rename is any upload that both leaves out something that's failed and
// brings in something new.
part of state

// A link is the same if its id and its two routers are, either way round and whatever its metrics.
spec fn has_link(upload: Description, link: Link) -> Bool {
  any other in upload.links {
    other.id == link.id
      and ((other.from == link.from and other.to == link.to)
        or (other.from == link.to and other.to == link.from))
  }
}

spec fn brings_in_new(last: Description, next: Description) -> Bool {
  (any router in next.routers { not last.routers.has(router) })
    or any link in next.links { not has_link(last, link) }
}

// Whether `next` leaves out something of the last upload that's failed, and brings in something
// new.
spec fn State.is_renamed_by(self, next: Description) -> Bool {
  last = @uploads.row(@last_version) else return false
  leaves_out_router = any router in last.routers {
    @has_failed(:router, router) and not next.routers.has(router)
  }

  leaves_out_link = any link in last.links {
    @has_failed(:link, link.id) and not has_link(next, link)
  }

  (leaves_out_router or leaves_out_link) and brings_in_new(last, next)
}

// No upload that's accepted has a healthy link take a failure over from the dead one.
pub proof fn State.leaves_failures_in_place(self, last: Description, next: Description) {
  require @uploads.row(@last_version) == some(last), not @is_renamed_by(next)
  require last.links.all_distinct(link => link.id), next.links.all_distinct(link => link.id)
  claim every dead in last.links {
    every link in next.links {
      if link.id == dead.id and @has_failed(:link, dead.id) {
        [link.from, link.to].has(dead.from) and [link.from, link.to].has(dead.to)
      }
    }
  }
}

pub data RenamedFailure { kind: Kind, name: Name }

fn State.failure_renamed_by(self, next: Description) -> RenamedFailure? {
  claim (result is not none) == @is_renamed_by(next)
  claim if result is some(found) { @has_failed(found.kind, found.name) }

  last = try @uploads.get(@last_version)
  if routers_only_in(next, last).is_empty() and links_only_in(next, last).is_empty() { return none }
  if routers_only_in(last, next).first_where(name => @has_failed(:router, name)) is some(name) {
    return RenamedFailure { kind: :router, name }
  }

  gone = links_only_in(last, next)
  link = try gone.first_where(link => @has_failed(:link, link.id))
  RenamedFailure { kind: :link, name: link.id }
}

fn routers_only_in(one: Description, other: Description) -> List<Name> {
  claim every router in one.routers { other.routers.has(router) or result.has(router) }
  claim every router in result { one.routers.has(router) and not other.routers.has(router) }

  others = Set.of(other.routers)
  one.routers.filter(router => not others.has(router))
}

fn links_only_in(one: Description, other: Description) -> List<Link> {
  claim every link in one.links { has_link(other, link) or result.has(link) }
  claim every link in result { one.links.has(link) and not has_link(other, link) }

  others = Set.of(other.links.map(link => (link.id, link.from, link.to)))
  one.links.filter(link => {
    not others.has((link.id, link.from, link.to)) and not others.has((link.id, link.to, link.from))
  })
}
