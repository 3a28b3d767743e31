// The stored data, and the rules that it follows.
must only panic explicitly

part renames

import json { Json }
import server/rules
import server/saved_state { Tx }
import server/store
import ./access { Authority }
import ./outage { Outage }
import ./plan { Plan }
import ./topology { Description, Link, Name, Topology }

// Uploads are numbered from 1, in the order that they're accepted. Version 0 is the empty network.
// While the last one is being planned, an earlier one stays in use. Only those two are kept.
pub type State {
  uploads: store.Table<Int, Description> = store.Table(),
  pub readonly last_version: Int = 0,
  pub readonly version_in_use: Int = 0,
  // A plan takes tens of megabytes and follows from its upload, so each start makes it again.
  plans: store.Table<Int, Frozen<Plan>, store.Unsaved> = store.Table(),
  // When each was first reported, by name.
  pub readonly failed_links: store.Table<Text, Moment> = store.Table(),
  pub readonly failed_routers: store.Table<Text, Moment> = store.Table(),
  pub readonly revision: Int = 0,  // Streams work their repairs out again when this changes.
}

pub State is store.Tables

pub const database = saved_state.Database<State>.new()

pub fn State.is_recomputing(self) -> Bool { @version_in_use != @last_version }

pub fn State.description(self, version: Int) -> Description {
  if version == 0 { return Description { routers: [], links: [] } }
  @uploads.get(version) else panic("an upload is kept for as long as it's needed")
}

pub fn State.topology(self, version: Int) -> Topology {
  Topology.of(@description(version)) catch _ { panic("a flawed topology is never saved") }
}

pub fn State.plan(self) -> Frozen<Plan> {
  @plans.get(@version_in_use) else panic("main restores the plan before it serves")
}

// Saves a new topology, in place of any that's still waiting for its plan. Returns its version.
pub fn State.upload(edit self, description: Description) -> Int {
  claim fails == (old self).is_renamed_by(description)
  claim if fails { identical(self, old self) }

  if @failure_renamed_by(description) is some(renamed) { fail renamed }
  if @is_recomputing() { @uploads.remove(@last_version) }
  @last_version += 1
  @uploads.put(@last_version, description)
  @last_version
}

// Puts an upload's plan to use, unless a later upload has overtaken it.
pub fn State.adopt(edit self, version: Int, plan: Frozen<Plan>) {
  if version != @last_version or not @is_recomputing() { return }
  @uploads.remove(@version_in_use)
  @plans.remove(@version_in_use)
  @version_in_use = version
  @plans.put(version, plan)
  @revision += 1
}

pub type Kind = link | router
pub Kind is Json

// Whether this is true of the topology in use, or of the one that's being planned.
fn State.any_upload(self, test: pure fn(Description) -> Bool) -> Bool {
  [@version_in_use, @last_version].any(version => @uploads.read(version, test) == true)
}

pub fn State.knows(self, kind: Kind, name: Str) -> Bool {
  @any_upload(upload => match kind {
    :link => upload.links.any(link => link.id[..] == name)
    :router => upload.routers.any(router => router[..] == name)
  })
}

// Whether the router is at either end of this link.
pub fn State.is_own_link(self, router: Str, id: Str) -> Bool {
  @any_upload(upload => {
    upload.links.any(
      link => (link.from[..] == router or link.to[..] == router) and link.id[..] == id
    )
  })
}

pub spec fn State.has_link_at(self, version: Int, router: Str, id: Str) -> Bool {
  upload = @uploads.row(version) else return false
  any link in upload.links {
    link.id[..] == id and (link.from[..] == router or link.to[..] == router)
  }
}

pub fn State.has_failed(self, kind: Kind, name: Str) -> Bool {
  match kind {
    :link => @failed_links.has(name)
    :router => @failed_routers.has(name)
  }
}

// Whether every link and router but this one is as it was.
spec fn State.has_other_failures_of(self, before: State, kind: Kind, name: Str) -> Bool {
  every other_kind: Kind {
    every other: Text {
      (other_kind == kind and other == name)
        or @has_failed(other_kind, other) == before.has_failed(other_kind, other)
    }
  }
}

pub fn State.report(edit self, by: Authority, kind: Kind, name: Str, now: Moment) {
  proved require by.allows(self, kind, name)
  claim @has_failed(kind, name)
  claim @has_other_failures_of(old self, kind, name)

  if @has_failed(kind, name) { return }
  match kind {
    :link => @failed_links.put(name, now)
    :router => @failed_routers.put(name, now)
  }

  @revision += 1
}

pub fn State.clear(edit self, by: Authority, kind: Kind, name: Str) {
  proved require by.allows(self, kind, name)
  claim not @has_failed(kind, name)
  claim @has_other_failures_of(old self, kind, name)

  if not @has_failed(kind, name) { return }
  match kind {
    :link => @failed_links.remove(name)
    :router => @failed_routers.remove(name)
  }

  @revision += 1
}

pub fn State.outage(self) -> Outage {
  claim every name: Text {
    result.links.has(name) == @has_failed(:link, name)
      and result.routers.has(name) == @has_failed(:router, name)
  }

  Outage {
    links: Set.of(@failed_links.all().keys()),
    routers: Set.of(@failed_routers.all().keys()),
  }
}

// Whether a stream that looked at `earlier` can trust the revision: either it has risen, or all
// that repairs are made from is the same. `rules` proves this of every change.
pub spec fn State.follows(self, earlier: State) -> Bool {
  @revision > earlier.revision
    or (@revision == earlier.revision
      and @version_in_use == earlier.version_in_use
      and identical(@failed_links, earlier.failed_links)
      and identical(@failed_routers, earlier.failed_routers)
      and if earlier.plans.row(@version_in_use) is some(plan) {
        identical(@plans.row(@version_in_use), some(plan))
      })
}

// A stream doesn't look after every change.
pub proof fn following_is_transitive(first: State, second: State, third: State) {
  require second.follows(first), third.follows(second)
  claim third.follows(first)
}

// Call this at the start, before any other change.
pub fn restore_plan() {
  saved = database.state()
  plan = Frozen.of(Plan.of(saved.topology(saved.version_in_use)))
  database.change(rules.no_caller(), (state, _) => {
    if not state.plans.has(state.version_in_use) { state.plans.put(state.version_in_use, plan) }
  })
}

fn State.has_failures_of(self, before: State) -> Bool {
  @failed_links.all_changes(before.failed_links, (_, _, _) => false)
    and @failed_routers.all_changes(before.failed_routers, (_, _, _) => false)
}

// Whether the plan in use, and the upload that it's for, are still the same.
fn State.has_network_of(self, before: State) -> Bool {
  @version_in_use == before.version_in_use
    and @plans.all_changes(before.plans, (version, _, _) => version != @version_in_use)
    and @uploads.all_changes(before.uploads, (version, _, _) => version != @version_in_use)
}

fn State.has_right_plan(self) -> Bool {
  plan = @plans.get(@version_in_use) else return false
  (@version_in_use == 0 or @uploads.has(@version_in_use))
    and plan.distances.topology.is_graph_of(@description(@version_in_use))
}

pub State is saved_state.Stored {
  keeps_members = true
  keeps_jobs = true

  // This runs after every change, whichever route or job made it.
  fn rules(before: State, after: State, edit tx: Tx) {
    tx.guard_rule("a version is never reused", before.last_version <= after.last_version)

    is_latest = after.version_in_use == before.version_in_use or not after.is_recomputing()
    kept_latest = tx.keeps_rule("an overtaken upload is never put to use", is_latest)
    proved require kept_latest

    is_same_network =
      after.last_version == before.last_version and after.version_in_use == before.version_in_use
    kept_failures = tx.keeps_rule(
      "an upload or a recomputation leaves the failures as they were",
      is_same_network or after.has_failures_of(before),
    )

    proved require kept_failures

    is_no_news = after.version_in_use == before.version_in_use and after.has_failures_of(before)
    kept_news = tx.keeps_rule(
      "streams hear of each new plan and each change to the failures",
      after.revision > before.revision or (after.revision == before.revision and is_no_news),
    )

    proved require kept_news
    if not tx.skips_proof {
      proved require after.follows(before)

      // No change saves an upload that renames a failure.
      proved require if after.last_version != before.last_version {
        after.uploads.row(after.last_version) is some(next) and not before.is_renamed_by(next)
      }
    }

    // A plan comes back through the workers' queue, which a proof can't follow.
    tx.guard_rule(
      "the plan in use is that of the upload in use",
      after.has_network_of(before) or after.has_right_plan(),
    )

    // A proof doesn't know that a caller's id is never empty.
    forgets_nothing = after.failed_links.all_old_rows(before.failed_links, _ => false)
      and after.failed_routers.all_old_rows(before.failed_routers, _ => false)
    tx.guard_rule("no job or restart ends a failure", forgets_nothing or tx.user_id != "")
  }
}
