// The stored data, and the rules that it follows.
import server/rules
import server/saved_state { Tx }
import server/store
import ./plan { Plan }
import ./topology { Description, Topology }

// Uploads are numbered from 1, in the order that they're accepted. Version 0 is the empty network.
// While the last one is being planned, an earlier one stays in use. Only those two are kept.
pub type State {
  uploads: store.Table<Int, Description> = store.Table(),
  pub readonly last_version: Int = 0,
  pub readonly version_in_use: Int = 0,
  // A plan takes tens of megabytes and follows from its upload, so each start makes it again.
  plans: store.Table<Int, Frozen<Plan>, store.Unsaved> = store.Table(),
}

pub State is store.Tables

pub const database = saved_state.Database<State>.new()

pub fn State.is_recomputing(self) -> Bool { @version_in_use != @last_version }

pub fn State.description(self, version: Int) -> Description {
  if version == 0 { return Description { routers: [], links: [] } }
  @uploads.get(version) else panic("an upload is kept for as long as it's needed")
}

pub fn State.topology(self, version: Int) -> Topology {
  Topology.of(@description(version)) catch _ { panic("a flawed topology is never saved") }
}

pub fn State.plan(self) -> Frozen<Plan> {
  @plans.get(@version_in_use) else panic("main restores the plan before it serves")
}

// Saves a new topology, in place of any that's still waiting for its plan. Returns its version.
pub fn State.upload(edit self, description: Description) -> Int {
  if @is_recomputing() { @uploads.remove(@last_version) }
  @last_version += 1
  @uploads.put(@last_version, description)
  @last_version
}

// Puts an upload's plan to use, unless a later upload has overtaken it.
pub fn State.adopt(edit self, version: Int, plan: Frozen<Plan>) {
  if version != @last_version or not @is_recomputing() { return }
  @uploads.remove(@version_in_use)
  @plans.remove(@version_in_use)
  @version_in_use = version
  @plans.put(version, plan)
}

// Call this at the start, before any other change.
pub fn restore_plan() {
  saved = database.state()
  plan = Frozen.of(Plan.of(saved.topology(saved.version_in_use)))
  database.change(rules.no_caller(), (state, _) => state.plans.put(state.version_in_use, plan))
}

pub State is saved_state.Stored {
  keeps_members = true
  keeps_jobs = true

  // This runs after every change, whichever route or job made it.
  fn rules(before: State, after: State, edit tx: Tx) {
    tx.guard_rule("a version is never reused", before.last_version <= after.last_version)

    is_latest = after.version_in_use == before.version_in_use or not after.is_recomputing()
    kept_latest = tx.keeps_rule("an overtaken upload is never put to use", is_latest)
    proved require kept_latest
  }
}
