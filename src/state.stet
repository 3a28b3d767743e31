// The stored data, and the rules that it follows.
import server/rules
import server/saved_state { Tx }
import server/store
import ./plan { Plan }
import ./topology { Description, Topology }

// Uploads are numbered from 1, in the order that they're accepted. Version 0 is the empty network.
pub type State {
  uploads: store.Table<Int, Description> = store.Table(),
  pub readonly last_version: Int = 0,
  // A plan takes tens of megabytes and follows from its upload, so each start makes it again.
  plans: store.Table<Int, Frozen<Plan>, store.Unsaved> = store.Table(),
}

pub State is store.Tables

pub const database = saved_state.Database<State>.new()

pub fn State.description(self, version: Int) -> Description {
  if version == 0 { return Description { routers: [], links: [] } }
  @uploads.get(version) else panic("an upload is kept for as long as it's needed")
}

pub fn State.plan(self) -> Frozen<Plan> {
  @plans.get(@last_version) else panic("main restores the plan before it serves")
}

// Replaces the topology and its plan.
pub fn State.upload(edit self, description: Description, plan: Frozen<Plan>) {
  @uploads.remove(@last_version)
  @plans.remove(@last_version)
  @last_version += 1
  @uploads.put(@last_version, description)
  @plans.put(@last_version, plan)
}

// Call this at the start, before any other change.
pub fn restore_plan() {
  saved = database.state()
  topology = Topology.of(saved.description(saved.last_version)) catch _ {
    panic("a flawed topology is never saved")
  }

  plan = Frozen.of(Plan.of(topology))
  database.change(rules.no_caller(), (state, _) => state.plans.put(state.last_version, plan))
}

pub State is saved_state.Stored {
  keeps_members = true

  // This runs after every change, whichever route or job made it.
  fn rules(before: State, after: State, edit tx: Tx) {
    tx.guard_rule("a version is never reused", before.last_version <= after.last_version)
  }
}
