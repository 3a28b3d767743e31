// The stored data, and the rules that it follows.
import server/saved_state { Tx }
import server/store
import ./topology { Description }

pub type State {
  uploads: store.Table<Int, Description> = store.Table(),  // by version
  last_version: Int = 0,
}

pub State is store.Tables

pub const database = saved_state.Database<State>.new()

// Replaces the topology, and returns the new one's version.
pub fn State.upload(edit self, description: Description) -> Int {
  @uploads.remove(@last_version)
  @last_version += 1
  @uploads.put(@last_version, description)
  @last_version
}

pub State is saved_state.Stored {
  keeps_members = true

  // This runs after every change, whichever route or job made it.
  fn rules(before: State, after: State, edit tx: Tx) {
    tx.guard_rule("a version is never reused", before.last_version <= after.last_version)
  }
}
