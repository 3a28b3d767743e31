import ./sketch { described, drawn }

fn planned(network: Str) -> Frozen<Plan> { Frozen.of(Plan.of(drawn(network))) }

fn is_allowed(before: State, after: State) -> Bool {
  var tx = saved_state.fake_tx("", Moment.epoch())
  saved_state.run_rules(before, after, edit tx)
  tx.broken_rule is none
}

test "a plan that's finished after a later upload is dropped" {
  var state = State {}
  (first, second) = (state.upload(described("A-B 1")), state.upload(described("C-D 1")))
  state.adopt(first, planned("A-B 1"))
  expect state.version_in_use == 0 and state.is_recomputing()
  state.adopt(second, planned("C-D 1"))
  state.adopt(first, planned("A-B 1"))
  expect state.plan().distances.topology.routers == ["C", "D"] and not state.is_recomputing()
  expect state.uploads.size() == 1 and state.plans.size() == 1
}

test "the rules refuse an overtaken upload and a reused version" {
  before = State { last_version: 3, version_in_use: 1 }
  expect is_allowed(before, State { last_version: 3, version_in_use: 3 })
  expect not is_allowed(before, State { last_version: 3, version_in_use: 2 })
  expect not is_allowed(before, State { last_version: 2, version_in_use: 1 })
}
