import ./sketch { described, drawn }

fn planned(network: Str) -> Frozen<Plan> { Frozen.of(Plan.of(drawn(network))) }

fn is_allowed(before: State, after: State) -> Bool {
  var tx = saved_state.fake_tx("", Moment.epoch())
  saved_state.run_rules(before, after, edit tx)
  tx.broken_rule is none
}

test "a plan that's finished after a later upload is dropped" {
  var state = State {}
  (first, second) = (state.upload(described("A-B 1")), state.upload(described("C-D 1")))
  state.adopt(first, planned("A-B 1"))
  expect state.version_in_use == 0 and state.is_recomputing()
  state.adopt(second, planned("C-D 1"))
  state.adopt(first, planned("A-B 1"))
  expect state.plan().distances.topology.routers == ["C", "D"] and not state.is_recomputing()
  expect state.uploads.size() == 1 and state.plans.size() == 1
}

test "the rules refuse an overtaken upload and a reused version" {
  before = State { last_version: 3, version_in_use: 1 }
  expect is_allowed(before, State { last_version: 3, version_in_use: 3, revision: 1 })
  expect not is_allowed(before, State { last_version: 3, version_in_use: 2, revision: 1 })
  expect not is_allowed(before, State { last_version: 2, version_in_use: 1 })
}

test "a failure may name what's in use or what's being planned, and outlasts both" {
  var state = State {}
  state.adopt(state.upload(described("A-B 1")), planned("A-B 1"))
  pending = state.upload(described("C-D 1"))
  expect state.knows(:link, "A-B") and state.knows(:link, "C-D") and state.knows(:router, "D")
  expect not state.knows(:link, "A") and not state.knows(:router, "A-B")

  state.report(:link, "A-B", Moment.epoch())
  state.adopt(pending, planned("C-D 1"))
  expect state.has_failed(:link, "A-B") and not state.knows(:link, "A-B")
}

test "the rules refuse an upload that loses a failure" {
  var before = State {}
  kind = each(Kind.all)
  before.report(kind, "A", Moment.epoch())
  var after = copy before
  after.clear(kind, "A")
  expect is_allowed(before, after)
  _ = after.upload(described("A-B 1"))
  expect not is_allowed(before, after)
}

test "the rules refuse a change that streams wouldn't hear of" {
  var after = State {}
  after.report(each(Kind.all), "A", Moment.epoch())
  expect is_allowed(State {}, after)
  after.revision = 0
  expect not is_allowed(State {}, after)
  expect not is_allowed(State { last_version: 1 }, State { last_version: 1, version_in_use: 1 })
}
