import ./sketch { described, drawn }

fn planned(network: Str) -> Frozen<Plan> { Frozen.of(Plan.of(drawn(network))) }

// Returns the name of the rule that refuses a change.
fn refusal(before: State, after: State, caller: Str = "ann") -> Text? {
  var tx = saved_state.fake_tx(caller, Moment.epoch())
  saved_state.run_rules(before, after, edit tx)
  tx.broken_rule.map(broken => Text(broken.text()))
}

fn in_use(network: Str) -> State {
  var state = State {}
  state.adopt(state.upload(described(network)), planned(network))
  state
}

test "a plan that's finished after a later upload is dropped" {
  var state = State {}
  (first, second) = (state.upload(described("A-B 1")), state.upload(described("C-D 1")))
  state.adopt(first, planned("A-B 1"))
  expect state.version_in_use == 0 and state.is_recomputing()
  state.adopt(second, planned("C-D 1"))
  state.adopt(first, planned("A-B 1"))
  expect state.plan().distances.topology.routers == ["C", "D"] and not state.is_recomputing()
  expect state.uploads.size() == 1 and state.plans.size() == 1
}

test "the rules refuse an overtaken upload and a reused version" {
  var before = in_use("A-B 1")
  (overtaken, latest) = (before.upload(described("A-B 2")), before.upload(described("A-B 3")))
  var after = copy before
  after.adopt(latest, planned("A-B 3"))
  expect refusal(before, after) is none
  after.version_in_use = overtaken
  expect refusal(before, after) == "an overtaken upload is never put to use"
  rewound = State { ..copy before, last_version: overtaken }
  expect refusal(before, rewound) == "a version is never reused"
}

test "the rules refuse a plan that isn't the upload's" {
  wrong_plan = "the plan in use is that of the upload in use"
  var before = in_use("A-B 1")
  version = before.upload(described("A-B 2"))
  var after = copy before
  match each(0..4) {
    0 => after.adopt(version, planned("A-B 1"))
    1 => after.uploads.put(1, described("A-B 9"))
    2 => after.uploads.remove(1)
    else => after.plans.remove(1)
  }

  after.revision += 1
  expect refusal(before, after) == wrong_plan
}

test "a failure may name what's in use or what's being planned, and outlasts both" {
  var state = in_use("A-B 1")
  pending = state.upload(described("C-D 1"))
  expect state.knows(:link, "A-B") and state.knows(:link, "C-D") and state.knows(:router, "D")
  expect not state.knows(:link, "A") and not state.knows(:router, "A-B")

  state.report(:monitor, :link, "A-B", Moment.epoch())
  state.adopt(pending, planned("C-D 1"))
  expect state.has_failed(:link, "A-B") and not state.knows(:link, "A-B")
}

// The links that a router's agent may report, of all those that the next tests name.
fn links_of(state: State, router: Str) -> List<Str> {
  ["A-B", "B-C", "A-C", "A-D"].filter(id => Authority.agent(router).allows(state, :link, id))
}

test "a router's own links are those in use or being planned, and not an overtaken upload's" {
  expect links_of(State {}, "A").is_empty()
  var state = in_use("A-B 1, B-C 1")
  expect links_of(state, "A") == ["A-B"] and links_of(state, "B") == ["A-B", "B-C"]
  expect links_of(state, "a").is_empty()

  _ = state.upload(described("A-C 1"))
  expect links_of(state, "A") == ["A-B", "A-C"]
  pending = state.upload(described("A-D 1"))
  expect links_of(state, "A") == ["A-B", "A-D"]
  state.adopt(pending, planned("A-D 1"))
  expect links_of(state, "A") == ["A-D"]
}

test "an id that's moving to other routers belongs to both pairs until its plan is in use" {
  var state = in_use("A-B 1, C, D, E"), moved = described("C-D 1, A, B, E")
  moved.links[0].id = "A-B"
  pending = state.upload(moved)
  expect moved.routers.filter(router => links_of(state, router) == ["A-B"]) == ["C", "D", "A", "B"]
  state.adopt(pending, Frozen.of(Plan.of(Topology.of(moved))))
  expect moved.routers.filter(router => links_of(state, router) == ["A-B"]) == ["C", "D"]
}

test "the rules refuse an upload that loses a failure" {
  var before = State {}
  kind = each(Kind.all)
  before.report(:monitor, kind, "A", Moment.epoch())
  var after = copy before
  after.clear(:monitor, kind, "A")
  expect refusal(before, after) is none
  _ = after.upload(described("A-B 1"))
  expect refusal(before, after) == "an upload or a recomputation leaves the failures as they were"
}

test "the rules refuse to let the server end a failure by itself" {
  var before = State {}
  kind = each(Kind.all)
  before.report(:monitor, kind, "A", Moment.epoch())
  var after = copy before
  after.clear(:monitor, kind, "A")
  expect refusal(before, after, caller: "") == "no job or restart ends a failure"
}

test "the rules refuse a change that streams wouldn't hear of" {
  var after = State {}
  after.report(:monitor, each(Kind.all), "A", Moment.epoch())
  expect refusal(State {}, after) is none
  after.revision = 0
  unheard = "streams hear of each new plan and each change to the failures"
  expect refusal(State {}, after) == unheard
  expect refusal(State {}, State { ..in_use("A-B 1"), revision: 0 }) == unheard
}
