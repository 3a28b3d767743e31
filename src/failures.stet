// The routes by which monitors and agents report failures, and clear them.
import error
import json { Json }
import server/http { Request, Response }
import server/saved_state
import server/store
import server/verbs { Verbs }
import ./access { Monitor, Reporter, for_machines }
import ./holds
import ./state { Kind, database }
import ./topology { Name }

pub fn add_routes(edit router: http.Router<Text>) {
  router.with(for_machines, group => {
    group.read("GET /failures", list)
    group.write("DELETE /failures/:kind/:name", clear)

    // A busy server would skip a report whose sender has hung up. It may still skip such a clear,
    // which errs on the safe side.
    group.with(http.Options { slow: :finish }, reports => {
      reports.write("PUT /failures/:kind/:name", report)
    })
  })
}

data Failure is Json { name: Text, reported_at: Moment }
data Failures is Json { links: List<Failure>, routers: List<Failure> }

fn listed(failed: store.Table<Text, Moment>) -> List<Failure> {
  failed.all().map(row => Failure { name: row.key(), reported_at: row.value() })
}

fn list(_: Monitor, request: Request) -> Failures {
  database.read(request, state => {
    Failures { links: listed(state.failed_links), routers: listed(state.failed_routers) }
  })
}

// Several monitors and agents may report one failure, so a repeat succeeds.
fn report(reporter: Reporter, request: Request, kind: Kind, name: Name) -> Response {
  claim if succeeds {
    after saved_state.Database.write returned _ { holds.await_tables_before returned _ }
  }

  reply = database.write(request, reporter.by, (state, tx) => {
    authority = reporter.confirm(state, tx.members, kind, name)
    if not state.has_failed(kind, name) and not state.knows(kind, name) {
      fail error.new(404, code: "not_in_topology")
    }

    tx.allow_when_full()  // Traffic depends on it, and the topology limits how many there are.
    state.report(authority, kind, name, tx.now)
    http.empty(204)
  })

  holds.await_tables_before(database.state().revision)
  reply
}

fn clear(reporter: Reporter, request: Request, kind: Kind, name: Name) -> Response {
  database.write(request, reporter.by, (state, tx) => {
    authority = reporter.confirm(state, tx.members, kind, name)
    state.clear(authority, kind, name)
    http.empty(204)
  })
}
