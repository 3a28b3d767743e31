// The routes by which operators upload the topology.
import error
import json { Json }
import server/http { Request, Response, SignedIn }
import server/verbs { Verbs }
import ./plan { Plan }
import ./state { database }
import ./topology { Description, Flaw, Topology }

pub fn add_routes(edit router: http.Router<Text>) {
  // The largest topology takes 3 MB, and this leaves room to indent it.
  router.with(http.Options { max_body: 8 << 20, cpu: 2s }, group => {
    // allow(mass-assignment): a description is the operator's own, in every field
    group.write("PUT /topology", upload)
  })
}

fn refusal(flaw: Flaw) -> error.Error {
  match flaw {
    :repeated_router(at) =>
      error.bad_request("routers[{at}] repeats an earlier name", code: "repeated_router")
    :repeated_link(at) =>
      error.bad_request("links[{at}] repeats an earlier id", code: "repeated_link")
    :unknown_router(at) =>
      error.bad_request("links[{at}] ends at a router that isn't listed", code: "unknown_router")
    :link_to_itself(at) =>
      error.bad_request("links[{at}] joins a router to itself", code: "link_to_itself")
  }
}

data Uploaded is Json { version: Int }

fn upload(operator: SignedIn<Text>, request: Request, description: Description) -> Response {
  topology = Topology.of(description) catch flaw { fail refusal(flaw) }
  plan = request.compute(() => Frozen.of(Plan.of(topology)))
  database.write(request, operator, (state, _) => {
    state.upload(description, plan)
    http.json_of(200, Uploaded { version: state.last_version })
  })
}
