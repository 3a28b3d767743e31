// The routes by which each router's agent gets its repairs.
import error
import server/http { Request }
import server/verbs { Verbs }
import ./access { Agent, for_machines }
import ./events { table_for }
import ./feed
import ./repair_table { RepairTable }
import ./state { database }
import ./turns

// A router with a thousand neighbors searches the network once for each.
const cpu_per_table = 5s

// A stream is cut off if it uses up its CPU time between two sends. It may spend all of the time
// from one heartbeat to the next on tables that haven't changed, and then have one to finish.
const stream_cpu = feed.heartbeat + cpu_per_table

pub fn add_routes(edit router: http.Router<Text>) {
  router.with(http.Options { ..for_machines, cpu: cpu_per_table }, group => {
    group.read("GET /routers/:router/repairs", show)
  })

  router.with(http.Options { ..for_machines, cpu: stream_cpu }, group => {
    group.stream("GET /routers/:router/repairs/stream", feed.open)
  })
}

fn show(agent: Agent, request: Request) -> RepairTable {
  turns.for_request(() => database.read(request, state => table_for(state, agent.router)))
    else fail error.unavailable()
}
