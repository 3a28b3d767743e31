// Makes plans on background workers, so that requests and streams are served meanwhile.
import cores
import error
import json { Json }
import tasks
import server/http
import server/jobs
import server/saved_state { Tx }
import server/work_queue
import ./plan { Plan }
import ./state { State, database }
import ./topology { Topology }

pub locked port Planners = work_queue.Queue<Frozen<Topology>, Frozen<Plan>>

pub const max_waiting = 1_000

// Large topologies take turns on one worker, so a small one never waits for them.
const worker_count = 2

pub fn add_workers(edit router: http.Router<Text>) {
  router.background(() => tasks.each_index(worker_count, _ => work_queue.worker(Planners, work)))

  // An upload that's been accepted is tried until it has its plan, or a later one overtakes it. A
  // ring's tunnels take seconds, so on a slow machine the usual minute could cut off every try.
  router.background(() => {
    options = jobs.Options { max_concurrent: 1, give_up: :not_ever, try_timeout: 10m }
    Recomputations {}.run(database, :exact, recompute, save, options)
  })
}

fn work(topology: Frozen<Topology>) -> Frozen<Plan> {
  cores.compute(() => Frozen.of(Plan.of(topology))) else fail error.unavailable()
}

// Planning searches the whole network once for each router. Up to here that takes milliseconds.
pub fn is_large(topology: Topology) -> Bool {
  topology.routers.size * (topology.routers.size + topology.links.size) > 100_000
}

pub fn plan_now(take topology: Topology) -> Frozen<Plan> {
  work_queue.call(Planners, Frozen.of(topology))
}

// The workers' queue is only in memory. This one is saved with the upload, so that a recomputation
// is started again after a crash.
data Recomputations {}
data Recomputation { version: Int }
Recomputation is Json { is_saved = true }

Recomputations is jobs.Queue {
  name = "recomputations"
  Value = Recomputation
}

pub fn plan_later(edit tx: Tx, version: Int) {
  Recomputations {}.add(edit tx, "topology", Recomputation { version })
}

// Returns none if a later upload has overtaken this one.
fn recompute(job: jobs.Job<Recomputation>) -> Frozen<Plan>? {
  topology = {
    saved = database.state()
    if job.value.version != saved.last_version { return none }
    saved.topology(job.value.version)
  }

  plan_now(topology)
}

fn save(edit state: State, edit _tx: Tx, job: Recomputation, answer: Frozen<Plan>?) {
  if answer is some(plan) { state.adopt(job.version, plan) }
}
