// Machines claim jobs, and report on them.
import error
import json { Json }
import server/http { Request, Response, SignedIn }
import server/verbs { Verbs }
import ./pages { Page, Wanted }
import /src/access
import /src/cuts { SentCut }
import /src/dispatch { JobSize, largest_job }
import /src/jobs { Job, Status }
import /src/parts
import /src/state { database, State }
import /src/tools
import /src/values { Minutes }

pub fn add_routes(edit router: http.Router<Text>) {
  router.write("POST /claims", claim_job)
  router.read("GET /jobs", list_running)
  router.read("GET /jobs/:id", show)
  router.write("POST /jobs/:id/cuts", report_cuts)
  router.write("POST /jobs/:id/stop", stop)
}

data JobView is Json {
  id: Text,
  machine: Text,
  order: Text,
  operation: Text,
  status: Status,
  tools: List<RunView>,
  parts: List<JobPart>,
}

data RunView { tool: Text, parts: Int, minutes: Minutes, is_broken: Bool }
data JobPart { serial: Text, tools_left: List<Text>, is_held: Bool }

fn view(state: State, id: Str, job: Job) -> JobView {
  JobView {
    id,
    machine: job.machine,
    order: job.order,
    operation: job.operation,
    status: job.status,
    tools: job.runs.map(run => {
      RunView {
        tool: run.tool,
        parts: run.count,
        minutes: run.minutes_per_part * run.count,
        is_broken: tools.stored(state, run.tool).is_broken(),
      }
    }),
    parts: job.serials.map(serial => {
      part = parts.stored(state, serial)
      JobPart {
        serial,
        tools_left: part.work_in(id)?.tools_left else [],
        is_held: part.status() is :held,
      }
    }),
  }
}

fn find_view(state: State, id: Str) -> JobView { view(state, id, error.found(state.jobs.get(id))) }

type Magazine = List<Text>
  where it.size <= 500 and Set.of(it).size == it.size, "must list up to 500 different tools"

data Claim is Json { tools: Magazine, max_parts: JobSize = largest_job }
data Claimed { job: JobView? }
Claimed is Json { writes_null = true }

fn claim_job(caller: SignedIn<Text>, request: Request, sent: Claim) -> Response {
  database.write(request, caller, (state, tx) => {
    stamp = access.permit(state, tx, :run_machine)
    started = dispatch.claim_job(edit state, edit tx, stamp, sent.tools, sent.max_parts)
    http.json_of(200, Claimed { job: started.map(id => find_view(state, id)) })
  })
}

data JobSummary is Json { id: Text, machine: Text, order: Text, operation: Text }

fn list_running(_: SignedIn<Text>, request: Request, wanted: Wanted) -> Page<JobSummary> {
  database.read(request, state => {
    pages.of(state.jobs.all_by(it => it.running_on).page(wanted.from, wanted.limit, (id, job) => {
      JobSummary { id, machine: job.machine, order: job.order, operation: job.operation }
    }))
  })
}

fn show(_: SignedIn<Text>, request: Request, id: Str) -> JobView {
  database.read(request, state => find_view(state, id))
}

type SentCuts = List<SentCut> where it.size <= 1_000, "must list up to 1,000 cuts"
data CutReport is Json { cuts: SentCuts }

fn report_cuts(caller: SignedIn<Text>, request: Request, id: Str, sent: CutReport) -> Response {
  database.write(request, caller, (state, tx) => {
    job = error.found(state.jobs.get(id))
    stamp = access.permit_report(state, tx, job)
    cuts.report(edit state, stamp, id, sent.cuts)
    http.json_of(200, find_view(state, id))
  })
}

fn stop(caller: SignedIn<Text>, request: Request, id: Str) -> Response {
  database.write(request, caller, (state, tx) => {
    job = error.found(state.jobs.get(id))
    jobs.stop(edit state, access.permit_report(state, tx, job), id)
    http.json_of(200, find_view(state, id))
  })
}
