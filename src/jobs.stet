// A job is one operation on some of an order's parts, on one machine.
import error
import server/store
import ./parts { Assignment, OfJob, Part, Work }
import ./state { State }
import ./tools { Tool }
import ./values { Span, Stamp }

pub data Job {
  machine: Text,
  order: Text,
  operation: Text,
  serials: List<Text>,
  runs: List<Run>,
  status: Status = :running,
}

pub type Status = running | finished | stopped

// One tool's share of a job: `count` of its serials, beginning at the position `first`.
pub data Run { tool: Text, minutes_per_part: Span, first: Size, count: Size }

fn Run.covers(self, position: Size) -> Bool { @first <= position < @first + @count }

// Returns none unless the job plans for this tool to cut this part.
pub fn Job.run_for(self, serial: Str, tool: Str) -> Run? {
  position = try @serials.find(serial)
  @runs.first_where(run => run.tool == tool and run.covers(position))
}

pub data JobIndexes { running_on: store.Index<Text> }

pub JobIndexes is store.Indexes<Text, Job> {
  fn add_keys(edit self, _id: Text, job: Job) {
    if job.status is :running { @running_on.add_unique(job.machine) }
  }
}

// Reserves the job's minutes on its tools, and takes its parts out of their queue.
pub fn start(edit state: State, stamp: Stamp, id: Str, take job: Job) {
  proved require every run in job.runs { state.has_life_for(run) }

  reserve_runs(edit state, job.runs)
  for at, serial in job.serials {
    invariant every other: Text {
      is_kept_or_assigned((old state).parts.row(other), state.parts.row(other))
    }

    var part = parts.stored(state, serial)
    if not part.is_ready() { panic("a job's parts come from a queue, once each") }
    runs = job.runs.filter(run => run.covers(at))
    part.stage = :machining(Work { job: id, tools_left: runs.map(run => run.tool) })
    assignment = Assignment { job: id, machine: job.machine, operation: job.operation }
    parts.save(edit state, serial, part, stamp, :assigned(assignment))
  }

  state.jobs.insert(id, job)
}

spec fn is_kept_or_assigned(before: Part?, after: Part?) -> Bool {
  (some(was), some(now)) = (before, after) else return before == after
  now == was or (was.is_ready() and now.stage is :machining(_))
}

fn reserve_runs(edit state: State, runs: [Run]) {
  proved require every run in runs { state.has_life_for(run) }
  claim identical(state, State { ..old state, tools: state.tools })
  claim every id: Text { is_reserved_within_life(old state, state, id) }

  for run in runs {
    tools.reserve(edit state, run.tool, run.minutes_per_part * run.count)
  }
}

spec fn is_reserved_within_life(before: State, after: State, id: Text) -> Bool {
  if after.tools.row(id) == before.tools.row(id) { return true }
  (some(was), some(now)) = (before.tools.row(id), after.tools.row(id)) else return false
  tool_type = before.tool_types.row(was.tool_type) else return false
  now == Tool { ..was, reserved_minutes: now.reserved_minutes }
    and now.used_minutes + now.reserved_minutes <= tool_type.allowed_minutes
}

// Puts the unfinished parts back in their queue, to have the whole operation done by a later job.
pub fn stop(edit state: State, stamp: Stamp, id: Str, job: Job) {
  if job.status is not :running { fail error.conflict("the job has ended", code: "job_ended") }

  for serial in state.parts.all_with_key(it => it.job, id).keys() {
    part = Part { ..parts.stored(state, serial), stage: :waiting }
    parts.save(edit state, serial, part, stamp, :returned(OfJob { job: id }))
  }

  tools.cancel_reservations(edit state, job.machine)
  end(edit state, id, :stopped)
}

pub fn end(edit state: State, id: Str, status: Status) {
  if not state.jobs.update(id, job => { job.status = status }) { panic("a job is never removed") }
}
