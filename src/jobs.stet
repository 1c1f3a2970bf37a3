// A job is one operation on some of an order's parts, on one machine.
import error
import server/store
import ./parts { Assignment, OfJob, Part, Work }
import ./state { State }
import ./tools { Tool }
import ./valid/records
import ./values { Span, Stamp }

pub data Job {
  machine: Text,
  order: Text,
  operation: Text,
  serials: List<Text>,
  runs: List<Run>,
  status: Status = :running,
}

pub type Status = running | finished | stopped

// One tool's share of a job: `count` of its serials, beginning at the position `first`.
pub data Run { tool: Text, minutes_per_part: Span, first: Size, count: Size }

fn Run.covers(self, position: Size) -> Bool { @first <= position < @first + @count }

// Returns none unless the job plans for this tool to cut this part.
pub fn Job.run_for(self, serial: Str, tool: Str) -> Run? {
  claim if result is some(run) { @runs.has(run) and run.tool == tool and @plans(serial, tool) }

  position = try @serials.find(serial)
  @runs.first_where(run => run.tool == tool and run.covers(position))
}

pub spec fn Job.plans(self, serial: Text, tool: Text) -> Bool {
  any position in 0..@serials.size { @serials[position] == serial and @plans_at(position, tool) }
}

spec fn Job.plans_at(self, position: Int, tool: Text) -> Bool {
  any run in @runs {
    run.tool == tool and run.first <= position < run.first + run.count
  }
}

pub data JobIndexes { running_on: store.Index<Text> }

pub JobIndexes is store.Indexes<Text, Job> {
  fn add_keys(edit self, _id: Text, job: Job) {
    if job.status is :running { @running_on.add_unique(job.machine) }
  }
}

// Looks up an id that's known to be a job's.
pub fn stored(state: State, id: Str) -> Job {
  state.jobs.get(id) else panic("a job is never removed")
}

// Reserves the job's minutes on its tools, and takes its parts out of their queue.
pub fn start(edit state: State, stamp: Stamp, id: Str, take job: Job) {
  proved require every run in job.runs { state.has_life_for(run) }
  claim if (old state).is_valid() and old job.status is :running { state.is_valid() }

  reserve_runs(edit state, job.runs)
  assign_parts(edit state, stamp, id, job)
  state.jobs.insert(id, job)
}

fn assign_parts(edit state: State, stamp: Stamp, id: Str, job: Job) {
  claim has_assigned(old state, state, id, job, job.serials.size)
  claim if records.are_valid(old state) { records.are_valid(state) }

  for at, serial in job.serials {
    invariant has_assigned(old state, state, id, job, at)
    invariant if records.are_valid(old state) { records.are_valid(state) }

    var part = parts.stored(state, serial)
    if not part.is_ready() { panic("a job's parts come from a queue, once each") }
    part.stage = :machining(Work { job: id, tools_left: job.tools_at(at) })
    assignment = Assignment { job: id, machine: job.machine, operation: job.operation }
    parts.save(edit state, serial, part, stamp, :assigned(assignment))
  }
}

fn Job.tools_at(self, position: Size) -> List<Text> {
  claim every tool: Text { result.has(tool) == @plans_at(position, tool) }

  @runs.filter(run => run.covers(position)).map(run => run.tool)
}

// The job's first `count` parts were ready, and now await the tools that it plans for them.
spec fn has_assigned(before: State, after: State, id: Text, job: Job, count: Int) -> Bool {
  0 <= count <= job.serials.size
    and changes_only_stages(before, after)
    and every serial: Text {
      job.serials[..count].has(serial) or after.parts.row(serial) == before.parts.row(serial)
    }
    and every position in 0..count {
      before.parts.row(job.serials[position]) is some(was)
        and was.is_ready()
        and after.parts.row(job.serials[position])?.stage is some(:machining(work))
        and work.job == id
        and every tool: Text { work.tools_left.has(tool) == job.plans_at(position, tool) }
    }
}

spec fn changes_only_stages(before: State, after: State) -> Bool {
  identical(after, State { ..before, parts: after.parts, history: after.history })
    and records.adds_no_cut_or_release(before, after)
    and every serial: Text {
      match (before.parts.row(serial), after.parts.row(serial)) {
        (none, none) => true
        (some(was), some(now)) => now
          == Part { ..was, stage: now.stage, event_count: now.event_count }
        else => false
      }
    }
}

fn reserve_runs(edit state: State, runs: [Run]) {
  proved require every run in runs { state.has_life_for(run) }
  claim identical(state, State { ..old state, tools: state.tools })
  claim every id: Text { is_reserved_within_life(old state, state, id) }

  for run in runs {
    tools.reserve(edit state, run.tool, run.minutes_per_part * run.count)
  }
}

spec fn is_reserved_within_life(before: State, after: State, id: Text) -> Bool {
  if after.tools.row(id) == before.tools.row(id) { return true }
  (some(was), some(now)) = (before.tools.row(id), after.tools.row(id)) else return false
  tool_type = before.tool_types.row(was.tool_type) else return false
  now == Tool { ..was, reserved_minutes: now.reserved_minutes }
    and now.used_minutes + now.reserved_minutes <= tool_type.allowed_minutes
}

// Puts the unfinished parts back in their queue, to have the whole operation done by a later job.
pub fn stop(edit state: State, stamp: Stamp, id: Str) {
  claim if succeeds and (old state).is_valid() { state.is_valid() }

  job = stored(state, id)
  if job.status is not :running { fail error.conflict("the job has ended", code: "job_ended") }

  return_parts(edit state, stamp, id)
  tools.cancel_reservations(edit state, job.machine)
  end(edit state, id, :stopped)
}

fn return_parts(edit state: State, stamp: Stamp, id: Str) {
  claim changes_only_stages(old state, state)
  claim if records.are_valid(old state) { records.are_valid(state) }
  claim every serial: Text {
    if is_in_job(old state, serial, id) {
      state.parts.row(serial)?.stage == :waiting
    } else {
      state.parts.row(serial) == (old state).parts.row(serial)
    }
  }

  serials = state.parts.all_with_key(it => it.job, id).keys()
  prove every serial: Text { serials.has(serial) == is_in_job(state, serial, id) }
  for at, serial in serials {
    invariant changes_only_stages(old state, state)
    invariant if records.are_valid(old state) { records.are_valid(state) }
    invariant every other: Text {
      if serials[..at].has(other) {
        state.parts.row(other)?.stage == :waiting
      } else {
        state.parts.row(other) == (old state).parts.row(other)
      }
    }

    part = Part { ..parts.stored(state, serial), stage: :waiting }
    parts.save(edit state, serial, part, stamp, :returned(OfJob { job: id }))
  }
}

spec fn is_in_job(state: State, serial: Text, job: Text) -> Bool {
  state.parts.row(serial)?.stage is some(:machining(work)) and work.job == job
}

pub fn finish_if_done(edit state: State, id: Str) {
  claim if (old state).is_valid() and (old state).jobs.row(id)?.status == :running {
    state.is_valid()
  }

  if state.parts.count_by(it => it.job, id) > 0 { return }
  prove every serial: Text { not is_in_job(state, serial, id) }
  end(edit state, id, :finished)
}

fn end(edit state: State, id: Str, status: Status) {
  if not state.jobs.update(id, job => { job.status = status }) { panic("a job is never removed") }
}
