// A job is one operation on some of an order's parts, on one machine.
part proofs/jobs

import error
import server/store
import ./old_data { all_track_progress }
import ./orders { Need }
import ./parts { Assignment, OfJob, Part, Work }
import ./progress { Progress }
import ./proofs/frames
import ./state { State }
import ./tools { Tool }
import ./valid/counted_cuts
import ./valid/minutes
import ./valid/operations { are_copies, has_type, needs_at, needs_of, still_needs }
import ./valid/records { event_count }
import ./valid/reports
import ./values { Span, Stamp, are_distinct }

pub data Job {
  machine: Text,
  order: Text,
  operation: Text,
  operation_position: Size? = none,  // set in every new job: see src/old_data.stet
  serials: List<Text>,
  runs: List<Run>,
  status: Status = :running,
  has_cut_keys: Bool = false,  // true of every new job: see src/old_data.stet
}

pub type Status = running | finished | stopped

// One tool's share of a job: `count` of its serials, beginning at the position `first`.
pub data Run { tool: Text, minutes_per_part: Span, first: Size, count: Size }

fn Run.covers(self, position: Size) -> Bool { @first <= position < @first + @count }

pub spec fn Run.includes(self, position: Int) -> Bool { @first <= position < @first + @count }

// The run that gives this part to this tool, or else to another copy of its type. A job has a run
// for each of its parts and each type that they still needed, with the order's minutes.
pub fn Job.run_for_type(self, state: State, serial: Str, tool: Str) -> Run? {
  claim if result is some(run) { @is_run_for(state, run, serial, tool) }
  claim if are_distinct(@serials) {
    (result is not none) == @plans_type(state, serial, tool)
      and if @plans(serial, tool) { result?.tool == tool }
  }

  position = try @serials.find(serial)
  if @runs.first_where(run => run.tool == tool and run.covers(position)) is some(own) { return own }

  tool_type = try state.tools.get(tool)?.tool_type
  @runs.first_where(run => run.covers(position) and tools.is_of_type(state, run.tool, tool_type))
}

// The order's minutes for a cut by any type in the job's operation, even one that has no run.
pub fn Job.minutes_for(self, state: State, serial: Str, tool: Str, run: Run?) -> Span? {
  proved require if run is some(planned) { @is_run_for(state, planned, serial, tool) }
  claim if run is some(planned) { result == planned.minutes_per_part }
  claim if @follows_operation(state) {
    (result is not none) == @accepts(state, serial, tool)
      and if result is some(span) { minutes.is_needed(state, tool, span.units, @needs(state)) }
  }

  if run is some(planned) { return planned.minutes_per_part }
  if not @serials.has(serial) { return none }
  tool_type = try state.tools.get(tool)?.tool_type
  orders.minutes_for(state, @order, try @operation_position, tool_type)
}

// Whether it's one of the job's parts, and a tool of a type in the job's operation.
pub spec fn Job.accepts(self, state: State, serial: Text, tool: Text) -> Bool {
  @serials.has(serial) and any need in @needs(state) { has_type(state, tool, need.tool_type) }
}

pub spec fn Job.needs(self, state: State) -> [Need] {
  position = @operation_position else return []
  needs_at(state, @order, position)
}

pub spec fn Job.plans(self, serial: Text, tool: Text) -> Bool {
  any position in 0..@serials.size { @serials[position] == serial and @plans_at(position, tool) }
}

// Whether the job plans for some tool of this one's type to cut this part.
pub spec fn Job.plans_type(self, state: State, serial: Text, tool: Text) -> Bool {
  any run in @runs { @is_run_for(state, run, serial, tool) }
}

pub spec fn Job.is_run_for(self, state: State, run: Run, serial: Text, tool: Text) -> Bool {
  @runs.has(run)
    and are_copies(state, run.tool, tool)
    and any position in 0..@serials.size { @serials[position] == serial and run.includes(position) }
}

spec fn Job.plans_at(self, position: Int, tool: Text) -> Bool {
  any run in @runs { run.tool == tool and run.includes(position) }
}

// The job's machine is idle and has its tools, and each run is for some of its parts.
pub spec fn Job.can_start(self, state: State) -> Bool {
  @status is :running and is_idle(state, @machine) and every run in @runs {
    run.count > 0
      and run.first + run.count <= @serials.size
      and state.tools.row(run.tool)?.machine == @machine
  }
}

pub spec fn is_idle(state: State, machine: Text) -> Bool {
  every id: Text {
    if state.jobs.row(id) is some(job) { job.status is not :running or job.machine != machine }
  }
}

// The job's runs are what each of its parts still needs.
pub spec fn Job.follows_order(self, state: State) -> Bool {
  @follows_operation(state) and every serial in @serials {
    state.parts.row(serial) is some(part)
      and part.order == @order
      and @operation_position == part.operation
      and @meets(state, needs_of(state, part), part.progress)
  }
}

// Each run has the minutes that the job's operation takes from its type of tool.
pub spec fn Job.follows_operation(self, state: State) -> Bool {
  state.orders.row(@order) is not none and @operation_position is not none and every run in @runs {
    minutes.is_needed(state, run.tool, run.minutes_per_part.units, @needs(state))
  }
}

// Each part gets a tool of each type that it lacks, and of no other.
pub spec fn Job.meets(self, state: State, needs: [Need], progress: Progress) -> Bool {
  every run in @runs {
    state.tools.row(run.tool) is some(tool) and progress.lacks(needs, tool.tool_type)
  }
    and every tool_type: Text {
      if progress.lacks(needs, tool_type) { @covers_type(state, tool_type) }
    }
}

pub spec fn Job.covers_type(self, state: State, tool_type: Text) -> Bool {
  every position in 0..@serials.size {
    any run in @runs {
      run.includes(position) and has_type(state, run.tool, tool_type)
    }
  }
}

pub data JobIndexes { running_on: store.Index<Text> }

pub JobIndexes is store.Indexes<Text, Job> {
  fn add_keys(edit self, _id: Text, job: Job) {
    if job.status is :running { @running_on.add_unique(job.machine) }
  }
}

// Looks up an id that's known to be a job's.
pub fn stored(state: State, id: Str) -> Job {
  state.jobs.get(id) else panic("a job is never removed")
}

// Reserves the job's minutes on its tools, and takes its parts out of their group.
pub fn start(edit state: State, stamp: Stamp, id: Str, take job: Job) {
  proved require every run in job.runs { state.has_life_for(run) }
  proved require job.can_start(state) and job.follows_order(state)
  claim has_started(old state, state, id, old job)
  claim if (old state).is_valid() { state.is_valid() } by {
    start_keeps_valid(old state, state, id, old job)
  }

  reserve_runs(edit state, job.runs)
  assign_parts(edit state, stamp, id, job)
  state.jobs.insert(id, job)
}

fn assign_parts(edit state: State, stamp: Stamp, id: Str, job: Job) {
  claim identical(state, State { ..old state, parts: state.parts, history: state.history })
  claim changes_only_stages(old state, state)
  claim has_assigned(old state, state, id, job, job.serials.size)
  claim assigns_only_to(old state, state, id) and leaves_progress_alone(old state, state)
  claim logs_assignments(old state, state, id) and frames.adds_no_rework(old state, state)

  for at, serial in job.serials {
    invariant changes_only_stages(old state, state)
    invariant has_assigned(old state, state, id, job, at)
    invariant logs_assignments(old state, state, id)

    var part = parts.stored(state, serial)
    if not part.is_ready() { panic("a job's parts come from a group, once each") }
    part.stage = :machining(Work { job: id, tools_left: job.tools_at(at) })
    assignment = Assignment { job: id, machine: job.machine, operation: job.operation }
    parts.save(edit state, serial, part, stamp, :assigned(assignment))
  }
}

fn Job.tools_at(self, position: Size) -> List<Text> {
  claim every tool: Text { result.has(tool) == @plans_at(position, tool) }

  @runs.filter(run => run.covers(position)).map(run => run.tool)
}

fn reserve_runs(edit state: State, runs: [Run]) {
  proved require every run in runs { state.has_life_for(run) }
  claim identical(state, State { ..old state, tools: state.tools })
  claim every id: Text { is_reserved_within_life(old state, state, id) }

  claim if every run in runs { run.count > 0 } { has_reserved(old state, state, runs) }

  for at, run in runs {
    invariant if every other in runs { other.count > 0 } {
      has_reserved(old state, state, runs[..at])
    }

    tools.reserve(edit state, run.tool, run.minutes_per_part * run.count)
  }
}

spec fn is_reserved_within_life(before: State, after: State, id: Text) -> Bool {
  if after.tools.row(id) == before.tools.row(id) { return true }
  (some(was), some(now)) = (before.tools.row(id), after.tools.row(id)) else return false
  tool_type = before.tool_types.row(was.tool_type) else return false
  now == Tool { ..was, reserved_minutes: now.reserved_minutes }
    and now.used_minutes + now.reserved_minutes <= tool_type.allowed_minutes
}

// Puts the unfinished parts back to wait for a later job, which makes only the cuts that they lack.
pub fn stop(edit state: State, stamp: Stamp, id: Str) {
  claim if succeeds { has_stopped(old state, state, id) }
  claim if succeeds and (old state).is_valid() { state.is_valid() } by {
    stop_keeps_valid(old state, state, id)
  }

  job = stored(state, id)
  if job.status is not :running { fail error.conflict("the job has ended", code: "job_ended") }

  return_parts(edit state, stamp, id)
  tools.cancel_reservations(edit state, job.machine)
  end(edit state, id, :stopped)
}

// Stops each job that has more minutes reserved on one of these tools than the tool has left.
pub fn stop_those_beyond_life(edit state: State, stamp: Stamp, tool_ids: [Text]) {
  claim succeeds and changes_only_work(old state, state) and only_stops_jobs(old state, state)
  claim if (old state).is_valid() { state.is_valid() }
  claim every id in tool_ids { can_finish_its_job(state, id) }
  claim stops_only_for(old state, state, tool_ids)
  claim if (old state).is_valid() { operations.advance_by_cuts(old state, state) } by {
    work_advances_nothing(old state, state)
  }

  for at, id in tool_ids {
    invariant changes_only_work(old state, state) and only_stops_jobs(old state, state)
    invariant if (old state).is_valid() { state.is_valid() }
    invariant every earlier in tool_ids[..at] { can_finish_its_job(state, earlier) }
    invariant stops_only_for(old state, state, tool_ids)

    stop_if_beyond_life(edit state, stamp, id)
  }
}

// Each job that changed had one of these tools in its machine, with too few minutes left.
pub spec fn stops_only_for(before: State, after: State, tool_ids: [Text]) -> Bool {
  every id: Text {
    after.jobs.row(id) == before.jobs.row(id)
      or any tool in tool_ids { is_short_in(before, id, tool) }
  }
}

pub spec fn is_short_in(state: State, id: Text, tool: Text) -> Bool {
  state.jobs.row(id) is some(job)
    and state.tools.row(tool)?.machine == job.machine
    and is_short(state, tool)
}

fn stop_if_beyond_life(edit state: State, stamp: Stamp, tool_id: Str) {
  claim succeeds and changes_only_work(old state, state) and only_stops_jobs(old state, state)
  claim if (old state).is_valid() { state.is_valid() }
  claim can_finish_its_job(state, tool_id)
  claim if can_finish_its_job(old state, tool_id) { identical(state, old state) }
  claim every id: Text {
    state.jobs.row(id) == (old state).jobs.row(id) or is_short_in(old state, id, tool_id)
  }

  tool = tools.stored(state, tool_id)
  allowed = tools.allowed_minutes(state, tool.tool_type)
  if tool.reserved_minutes == 0 or tool.used_minutes + tool.reserved_minutes <= allowed { return }

  machine = tool.machine else panic("a tool with minutes reserved is in a machine")
  (id, _) = state.jobs.find(it => it.running_on, machine) else panic("only a running job reserves")
  stop(edit state, stamp, id)
}

pub spec fn is_short(state: State, id: Text) -> Bool {
  state.tools.row(id) is not none and not can_finish_its_job(state, id)
}

pub spec fn can_finish_its_job(state: State, id: Text) -> Bool {
  state.tools.row(id) is some(tool)
    and (tool.reserved_minutes == 0
      or (state.tool_types.row(tool.tool_type) is some(limit)
        and tool.used_minutes + tool.reserved_minutes <= limit.allowed_minutes))
}

fn return_parts(edit state: State, stamp: Stamp, id: Str) {
  claim identical(state, State { ..old state, parts: state.parts, history: state.history })
  claim changes_only_stages(old state, state) and has_returned(old state, state, id)

  serials = state.parts.all_with_key(it => it.job, id).keys()
  prove every serial: Text { serials.has(serial) == is_in_job(state, serial, id) }
  for at, serial in serials {
    invariant if all_track_progress(old state) { leaves_progress_alone(old state, state) }
    invariant every other: Text {
      if serials[..at].has(other) {
        is_returned(state, other, id)
      } else {
        state.parts.row(other) == (old state).parts.row(other)
      }
    }

    var part = parts.stored(state, serial)
    part.progress = old_data.true_progress(state, part)
    part.stage = :waiting
    part.returned_by = id
    parts.save(edit state, serial, part, stamp, :returned(OfJob { job: id }))
  }
}

pub fn finish_if_done(edit state: State, id: Str) {
  claim if (old state).is_valid() and (old state).jobs.row(id)?.status == :running {
    state.is_valid()
  } by {
    if state.jobs.row(id)?.status == :finished { finish_keeps_valid(old state, state, id) }
  }

  if state.parts.count_by(it => it.job, id) > 0 { return }
  prove every serial: Text { not is_in_job(state, serial, id) }
  end(edit state, id, :finished)
}

fn end(edit state: State, id: Str, status: Status) {
  if not state.jobs.update(id, job => { job.status = status }) { panic("a job is never removed") }
}
