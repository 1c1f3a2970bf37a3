// Each type that a part no longer needs has cut it for that operation, in a job that it joined
// after any rework that called for the cut.
import ./operations { has_type, needs_at, needs_of, still_needs }
import ./records { event_count }
import ./reports { is_recorded }
import /src/inspection
import /src/jobs { Job }
import /src/parts { Rework }
import /src/proofs/frames
import /src/state { State }

pub spec fn are_valid(state: State) -> Bool {
  has_cuts_for_progress(state) and has_operations_for_jobs(state) and counts_only_fresh_jobs(state)
}

// Rule 7 of NOTES.md.
spec fn has_cuts_for_progress(state: State) -> Bool {
  every serial: Text, position: Int, tool_type: Text {
    if is_done(state, serial, position, tool_type) {
      has_cut_for(state, serial, position, tool_type)
    }
  }
}

// The operation at this position has the type, and the part has got past it.
spec fn is_done(state: State, serial: Text, position: Int, tool_type: Text) -> Bool {
  state.parts.row(serial) is some(part)
    and (position < part.operation
      or (position == part.operation and not still_needs(state, part, tool_type)))
    and any need in needs_at(state, part.order, position) { need.tool_type == tool_type }
}

spec fn has_cut_for(state: State, serial: Text, position: Int, tool_type: Text) -> Bool {
  any job: Text, tool: Text, entry: Int {
    has_type(state, tool, tool_type)
      and is_recorded(state, serial, job, tool)
      and is_for_operation(state, job, position)
      and joins_at(state, serial, entry, job)
      and not is_called_for_since(state, serial, entry, position, tool_type)
  }
}

spec fn is_for_operation(state: State, id: Text, position: Int) -> Bool {
  state.jobs.row(id) is some(job) and job.operation_position is some(own) and own == position
}

pub spec fn joins_at(state: State, serial: Text, entry: Int, job: Text) -> Bool {
  state.history.row((serial, entry))?.event is some(:assigned(assignment)) and assignment.job == job
}

// A rework calls for the types that it names, and for all of every later operation.
spec fn is_called_for_since(
  state: State,
  serial: Text,
  entry: Int,
  position: Int,
  tool_type: Text,
) -> Bool {
  any later: Int {
    later > entry
      and state.history.row((serial, later))?.event is some(:sent_back(rework))
      and (rework.operation <= position
        or (rework.operation == position + 1 and rework.tool_types.has(tool_type)))
  }
}

pub spec fn has_operations_for_jobs(state: State) -> Bool {
  every id: Text {
    if state.jobs.row(id) is some(job) { job.follows_operation(state) }
  }
}

// A job's cuts only count for its own operation, and never once the part has been sent back.
pub spec fn counts_only_fresh_jobs(state: State) -> Bool {
  every serial: Text {
    if state.parts.row(serial) is some(part) and part.counting_job() is some(job) {
      is_for_operation(state, job, part.operation) and is_fresh(state, serial, job)
    }
  }
}

spec fn is_fresh(state: State, serial: Text, job: Text) -> Bool {
  any entry: Int {
    joins_at(state, serial, entry, job) and not is_sent_back_since(state, serial, entry)
  }
}

spec fn is_sent_back_since(state: State, serial: Text, entry: Int) -> Bool {
  any later: Int {
    later > entry and state.history.row((serial, later))?.event is some(:sent_back(_))
  }
}

// No history entry, order, tool's type or job's plan is lost.
pub spec fn forgets_nothing(before: State, after: State) -> Bool {
  frames.grows_history(before, after)
    and frames.keeps_orders(before, after)
    and every id: Text {
      before.tools.row(id) is none
        or after.tools.row(id)?.tool_type == before.tools.row(id)?.tool_type
    }
    and every id: Text {
      if before.jobs.row(id) is some(was) {
        after.jobs.row(id) is some(now) and now == Job { ..was, status: now.status }
      }
    }
}

pub proof fn kept_by_advance(before: State, after: State) {
  require are_valid(before)
    and forgets_nothing(before, after)
    and frames.adds_no_rework(before, after)
  require operations.advance_by_cuts(before, after) and operations.only_advance(before, after)
  require every id: Text {
    before.jobs.row(id) is not none or after.jobs.row(id) is none
  }

  claim are_valid(after)

  progress_keeps_cuts(before, after)
}

pub proof fn kept_by_start(before: State, after: State, id: Text, job: Job) {
  require are_valid(before)
    and forgets_nothing(before, after)
    and frames.adds_no_rework(before, after)
  require records.are_valid(before) and operations.advance_by_cuts(before, after)
  require operations.sends_none_back(before, after)
  require after.jobs.differs_only_at(before.jobs, id) and after.jobs.row(id) == job
  require job.follows_operation(before)
  require every serial: Text {
    after.parts.row(serial) == before.parts.row(serial)
      or (after.parts.row(serial) is some(part)
        and part.counting_job() == id
        and job.operation_position == part.operation
        and joins_at(after, serial, event_count(before, serial), id))
  }

  claim are_valid(after)

  jobs_keep_operations(before, after)
  progress_keeps_cuts(before, after)

  prove counts_only_fresh_jobs(after)
}

pub proof fn kept_by_rework(before: State, after: State, serial: Text, rework: Rework) {
  require are_valid(before) and operations.are_valid(before)
  require inspection.has_sent_back(before, after, serial, rework)
  claim are_valid(after)

  jobs_keep_operations(before, after)
  records_stay(before, after)
  prove every other: Text, job: Text {
    if other != serial and is_fresh(before, other, job) { is_fresh(after, other, job) }
  }

  prove every other: Text, position: Int, tool_type: Text {
    if is_done(after, other, position, tool_type) { has_cut_for(after, other, position, tool_type) }
  } by {
    prove is_done(before, other, position, tool_type)
    prove has_cut_for(before, other, position, tool_type)
    prove every entry: Int {
      if is_called_for_since(after, other, entry, position, tool_type) {
        is_called_for_since(before, other, entry, position, tool_type)
      }
    }
  }
}

proof fn records_stay(before: State, after: State) {
  require forgets_nothing(before, after)
  claim every serial: Text, job: Text, tool: Text {
    if is_recorded(before, serial, job, tool) { is_recorded(after, serial, job, tool) }
  }

  claim every serial: Text, entry: Int, job: Text {
    if joins_at(before, serial, entry, job) { joins_at(after, serial, entry, job) }
  }

  claim every tool: Text, tool_type: Text {
    if has_type(before, tool, tool_type) { has_type(after, tool, tool_type) }
  }
}

proof fn jobs_keep_operations(before: State, after: State) {
  require has_operations_for_jobs(before) and forgets_nothing(before, after)
  claim every id: Text {
    if before.jobs.row(id) is not none and after.jobs.row(id) is some(job) {
      job.follows_operation(after)
    }
  }
}

// A type that's newly done was cut in the part's counting job, which it joined after any rework.
proof fn progress_keeps_cuts(before: State, after: State) {
  require are_valid(before)
    and forgets_nothing(before, after)
    and frames.adds_no_rework(before, after)
  require operations.advance_by_cuts(before, after) and operations.sends_none_back(before, after)
  claim has_cuts_for_progress(after)

  prove every serial: Text, position: Int, tool_type: Text {
    if is_done(after, serial, position, tool_type) {
      has_cut_for(after, serial, position, tool_type)
    }
  } by {
    if is_done(before, serial, position, tool_type) {
      cut_still_counts(before, after, serial, position, tool_type)
    }
  }
}

proof fn cut_still_counts(
  before: State,
  after: State,
  serial: Text,
  position: Int,
  tool_type: Text,
) {
  require forgets_nothing(before, after) and frames.adds_no_rework(before, after)
  require has_cut_for(before, serial, position, tool_type)
  claim has_cut_for(after, serial, position, tool_type)
}
