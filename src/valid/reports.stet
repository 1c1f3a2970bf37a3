// Each cut that a job plans is still awaited, or is in the part's history by some copy of the tool,
// unless the job was stopped. None is there twice.
import ./operations { are_copies }
import /src/state { State }

pub spec fn are_valid(state: State) -> Bool {
  has_parts_in_running_jobs(state)
    and accounts_for_planned_cuts(state)
    and awaits_only_planned_cuts(state)
    and awaits_no_recorded_cut(state)
    and records_no_cut_twice(state)
    and records_cuts_after_assignments(state)
    and has_keys_for_cuts(state)
    and has_cuts_for_keys(state)
}

// Whether the part is in this job, and has yet to be cut by this planned tool or a copy.
pub spec fn awaits(state: State, serial: Text, job: Text, tool: Text) -> Bool {
  state.parts.row(serial)?.stage is some(:machining(work))
    and work.job == job
    and work.tools_left.has(tool)
}

// Whether the part's history says that the tool cut it in this job.
pub spec fn is_recorded(state: State, serial: Text, job: Text, tool: Text) -> Bool {
  any entry: Int {
    state.history.row((serial, entry))?.event is some(:cut(made))
      and made.job == job
      and made.tool == tool
  }
}

spec fn has_parts_in_running_jobs(state: State) -> Bool {
  every serial: Text {
    if state.parts.row(serial)?.stage is some(:machining(work)) {
      state.jobs.row(work.job)?.status == :running
    }
  }
}

spec fn accounts_for_planned_cuts(state: State) -> Bool {
  every id: Text, serial: Text, tool: Text {
    if state.jobs.row(id) is some(job) and job.status != :stopped and job.plans(serial, tool) {
      awaits(state, serial, id, tool) or any other: Text {
        are_copies(state, tool, other) and is_recorded(state, serial, id, other)
      }
    }
  }
}

spec fn awaits_only_planned_cuts(state: State) -> Bool {
  every serial: Text, id: Text, tool: Text {
    if awaits(state, serial, id, tool) {
      state.jobs.row(id) is some(job) and job.plans(serial, tool)
    }
  }
}

spec fn awaits_no_recorded_cut(state: State) -> Bool {
  every serial: Text, entry: Int {
    if state.history.row((serial, entry))?.event is some(:cut(made)) {
      state.jobs.row(made.job) is not none and not awaits(state, serial, made.job, made.tool)
    }
  }
}

spec fn records_cuts_after_assignments(state: State) -> Bool {
  every serial: Text, entry: Int, later: Int {
    if entry < later
        and state.history.row((serial, entry))?.event is some(:cut(made))
        and state.history.row((serial, later))?.event is some(:assigned(assignment)) {
      assignment.job != made.job
    }
  }
}

spec fn has_keys_for_cuts(state: State) -> Bool {
  every serial: Text, entry: Int {
    if state.history.row((serial, entry))?.event is some(:cut(made))
        and state.jobs.row(made.job)?.has_cut_keys == true {
      state.cut_keys.row((made.job, serial, made.tool)) is not none
    }
  }
}

spec fn has_cuts_for_keys(state: State) -> Bool {
  every job: Text, serial: Text, tool: Text {
    if state.cut_keys.row((job, serial, tool)) is not none { is_recorded(state, serial, job, tool) }
  }
}

spec fn records_no_cut_twice(state: State) -> Bool {
  every serial: Text, entry: Int, later: Int {
    if entry < later
        and state.history.row((serial, entry))?.event is some(:cut(first))
        and state.history.row((serial, later))?.event is some(:cut(second)) {
      first.job != second.job or first.tool != second.tool
    }
  }
}
