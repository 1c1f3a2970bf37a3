// What starting and stopping a job do to the rows, and why that keeps the state valid.
part of jobs

spec fn has_started(before: State, after: State, id: Text, job: Job) -> Bool {
  changes_only_work(before, after)
    and before.jobs.row(id) is none
    and after.jobs.row(id) == job
    and after.jobs.differs_only_at(before.jobs, id)
    and job.can_start(before)
    and job.follows_order(before)
    and has_reserved(before, after, job.runs)
    and has_assigned(before, after, id, job, job.serials.size)
    and assigns_only_to(before, after, id)
    and logs_assignments(before, after, id)
    and frames.adds_no_rework(before, after)
    and leaves_progress_alone(before, after)
}

pub spec fn leaves_progress_alone(before: State, after: State) -> Bool {
  every serial: Text {
    after.parts.row(serial)?.progress == before.parts.row(serial)?.progress
  }
}

spec fn logs_assignments(before: State, after: State, id: Text) -> Bool {
  every serial: Text {
    after.parts.row(serial) == before.parts.row(serial)
      or counted_cuts.joins_at(after, serial, event_count(before, serial), id)
  }
}

spec fn assigns_only_to(before: State, after: State, id: Text) -> Bool {
  every serial: Text, entry: Int {
    if after.history.row((serial, entry))?.event is some(:assigned(assignment)) {
      before.history.row((serial, entry)) is not none or assignment.job == id
    }
  }
}

// Each run has its own tool, which had nothing reserved.
spec fn has_reserved(before: State, after: State, runs: [Run]) -> Bool {
  every run in runs {
    minutes.reserved(before, run.tool) == 0
      and minutes.reserved(after, run.tool) == run.minutes_per_part.units * run.count
  }
    and every j in 0..runs.size {
      every i in 0..j { runs[i].tool != runs[j].tool }
    }
    and every tool: Text {
      minutes.reserved(after, tool) == minutes.reserved(before, tool)
        or any run in runs { run.tool == tool }
    }
}

// The job's first `count` parts were ready, and now await the tools that it plans for them.
spec fn has_assigned(before: State, after: State, id: Text, job: Job, count: Int) -> Bool {
  0 <= count <= job.serials.size
    and are_distinct(job.serials[..count])
    and every serial: Text {
      job.serials[..count].has(serial) or after.parts.row(serial) == before.parts.row(serial)
    }
    and every position in 0..count {
      before.parts.row(job.serials[position]) is some(was)
        and was.is_ready()
        and after.parts.row(job.serials[position])?.stage is some(:machining(work))
        and work.job == id
        and every tool: Text { work.tools_left.has(tool) == job.plans_at(position, tool) }
    }
}

spec fn has_stopped(before: State, after: State, id: Text) -> Bool {
  changes_only_work(before, after)
    and before.jobs.row(id) is some(job)
    and job.status is :running
    and after.jobs.row(id) == Job { ..job, status: :stopped }
    and after.jobs.differs_only_at(before.jobs, id)
    and has_returned(before, after, id)
    and every tool: Text {
      minutes.reserved(after, tool)
        == if before.tools.row(tool)?.machine == job.machine {
          0
        } else {
          minutes.reserved(before, tool)
        }
    }
}

spec fn has_returned(before: State, after: State, id: Text) -> Bool {
  frames.adds_no_assignment(before, after)
    and frames.adds_no_rework(before, after)
    and (leaves_progress_alone(before, after) or not all_track_progress(before))
    and every serial: Text {
      if is_in_job(before, serial, id) {
        is_returned(after, serial, id)
      } else {
        after.parts.row(serial) == before.parts.row(serial)
      }
    }
}

spec fn is_returned(state: State, serial: Text, job: Text) -> Bool {
  state.parts.row(serial) is some(part) and part.stage is :waiting and part.returned_by == job
}

// Jobs, the parts' stages and the tools' reserved minutes differ only as stops would leave them.
pub spec fn only_stops_jobs(before: State, after: State) -> Bool {
  every id: Text {
    after.jobs.row(id) == before.jobs.row(id)
      or (before.jobs.row(id) is some(job)
        and after.jobs.row(id) == Job { ..job, status: :stopped })
  }
    and (leaves_progress_alone(before, after) or not all_track_progress(before))
    and every serial: Text {
      after.parts.row(serial) == before.parts.row(serial)
        or (before.parts.row(serial)?.stage is some(:machining(work))
          and is_returned(after, serial, work.job))
    }
    and every tool: Text {
      minutes.reserved(after, tool) == minutes.reserved(before, tool)
        or minutes.reserved(after, tool) == 0
    }
}

pub spec fn is_in_job(state: State, serial: Text, job: Text) -> Bool {
  state.parts.row(serial)?.stage is some(:machining(work)) and work.job == job
}

// Only jobs, the parts' stages and progress, and the tools' reserved minutes differ.
pub spec fn changes_only_work(before: State, after: State) -> Bool {
  identical(after, State {
    ..before,
    parts: after.parts,
    history: after.history,
    tools: after.tools,
    jobs: after.jobs,
  })
    and changes_only_stages(before, after)
    and every id: Text {
      differs_only_in_reserved(before.tools.row(id), after.tools.row(id))
    }
}

pub spec fn differs_only_in_reserved(before: Tool?, after: Tool?) -> Bool {
  match (before, after) {
    (none, none) => true
    (some(was), some(now)) => now == Tool { ..was, reserved_minutes: now.reserved_minutes }
    else => false
  }
}

spec fn changes_only_stages(before: State, after: State) -> Bool {
  frames.adds_no_cut_or_release(before, after) and every serial: Text {
    match (before.parts.row(serial), after.parts.row(serial)) {
      (none, none) => true
      (some(was), some(now)) => now == Part {
        ..was,
        stage: now.stage,
        progress: now.progress,
        returned_by: now.returned_by,
        event_count: now.event_count,
      }
      else => false
    }
  }
}

proof fn start_keeps_valid(before: State, after: State, id: Text, job: Job) {
  require before.is_valid() and has_started(before, after, id, job)
  claim after.is_valid()

  frames.records_stay_valid(before, after)
  start_keeps_reports(before, after, id, job)
  start_keeps_operations(before, after, id, job)
  start_keeps_minutes(before, after, id, job)
  start_keeps_counted_cuts(before, after, id, job)
}

proof fn stop_keeps_valid(before: State, after: State, id: Text) {
  require before.is_valid() and has_stopped(before, after, id)
  claim after.is_valid()

  frames.records_stay_valid(before, after)
  stop_keeps_reports(before, after, id)
  stop_keeps_operations(before, after, id)
  stop_keeps_minutes(before, after, id)
  stop_keeps_counted_cuts(before, after, id)
}

pub proof fn work_advances_nothing(before: State, after: State) {
  require changes_only_work(before, after) and leaves_progress_alone(before, after)
  claim operations.advance_by_cuts(before, after)
}

proof fn start_keeps_counted_cuts(before: State, after: State, id: Text, job: Job) {
  require counted_cuts.are_valid(before) and records.are_valid(before)
  require has_started(before, after, id, job)
  claim counted_cuts.are_valid(after)

  counted_cuts.kept_by_start(before, after, id, job)
}

proof fn stop_keeps_counted_cuts(before: State, after: State, id: Text) {
  require counted_cuts.are_valid(before) and has_stopped(before, after, id)
  claim counted_cuts.are_valid(after)

  counted_cuts.kept_by_advance(before, after)
}

proof fn start_keeps_reports(before: State, after: State, id: Text, job: Job) {
  require reports.are_valid(before) and has_started(before, after, id, job)
  claim reports.are_valid(after)
}

proof fn stop_keeps_reports(before: State, after: State, id: Text) {
  require reports.are_valid(before) and has_stopped(before, after, id)
  claim reports.are_valid(after)
}

proof fn start_keeps_operations(before: State, after: State, id: Text, job: Job) {
  require operations.are_valid(before) and has_started(before, after, id, job)
  claim operations.are_valid(after)

  prove every tool: Text, tool_type: Text {
    has_type(after, tool, tool_type) == has_type(before, tool, tool_type)
  }

  prove every serial in job.serials {
    before.parts.row(serial) is some(part) and every tool_type: Text {
      not still_needs(before, part, tool_type) or any tool: Text {
        has_type(before, tool, tool_type) and reports.awaits(after, serial, id, tool)
      }
    }
  }
}

proof fn stop_keeps_operations(before: State, after: State, id: Text) {
  require operations.are_valid(before) and has_stopped(before, after, id)
  require all_track_progress(before)
  claim operations.are_valid(after)
}

proof fn start_keeps_minutes(before: State, after: State, id: Text, job: Job) {
  require minutes.are_valid(before) and has_started(before, after, id, job)
  claim minutes.are_valid(after)

  prove every serial: Text, other: Text, tool: Text {
    other == id
      or reports.awaits(after, serial, other, tool) == reports.awaits(before, serial, other, tool)
  }

  prove every serial: Text, tool: Text { not reports.awaits(before, serial, id, tool) }

  minutes.counts_follow_parts(before, after)
  prove every run in job.runs {
    minutes.cuts_left(after, job.serials, id, run.tool) == run.count
  } by {
    run_is_left(after, job.serials, id, run)
  }

  prove minutes.awaits_loaded_tools(after)
  prove minutes.plans_the_orders_minutes(after)
}

proof fn run_is_left(state: State, serials: [Text], id: Text, run: Run) {
  require every at, serial in serials {
    reports.awaits(state, serial, id, run.tool) == run.includes(at)
  }

  claim minutes.cuts_left(state, serials, id, run.tool)
    == min(max(serials.size - run.first, 0), run.count)

  if serials.size > 0 { run_is_left(state, serials[..serials.size - 1], id, run) }
}

proof fn stop_keeps_minutes(before: State, after: State, id: Text) {
  require minutes.are_valid(before) and has_stopped(before, after, id)
  claim minutes.are_valid(after)

  prove every serial: Text, other: Text, tool: Text {
    reports.awaits(after, serial, other, tool)
      == (other != id and reports.awaits(before, serial, other, tool))
  }

  minutes.counts_follow_parts(before, after)
  prove minutes.awaits_loaded_tools(after)
  prove minutes.plans_the_orders_minutes(after)
  prove minutes.reserves_nothing_else(after)
}

proof fn finish_keeps_valid(before: State, after: State, id: Text) {
  require before.is_valid() and identical(after, State { ..before, jobs: after.jobs })
  require before.jobs.row(id) is some(job)
    and job.status is :running
    and after.jobs.row(id) == Job { ..job, status: :finished }
  require after.jobs.differs_only_at(before.jobs, id)
  require every serial: Text { not is_in_job(before, serial, id) }
  claim after.is_valid()

  frames.records_stay_valid(before, after)
  prove reports.are_valid(after)
  prove operations.are_valid(after)
  minutes.counts_follow_parts(before, after)
  prove minutes.are_valid(after)
  counted_cuts.kept_by_advance(before, after)
}
