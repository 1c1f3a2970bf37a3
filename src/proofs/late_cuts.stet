// Why a stopped job's cuts keep the state valid.
part of cuts

proof fn late_cut_keeps_valid(before: State, after: State, job: Text, serial: Text, run: Run) {
  require before.is_valid() and has_cut_late(before, after, job, serial, run)
  require before.jobs.row(job)?.status == :stopped
  require not is_recorded(before, serial, job, run.tool)
  claim after.is_valid()

  cut_keeps_records(before, after, job, serial, run)
  cut_keeps_holds(before, after, job, serial, run)
  late_cut_keeps_reports(before, after, job, serial, run)
  late_cut_keeps_operations(before, after, job, serial, run)
  frames.keeps_reservations(before, after)
}

// The cut is recorded, and every part awaits what it did before.
proof fn late_cut_is_recorded(before: State, after: State, job: Text, serial: Text, run: Run) {
  require has_cut_late(before, after, job, serial, run)
  claim is_recorded(after, serial, job, run.tool)
  claim every part: Text, id: Text, tool: Text {
    if is_recorded(before, part, id, tool) { is_recorded(after, part, id, tool) }
  }

  claim every part: Text, id: Text, tool: Text {
    awaits(after, part, id, tool) == awaits(before, part, id, tool)
  }

  prove records.is_cut_at(after, serial, event_count(before, serial), run.tool)
}

proof fn late_cut_keeps_reports(before: State, after: State, job: Text, serial: Text, run: Run) {
  require records.are_valid(before) and reports.are_valid(before)
  require has_cut_late(before, after, job, serial, run)
  require before.jobs.row(job)?.status == :stopped
  require not is_recorded(before, serial, job, run.tool)
  claim reports.are_valid(after)

  late_cut_is_recorded(before, after, job, serial, run)
}

proof fn late_cut_keeps_operations(before: State, after: State, job: Text, serial: Text, run: Run) {
  require operations.are_valid(before) and has_cut_late(before, after, job, serial, run)
  claim operations.are_valid(after)

  late_cut_is_recorded(before, after, job, serial, run)
}

// What any number of late cuts do. A part may be held or go back to its queue, but never moves on.
spec fn has_only_cut_late(before: State, after: State) -> Bool {
  identical(after.orders, before.orders)
    and identical(after.tool_types, before.tool_types)
    and frames.grows_history(before, after)
    and jobs.only_stops_jobs(before, after)
    and every id: Text {
      match (before.tools.row(id), after.tools.row(id)) {
        (none, none) => true
        (some(was), some(now)) => now.tool_type == was.tool_type
          and now.broken == was.broken
          and (now.cut_count > was.cut_count
            or (now.cut_count == was.cut_count and now.used_minutes == was.used_minutes))
        else => false
      }
    }
    and every serial: Text {
      match (before.parts.row(serial), after.parts.row(serial)) {
        (none, none) => true
        (some(was), some(now)) => now.order == was.order
          and now.operation == was.operation
          and every tool in was.held_for { now.held_for.has(tool) }
        else => false
      }
    }
}

spec fn leaves_no_tool_short(before: State, after: State) -> Bool {
  every id: Text {
    after.tools.row(id)?.cut_count == before.tools.row(id)?.cut_count
      or jobs.can_finish_its_job(after, id)
  }
}

proof fn late_cut_extends_report(
  start: State,
  before: State,
  after: State,
  job: Text,
  serial: Text,
  run: Run,
) {
  require before.is_valid() and has_cut_late(before, after, job, serial, run)
  require start.jobs.row(job) is some(planned)
    and planned.status is :stopped
    and planned.runs.has(run)
    and planned.plans(serial, run.tool)
  require has_only_cut_late(start, before) and follows_cuts(start, before)
  claim has_only_cut_late(start, after) and follows_cuts(start, after)

  cut_adds_wear(start, before, after, job, serial, run)
}

proof fn stop_extends_report(start: State, before: State, after: State) {
  require before.is_valid() and jobs.changes_only_work(before, after)
  require jobs.only_stops_jobs(before, after)
  require has_only_cut_late(start, before) and follows_cuts(start, before)
  claim has_only_cut_late(start, after) and follows_cuts(start, after)

  earlier_minutes_stay(start, before, after)
}
