// What a cut does to the rows, and why that keeps the state valid.
part of cuts

// The cut stands for the one that the part awaited from `planned`, which may be the same tool.
spec fn has_cut(before: State, after: State, serial: Text, made: CutMade, planned: Text) -> Bool {
  adds_cut(before, after, serial, made)
    and every tool: Text {
      minutes.reserved(after, tool)
        == minutes.reserved(before, tool) - (if tool == planned { made.minutes.units } else { 0 })
    }
    and before.parts.row(serial) is some(was)
    and after.parts.row(serial) is some(now)
    and before.orders.row(was.order) is some(order)
    and now.is_after_cut(was, planned, order.operations.size)
    and before.tools.row(made.tool) is some(tool)
    and now.has_counted(before, was, tool.tool_type)
}

// No job awaited the cut, so it counts only if its own job's stop left the part waiting for it.
spec fn has_cut_extra(before: State, after: State, serial: Text, made: CutMade) -> Bool {
  adds_cut(before, after, serial, made)
    and every tool: Text {
      minutes.reserved(after, tool) == minutes.reserved(before, tool)
    }
    and before.parts.row(serial) is some(was)
    and after.parts.row(serial) is some(now)
    and if was.stage is :waiting and was.returned_by == made.job {
      before.tools.row(made.tool) is some(tool)
        and now.has_counted(before, was, tool.tool_type)
        and now.is_after_late_cut(before, was, tool.tool_type)
    } else {
      now == Part { ..was, is_held: now.is_held, event_count: now.event_count }
    }
}

// What any cut does, awaited or not.
spec fn adds_cut(before: State, after: State, serial: Text, made: CutMade) -> Bool {
  identical(after, State {
    ..before,
    parts: after.parts,
    history: after.history,
    tools: after.tools,
    cuts: after.cuts,
    cut_keys: after.cut_keys,
    holds: after.holds,
  })
    and after.cut_keys.row((made.job, serial, made.tool)) is not none
    and after.cut_keys.differs_only_at(before.cut_keys, (made.job, serial, made.tool))
    and wears_tool(before, after, serial, made)
    and logs_cut(before, after, serial, made)
    and holds_if_broken(before, after, serial, made.tool)
}

spec fn wears_tool(before: State, after: State, serial: Text, made: CutMade) -> Bool {
  before.tools.row(made.tool) is some(was)
    and after.tools.row(made.tool) is some(now)
    and now == Tool {
      ..was,
      cut_count: now.cut_count,
      used_minutes: now.used_minutes,
      reserved_minutes: now.reserved_minutes,
    }
    and now.cut_count == was.cut_count + 1
    and now.used_minutes.units == was.used_minutes.units + made.minutes.units
    and every id: Text {
      id == made.tool or jobs.differs_only_in_reserved(before.tools.row(id), after.tools.row(id))
    }
    and after.cuts.row((made.tool, was.cut_count)) is some(cut)
    and cut.serial == serial
    and cut.job == made.job
    and cut.entry == event_count(before, serial)
    and after.cuts.differs_only_at(before.cuts, (made.tool, was.cut_count))
}

spec fn logs_cut(before: State, after: State, serial: Text, made: CutMade) -> Bool {
  frames.grows_history(before, after)
    and frames.adds_no_release(before, after)
    and frames.adds_no_assignment(before, after)
    and frames.adds_no_rework(before, after)
    and event_count(before, serial) < event_count(after, serial)
    and every other: Text, entry: Int {
      if other == serial and entry == event_count(before, serial) {
        after.history.row((other, entry))?.event is some(:cut(logged)) and logged == made
      } else if after.history.row((other, entry))?.event is some(:cut(_)) {
        before.history.row((other, entry)) is not none
      } else {
        true
      }
    }
}

spec fn holds_if_broken(before: State, after: State, serial: Text, tool: Text) -> Bool {
  before.parts.row(serial) is some(was)
    and after.parts.row(serial) is some(now)
    and every other: Text {
      other == serial or after.parts.row(other) == before.parts.row(other)
    }
    and now.old_holds == was.old_holds
    and now.is_held
      == (was.is_held
        or (is_held_for(after, serial, tool) and not is_held_for(before, serial, tool)))
    and every other: Text, cause: Text {
      is_held_for(after, other, cause)
        == (is_held_for(before, other, cause)
          or (other == serial and cause == tool and before.tools.row(tool)?.broken is not none))
    }
}

proof fn cut_keeps_valid(before: State, after: State, serial: Text, made: CutMade, run: Run) {
  require before.is_valid() and has_cut(before, after, serial, made, run.tool)
  require awaits(before, serial, made.job, run.tool) and is_new_cut(before, serial, made, run)
  claim after.is_valid() and counts_if_due(before, after, serial, made)

  cut_keeps_records(before, after, serial, made)
  cut_keeps_holds(before, after, serial, made)
  cut_keeps_reports(before, after, serial, made, run.tool)
  cut_keeps_operations(before, after, serial, made, run.tool)
  cut_keeps_minutes(before, after, serial, made, run)
  awaited_cut_counts(before, after, serial, made, run.tool)
  cut_keeps_counted_cuts(before, after, serial, made)
}

// The cut isn't a repeat, and `planned` is its tool's own run for this part, or failing that a
// copy's.
spec fn is_new_cut(state: State, serial: Text, made: CutMade, planned: Run?) -> Bool {
  not is_recorded(state, serial, made.job, made.tool)
    and state.jobs.row(made.job) is some(job)
    and minutes.follows_plan(state, serial, made)
    and (planned?.tool == made.tool or not job.plans(serial, made.tool))
    and if planned is some(run) {
      job.is_run_for(state, run, serial, made.tool) and run.minutes_per_part == made.minutes
    }
}

// The cut is recorded, and no other is.
proof fn cut_is_recorded(before: State, after: State, serial: Text, made: CutMade) {
  require adds_cut(before, after, serial, made)
  claim is_recorded(after, serial, made.job, made.tool)
  claim every part: Text, id: Text, tool: Text {
    if is_recorded(before, part, id, tool) { is_recorded(after, part, id, tool) }
  }

  claim every tool: Text {
    after.tools.row(tool)?.tool_type == before.tools.row(tool)?.tool_type
  }

  prove records.is_cut_at(after, serial, event_count(before, serial), made.tool)
}

proof fn cut_ends_one_wait(
  before: State,
  after: State,
  serial: Text,
  made: CutMade,
  planned: Text,
) {
  require has_cut(before, after, serial, made, planned)
  claim every part: Text, id: Text, tool: Text {
    awaits(after, part, id, tool)
      == (awaits(before, part, id, tool) and not (part == serial and tool == planned))
  }
}

proof fn cut_keeps_records(before: State, after: State, serial: Text, made: CutMade) {
  require records.are_valid(before) and adds_cut(before, after, serial, made)
  claim records.are_valid(after)
}

proof fn cut_keeps_holds(before: State, after: State, serial: Text, made: CutMade) {
  require records.are_valid(before) and holds.are_valid(before)
  require adds_cut(before, after, serial, made)
  claim holds.are_valid(after)
}

proof fn cut_keeps_reports(
  before: State,
  after: State,
  serial: Text,
  made: CutMade,
  planned: Text,
) {
  require records.are_valid(before) and reports.are_valid(before)
  require has_cut(before, after, serial, made, planned)
  require awaits(before, serial, made.job, planned) and are_copies(before, planned, made.tool)
  require planned == made.tool or not awaits(before, serial, made.job, made.tool)
  require not is_recorded(before, serial, made.job, made.tool)
  claim reports.are_valid(after)

  cut_is_recorded(before, after, serial, made)
  cut_ends_one_wait(before, after, serial, made, planned)
}

proof fn cut_keeps_operations(
  before: State,
  after: State,
  serial: Text,
  made: CutMade,
  planned: Text,
) {
  require operations.are_valid(before) and has_cut(before, after, serial, made, planned)
  require awaits(before, serial, made.job, planned) and are_copies(before, planned, made.tool)
  claim operations.are_valid(after)

  cut_is_recorded(before, after, serial, made)
  cut_ends_one_wait(before, after, serial, made, planned)
}

proof fn cut_keeps_minutes(before: State, after: State, serial: Text, made: CutMade, run: Run) {
  require minutes.are_valid(before) and has_cut(before, after, serial, made, run.tool)
  require awaits(before, serial, made.job, run.tool) and run.minutes_per_part == made.minutes
  require before.jobs.row(made.job) is some(planned) and planned.runs.has(run)
  claim minutes.are_valid(after)

  cut_is_recorded(before, after, serial, made)
  cut_ends_one_wait(before, after, serial, made, run.tool)
  minutes.counts_follow_parts(before, after)
  prove every other: Text, id: Text {
    if awaits(before, other, id, run.tool) { id == made.job }
  }

  if before.jobs.row(made.job) is some(running) {
    one_less_is_left(before, after, running.serials, made.job, serial, run.tool)
    prove minutes.reserved(after, run.tool)
      == run.minutes_per_part.units * minutes.cuts_left(after, running.serials, made.job, run.tool)
    prove minutes.reserved(after, run.tool) == 0 or minutes.is_awaited(after, run.tool)
  }

  prove minutes.repeats_nothing_in_jobs(after)
  prove minutes.awaits_loaded_tools(after)
  prove minutes.plans_the_orders_minutes(after)
  prove minutes.reserves_what_is_left(after)
  prove minutes.reserves_nothing_else(after)
}

proof fn one_less_is_left(
  before: State,
  after: State,
  serials: [Text],
  job: Text,
  serial: Text,
  tool: Text,
) {
  require are_distinct(serials) and awaits(before, serial, job, tool)
  require every other in serials {
    awaits(after, other, job, tool) == (other != serial and awaits(before, other, job, tool))
  }

  claim minutes.cuts_left(after, serials, job, tool)
    == minutes.cuts_left(before, serials, job, tool) - (if serials.has(serial) { 1 } else { 0 })

  if serials.size > 0 {
    one_less_is_left(before, after, serials[..serials.size - 1], job, serial, tool)
  }
}

// What any number of cuts do. A part stays in its job until it moves on, and then only gets holds.
spec fn has_only_cut(before: State, after: State) -> Bool {
  identical(after.orders, before.orders)
    and identical(after.jobs, before.jobs)
    and identical(after.tool_types, before.tool_types)
    and frames.grows_history(before, after)
    and operations.only_advance(before, after)
    and every id: Text {
      after.tools.row(id)?.tool_type == before.tools.row(id)?.tool_type
    }
    and every serial: Text {
      match (before.parts.row(serial), after.parts.row(serial)) {
        (none, none) => true
        (some(was), some(now)) => now.order == was.order and match now.stage {
          :machining(work) => now.operation == was.operation
            and was.stage is :machining(earlier)
            and earlier.job == work.job
            and every tool in work.tools_left { earlier.tools_left.has(tool) }
          else => true
        }
        else => false
      }
    }
}

spec fn moves_only_parts_of(before: State, after: State, job: Text) -> Bool {
  every serial: Text {
    (after.parts.row(serial)?.operation == before.parts.row(serial)?.operation
        and (after.parts.row(serial)?.progress == before.parts.row(serial)?.progress
          or not old_data.all_track_progress(before)))
      or (before.parts.row(serial) is some(part) and part.counting_job() == job)
  }
}

// No tool has more reserved than it had, and only those in the report have cut more.
spec fn wears_only(before: State, after: State, sent: [SentCut]) -> Bool {
  every id: Text {
    if before.tools.row(id) is some(was) and after.tools.row(id) is some(now) {
      now.reserved_minutes <= was.reserved_minutes
        and ((now.cut_count == was.cut_count and now.used_minutes == was.used_minutes)
          or (now.cut_count > was.cut_count and any cut in sent { cut.tool == id }))
    }
  }
}

proof fn cut_extends_report(
  start: State,
  before: State,
  after: State,
  serial: Text,
  made: CutMade,
  run: Run?,
) {
  require start.is_valid() and before.is_valid() and is_new_cut(before, serial, made, run)
  require if run is some(planned) and awaits(before, serial, made.job, planned.tool) {
    has_cut(before, after, serial, made, planned.tool)
  } else {
    has_cut_extra(before, after, serial, made)
  }

  require has_only_cut(start, before) and follows_cuts(start, before)
  claim after.is_valid() and follows_cuts(start, after)

  if run is some(planned) and awaits(before, serial, made.job, planned.tool) {
    cut_keeps_valid(before, after, serial, made, planned)
  } else {
    extra_cut_keeps_valid(before, after, serial, made)
  }

  cut_advances(before, after, serial, made)
  operations.advances_add_up(start, before, after)
  cut_follows_order(start, before, after, serial, made)
  cut_adds_wear(start, before, after, serial, made)
}

proof fn cut_follows_order(start: State, before: State, after: State, serial: Text, made: CutMade) {
  require minutes.plans_the_orders_minutes(start) and adds_cut(before, after, serial, made)
  require minutes.follows_plan(before, serial, made)
  require has_only_cut(start, before) and minutes.cuts_follow_orders(start, before)
  claim minutes.cuts_follow_orders(start, after)
}

proof fn cut_adds_wear(start: State, before: State, after: State, serial: Text, made: CutMade) {
  require records.are_valid(before) and adds_cut(before, after, serial, made)
  require minutes.wear_follows_cuts(start, before)
  claim minutes.wear_follows_cuts(start, after)

  earlier_minutes_stay(start, before, after)
}

proof fn earlier_minutes_stay(start: State, before: State, after: State) {
  require records.are_valid(before) and frames.grows_history(before, after)
  require every id: Text, position: Int {
    before.cuts.row((id, position)) is none
      or after.cuts.row((id, position)) == before.cuts.row((id, position))
  }

  claim every id: Text {
    if start.tools.row(id) is some(first) and before.tools.row(id) is some(was) {
      minutes.cut_minutes(after, id, first.cut_count, was.cut_count)
        == minutes.cut_minutes(before, id, first.cut_count, was.cut_count)
    }
  }
}

// The cut either moves nothing on, or takes its type off a part that its job's cuts count for.
spec fn counts_if_due(before: State, after: State, serial: Text, made: CutMade) -> Bool {
  before.parts.row(serial) is some(was)
    and after.parts.row(serial) is some(now)
    and before.tools.row(made.tool) is some(tool)
    and ((was.counting_job() == made.job
        and now.has_counted(before, was, tool.tool_type)
        and (now.operation == was.operation or was.needs_only(before, tool.tool_type)))
      or now == Part { ..was, is_held: now.is_held, event_count: now.event_count })
}

// A part awaits a tool for each type that it needs, so the last tool is of the last type.
proof fn awaited_cut_counts(
  before: State,
  after: State,
  serial: Text,
  made: CutMade,
  planned: Text,
) {
  require operations.are_valid(before) and has_cut(before, after, serial, made, planned)
  require awaits(before, serial, made.job, planned) and are_copies(before, planned, made.tool)
  claim counts_if_due(before, after, serial, made)
}

proof fn cut_advances(before: State, after: State, serial: Text, made: CutMade) {
  require adds_cut(before, after, serial, made) and counts_if_due(before, after, serial, made)
  claim operations.advance_by_cuts(before, after) and operations.only_advance(before, after)
  claim every part: Text, id: Text, tool_type: Text {
    if operations.is_cut_by_type(before, part, id, tool_type) {
      operations.is_cut_by_type(after, part, id, tool_type)
    }
  }

  cut_is_recorded(before, after, serial, made)
  prove every tool: Text, tool_type: Text {
    operations.has_type(after, tool, tool_type) == operations.has_type(before, tool, tool_type)
  }

  if before.tools.row(made.tool) is some(tool) {
    prove operations.is_cut_by_type(after, serial, made.job, tool.tool_type)
  }
}

proof fn cut_keeps_counted_cuts(before: State, after: State, serial: Text, made: CutMade) {
  require counted_cuts.are_valid(before) and adds_cut(before, after, serial, made)
  require counts_if_due(before, after, serial, made)
  claim counted_cuts.are_valid(after)

  cut_advances(before, after, serial, made)
  counted_cuts.kept_by_advance(before, after)
}

// Ending jobs after the report's cuts adds no cut, and moves no part on.
proof fn stop_extends_report(start: State, before: State, after: State) {
  require before.is_valid() and jobs.changes_only_work(before, after)
  require jobs.leaves_progress_alone(before, after)
  require has_only_cut(start, before) and follows_cuts(start, before)
  claim follows_cuts(start, after)
  claim every part: Text, id: Text, tool: Text {
    if is_recorded(before, part, id, tool) { is_recorded(after, part, id, tool) }
  }

  earlier_minutes_stay(start, before, after)
}
