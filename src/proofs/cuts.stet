// What a cut does to the rows, and why that keeps the state valid.
part of cuts

spec fn has_cut(before: State, after: State, job: Text, serial: Text, run: Run) -> Bool {
  adds_cut(before, after, job, serial, run)
    and minutes.reserved(after, run.tool)
      == minutes.reserved(before, run.tool) - run.minutes_per_part.units
    and before.parts.row(serial) is some(was)
    and after.parts.row(serial) is some(now)
    and before.orders.row(was.order) is some(order)
    and now.is_after_cut(was, run.tool, order.operations.size)
}

spec fn has_cut_late(before: State, after: State, job: Text, serial: Text, run: Run) -> Bool {
  adds_cut(before, after, job, serial, run)
    and minutes.reserved(after, run.tool) == minutes.reserved(before, run.tool)
    and before.parts.row(serial) is some(was)
    and after.parts.row(serial) is some(now)
    and now == Part { ..was, held_for: now.held_for, event_count: now.event_count }
}

// What any cut does, on time or late.
spec fn adds_cut(before: State, after: State, job: Text, serial: Text, run: Run) -> Bool {
  identical(after, State {
    ..before,
    parts: after.parts,
    history: after.history,
    tools: after.tools,
    cuts: after.cuts,
  })
    and wears_tool(before, after, job, serial, run)
    and logs_cut(before, after, job, serial, run)
    and holds_if_broken(before, after, serial, run.tool)
}

spec fn wears_tool(before: State, after: State, job: Text, serial: Text, run: Run) -> Bool {
  before.tools.row(run.tool) is some(was)
    and after.tools.row(run.tool) is some(now)
    and now == Tool {
      ..was,
      cut_count: now.cut_count,
      used_minutes: now.used_minutes,
      reserved_minutes: now.reserved_minutes,
    }
    and now.cut_count == was.cut_count + 1
    and now.used_minutes.units == was.used_minutes.units + run.minutes_per_part.units
    and after.tools.differs_only_at(before.tools, run.tool)
    and after.cuts.row((run.tool, was.cut_count)) is some(cut)
    and cut.serial == serial
    and cut.job == job
    and cut.entry == event_count(before, serial)
    and after.cuts.differs_only_at(before.cuts, (run.tool, was.cut_count))
}

spec fn logs_cut(before: State, after: State, job: Text, serial: Text, run: Run) -> Bool {
  frames.grows_history(before, after)
    and frames.adds_no_release(before, after)
    and frames.adds_no_assignment(before, after)
    and event_count(before, serial) < event_count(after, serial)
    and every other: Text, entry: Int {
      if other == serial and entry == event_count(before, serial) {
        after.history.row((other, entry))?.event is some(:cut(made))
          and made.tool == run.tool
          and made.job == job
          and made.minutes == run.minutes_per_part
      } else if after.history.row((other, entry))?.event is some(:cut(_)) {
        before.history.row((other, entry)) is not none
      } else {
        true
      }
    }
}

spec fn holds_if_broken(before: State, after: State, serial: Text, tool: Text) -> Bool {
  before.parts.row(serial) is some(was)
    and after.parts.row(serial) is some(now)
    and every other: Text {
      other == serial or after.parts.row(other) == before.parts.row(other)
    }
    and every cause: Text {
      now.held_for.has(cause)
        == (was.held_for.has(cause)
          or (cause == tool and before.tools.row(tool)?.broken is not none))
    }
}

proof fn cut_keeps_valid(before: State, after: State, job: Text, serial: Text, run: Run) {
  require before.is_valid() and has_cut(before, after, job, serial, run)
  require awaits(before, serial, job, run.tool)
  require before.jobs.row(job) is some(planned) and planned.runs.has(run)
  claim after.is_valid()

  cut_keeps_records(before, after, job, serial, run)
  cut_keeps_holds(before, after, job, serial, run)
  cut_keeps_reports(before, after, job, serial, run)
  cut_keeps_operations(before, after, job, serial, run)
  cut_keeps_minutes(before, after, job, serial, run)
}

// The cut goes from being awaited to being recorded, and no other does.
proof fn cut_is_recorded(before: State, after: State, job: Text, serial: Text, run: Run) {
  require has_cut(before, after, job, serial, run)
  claim is_recorded(after, serial, job, run.tool)
  claim every part: Text, id: Text, tool: Text {
    if is_recorded(before, part, id, tool) { is_recorded(after, part, id, tool) }
  }

  claim every part: Text, id: Text, tool: Text {
    awaits(after, part, id, tool)
      == (awaits(before, part, id, tool) and not (part == serial and tool == run.tool))
  }

  prove records.is_cut_at(after, serial, event_count(before, serial), run.tool)
}

proof fn cut_keeps_records(before: State, after: State, job: Text, serial: Text, run: Run) {
  require records.are_valid(before) and adds_cut(before, after, job, serial, run)
  claim records.are_valid(after)
}

proof fn cut_keeps_holds(before: State, after: State, job: Text, serial: Text, run: Run) {
  require records.are_valid(before) and holds.are_valid(before)
  require adds_cut(before, after, job, serial, run)
  claim holds.are_valid(after)
}

proof fn cut_keeps_reports(before: State, after: State, job: Text, serial: Text, run: Run) {
  require records.are_valid(before) and reports.are_valid(before)
  require has_cut(before, after, job, serial, run)
  require awaits(before, serial, job, run.tool)
  claim reports.are_valid(after)

  cut_is_recorded(before, after, job, serial, run)
}

proof fn cut_keeps_operations(before: State, after: State, job: Text, serial: Text, run: Run) {
  require operations.are_valid(before) and has_cut(before, after, job, serial, run)
  require awaits(before, serial, job, run.tool)
  claim operations.are_valid(after)

  cut_is_recorded(before, after, job, serial, run)
}

proof fn cut_keeps_minutes(before: State, after: State, job: Text, serial: Text, run: Run) {
  require minutes.are_valid(before) and has_cut(before, after, job, serial, run)
  require awaits(before, serial, job, run.tool)
  require before.jobs.row(job) is some(planned) and planned.runs.has(run)
  claim minutes.are_valid(after)

  cut_is_recorded(before, after, job, serial, run)
  minutes.counts_follow_parts(before, after)
  prove every other: Text, id: Text {
    if awaits(before, other, id, run.tool) { id == job }
  }

  if before.jobs.row(job) is some(running) {
    one_less_is_left(before, after, running.serials, job, serial, run.tool)
    prove minutes.reserved(after, run.tool)
      == run.minutes_per_part.units * minutes.cuts_left(after, running.serials, job, run.tool)
    prove minutes.reserved(after, run.tool) == 0 or minutes.is_awaited(after, run.tool)

    prove every tool: Text {
      tool == run.tool or minutes.reserved(after, tool) == minutes.reserved(before, tool)
    }
  }

  prove minutes.repeats_nothing_in_jobs(after)
  prove minutes.awaits_loaded_tools(after)
  prove minutes.plans_the_orders_minutes(after)
  prove minutes.reserves_what_is_left(after)
  prove minutes.reserves_nothing_else(after)
}

proof fn one_less_is_left(
  before: State,
  after: State,
  serials: [Text],
  job: Text,
  serial: Text,
  tool: Text,
) {
  require minutes.are_distinct(serials) and awaits(before, serial, job, tool)
  require every other in serials {
    awaits(after, other, job, tool) == (other != serial and awaits(before, other, job, tool))
  }

  claim minutes.cuts_left(after, serials, job, tool)
    == minutes.cuts_left(before, serials, job, tool) - (if serials.has(serial) { 1 } else { 0 })

  if serials.size > 0 {
    one_less_is_left(before, after, serials[..serials.size - 1], job, serial, tool)
  }
}

// What any number of cuts do. A part stays in its job until it moves on, and then isn't cut again.
spec fn has_only_cut(before: State, after: State) -> Bool {
  identical(after.orders, before.orders)
    and frames.grows_history(before, after)
    and every id: Text {
      after.tools.row(id)?.tool_type == before.tools.row(id)?.tool_type
    }
    and every serial: Text {
      match (before.parts.row(serial), after.parts.row(serial)) {
        (none, none) => true
        (some(was), some(now)) => now.order == was.order and match now.stage {
          :machining(work) => now.operation == was.operation
            and was.stage is :machining(earlier)
            and earlier.job == work.job
            and every tool in work.tools_left { earlier.tools_left.has(tool) }
          else => true
        }
        else => false
      }
    }
}

proof fn cut_extends_report(
  start: State,
  before: State,
  after: State,
  job: Text,
  serial: Text,
  run: Run,
) {
  require before.is_valid() and has_cut(before, after, job, serial, run)
  require awaits(before, serial, job, run.tool)
  require before.jobs.row(job) is some(planned) and planned.runs.has(run)
  require has_only_cut(start, before) and follows_cuts(start, before)
  claim follows_cuts(start, after)

  cut_advances(start, before, after, job, serial, run)
  cut_follows_order(start, before, after, job, serial, run)
  cut_adds_wear(start, before, after, job, serial, run)
}

proof fn cut_follows_order(
  start: State,
  before: State,
  after: State,
  job: Text,
  serial: Text,
  run: Run,
) {
  require minutes.plans_the_orders_minutes(before) and has_cut(before, after, job, serial, run)
  require awaits(before, serial, job, run.tool)
  require before.jobs.row(job) is some(planned) and planned.runs.has(run)
  require has_only_cut(start, before) and minutes.cuts_follow_orders(start, before)
  claim minutes.cuts_follow_orders(start, after)
}

proof fn cut_adds_wear(
  start: State,
  before: State,
  after: State,
  job: Text,
  serial: Text,
  run: Run,
) {
  require records.are_valid(before) and adds_cut(before, after, job, serial, run)
  require minutes.wear_follows_cuts(start, before)
  claim minutes.wear_follows_cuts(start, after)

  earlier_minutes_stay(start, before, after)
}

proof fn earlier_minutes_stay(start: State, before: State, after: State) {
  require records.are_valid(before) and frames.grows_history(before, after)
  require every id: Text, position: Int {
    before.cuts.row((id, position)) is none
      or after.cuts.row((id, position)) == before.cuts.row((id, position))
  }

  claim every id: Text {
    if start.tools.row(id) is some(first) and before.tools.row(id) is some(was) {
      minutes.cut_minutes(after, id, first.cut_count, was.cut_count)
        == minutes.cut_minutes(before, id, first.cut_count, was.cut_count)
    }
  } by {
    minutes_stay(
      before,
      after,
      id,
      start.tools.row(id)?.cut_count else 0,
      before.tools.row(id)?.cut_count else 0,
    )
  }
}

proof fn minutes_stay(before: State, after: State, tool: Text, from: Int, to: Int) {
  require every position in from..to {
    minutes.minutes_of_cut(after, tool, position) == minutes.minutes_of_cut(before, tool, position)
  }

  claim minutes.cut_minutes(after, tool, from, to) == minutes.cut_minutes(before, tool, from, to)
}

proof fn cut_advances(
  start: State,
  before: State,
  after: State,
  job: Text,
  serial: Text,
  run: Run,
) {
  require operations.are_valid(before) and has_cut(before, after, job, serial, run)
  require awaits(before, serial, job, run.tool)
  require has_only_cut(start, before) and operations.advance_by_cuts(start, before)
  claim operations.advance_by_cuts(start, after)

  cut_is_recorded(before, after, job, serial, run)
  prove every tool: Text, tool_type: Text {
    operations.has_type(after, tool, tool_type) == operations.has_type(before, tool, tool_type)
  }

  if before.parts.row(serial) is some(was) and after.parts.row(serial)?.operation != was.operation {
    prove operations.is_cut_by_each_type(after, serial, job, operations.needs_of(before, was))
  }
}
