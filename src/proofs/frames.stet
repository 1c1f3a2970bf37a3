// Kinds of change that can't affect some parts of `State.is_valid`, with the lemmas that say so.
// Here a `keeps_` name is a condition on a change, and a lemma has `valid` in its name.
import /src/orders { Order }
import /src/state { State }
import /src/valid/counted_cuts
import /src/valid/holds
import /src/valid/minutes
import /src/valid/operations
import /src/valid/records { event_count }
import /src/valid/reports

// Each part that changed has counted more entries, and its history has grown by just those.
pub spec fn grows_history(before: State, after: State) -> Bool {
  every serial: Text {
    after.parts.row(serial) == before.parts.row(serial)
      or event_count(before, serial) < event_count(after, serial)
  }
    and every serial: Text, entry: Int {
      if event_count(before, serial) <= entry < event_count(after, serial) {
        before.history.row((serial, entry)) is none
          and after.history.row((serial, entry)) is not none
      } else {
        after.history.row((serial, entry)) == before.history.row((serial, entry))
      }
    }
}

pub spec fn adds_no_cut(before: State, after: State) -> Bool {
  every serial: Text, entry: Int {
    if after.history.row((serial, entry))?.event is some(:cut(_)) {
      before.history.row((serial, entry)) is not none
    }
  }
}

pub spec fn adds_no_assignment(before: State, after: State) -> Bool {
  every serial: Text, entry: Int {
    if after.history.row((serial, entry))?.event is some(:assigned(_)) {
      before.history.row((serial, entry)) is not none
    }
  }
}

pub spec fn adds_no_rework(before: State, after: State) -> Bool {
  every serial: Text, entry: Int {
    if after.history.row((serial, entry))?.event is some(:sent_back(_)) {
      before.history.row((serial, entry)) is not none
    }
  }
}

pub spec fn adds_no_release(before: State, after: State) -> Bool {
  every serial: Text, entry: Int {
    if after.history.row((serial, entry))?.event is some(:released(_)) {
      before.history.row((serial, entry)) is not none
    }
  }
}

pub spec fn adds_no_cut_or_release(before: State, after: State) -> Bool {
  grows_history(before, after) and adds_no_cut(before, after) and adds_no_release(before, after)
}

// No hold is lifted, and each new one's part is marked and has a longer history.
pub spec fn only_adds_holds(before: State, after: State) -> Bool {
  every serial: Text, tool: Text {
    after.holds.row((serial, tool)) == before.holds.row((serial, tool))
      or (before.holds.row((serial, tool)) is none
        and before.parts.row(serial) is not none
        and holds.is_marked(after, serial)
        and event_count(before, serial) < event_count(after, serial))
  }
    and every serial: Text {
      (after.parts.row(serial) is none) == (before.parts.row(serial) is none)
        and holds.old_holds(after, serial) == holds.old_holds(before, serial)
        and (holds.is_marked(after, serial) or not holds.is_marked(before, serial))
        and event_count(before, serial) <= event_count(after, serial)
    }
}

// No cut, check, breakage, hold or release.
pub spec fn leaves_holds_alone(before: State, after: State) -> Bool {
  identical(after.cuts, before.cuts)
    and identical(after.checks, before.checks)
    and identical(after.holds, before.holds)
    and adds_no_cut_or_release(before, after)
    and every serial: Text {
      holds.is_marked(after, serial) == holds.is_marked(before, serial)
        and holds.old_holds(after, serial) == holds.old_holds(before, serial)
    }
    and every id: Text {
      match (before.tools.row(id), after.tools.row(id)) {
        (was, none) => was is none
        (none, some(now)) => now.cut_count == 0 and now.checked_cuts == 0
        (some(was), some(now)) => now.cut_count == was.cut_count
          and now.checked_cuts == was.checked_cuts
          and now.broken == was.broken
      }
    }
}

// No job changes, and no part moves on or goes back.
pub spec fn leaves_work_alone(before: State, after: State) -> Bool {
  leaves_jobs_alone(before, after)
    and adds_no_rework(before, after)
    and every serial: Text { keeps_progress(before, after, serial) }
}

// No job starts, cuts or ends.
pub spec fn leaves_jobs_alone(before: State, after: State) -> Bool {
  grows_history(before, after)
    and adds_no_cut(before, after)
    and adds_no_assignment(before, after)
    and identical(after.cut_keys, before.cut_keys)
    and leaves_plans_alone(before, after)
}

// Each job and part awaits the same cuts, with the same minutes reserved for them.
pub spec fn leaves_plans_alone(before: State, after: State) -> Bool {
  identical(after.jobs, before.jobs)
    and keeps_orders(before, after)
    and every serial: Text { keeps_job(before, after, serial) }
    and every id: Text { keeps_minutes(before, after, id) }
}

// An order may be added, paused or unpaused, but isn't otherwise changed.
pub spec fn keeps_orders(before: State, after: State) -> Bool {
  every id: Text {
    if before.orders.row(id) is some(was) {
      after.orders.row(id) is some(now) and now == Order { ..was, is_paused: now.is_paused }
    }
  }
}

spec fn keeps_job(before: State, after: State, serial: Text) -> Bool {
  if before.parts.row(serial) is some(was) and was.stage is :machining(_) {
    after.parts.row(serial) is some(now)
      and now.stage == was.stage
      and now.order == was.order
      and now.operation == was.operation
  } else {
    after.parts.row(serial)?.stage is not some(:machining(_))
  }
}

pub spec fn keeps_minutes(before: State, after: State, id: Text) -> Bool {
  match (before.tools.row(id), after.tools.row(id)) {
    (was, none) => was is none
    (none, some(now)) => now.reserved_minutes == 0
    (some(was), some(now)) => now.tool_type == was.tool_type
      and now.reserved_minutes == was.reserved_minutes
      and (now.machine == was.machine or was.reserved_minutes == 0)
  }
}

pub spec fn keeps_progress(before: State, after: State, serial: Text) -> Bool {
  match (before.parts.row(serial), after.parts.row(serial)) {
    (was, none) => was is none
    (none, some(now)) => now.operation == 0
      and now.progress.bits == 0
      and now.returned_by is none
      and now.stage is :waiting
      and after.orders.row(now.order) is not none
    (some(was), some(now)) => now.operation == was.operation
      and now.progress == was.progress
      and now.returned_by == was.returned_by
      and (now.stage == was.stage or (now.stage is :scrapped and was.stage is not :machining(_)))
      and (now.order == was.order
        or (was.stage is :waiting
          and after.orders.row(now.order)?.operations == before.orders.row(was.order)?.operations))
  }
}

pub spec fn is_quiet(before: State, after: State) -> Bool {
  leaves_holds_alone(before, after) and leaves_work_alone(before, after)
}

pub proof fn valid_after_quiet_change(before: State, after: State) {
  claim if before.is_valid() and is_quiet(before, after) { after.is_valid() }

  if before.is_valid() and is_quiet(before, after) {
    records_stay_valid(before, after)
    valid_after_hold_change(before, after)
  }
}

pub proof fn records_stay_valid(before: State, after: State) {
  require records.are_valid(before)
    and holds.are_valid(before)
    and leaves_holds_alone(before, after)
  claim records.are_valid(after)
  claim holds.are_valid(after)
}

// A change that's only about holds has just their own rules left to prove.
pub proof fn valid_after_hold_change(before: State, after: State) {
  require before.is_valid() and leaves_work_alone(before, after)
  require records.are_valid(after) and holds.are_valid(after)
  claim after.is_valid()

  reports_stay_valid(before, after)
  operations_stay_valid(before, after)
  minutes_stay_valid(before, after)
  counted_cuts.kept_by_advance(before, after)
}

pub proof fn reports_stay_valid(before: State, after: State) {
  require reports.are_valid(before) and leaves_jobs_alone(before, after)
  claim reports.are_valid(after)
}

proof fn operations_stay_valid(before: State, after: State) {
  require operations.are_valid(before) and leaves_work_alone(before, after)
  claim operations.are_valid(after)
}

pub proof fn minutes_stay_valid(before: State, after: State) {
  require minutes.are_valid(before) and leaves_plans_alone(before, after)
  claim minutes.are_valid(after)

  prove every serial: Text, id: Text, tool: Text {
    reports.awaits(after, serial, id, tool) == reports.awaits(before, serial, id, tool)
  }

  minutes.awaited_tools_are_reserved(before)
  minutes.counts_follow_parts(before, after)
  prove minutes.awaits_loaded_tools(after)
  prove minutes.plans_the_orders_minutes(after)
  prove minutes.reserves_what_is_left(after)
  prove minutes.reserves_nothing_else(after)
}
