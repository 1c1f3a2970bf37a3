// The record of which tool touched which part.
part proofs/cuts, proofs/late_cuts

import error
import ./jobs { Job, Run }
import ./orders
import ./parts { CutMade, Part }
import ./proofs/frames
import ./state { State }
import ./tools { Tool }
import ./valid/holds
import ./valid/minutes
import ./valid/operations
import ./valid/records { event_count }
import ./valid/reports { awaits, is_recorded }
import ./values { Stamp }

// `entry` is the position of this cut in the part's history.
pub data Cut { serial: Text, entry: Size, job: Text, at: Moment }

pub data SentCut { serial: Text, tool: Text }

// A report that's repeated changes nothing, so a machine can always send it again.
pub fn report(edit state: State, stamp: Stamp, job_id: Str, sent: [SentCut]) {
  claim if succeeds and (old state).is_valid() {
    state.is_valid() and follows_cuts(old state, state) and are_recorded(state, job_id, sent)
  }

  // No cut by a type of tool that the job needs is refused, whichever copy made it, and whatever
  // has become of its job, part or tool.
  claim if (old state).is_valid() and (old state).jobs.row(job_id) is some(planned) {
    succeeds == every cut in sent { planned.plans_type(old state, cut.serial, cut.tool) }
  }

  // A cut uses minutes that were reserved for it, or else leaves no job short of them.
  claim every id: Text {
    if (old state).tools.row(id) is some(was) and state.tools.row(id) is some(now) {
      now.used_minutes.units + now.reserved_minutes.units
          <= was.used_minutes.units + was.reserved_minutes.units
        or (now.cut_count > was.cut_count and jobs.can_finish_its_job(state, id))
    }
  }

  job = jobs.stored(state, job_id)
  if job.status is :stopped { return report_late(edit state, stamp, job_id, job, sent) }

  for at, cut in sent {
    invariant identical(state.jobs, (old state).jobs) and has_only_cut(old state, state)
    invariant if (old state).is_valid() {
      state.is_valid()
        and follows_cuts(old state, state)
        and are_recorded(state, job_id, sent[..at])
    }

    run = planned_run(job, cut, at)
    if not is_awaited(state, job_id, cut) { continue }

    spec before = state
    record(edit state, stamp, job_id, cut.serial, run)
    proof if (old state).is_valid() {
      cut_keeps_valid(before, state, job_id, cut.serial, run)
      cut_extends_report(old state, before, state, job_id, cut.serial, run)
    }
  }

  if job.status is :running { jobs.finish_if_done(edit state, job_id) }
}

// A machine may go on cutting until it hears that its job was stopped. Those cuts are traced and
// wear their tools like any other, but move no part on, since its operation is to be done again.
fn report_late(edit state: State, stamp: Stamp, job_id: Str, job: Job, sent: [SentCut]) {
  proved require state.jobs.row(job_id) == job and job.status is :stopped
  claim has_only_cut_late(old state, state) and leaves_no_tool_short(old state, state)
  claim if succeeds and (old state).is_valid() {
    state.is_valid() and follows_cuts(old state, state) and are_recorded(state, job_id, sent)
  }

  claim if (old state).is_valid() {
    succeeds == every cut in sent { job.plans(cut.serial, cut.tool) }
  }

  for at, cut in sent {
    invariant has_only_cut_late(old state, state) and leaves_no_tool_short(old state, state)
    invariant if (old state).is_valid() {
      state.is_valid()
        and follows_cuts(old state, state)
        and are_recorded(state, job_id, sent[..at])
    }

    run = planned_run(job, cut, at)
    if is_in_history(state, job_id, cut) { continue }

    spec before = state
    record_late(edit state, stamp, job_id, cut.serial, run)
    proof if (old state).is_valid() {
      late_cut_keeps_valid(before, state, job_id, cut.serial, run)
      late_cut_extends_report(old state, before, state, job_id, cut.serial, run)
    }

    spec recorded = state
    jobs.stop_if_beyond_life(edit state, stamp, run.tool)
    proof if (old state).is_valid() { stop_extends_report(old state, recorded, state) }
  }
}

// What `State.rules` asks of a change, beyond leaving the state valid.
spec fn follows_cuts(before: State, after: State) -> Bool {
  operations.advance_by_cuts(before, after)
    and minutes.cuts_follow_orders(before, after)
    and minutes.wear_follows_cuts(before, after)
}

spec fn are_recorded(state: State, job: Text, sent: [SentCut]) -> Bool {
  every cut in sent { is_recorded(state, cut.serial, job, cut.tool) }
}

fn planned_run(job: Job, cut: SentCut, at: Size) -> Run {
  if job.run_for(cut.serial, cut.tool) is some(run) { return run }
  unplanned = error.conflict("the job doesn't plan that tool for that part", code: "not_planned")
  fail error.with_field(unplanned, "cuts[{at}]")
}

fn is_awaited(state: State, job: Str, cut: SentCut) -> Bool {
  claim result == awaits(state, cut.serial, job, cut.tool)

  parts.stored(state, cut.serial).work_in(job) is some(work) and work.tools_left.has(cut.tool)
}

// This only reads back to where the part joined the job, however long its history is.
fn is_in_history(state: State, job: Str, cut: SentCut) -> Bool {
  claim if state.is_valid() { result == is_recorded(state, cut.serial, job, cut.tool) }

  for position in reverse 0..parts.stored(state, cut.serial).event_count {
    invariant every later in position..event_count(state, cut.serial) {
      not (state.history.row((cut.serial, later))?.event is some(:cut(made))
        and made.job == job
        and made.tool == cut.tool)
    }

    entry = state.history.get((cut.serial, position)) else panic("a history has no gaps")
    match entry.event {
      :cut(made) if made.job == job and made.tool == cut.tool => return true
      :assigned(assignment) if assignment.job == job => return false
      else => {}
    }
  }

  false
}

fn record(edit state: State, stamp: Stamp, job: Str, serial: Str, run: Run) {
  // The cut becomes the tool's latest, and the part's history names the tool.
  claim (old state).tools.row(run.tool) is some(was)
    and state.tools.row(run.tool)?.cut_count == was.cut_count + 1
    and state.cuts.row((run.tool, was.cut_count)) is some(latest)
    and latest.serial == serial
    and state.history.row((serial, latest.entry))?.event is some(:cut(event))
    and event.tool == run.tool
  claim if state.tools.row(run.tool)?.broken is not none {
    parts.is_held_for(state, serial, run.tool)
  }

  claim has_cut(old state, state, job, serial, run)

  var tool = tools.stored(state, run.tool), part = parts.stored(state, serial)
  tool.reserved_minutes -= run.minutes_per_part
  part.mark_cut(run.tool, orders.operation_count(state, part.order))
  save_cut(edit state, stamp, job, serial, run, tool, part)
}

// The stop has already given back the minutes that were reserved for this cut.
fn record_late(edit state: State, stamp: Stamp, job: Str, serial: Str, run: Run) {
  claim has_cut_late(old state, state, job, serial, run)

  (tool, part) = (tools.stored(state, run.tool), parts.stored(state, serial))
  save_cut(edit state, stamp, job, serial, run, tool, part)
}

fn save_cut(
  edit state: State,
  stamp: Stamp,
  job: Str,
  serial: Str,
  run: Run,
  take tool: Tool,
  take part: Part,
) {
  cut = Cut { serial, entry: part.event_count, job, at: stamp.at }
  state.cuts.insert((run.tool, tool.cut_count), cut)

  tool.cut_count += 1
  tool.used_minutes += run.minutes_per_part
  state.tools.put(run.tool, tool)

  made = CutMade { tool: run.tool, job, minutes: run.minutes_per_part }
  parts.save(edit state, serial, part, stamp, :cut(made))

  // The report of a breakage can overtake the reports of the cuts that led up to it.
  if tool.is_broken() { parts.hold(edit state, stamp, serial, run.tool) }
}
