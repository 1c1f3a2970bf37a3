// The record of which tool touched which part.
import error
import ./jobs { Job, Run }
import ./orders
import ./parts { CutMade }
import ./state { State }
import ./tools
import ./valid/holds
import ./valid/records
import ./valid/reports
import ./values { Stamp }

// `entry` is the position of this cut in the part's history.
pub data Cut { serial: Text, entry: Size, job: Text, at: Moment }

pub data SentCut { serial: Text, tool: Text }

// A report that's repeated changes nothing, so a machine can always send it again.
pub fn report(edit state: State, stamp: Stamp, job_id: Str, sent: [SentCut]) {
  claim if succeeds and (old state).is_valid() {
    state.is_valid() and are_recorded(state, job_id, sent)
  }

  job = jobs.stored(state, job_id)
  for at, cut in sent {
    invariant is_same_job(state, job_id, job)
    invariant keeps_orders(old state, state)
    invariant if (old state).is_valid() {
      state.is_valid() and are_recorded(state, job_id, sent[..at])
    }

    report_one(edit state, stamp, job_id, job, cut.serial, cut.tool) catch e {
      fail error.with_field(e, "cuts[{at}]")
    }
  }
}

spec fn are_recorded(state: State, job: Text, sent: [SentCut]) -> Bool {
  every cut in sent { reports.is_recorded(state, cut.serial, job, cut.tool) }
}

// A report reads its job once, and one of its cuts may then finish the job.
spec fn is_same_job(state: State, id: Text, job: Job) -> Bool {
  state.jobs.row(id) == job or state.jobs.row(id) == Job { ..job, status: :finished }
}

spec fn keeps_orders(before: State, after: State) -> Bool {
  every serial: Text {
    after.parts.row(serial)?.order == before.parts.row(serial)?.order
  }
}

fn report_one(edit state: State, stamp: Stamp, job_id: Str, job: Job, serial: Str, tool: Str) {
  proved require is_same_job(state, job_id, job)
  claim is_same_job(state, job_id, job) and keeps_orders(old state, state)
  claim records.only_adds_history(old state, state)
  claim if succeeds and (old state).is_valid() {
    state.is_valid() and reports.is_recorded(state, serial, job_id, tool)
  }

  if job.status is :stopped {
    fail error.conflict("the job was stopped", code: "job_ended")
  }

  run = job.run_for(serial, tool)
    else fail error.conflict("the job doesn't plan that tool for that part", code: "not_planned")

  work = parts.stored(state, serial).work_in(job_id) else return
  if not work.tools_left.has(tool) { return }
  record(edit state, stamp, job_id, serial, run)
  jobs.finish_if_done(edit state, job_id)
}

fn record(edit state: State, stamp: Stamp, job: Str, serial: Str, run: Run) {
  // The cut becomes the tool's latest, and the part's history names the tool.
  claim (old state).tools.row(run.tool) is some(was)
    and state.tools.row(run.tool)?.cut_count == was.cut_count + 1
    and state.cuts.row((run.tool, was.cut_count)) is some(latest)
    and latest.serial == serial
    and state.history.row((serial, latest.entry))?.event is some(:cut(event))
    and event.tool == run.tool
  claim reports.is_recorded(state, serial, job, run.tool)
  claim if state.tools.row(run.tool)?.broken is not none {
    parts.is_held_for(state, serial, run.tool)
  }

  claim if records.are_valid(old state) { records.are_valid(state) }
  claim if records.are_valid(old state) and holds.are_valid(old state) { holds.are_valid(state) }
  claim if reports.are_valid(old state) and reports.awaits(old state, serial, job, run.tool) {
    reports.are_valid(state)
  }

  claim keeps_orders(old state, state) and records.only_adds_history(old state, state)

  var tool = tools.stored(state, run.tool), part = parts.stored(state, serial)
  cut = Cut { serial, entry: part.event_count, job, at: stamp.at }
  state.cuts.insert((run.tool, tool.cut_count), cut)

  tool.cut_count += 1
  tool.reserved_minutes -= run.minutes_per_part
  tool.used_minutes += run.minutes_per_part
  state.tools.put(run.tool, tool)

  part.mark_cut(run.tool, orders.operation_count(state, part.order))
  made = CutMade { tool: run.tool, job, minutes: run.minutes_per_part }
  parts.save(edit state, serial, part, stamp, :cut(made))

  // The report of a breakage can overtake the reports of the cuts that led up to it.
  if tool.is_broken() { parts.hold(edit state, stamp, serial, run.tool) }
}
