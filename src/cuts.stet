// The record of which tool touched which part.
import error
import ./jobs { Job, Run }
import ./orders
import ./parts { CutMade }
import ./state { State }
import ./tools
import ./valid/holds
import ./valid/records
import ./values { Stamp }

// `entry` is the position of this cut in the part's history.
pub data Cut { serial: Text, entry: Size, job: Text, at: Moment }

pub data SentCut { serial: Text, tool: Text }

// A report that's repeated changes nothing, so a machine can always send it again.
pub fn report(edit state: State, stamp: Stamp, job_id: Str, job: Job, sent: [SentCut]) {
  claim if succeeds and (old state).is_valid() { state.is_valid() }

  for at, cut in sent {
    invariant if (old state).is_valid() { state.is_valid() }
    invariant every serial: Text {
      state.parts.row(serial)?.order == (old state).parts.row(serial)?.order
    }

    report_one(edit state, stamp, job_id, job, cut.serial, cut.tool) catch e {
      fail error.with_field(e, "cuts[{at}]")
    }
  }
}

fn report_one(edit state: State, stamp: Stamp, job_id: Str, job: Job, serial: Str, tool: Str) {
  if job.status is :stopped {
    fail error.conflict("the job was stopped", code: "job_ended")
  }

  run = job.run_for(serial, tool)
    else fail error.conflict("the job doesn't plan that tool for that part", code: "not_planned")

  work = parts.stored(state, serial).work_in(job_id) else return
  if not work.tools_left.has(tool) { return }
  record(edit state, stamp, job_id, serial, run)
  if state.parts.count_by(it => it.job, job_id) == 0 { jobs.end(edit state, job_id, :finished) }
}

fn record(edit state: State, stamp: Stamp, job: Str, serial: Str, run: Run) {
  // The cut becomes the tool's latest, and the part's history names the tool.
  claim (old state).tools.row(run.tool) is some(was)
    and state.tools.row(run.tool)?.cut_count == was.cut_count + 1
    and state.cuts.row((run.tool, was.cut_count)) is some(latest)
    and latest.serial == serial
    and state.history.row((serial, latest.entry))?.event is some(:cut(event))
    and event.tool == run.tool
  claim if state.tools.row(run.tool)?.broken is not none {
    parts.is_held_for(state, serial, run.tool)
  }

  claim if records.are_valid(old state) { records.are_valid(state) }
  claim if records.are_valid(old state) and holds.are_valid(old state) { holds.are_valid(state) }

  var tool = tools.stored(state, run.tool), part = parts.stored(state, serial)
  cut = Cut { serial, entry: part.event_count, job, at: stamp.at }
  state.cuts.insert((run.tool, tool.cut_count), cut)

  tool.cut_count += 1
  tool.reserved_minutes -= run.minutes_per_part
  tool.used_minutes += run.minutes_per_part
  state.tools.put(run.tool, tool)

  part.mark_cut(run.tool, orders.operation_count(state, part.order))
  made = CutMade { tool: run.tool, job, minutes: run.minutes_per_part }
  parts.save(edit state, serial, part, stamp, :cut(made))

  // The report of a breakage can overtake the reports of the cuts that led up to it.
  if tool.is_broken() { parts.hold(edit state, stamp, serial, run.tool) }
}
