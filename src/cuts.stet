// The record of which tool touched which part.
part proofs/cuts, proofs/extra_cuts

import error
import ./jobs { Job, Run }
import ./old_data
import ./orders
import ./parts { CutMade, Part, is_held_for }
import ./proofs/frames
import ./state { State }
import ./tools { Tool }
import ./valid/counted_cuts
import ./valid/holds
import ./valid/minutes
import ./valid/operations { are_copies }
import ./valid/records { event_count }
import ./valid/reports { awaits, is_recorded }
import ./values { Stamp, are_distinct }

// `entry` is the position of this cut in the part's history.
pub data Cut { serial: Text, entry: Size, job: Text, at: Moment }

pub data SentCut { serial: Text, tool: Text }

pub spec fn has_cut_in_job_of(state: State, tool: Text, machine: Text) -> Bool {
  any position: Int {
    state.cuts.row((tool, position)) is some(cut) and state.jobs.row(cut.job)?.machine == machine
  }
}

// The latest cuts come first, since a breakage is usually reported soon after them.
pub fn was_used_by(state: State, tool: Str, machine: Str) -> Bool {
  claim result == has_cut_in_job_of(state, tool, machine)

  var others_jobs = Set<Text>()
  for row in state.cuts.all().under(tool).reversed() {
    job = row.value().job
    if others_jobs.has(job) { continue }
    if jobs.stored(state, job).machine == machine { return true }
    others_jobs.add(job)
  }

  false
}

// A report that's repeated changes nothing, so a machine can always send it again.
pub fn report(edit state: State, stamp: Stamp, job_id: Str, sent: [SentCut]) {
  claim if succeeds and (old state).is_valid() {
    state.is_valid() and follows_cuts(old state, state) and are_recorded(state, job_id, sent)
  }

  // No cut by a type in the job's operation is refused, whichever copy made it, and whatever
  // has become of its job, part or tool.
  claim if (old state).is_valid() and (old state).jobs.row(job_id) is some(planned) {
    succeeds == every cut in sent { planned.accepts(old state, cut.serial, cut.tool) }
  }

  // No job is left counting on minutes that a reported tool doesn't have.
  claim if succeeds {
    every cut in sent { jobs.can_finish_its_job(state, cut.tool) }
  }

  // A cut uses minutes that were reserved for it, or else leaves no job short of them.
  claim if succeeds {
    every id: Text {
      if (old state).tools.row(id) is some(was) and state.tools.row(id) is some(now) {
        now.used_minutes.units + now.reserved_minutes.units
            <= was.used_minutes.units + was.reserved_minutes.units
          or (now.cut_count > was.cut_count and jobs.can_finish_its_job(state, id))
      }
    }
  }

  // No part moves on unless it's in the job, or is still waiting where the job's stop left it.
  claim if succeeds { moves_only_parts_of(old state, state, job_id) }
  claim frames.only_adds_holds(old state, state) and operations.sends_none_back(old state, state)

  job = jobs.stored(state, job_id)
  record_all(edit state, stamp, job_id, job, sent)

  // A later cut in the report may give back the minutes that an earlier one left a tool short of.
  spec recorded = state
  if job.status is :running { jobs.finish_if_done(edit state, job_id) }
  jobs.stop_those_beyond_life(edit state, stamp, sent.map(cut => copy cut.tool))
  proof if (old state).is_valid() { stop_extends_report(old state, recorded, state) }
}

fn record_all(edit state: State, stamp: Stamp, job_id: Str, job: Job, sent: [SentCut]) {
  proved require state.jobs.row(job_id) == job
  claim has_only_cut(old state, state) and moves_only_parts_of(old state, state, job_id)
  claim wears_only(old state, state, sent) and frames.only_adds_holds(old state, state)
  claim if succeeds and (old state).is_valid() {
    state.is_valid() and follows_cuts(old state, state) and are_recorded(state, job_id, sent)
  }

  claim if (old state).is_valid() {
    succeeds == every cut in sent { job.accepts(old state, cut.serial, cut.tool) }
  }

  for at, cut in sent {
    invariant has_only_cut(old state, state) and moves_only_parts_of(old state, state, job_id)
    invariant wears_only(old state, state, sent) and frames.only_adds_holds(old state, state)
    invariant if (old state).is_valid() {
      state.is_valid()
        and follows_cuts(old state, state)
        and are_recorded(state, job_id, sent[..at])
        and every earlier in sent[..at] { job.accepts(old state, earlier.serial, earlier.tool) }
    }

    prove if (old state).is_valid() { job.follows_operation(state) and are_distinct(job.serials) }

    prove job.accepts(state, cut.serial, cut.tool) == job.accepts(old state, cut.serial, cut.tool)
    run = job.run_for_type(state, cut.serial, cut.tool)
    span = job.minutes_for(state, cut.serial, cut.tool, run) else fail not_planned(at)
    if is_repeat(state, job_id, job, cut) { continue }

    spec before = state
    made = CutMade { tool: cut.tool, job: job_id, minutes: span }
    prove if (old state).is_valid() { is_new_cut(state, cut.serial, made, run) }
    record(edit state, stamp, cut.serial, made, run?.tool)
    proof if (old state).is_valid() {
      cut_extends_report(old state, before, state, cut.serial, made, run)
    }
  }
}

// What `State.rules` asks of a change, beyond leaving the state valid.
spec fn follows_cuts(before: State, after: State) -> Bool {
  operations.advance_by_cuts(before, after)
    and minutes.cuts_follow_orders(before, after)
    and minutes.wear_follows_cuts(before, after)
}

spec fn are_recorded(state: State, job: Text, sent: [SentCut]) -> Bool {
  every cut in sent { is_recorded(state, cut.serial, job, cut.tool) }
}

fn not_planned(at: Size) -> error.Error {
  refusal =
    error.conflict("the job doesn't plan that type of tool for that part", code: "not_planned")
  error.with_field(refusal, "cuts[{at}]")
}

fn is_repeat(state: State, job_id: Str, job: Job, cut: SentCut) -> Bool {
  proved require state.jobs.row(job_id) == job
  claim if state.is_valid() { result == is_recorded(state, cut.serial, job_id, cut.tool) }

  if parts.stored(state, cut.serial).awaits(job_id, cut.tool) { return false }
  if not job.has_cut_keys { return old_data.is_in_history(state, job_id, cut) }
  state.cut_keys.has((job_id, cut.serial, cut.tool))
}

// `planned` is the copy that the job planned for this cut, if any. Every cut is traced, but one
// counts only if the part awaits that copy, or is still waiting where the job's stop left it.
fn record(edit state: State, stamp: Stamp, serial: Str, made: CutMade, planned: Str?) {
  // The cut becomes the tool's latest, and the part's history names the tool.
  claim (old state).tools.row(made.tool) is some(was)
    and state.tools.row(made.tool)?.cut_count == was.cut_count + 1
    and state.cuts.row((made.tool, was.cut_count)) is some(latest)
    and latest.serial == serial
    and state.history.row((serial, latest.entry))?.event is some(:cut(event))
    and event.tool == made.tool
  claim if state.tools.row(made.tool)?.broken is not none { is_held_for(state, serial, made.tool) }

  claim frames.only_adds_holds(old state, state)
  claim if planned is some(awaited) and awaits(old state, serial, made.job, awaited) {
    has_cut(old state, state, serial, made, awaited)
  } else {
    has_cut_extra(old state, state, serial, made)
  }

  var part = parts.stored(state, serial)
  if planned is some(awaited) and part.awaits(made.job, awaited) {
    part.mark_cut(state, awaited, tools.type_of(state, made.tool))
    tools.give_back(edit state, awaited, made.minutes)
  } else if part.is_returned_by(made.job) {
    part.mark_late_cut(state, tools.type_of(state, made.tool))
  }

  var tool = tools.stored(state, made.tool)
  cut = Cut { serial, entry: part.event_count, job: made.job, at: stamp.at }
  state.cuts.insert((made.tool, tool.cut_count), cut)
  state.cut_keys.put((made.job, serial, made.tool), ())

  tool.cut_count += 1
  tool.used_minutes += made.minutes
  state.tools.put(made.tool, tool)
  parts.save(edit state, serial, part, stamp, :cut(made))

  // The report of a breakage can overtake the reports of the cuts that led up to it.
  if tool.is_broken() { parts.hold(edit state, stamp, serial, made.tool) }
}
