// Checks of tools, withdrawals of checks, and breakages. One rule says which parts get held: a
// broken tool's cuts are suspect unless a check vouches for them, and a part is held when it gets
// its first suspect cut by a tool. `holds.holds_new_suspects` states that for the claims.
part proofs/breakages

import error
import ./parts { Part, is_held_for }
import ./proofs/frames
import ./state { State }
import ./tools { Tool }
import ./valid/holds
import ./valid/records { was_cut }
import ./values { Stamp }

// Someone saw that the tool was sound, when it had made this many cuts. A withdrawal says that the
// checks before it saw no more than that.
pub data Check { stamp: Stamp, cuts: Size, is_withdrawal: Bool = false }

// A breakage holds all its parts in one change, which this keeps short. README.md has its limits.
const most_unchecked_cuts = 10_000

pub fn is_check_due(tool: Tool) -> Bool {
  not tool.is_broken() and tool.cut_count - tool.checked_cuts >= most_unchecked_cuts
}

// A check may arrive late or twice, and mustn't vouch for what was cut meanwhile. So one without
// `cuts_seen` is refused.
pub fn record_good_check(edit state: State, stamp: Stamp, id: Str, cuts_seen: Size?) {
  claim succeeds
    == ((old state).tools.row(id) is some(was)
      and was.broken is none
      and cuts_seen is some(seen)
      and seen <= was.cut_count)
  claim if succeeds and (old state).tools.row(id) is some(was) and cuts_seen is some(seen) {
    state.tools.row(id)?.checked_cuts == max(was.checked_cuts, seen)
  }

  claim if fails { identical(state, old state) }
  claim if succeeds and (old state).is_valid() { state.is_valid() } by {
    prove holds.are_valid(state)
    frames.valid_after_hold_change(old state, state)
  }

  tool = unbroken_tool(state, id)
  cuts = require_cuts_seen(cuts_seen)
  if cuts > tool.cut_count {
    fail error.with_field(error.bad_request("the tool has made {tool.cut_count} cuts"), "cuts")
  }

  add_check(edit state, id, Check { stamp, cuts })
}

// A lower check may just be late, so this is the only way to lower `checked_cuts`.
pub fn withdraw_checks(edit state: State, stamp: Stamp, id: Str, cuts_seen: Size?) {
  claim succeeds
    == ((old state).tools.row(id) is some(was)
      and cuts_seen is some(seen)
      and seen <= was.checked_cuts)
  claim if succeeds and (old state).tools.row(id) is some(was) and cuts_seen is some(seen) {
    changes_tool(old state, state, id, Tool { ..was, checked_cuts: seen })
  }

  claim if succeeds and (old state).is_valid() { holds.holds_new_suspects(old state, state) }

  // No hold is lifted, and no part that was released for the tool is held again.
  claim frames.only_adds_holds(old state, state)
  claim if succeeds and (old state).is_valid() {
    every serial: Text {
      if holds.was_released(old state, serial, id) {
        is_held_for(state, serial, id) == is_held_for(old state, serial, id)
      }
    }
  } by {
    holds.suspects_are_held_or_released(old state, id)
  }

  claim if succeeds and (old state).is_valid() {
    state.is_valid() and frames.leaves_work_alone(old state, state)
  } by {
    holds.kept_by_new_suspects(old state, state)
    frames.valid_after_hold_change(old state, state)
  }

  tool = error.found(state.tools.get(id))
  cuts = require_cuts_seen(cuts_seen)
  if cuts > tool.checked_cuts {
    too_many = error.bad_request("the tool's checks vouch for {tool.checked_cuts} cuts")
    fail error.with_field(too_many, "cuts")
  }

  lowered = Tool { ..tool, checked_cuts: cuts }
  hold_all(edit state, stamp, id, new_suspects(state, id, tool, lowered))
  add_check(edit state, id, Check { stamp, cuts, is_withdrawal: true })
}

pub fn record_breakage(edit state: State, stamp: Stamp, id: Str) {
  claim succeeds == ((old state).tools.row(id) is some(was) and was.broken is none)
  claim if succeeds and (old state).tools.row(id) is some(was) {
    changes_tool(old state, state, id, Tool { ..was, broken: stamp })
  }

  claim if succeeds { holds.holds_new_suspects(old state, state) }
  claim frames.only_adds_holds(old state, state)
  claim if succeeds and (old state).is_valid() {
    state.is_valid() and frames.leaves_work_alone(old state, state)
  } by {
    holds.kept_by_new_suspects(old state, state)
    frames.valid_after_hold_change(old state, state)
  }

  tool = unbroken_tool(state, id)
  broken = Tool { ..tool, broken: stamp }
  hold_all(edit state, stamp, id, new_suspects(state, id, tool, broken))
  state.tools.put(id, broken)
}

fn unbroken_tool(state: State, id: Str) -> Tool {
  tool = error.found(state.tools.get(id))
  if tool.is_broken() {
    fail error.conflict("the tool has already broken", code: "tool_broken")
  }

  tool
}

// Refuses a check or a withdrawal that doesn't say how many cuts were seen. The request's type
// can't, since its 400 would then come ahead of the 403, 404 or 409 for the caller or the tool.
fn require_cuts_seen(cuts_seen: Size?) -> Size {
  cuts_seen else fail error.with_field(error.bad_request("say how many cuts the check saw"), "cuts")
}

fn add_check(edit state: State, id: Str, check: Check) {
  proved require state.tools.row(id) is some(tool)
    and check.cuts <= if check.is_withdrawal { tool.checked_cuts } else { tool.cut_count }
  claim records.adds_check(old state, state, id, check)
  claim if records.are_valid(old state) { records.are_valid(state) } by {
    records.kept_by_check(old state, state, id, check)
  }

  var tool = tools.stored(state, id)
  state.checks.insert((id, state.checks.count_under(id)), check)
  tool.checked_cuts = if check.is_withdrawal {
    check.cuts
  } else {
    max(tool.checked_cuts, check.cuts)
  }

  state.tools.put(id, tool)
}

// The parts that get their first suspect cut as the tool goes from `was` to `now`. Those that had
// one are held or released already, so this needn't search any part's history, which can be long.
fn new_suspects(state: State, id: Str, was: Tool, now: Tool) -> List<Text> {
  claim every serial: Text {
    result.has(serial)
      == (was_cut(state, serial, id, first_suspect_cut(now), first_suspect_cut(was))
        and not was_cut(state, serial, id, first_suspect_cut(was), was.cut_count))
  }

  known = serials_cut(state, id, first_suspect_cut(was), was.cut_count)
  var suspects = serials_cut(state, id, first_suspect_cut(now), first_suspect_cut(was)).keys()
  suspects.retain(serial => not known.has(serial))
  suspects
}

// A tool's cuts are suspect from this position on, so an unbroken tool has none that are.
fn first_suspect_cut(tool: Tool) -> Size {
  if tool.is_broken() { tool.checked_cuts } else { tool.cut_count }
}

fn serials_cut(state: State, tool: Str, from: Size, to: Size) -> Set<Text> {
  claim every serial: Text { result.has(serial) == was_cut(state, serial, tool, from, to) }

  var serials = Set<Text>()
  for position in from..to {
    cut = state.cuts.get((tool, position)) else panic("a tool's cuts are numbered without gaps")
    serials.add(cut.serial)
  }

  serials
}

fn hold_all(edit state: State, stamp: Stamp, tool: Str, serials: [Text]) {
  claim adds_holds(old state, state, tool, serials)
  claim changes_only_holds(old state, state) and frames.only_adds_holds(old state, state)
  claim if records.are_valid(old state) { records.are_valid(state) }
  claim if holds.marks_held_parts(old state) { holds.marks_held_parts(state) }

  for at, serial in serials {
    invariant adds_holds(old state, state, tool, serials[..at])
    invariant changes_only_holds(old state, state) and frames.only_adds_holds(old state, state)
    invariant if records.are_valid(old state) { records.are_valid(state) }
    invariant if holds.marks_held_parts(old state) { holds.marks_held_parts(state) }

    parts.hold(edit state, stamp, serial, tool)
  }
}
