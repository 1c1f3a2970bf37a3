// A good check vouches for the cuts before it, and a breakage holds the parts of those after it.
import error
import ./parts { Part, is_held_for }
import ./proofs/frames
import ./state { State }
import ./tools { Tool }
import ./valid/holds
import ./valid/records
import ./values { Stamp }

// Someone saw that the tool was sound, when it had made this many cuts.
pub data Check { stamp: Stamp, cuts: Size }

// A breakage holds all its parts in one change, which this keeps short. README.md has its limits.
const most_unchecked_cuts = 10_000

pub fn is_check_due(tool: Tool) -> Bool {
  not tool.is_broken() and tool.cut_count - tool.checked_cuts >= most_unchecked_cuts
}

// A check may arrive late or twice, and mustn't vouch for what was cut meanwhile. So one without
// `cuts_seen` is refused.
pub fn record_good_check(edit state: State, stamp: Stamp, id: Str, cuts_seen: Size?) {
  claim succeeds
    == ((old state).tools.row(id) is some(was)
      and was.broken is none
      and cuts_seen is some(seen)
      and seen <= was.cut_count)
  claim if succeeds and (old state).tools.row(id) is some(was) and cuts_seen is some(seen) {
    state.tools.row(id)?.checked_cuts == max(was.checked_cuts, seen)
  }

  // Nobody vouches for a cut that they didn't say they saw, however late their check arrives.
  claim if (old state).tools.row(id) is some(was) {
    state.tools.row(id) is some(now) and now.checked_cuts <= max(was.checked_cuts, cuts_seen else 0)
  }

  claim if succeeds and (old state).is_valid() { state.is_valid() } by {
    prove records.are_valid(state)
    frames.keeps_work(old state, state)
  }

  var tool = unbroken_tool(state, id)
  cuts = cuts_seen
    else fail error.with_field(error.bad_request("say how many cuts the check saw"), "cuts")
  if cuts > tool.cut_count {
    fail error.with_field(error.bad_request("the tool has made {tool.cut_count} cuts"), "cuts")
  }

  state.checks.insert((id, state.checks.count_under(id)), Check { stamp, cuts })
  tool.checked_cuts = max(tool.checked_cuts, cuts)
  state.tools.put(id, tool)
}

pub fn record_breakage(edit state: State, stamp: Stamp, id: Str) {
  claim succeeds == ((old state).tools.row(id) is some(was) and was.broken is none)
  claim if succeeds and (old state).tools.row(id) is some(was) {
    state.tools.row(id)?.broken == stamp
      and holds_exactly(old state, state, id, was.checked_cuts, was.cut_count)
  }

  claim frames.only_adds_holds(old state, state)
  claim if succeeds and (old state).is_valid() {
    state.is_valid() and frames.leaves_work_alone(old state, state)
  } by {
    prove records.are_valid(state)
    prove holds.marks_held_parts(state)
    prove holds.are_valid(state)
    frames.keeps_work(old state, state)
  }

  tool = unbroken_tool(state, id)
  for position in tool.checked_cuts..tool.cut_count {
    invariant holds_exactly(old state, state, id, tool.checked_cuts, position)
    invariant changes_only_holds(old state, state) and frames.only_adds_holds(old state, state)
    invariant if records.are_valid(old state) { records.are_valid(state) }
    invariant if holds.marks_held_parts(old state) { holds.marks_held_parts(state) }

    cut = state.cuts.get((id, position)) else panic("a tool's cuts are numbered without gaps")
    parts.hold(edit state, stamp, cut.serial, id)
  }

  state.tools.put(id, Tool { ..tool, broken: stamp })
}

// The parts in this range of the tool's cuts are now held for it, and no other hold has changed.
spec fn holds_exactly(before: State, after: State, tool: Text, from: Int, to: Int) -> Bool {
  every serial: Text, cause: Text {
    is_held_for(after, serial, cause)
      == (is_held_for(before, serial, cause)
        or (cause == tool and was_cut(before, serial, tool, from, to)))
  }
}

spec fn changes_only_holds(before: State, after: State) -> Bool {
  identical(after, State {
    ..before,
    parts: after.parts,
    history: after.history,
    holds: after.holds,
  })
    and frames.adds_no_cut_or_release(before, after)
    and frames.adds_no_assignment(before, after)
    and frames.adds_no_rework(before, after)
    and every serial: Text {
      match (before.parts.row(serial), after.parts.row(serial)) {
        (none, none) => true
        (some(was), some(now)) => now
          == Part { ..was, is_held: now.is_held, event_count: now.event_count }
        else => false
      }
    }
}

spec fn was_cut(state: State, serial: Text, tool: Text, from: Int, to: Int) -> Bool {
  any position in from..to { state.cuts.row((tool, position))?.serial == serial }
}

fn unbroken_tool(state: State, id: Str) -> Tool {
  tool = error.found(state.tools.get(id))
  if tool.is_broken() {
    fail error.conflict("the tool has already broken", code: "tool_broken")
  }

  tool
}
