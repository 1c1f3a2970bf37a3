// A good check vouches for the cuts before it, and a breakage holds the parts of those after it.
part proofs/breakages

import error
import ./parts { Part, is_held_for }
import ./proofs/frames
import ./state { State }
import ./tools { Tool }
import ./valid/holds
import ./valid/records
import ./values { Stamp }

// Someone saw that the tool was sound, when it had made this many cuts. A withdrawal says that the
// checks before it saw no more than that.
pub data Check { stamp: Stamp, cuts: Size, is_withdrawal: Bool = false }

// A breakage holds all its parts in one change, which this keeps short. README.md has its limits.
const most_unchecked_cuts = 10_000

pub fn is_check_due(tool: Tool) -> Bool {
  not tool.is_broken() and tool.cut_count - tool.checked_cuts >= most_unchecked_cuts
}

// A check may arrive late or twice, and mustn't vouch for what was cut meanwhile. So one without
// `cuts_seen` is refused.
pub fn record_good_check(edit state: State, stamp: Stamp, id: Str, cuts_seen: Size?) {
  claim succeeds
    == ((old state).tools.row(id) is some(was)
      and was.broken is none
      and cuts_seen is some(seen)
      and seen <= was.cut_count)
  claim if succeeds and (old state).tools.row(id) is some(was) and cuts_seen is some(seen) {
    state.tools.row(id)?.checked_cuts == max(was.checked_cuts, seen)
  }

  // Nobody vouches for a cut that they didn't say they saw, however late their check arrives.
  claim if (old state).tools.row(id) is some(was) {
    state.tools.row(id) is some(now) and now.checked_cuts <= max(was.checked_cuts, cuts_seen else 0)
  }

  claim if succeeds and (old state).is_valid() { state.is_valid() } by {
    prove holds.are_valid(state)
    frames.keeps_work(old state, state)
  }

  tool = unbroken_tool(state, id)
  cuts = required(cuts_seen)
  if cuts > tool.cut_count {
    fail error.with_field(error.bad_request("the tool has made {tool.cut_count} cuts"), "cuts")
  }

  add_check(edit state, id, Check { stamp, cuts })
}

// A lower check may just be late, so this is the only way to lower `checked_cuts`.
pub fn withdraw_checks(edit state: State, stamp: Stamp, id: Str, cuts_seen: Size?) {
  claim succeeds
    == ((old state).tools.row(id) is some(was)
      and cuts_seen is some(seen)
      and seen <= was.checked_cuts)
  claim if succeeds { state.tools.row(id)?.checked_cuts == cuts_seen }

  // No hold is lifted.
  claim frames.only_adds_holds(old state, state)
  claim if succeeds and (old state).is_valid() and cuts_seen is some(seen) {
    holds_withdrawn_cuts(old state, state, id, seen)
  } by {
    holds.suspects_are_held_or_released(old state, id)
    suspects_are_unchecked(old state, id)
  }

  claim if succeeds and (old state).is_valid() {
    state.is_valid() and frames.leaves_work_alone(old state, state)
  } by {
    keeps_holds(old state, state, id)
    frames.keeps_work(old state, state)
  }

  tool = error.found(state.tools.get(id))
  cuts = required(cuts_seen)
  if cuts > tool.checked_cuts {
    too_many = error.bad_request("the tool's checks vouch for {tool.checked_cuts} cuts")
    fail error.with_field(too_many, "cuts")
  }

  if tool.is_broken() {
    hold_all(edit state, stamp, id, new_suspects(state, id, tool, cuts))
  }

  add_check(edit state, id, Check { stamp, cuts, is_withdrawal: true })
  prove holds_newly_unchecked(old state, state, id)
}

// The parts with an unchecked cut are just those that are held already or have been released. So
// this needn't search any part's history, which can be long.
fn new_suspects(state: State, id: Str, tool: Tool, cuts_seen: Size) -> List<Text> {
  claim every serial: Text {
    result.has(serial)
      == (was_cut(state, serial, id, cuts_seen, tool.checked_cuts)
        and not was_cut(state, serial, id, tool.checked_cuts, tool.cut_count))
  }

  withdrawn = serials_cut(state, id, cuts_seen, tool.checked_cuts)
  withdrawn.difference(serials_cut(state, id, tool.checked_cuts, tool.cut_count)).keys()
}

// A broken tool's withdrawn cuts hold their parts, but for those that it was released for. No other
// hold changes.
spec fn holds_withdrawn_cuts(before: State, after: State, tool: Text, seen: Int) -> Bool {
  every serial: Text, cause: Text {
    is_held_for(after, serial, cause)
      == (is_held_for(before, serial, cause)
        or (cause == tool
          and before.tools.row(tool)?.broken is not none
          and was_cut(before, serial, tool, seen, records.checked_cuts(before, tool))
          and not holds.was_released(before, serial, tool)))
  }
}

fn add_check(edit state: State, id: Str, check: Check) {
  proved require state.tools.row(id) is some(tool)
    and check.cuts <= if check.is_withdrawal { tool.checked_cuts } else { tool.cut_count }
  claim records.adds_check(old state, state, id, check)
  claim if records.are_valid(old state) { records.are_valid(state) } by {
    records.kept_by_check(old state, state, id, check)
  }

  var tool = tools.stored(state, id)
  state.checks.insert((id, state.checks.count_under(id)), check)
  tool.checked_cuts = if check.is_withdrawal {
    check.cuts
  } else {
    max(tool.checked_cuts, check.cuts)
  }

  state.tools.put(id, tool)
}

fn required(cuts_seen: Size?) -> Size {
  cuts_seen else fail error.with_field(error.bad_request("say how many cuts the check saw"), "cuts")
}

pub fn record_breakage(edit state: State, stamp: Stamp, id: Str) {
  claim succeeds == ((old state).tools.row(id) is some(was) and was.broken is none)
  claim if succeeds and (old state).tools.row(id) is some(was) {
    state.tools.row(id)?.broken == stamp
      and holds_exactly(old state, state, id, was.checked_cuts, was.cut_count)
  }

  claim frames.only_adds_holds(old state, state)
  claim if succeeds and (old state).is_valid() {
    state.is_valid() and frames.leaves_work_alone(old state, state)
  } by {
    prove records.are_valid(state)
    prove holds.marks_held_parts(state)
    keeps_holds(old state, state, id)
    frames.keeps_work(old state, state)
  }

  tool = unbroken_tool(state, id)
  suspects = serials_cut(state, id, tool.checked_cuts, tool.cut_count)
  hold_all(edit state, stamp, id, suspects.keys())
  state.tools.put(id, Tool { ..tool, broken: stamp })
}

fn serials_cut(state: State, tool: Str, from: Size, to: Size) -> Set<Text> {
  claim every serial: Text { result.has(serial) == was_cut(state, serial, tool, from, to) }

  var serials = Set<Text>()
  for position in from..to {
    cut = state.cuts.get((tool, position)) else panic("a tool's cuts are numbered without gaps")
    serials.add(cut.serial)
  }

  serials
}

fn hold_all(edit state: State, stamp: Stamp, tool: Str, serials: [Text]) {
  claim adds_holds(old state, state, tool, serials)
  claim changes_only_holds(old state, state) and frames.only_adds_holds(old state, state)
  claim if records.are_valid(old state) { records.are_valid(state) }
  claim if holds.marks_held_parts(old state) { holds.marks_held_parts(state) }

  for at, serial in serials {
    invariant adds_holds(old state, state, tool, serials[..at])
    invariant changes_only_holds(old state, state) and frames.only_adds_holds(old state, state)
    invariant if records.are_valid(old state) { records.are_valid(state) }
    invariant if holds.marks_held_parts(old state) { holds.marks_held_parts(state) }

    parts.hold(edit state, stamp, serial, tool)
  }
}

spec fn adds_holds(before: State, after: State, tool: Text, serials: [Text]) -> Bool {
  every serial: Text, cause: Text {
    is_held_for(after, serial, cause)
      == (is_held_for(before, serial, cause) or (cause == tool and serials.has(serial)))
  }
}

// The parts in this range of the tool's cuts are now held for it, and no other hold has changed.
spec fn holds_exactly(before: State, after: State, tool: Text, from: Int, to: Int) -> Bool {
  every serial: Text, cause: Text {
    is_held_for(after, serial, cause)
      == (is_held_for(before, serial, cause)
        or (cause == tool and was_cut(before, serial, tool, from, to)))
  }
}

spec fn changes_only_holds(before: State, after: State) -> Bool {
  identical(after, State {
    ..before,
    parts: after.parts,
    history: after.history,
    holds: after.holds,
  })
    and frames.adds_no_cut_or_release(before, after)
    and frames.adds_no_assignment(before, after)
    and frames.adds_no_rework(before, after)
    and every serial: Text {
      match (before.parts.row(serial), after.parts.row(serial)) {
        (none, none) => true
        (some(was), some(now)) => now
          == Part { ..was, is_held: now.is_held, event_count: now.event_count }
        else => false
      }
    }
}

spec fn was_cut(state: State, serial: Text, tool: Text, from: Int, to: Int) -> Bool {
  any position in from..to { state.cuts.row((tool, position))?.serial == serial }
}

fn unbroken_tool(state: State, id: Str) -> Tool {
  tool = error.found(state.tools.get(id))
  if tool.is_broken() {
    fail error.conflict("the tool has already broken", code: "tool_broken")
  }

  tool
}
