// An inspector's verdicts.
part proofs/rework

import error
import ./orders { Need }
import ./parts { Part, Release, Rework, Scrap, is_held_for }
import ./progress { Progress }
import ./proofs/frames
import ./state { State }
import ./valid/counted_cuts
import ./valid/holds
import ./valid/operations { needs_at, still_needs }
import ./valid/records
import ./values { Stamp, are_distinct }

// A release names the tool whose work was inspected, so it can't lift a hold that the inspector
// hasn't seen.
pub fn release(edit state: State, stamp: Stamp, serial: Str, take verdict: Release) {
  claim succeeds
    == (is_held_for(old state, serial, old verdict.tool)
      and (old state).parts.row(serial) is some(was)
      and was.stage != :scrapped)
  claim if succeeds {
    every other: Text, cause: Text {
      is_held_for(state, other, cause)
        == (is_held_for(old state, other, cause)
          and not (other == serial and cause == old verdict.tool))
    }
  }

  claim if succeeds and (old state).is_valid() {
    state.is_valid() and frames.leaves_work_alone(old state, state)
  } by {
    holds.kept_by_release(old state, state, serial, old verdict.tool)
    frames.valid_after_hold_change(old state, state)
  }

  var part = error.found(state.parts.get(serial))
  if part.stage is :scrapped { fail already_scrapped() }
  if not state.holds.has((serial, verdict.tool)) {
    fail error.conflict("the part isn't held for that tool", code: "not_held")
  }

  state.holds.remove((serial, verdict.tool))
  part.is_held = parts.has_holds(state, serial)
  parts.save(edit state, serial, part, stamp, :released(verdict))
}

// A scrapped part keeps its serial number and its history.
pub fn scrap(edit state: State, stamp: Stamp, serial: Str, take verdict: Scrap) {
  claim if succeeds { frames.is_quiet(old state, state) }

  var part = error.found(state.parts.get(serial))
  match part.stage {
    :scrapped => fail already_scrapped()
    :machining(_) => fail still_in_job()
    :waiting | :finished => part.stage = :scrapped
  }

  parts.save(edit state, serial, part, stamp, :scrapped(verdict))
}

// Has the part's cuts by these types made again, in a job that has yet to be claimed.
pub fn send_back(edit state: State, stamp: Stamp, serial: Str, rework: Rework) {
  claim succeeds
    == ((old state).parts.row(serial) is some(was)
      and was.stage is :waiting | :finished
      and 1 <= rework.operation <= was.operation + 1
      and are_some_of(rework.tool_types, needs_at(old state, was.order, rework.operation - 1)))
  claim if succeeds {
    has_sent_back(old state, state, serial, rework)
  } else {
    identical(state, old state)
  }

  claim if succeeds and (old state).is_valid() {
    state.is_valid() and operations.advance_by_cuts(old state, state)
  } by {
    rework_keeps_valid(old state, state, serial, rework)
    rework_advances_nothing(old state, state, serial, rework)
  }

  var part = error.found(state.parts.get(serial))
  if not 1 <= rework.operation <= orders.operation_count(state, part.order) {
    fail error.with_field(error.bad_request("the order has no such operation"), "operation")
  }

  position = rework.operation - 1
  needs = orders.operation(state, part.order, position).tools
  check_types(rework.tool_types, needs)
  if part.stage is :scrapped { fail already_scrapped() }
  if part.stage is :machining(_) { fail still_in_job() }
  if position > part.operation {
    fail error.conflict("the part hasn't reached that operation", code: "not_reached")
  }

  var types_left = rework.tool_types
  if position == part.operation { types_left += parts.types_left(state, part) }
  part.operation = position
  part.progress = Progress.leaving(needs, types_left)
  part.stage = :waiting
  part.returned_by = none
  parts.save(edit state, serial, part, stamp, :sent_back(rework))
}

// The part waits for the rework's types, and any that it already needed in that operation. Its
// history says so, and nothing else has changed, so its holds and its earlier cuts stand.
pub spec fn has_sent_back(before: State, after: State, serial: Text, rework: Rework) -> Bool {
  identical(after, State { ..before, parts: after.parts, history: after.history })
    and after.parts.differs_only_at(before.parts, serial)
    and before.parts.row(serial) is some(was)
    and after.parts.row(serial) is some(now)
    and was.stage is :waiting | :finished
    and now == Part {
      ..was,
      operation: now.operation,
      progress: now.progress,
      stage: :waiting,
      returned_by: none,
      event_count: now.event_count,
    }
    and now.operation == rework.operation - 1
    and now.operation <= was.operation
    and before.orders.row(was.order) is some(order)
    and now.operation < order.operations.size
    and now.event_count == was.event_count + 1
    and after.history.differs_only_at(before.history, (serial, was.event_count))
    and before.history.row((serial, was.event_count)) is none
    and after.history.row((serial, was.event_count))?.event is some(:sent_back(logged))
    and logged == rework
    and every tool_type: Text {
      still_needs(after, now, tool_type)
        == (rework.tool_types.has(tool_type)
          or (now.operation == was.operation
            and was.stage is :waiting
            and still_needs(before, was, tool_type)))
    }
}

spec fn are_some_of(tool_types: [Text], needs: [Need]) -> Bool {
  tool_types.size > 0 and are_distinct(tool_types) and every tool_type in tool_types {
    any need in needs { need.tool_type == tool_type }
  }
}

fn check_types(tool_types: [Text], needs: [Need]) {
  claim succeeds == are_some_of(tool_types, needs)

  are_known = tool_types.all(tool_type => needs.any(need => need.tool_type == tool_type))
  if tool_types.is_empty() or not are_known or Set.of(tool_types).size < tool_types.size {
    wrong = error.bad_request("must list one or more of the operation's tool types, once each")
    fail error.with_field(wrong, "tool_types")
  }
}

fn still_in_job() -> error.Error {
  error.conflict("stop the part's job first", code: "job_running")
}

fn already_scrapped() -> error.Error { error.conflict("the part was scrapped", code: "scrapped") }
