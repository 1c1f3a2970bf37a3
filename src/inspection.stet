// An inspector's verdicts.
import error
import ./parts { Release, Scrap, is_held_for }
import ./proofs/frames
import ./state { State }
import ./valid/holds
import ./valid/records
import ./values { Stamp }

// A release names the tool whose work was inspected, so it can't lift a hold that the inspector
// hasn't seen.
pub fn release(edit state: State, stamp: Stamp, serial: Str, take verdict: Release) {
  claim succeeds
    == (is_held_for(old state, serial, old verdict.tool)
      and (old state).parts.row(serial) is some(was)
      and was.stage != :scrapped)
  claim if succeeds {
    every other: Text, cause: Text {
      is_held_for(state, other, cause)
        == (is_held_for(old state, other, cause)
          and not (other == serial and cause == old verdict.tool))
    }
  }

  claim if succeeds and (old state).is_valid() { state.is_valid() } by {
    holds.kept_by_release(old state, state, serial, old verdict.tool)
    frames.keeps_work(old state, state)
  }

  var part = error.found(state.parts.get(serial))
  if part.stage is :scrapped { fail already_scrapped() }
  if not state.holds.has((serial, verdict.tool)) {
    fail error.conflict("the part isn't held for that tool", code: "not_held")
  }

  state.holds.remove((serial, verdict.tool))
  part.is_held = parts.has_holds(state, serial)
  parts.save(edit state, serial, part, stamp, :released(verdict))
}

// A scrapped part keeps its serial number and its history.
pub fn scrap(edit state: State, stamp: Stamp, serial: Str, take verdict: Scrap) {
  claim if succeeds { frames.is_quiet(old state, state) }

  var part = error.found(state.parts.get(serial))
  match part.stage {
    :scrapped => fail already_scrapped()
    :machining(_) => fail error.conflict("stop the part's job first", code: "job_running")
    :waiting | :finished => part.stage = :scrapped
  }

  parts.save(edit state, serial, part, stamp, :scrapped(verdict))
}

fn already_scrapped() -> error.Error { error.conflict("the part was scrapped", code: "scrapped") }
