// The holds are exactly those that the recorded cuts, checks, breakages and releases call for.
import ./records { is_vouched_for }
import /src/parts { is_held_for }
import /src/proofs/frames
import /src/state { State }

// Rule 2 of NOTES.md, read from the records alone, with none of the counters that the code goes by.
pub proof fn holds_are_exact(state: State, serial: Text, tool: Text) {
  require state.is_valid()
  claim is_held_for(state, serial, tool)
    == (is_broken(state, tool) and any position: Int {
      state.cuts.row((tool, position)) is some(cut)
        and cut.serial == serial
        and not is_vouched_for(state, tool, position)
        and not is_released_since(state, serial, cut.entry, tool)
    })
}

// What a breakage or a withdrawal does: it holds just the parts that it makes suspect.
pub spec fn holds_new_suspects(before: State, after: State) -> Bool {
  every serial: Text, tool: Text {
    is_held_for(after, serial, tool)
      == (is_held_for(before, serial, tool)
        or (has_suspect_cut(after, serial, tool) and not has_suspect_cut(before, serial, tool)))
  }
}

// The tool has broken, and the part is among its unchecked cuts.
pub spec fn has_suspect_cut(state: State, serial: Text, id: Text) -> Bool {
  state.tools.row(id) is some(tool)
    and tool.broken is not none
    and records.was_cut(state, serial, id, tool.checked_cuts, tool.cut_count)
}

pub spec fn are_valid(state: State) -> Bool {
  holds_every_suspect(state)
    and holds_only_suspects(state)
    and releases_follow_breakages(state)
    and releases_follow_checked_cuts(state)
    and marks_held_parts(state)
    and every serial: Text { old_holds(state, serial).is_empty() }
}

// The groups and the inspectors' list go by the mark.
pub spec fn marks_held_parts(state: State) -> Bool {
  every serial: Text, tool: Text {
    if is_held_for(state, serial, tool) { is_marked(state, serial) }
  }
    and every serial: Text {
      if is_marked(state, serial) {
        any tool: Text { is_held_for(state, serial, tool) }
      }
    }
}

pub spec fn is_marked(state: State, serial: Text) -> Bool {
  state.parts.row(serial) is some(part) and part.is_held
}

// Only old data has these, and only until the server has started (src/old_data.stet).
pub spec fn old_holds(state: State, serial: Text) -> [Text] {
  part = state.parts.row(serial) else return []
  part.old_holds
}

spec fn holds_every_suspect(state: State) -> Bool {
  every tool: Text, position: Int {
    if state.cuts.row((tool, position)) is some(cut) and is_suspect(state, tool, position) {
      is_held_for(state, cut.serial, tool) or is_released_since(state, cut.serial, cut.entry, tool)
    }
  }
}

spec fn holds_only_suspects(state: State) -> Bool {
  every serial: Text, tool: Text {
    if is_held_for(state, serial, tool) {
      any position: Int {
        state.cuts.row((tool, position)) is some(cut)
          and cut.serial == serial
          and is_suspect(state, tool, position)
          and not is_released_since(state, serial, cut.entry, tool)
      }
    }
  }
}

// No release can excuse a part ahead of the breakage, or one that was never suspect.
spec fn releases_follow_breakages(state: State) -> Bool {
  every serial: Text, entry: Int {
    if state.history.row((serial, entry))?.event is some(:released(release)) {
      has_suspect_cut(state, serial, release.tool)
    }
  }
}

// A broken tool gets no more checks, so a release comes after any cut that can be withdrawn.
spec fn releases_follow_checked_cuts(state: State) -> Bool {
  every serial: Text, entry: Int, position: Int {
    if state.history.row((serial, entry))?.event is some(:released(release))
        and state.cuts.row((release.tool, position)) is some(cut)
        and cut.serial == serial
        and position < records.checked_cuts(state, release.tool) {
      cut.entry < entry
    }
  }
}

pub spec fn was_released(state: State, serial: Text, tool: Text) -> Bool {
  is_released_since(state, serial, -1, tool)
}

// What lets a withdrawal go by a tool's cuts, without reading its parts' histories.
pub proof fn suspects_are_held_or_released(state: State, tool: Text) {
  require records.are_valid(state) and are_valid(state)
  claim every serial: Text {
    has_suspect_cut(state, serial, tool)
      == (is_held_for(state, serial, tool) or was_released(state, serial, tool))
  }
}

spec fn is_suspect(state: State, id: Text, position: Int) -> Bool {
  state.tools.row(id) is some(tool) and tool.broken is not none and position >= tool.checked_cuts
}

spec fn is_broken(state: State, tool: Text) -> Bool { state.tools.row(tool)?.broken is not none }

spec fn is_released_since(state: State, serial: Text, entry: Int, tool: Text) -> Bool {
  any later: Int {
    later > entry
      and state.history.row((serial, later))?.event is some(:released(release))
      and release.tool == tool
  }
}

pub proof fn kept_by_release(before: State, after: State, serial: Text, tool: Text) {
  require records.are_valid(before) and are_valid(before) and is_held_for(before, serial, tool)
  require identical(after, State {
    ..before,
    parts: after.parts,
    history: after.history,
    holds: after.holds,
  })

  require after.parts.differs_only_at(before.parts, serial) and old_holds(after, serial).is_empty()
  require is_marked(after, serial) == any cause: Text { is_held_for(after, serial, cause) }
  require after.history.differs_only_at(
    before.history,
    (serial, records.event_count(before, serial)),
  )
  require after.history.row((serial, records.event_count(before, serial)))?.event
      is some(:released(release))
    and release.tool == tool
  require every other: Text, cause: Text {
    is_held_for(after, other, cause)
      == (is_held_for(before, other, cause) and not (other == serial and cause == tool))
  }

  claim are_valid(after)

  prove every other: Text, entry: Int, cause: Text {
    is_released_since(after, other, entry, cause)
      == (is_released_since(before, other, entry, cause)
        or (other == serial and cause == tool and entry < records.event_count(before, serial)))
  }
}

pub proof fn kept_by_new_suspects(before: State, after: State) {
  require records.are_valid(before) and are_valid(before)
  require records.are_valid(after) and marks_held_parts(after)
  require frames.adds_no_cut_or_release(before, after) and frames.only_adds_holds(before, after)
  require identical(after.cuts, before.cuts) and holds_new_suspects(before, after)
  require every tool: Text {
    records.checked_cuts(after, tool) <= records.checked_cuts(before, tool)
      and (is_broken(after, tool) or not is_broken(before, tool))
  }

  claim are_valid(after)

  prove every serial: Text, entry: Int, tool: Text {
    is_released_since(after, serial, entry, tool) == is_released_since(before, serial, entry, tool)
  }

  prove every tool: Text, position: Int {
    if is_suspect(before, tool, position) { is_suspect(after, tool, position) }
  }

  prove releases_follow_breakages(after)
  prove releases_follow_checked_cuts(after)
  prove holds_every_suspect(after)
  prove holds_only_suspects(after)
}
