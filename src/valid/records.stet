// The counters in tools and parts agree with the recorded history, cuts and checks.
import /src/state { State }

pub spec fn are_valid(state: State) -> Bool {
  numbers_history(state)
    and numbers_cuts(state)
    and has_cuts_in_history(state)
    and has_history_in_cuts(state)
    and lists_no_cut_twice(state)
    and has_no_check_ahead(state)
    and has_checks_for_tools(state)
}

spec fn numbers_history(state: State) -> Bool {
  every serial: Text, position: Int {
    (state.history.row((serial, position)) is not none)
      == (0 <= position < event_count(state, serial))
  }
}

spec fn numbers_cuts(state: State) -> Bool {
  every tool: Text, position: Int {
    (state.cuts.row((tool, position)) is not none)
      == (0 <= position < (state.tools.row(tool)?.cut_count else 0))
  }
}

// Whether this entry of the part's history says that the tool cut it.
pub spec fn is_cut_at(state: State, serial: Text, entry: Int, tool: Text) -> Bool {
  state.history.row((serial, entry))?.event is some(:cut(made)) and made.tool == tool
}

spec fn has_cuts_in_history(state: State) -> Bool {
  every tool: Text, position: Int {
    if state.cuts.row((tool, position)) is some(cut) {
      is_cut_at(state, cut.serial, cut.entry, tool)
        and state.history.row((cut.serial, cut.entry))?.event is some(:cut(made))
        and made.job == cut.job
    }
  }
}

spec fn has_history_in_cuts(state: State) -> Bool {
  every serial: Text, entry: Int {
    if state.history.row((serial, entry))?.event is some(:cut(made)) {
      any position: Int {
        state.cuts.row((made.tool, position)) is some(cut)
          and cut.serial == serial
          and cut.entry == entry
      }
    }
  }
}

// A tool's wear is added up from its list, so a cut that was there twice would count twice.
spec fn lists_no_cut_twice(state: State) -> Bool {
  every tool: Text, position: Int, later: Int {
    if position < later
        and state.cuts.row((tool, position)) is some(first)
        and state.cuts.row((tool, later)) is some(second) {
      first.serial != second.serial or first.entry != second.entry
    }
  }
}

// With the next, this says that `checked_cuts` is the most that any recorded check saw.
spec fn has_no_check_ahead(state: State) -> Bool {
  every id: Text, number: Int {
    if state.checks.row((id, number)) is some(check) {
      state.tools.row(id) is some(tool) and check.cuts <= tool.checked_cuts
    }
  }
}

spec fn has_checks_for_tools(state: State) -> Bool {
  every id: Text {
    if state.tools.row(id) is some(tool) and tool.checked_cuts > 0 {
      tool.checked_cuts <= tool.cut_count
        and any number: Int { state.checks.row((id, number))?.cuts == tool.checked_cuts }
    }
  }
}

pub spec fn event_count(state: State, serial: Text) -> Int {
  state.parts.row(serial)?.event_count else 0
}
