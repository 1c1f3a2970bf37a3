// The counters in tools and parts agree with the recorded history, cuts and checks.
import /src/breakages { Check }
import /src/state { State }
import /src/tools { Tool }

pub spec fn are_valid(state: State) -> Bool {
  numbers_history(state)
    and numbers_cuts(state)
    and has_cuts_in_history(state)
    and has_history_in_cuts(state)
    and lists_no_cut_twice(state)
    and numbers_checks(state)
    and counts_vouched_cuts(state)
    and has_no_check_ahead(state)
}

spec fn numbers_history(state: State) -> Bool {
  every serial: Text, position: Int {
    (state.history.row((serial, position)) is not none)
      == (0 <= position < event_count(state, serial))
  }
}

spec fn numbers_cuts(state: State) -> Bool {
  every tool: Text, position: Int {
    (state.cuts.row((tool, position)) is not none)
      == (0 <= position < (state.tools.row(tool)?.cut_count else 0))
  }
}

// Whether this entry of the part's history says that the tool cut it.
pub spec fn is_cut_at(state: State, serial: Text, entry: Int, tool: Text) -> Bool {
  state.history.row((serial, entry))?.event is some(:cut(made)) and made.tool == tool
}

spec fn has_cuts_in_history(state: State) -> Bool {
  every tool: Text, position: Int {
    if state.cuts.row((tool, position)) is some(cut) {
      is_cut_at(state, cut.serial, cut.entry, tool)
        and state.history.row((cut.serial, cut.entry))?.event is some(:cut(made))
        and made.job == cut.job
    }
  }
}

spec fn has_history_in_cuts(state: State) -> Bool {
  every serial: Text, entry: Int {
    if state.history.row((serial, entry))?.event is some(:cut(made)) {
      any position: Int {
        state.cuts.row((made.tool, position)) is some(cut)
          and cut.serial == serial
          and cut.entry == entry
      }
    }
  }
}

// A tool's wear is added up from its list, so a cut that was there twice would count twice.
spec fn lists_no_cut_twice(state: State) -> Bool {
  every tool: Text, position: Int, later: Int {
    if position < later
        and state.cuts.row((tool, position)) is some(first)
        and state.cuts.row((tool, later)) is some(second) {
      first.serial != second.serial or first.entry != second.entry
    }
  }
}

// A tool's next check comes after all that it has.
spec fn numbers_checks(state: State) -> Bool {
  every tool: Text, number: Int {
    if state.checks.row((tool, number)) is not none { number < state.checks.count_in(:under(tool)) }
  }
}

spec fn counts_vouched_cuts(state: State) -> Bool {
  every tool: Text, position: Int {
    if position >= 0 {
      is_vouched_for(state, tool, position) == (position < checked_cuts(state, tool))
    }
  }
}

spec fn has_no_check_ahead(state: State) -> Bool {
  every id: Text {
    if state.tools.row(id) is some(tool) { tool.checked_cuts <= tool.cut_count }
  }
}

// Some check saw this cut, and no withdrawal since has said that it didn't.
pub spec fn is_vouched_for(state: State, tool: Text, position: Int) -> Bool {
  any number: Int {
    state.checks.row((tool, number)) is some(check)
      and not check.is_withdrawal
      and position < check.cuts
      and not is_withdrawn_since(state, tool, number, position)
  }
}

spec fn is_withdrawn_since(state: State, tool: Text, number: Int, position: Int) -> Bool {
  any later: Int {
    later > number
      and state.checks.row((tool, later)) is some(check)
      and check.is_withdrawal
      and check.cuts <= position
  }
}

// Whether the part is in this range of the tool's cuts.
pub spec fn was_cut(state: State, serial: Text, tool: Text, from: Int, to: Int) -> Bool {
  any position in from..to { state.cuts.row((tool, position))?.serial == serial }
}

pub spec fn checked_cuts(state: State, tool: Text) -> Int {
  state.tools.row(tool)?.checked_cuts else 0
}

pub spec fn event_count(state: State, serial: Text) -> Int {
  state.parts.row(serial)?.event_count else 0
}

// The check or withdrawal is the tool's latest, and `checked_cuts` follows it.
pub spec fn adds_check(before: State, after: State, tool: Text, check: Check) -> Bool {
  number = before.checks.count_in(:under(tool))
  identical(after, State { ..before, tools: after.tools, checks: after.checks })
    and any at: Int { at == number and after.checks.row((tool, at)) == check }
    and every id: Text, at: Int {
      if id == tool and at == number {
        after.checks.row((id, at)) == check
      } else {
        after.checks.row((id, at)) == before.checks.row((id, at))
      }
    }
    and after.checks.count_in(:under(tool)) == number + 1
    and every other: Text {
      after.checks.count_in(:under(other)) >= before.checks.count_in(:under(other))
    }
    and after.tools.differs_only_at(before.tools, tool)
    and before.tools.row(tool) is some(was)
    and after.tools.row(tool) is some(now)
    and now == Tool { ..was, checked_cuts: now.checked_cuts }
    and if check.is_withdrawal {
      now.checked_cuts == check.cuts and check.cuts <= was.checked_cuts
    } else {
      now.checked_cuts == max(was.checked_cuts, check.cuts) and check.cuts <= was.cut_count
    }
}

pub proof fn kept_by_check(before: State, after: State, tool: Text, check: Check) {
  require are_valid(before) and adds_check(before, after, tool, check)
  claim are_valid(after)

  prove numbers_checks(after)
  prove every id: Text, position: Int {
    if position >= 0 {
      is_vouched_for(after, id, position) == (position < checked_cuts(after, id))
    }
  } by {
    check_vouches(before, after, tool, check, id, position)
  }
}

proof fn check_vouches(
  before: State,
  after: State,
  tool: Text,
  check: Check,
  id: Text,
  position: Int,
) {
  require numbers_checks(before) and adds_check(before, after, tool, check)
  claim if id != tool {
    is_vouched_for(after, id, position) == is_vouched_for(before, id, position)
  }

  claim if id == tool and check.is_withdrawal {
    is_vouched_for(after, id, position)
      == (is_vouched_for(before, id, position) and position < check.cuts)
  }

  claim if id == tool and not check.is_withdrawal {
    is_vouched_for(after, id, position)
      == (is_vouched_for(before, id, position) or position < check.cuts)
  }

  spec latest = before.checks.count_in(:under(tool))
  prove every number: Int {
    is_withdrawn_since(after, id, number, position)
      == (is_withdrawn_since(before, id, number, position)
        or (id == tool and check.is_withdrawal and number < latest and check.cuts <= position))
  }
}
