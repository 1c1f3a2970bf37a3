// What breakages and withdrawals do to the rows.
part of breakages

// This tool's row is now `tool`, and no other tool or any cut has changed.
spec fn changes_tool(before: State, after: State, id: Text, tool: Tool) -> Bool {
  after.tools.row(id) == tool
    and after.tools.differs_only_at(before.tools, id)
    and identical(after.cuts, before.cuts)
}

spec fn adds_holds(before: State, after: State, tool: Text, serials: [Text]) -> Bool {
  every serial: Text, cause: Text {
    is_held_for(after, serial, cause)
      == (is_held_for(before, serial, cause) or (cause == tool and serials.has(serial)))
  }
}

spec fn changes_only_holds(before: State, after: State) -> Bool {
  identical(after, State {
    ..before,
    parts: after.parts,
    history: after.history,
    holds: after.holds,
  })
    and frames.adds_no_cut_or_release(before, after)
    and frames.adds_no_assignment(before, after)
    and frames.adds_no_rework(before, after)
    and every serial: Text {
      match (before.parts.row(serial), after.parts.row(serial)) {
        (none, none) => true
        (some(was), some(now)) => now
          == Part { ..was, is_held: now.is_held, event_count: now.event_count }
        else => false
      }
    }
}
