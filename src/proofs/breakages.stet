// Why a breakage or a withdrawal leaves the holds exact.
part of breakages

// A broken tool's suspect cuts are those from its last checked one to its latest.
proof fn suspects_are_unchecked(state: State, id: Text) {
  require records.are_valid(state)
  claim every serial: Text {
    holds.has_suspect_cut(state, serial, id)
      == (state.tools.row(id) is some(tool)
        and tool.broken is not none
        and was_cut(state, serial, id, tool.checked_cuts, tool.cut_count))
  }
}

// The tool has broken or lost checks, and each part that it cut is held if it's newly suspect.
spec fn holds_newly_unchecked(before: State, after: State, id: Text) -> Bool {
  identical(after.cuts, before.cuts)
    and after.tools.differs_only_at(before.tools, id)
    and before.tools.row(id) is some(was)
    and after.tools.row(id) is some(now)
    and now.cut_count == was.cut_count
    and now.checked_cuts <= was.checked_cuts
    and (now.broken is not none or was.broken is none)
    and every serial: Text, cause: Text {
      is_held_for(after, serial, cause)
        == (is_held_for(before, serial, cause)
          or (cause == id
            and now.broken is not none
            and if was.broken is none {
              was_cut(before, serial, id, now.checked_cuts, was.cut_count)
            } else {
              was_cut(before, serial, id, now.checked_cuts, was.checked_cuts)
                and not was_cut(before, serial, id, was.checked_cuts, was.cut_count)
            }))
    }
}

proof fn keeps_holds(before: State, after: State, id: Text) {
  require records.are_valid(before) and holds.are_valid(before)
  require records.are_valid(after) and holds.marks_held_parts(after)
  require frames.adds_no_cut_or_release(before, after) and frames.only_adds_holds(before, after)
  require holds_newly_unchecked(before, after, id)
  claim holds.are_valid(after)

  suspects_are_unchecked(before, id)
  suspects_are_unchecked(after, id)
  prove holds.holds_new_suspects(before, after)
  holds.kept_by_new_suspects(before, after)
}
