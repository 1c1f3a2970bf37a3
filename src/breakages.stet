// A good check vouches for the cuts before it, and a breakage holds the parts of those after it.
import error
import ./parts
import ./state { State }
import ./tools { Tool }
import ./values { Stamp }

// Someone saw that the tool was sound, when it had made this many cuts.
pub data Check { stamp: Stamp, cuts: Size }

// A breakage holds all its parts in one change, which must never be too large to save.
const most_unchecked_cuts = 10_000

pub fn is_check_due(tool: Tool) -> Bool {
  not tool.is_broken() and tool.cut_count - tool.checked_cuts >= most_unchecked_cuts
}

// `cuts_seen` is for a check that's entered late, which mustn't vouch for what was cut meanwhile.
pub fn record_good_check(edit state: State, stamp: Stamp, id: Str, cuts_seen: Size?) {
  var tool = unbroken_tool(state, id)
  cuts = cuts_seen else tool.cut_count
  if cuts > tool.cut_count {
    fail error.with_field(error.bad_request("the tool has made {tool.cut_count} cuts"), "cuts")
  }

  state.checks.insert((id, state.checks.count_under(id)), Check { stamp, cuts })
  tool.checked_cuts = max(tool.checked_cuts, cuts)
  state.tools.put(id, tool)
}

pub fn record_breakage(edit state: State, stamp: Stamp, id: Str) {
  tool = unbroken_tool(state, id)
  for position in tool.checked_cuts..tool.cut_count {
    cut = state.cuts.get((id, position)) else panic("a tool's cuts are numbered without gaps")
    parts.hold(edit state, stamp, cut.serial, id)
  }

  state.tools.put(id, Tool { ..tool, broken: stamp })
}

fn unbroken_tool(state: State, id: Str) -> Tool {
  tool = error.found(state.tools.get(id))
  if tool.is_broken() {
    fail error.conflict("the tool has already broken", code: "tool_broken")
  }

  tool
}
