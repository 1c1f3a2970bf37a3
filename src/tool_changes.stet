// Jobs for setters, each to replace one tool in one machine.
import error
import server/saved_state { Tx }
import server/store
import ./proofs/frames
import ./state { State }
import ./tools
import ./values { Stamp }

pub data ToolChange {
  machine: Text,
  tool: Text,
  reason: Reason,
  opened_at: Moment,
  closed: Stamp? = none,
  replacement: Text? = none,
}

pub type Reason = worn | broken

pub data ToolChangeIndexes { open: store.Index<(Text, Text)> }  // by machine and tool

pub ToolChangeIndexes is store.Indexes<Text, ToolChange> {
  fn add_keys(edit self, _id: Text, change: ToolChange) {
    if change.closed is none { @open.add_unique((change.machine, change.tool)) }
  }
}

// Asks for a tool to be replaced, if it's in a machine. Asking again only updates the reason.
pub fn request(edit state: State, edit tx: Tx, tool_id: Str) {
  claim identical(state, State { ..old state, tool_changes: state.tool_changes })
  claim if (old state).is_valid() { state.is_valid() } by {
    frames.valid_after_quiet_change(old state, state)
  }

  tool = tools.stored(state, tool_id)
  machine = tool.machine else return
  reason: Reason = if tool.is_broken() { :broken } else { :worn }
  if state.tool_changes.find(it => it.open, (machine, tool_id)) is some((id, open)) {
    if open.reason != reason { state.tool_changes.put(id, ToolChange { ..open, reason }) }
  } else {
    change = ToolChange { machine, tool: tool_id, reason, opened_at: tx.now }
    state.tool_changes.insert(tx.new_id(), change)
  }
}

// The old tool keeps its wear, and can still be used for cuts that are short enough.
pub fn close(edit state: State, stamp: Stamp, id: Str, replacement: Text?) {
  change = error.found(state.tool_changes.get(id))
  if change.closed is not none {
    fail error.conflict("the tool change is closed", code: "closed")
  }

  if tools.stored(state, change.tool).machine == change.machine {
    tools.move_to(edit state, change.tool, none)
  }

  if replacement is some(new_tool) {
    check_replacement(state, change.tool, new_tool)
    tools.move_to(edit state, new_tool, change.machine)
  }

  state.tool_changes.put(id, ToolChange { ..change, closed: stamp, replacement })
}

fn check_replacement(state: State, old_id: Str, new_id: Str) {
  new = error.check_field("replacement", state.tools.get(new_id), "isn't a registered tool")
  is_copy = new_id != old_id and new.tool_type == tools.stored(state, old_id).tool_type
  if not is_copy or tools.free_minutes(state, new) == 0 {
    fail error.conflict("use another tool of the same type, with life left", code: "wrong_tool")
  }
}
