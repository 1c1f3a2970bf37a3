// Types of cutting tool, and the physical tools that are copies of them.
import error
import ./state { State }
import ./values { Minutes, Span, Wear }

pub data ToolType { allowed_minutes: Span }

pub data Tool { tool_type: Text, used_minutes: Wear = 0 }

pub fn register(edit state: State, id: Str, tool_type: Str, used_minutes: Wear) {
  _ = error.check_field("tool_type", state.tool_types.get(tool_type), "isn't a known tool type")
  if state.tools.has(id) {
    fail error.conflict("a tool already has that id", code: "taken")
  }

  state.tools.insert(id, Tool { tool_type, used_minutes })
}

pub fn allowed_minutes(state: State, tool: Tool) -> Span {
  state.tool_types.get(tool.tool_type)?.allowed_minutes else panic("a tool's type is never removed")
}

// The minutes that a new job may take from a tool. A tool can be past its limit, if it came that
// worn or the limit was lowered.
pub fn free_minutes(state: State, tool: Tool) -> Wear {
  max(allowed_minutes(state, tool) - tool.used_minutes, 0)
}
