// Types of cutting tool, and the physical tools that are copies of them.
import error
import server/store
import ./jobs
import ./proofs/frames
import ./state { State }
import ./values { Span, Stamp, TotalWear, Wear }

pub data ToolType { allowed_minutes: Span }

pub data Tool {
  tool_type: Text,
  used_minutes: TotalWear = 0,
  reserved_minutes: Wear = 0,  // what a running job has yet to take from it
  machine: Text? = none,
  cut_count: Size = 0,
  checked_cuts: Size = 0,  // how many its standing checks vouch for
  broken: Stamp? = none,
}

pub fn Tool.is_broken(self) -> Bool { @broken is not none }

pub data ToolIndexes {
  loaded: store.Index<(Text, Text)>,  // by machine and type
  reserved: store.Index<Text>,        // by type
}

pub ToolIndexes is store.Indexes<Text, Tool> {
  fn add_keys(edit self, _id: Text, tool: Tool) {
    if tool.machine is some(machine) { @loaded.add((machine, tool.tool_type)) }
    if tool.reserved_minutes > 0 { @reserved.add(tool.tool_type) }
  }
}

// Looks up an id that came from another row.
pub fn stored(state: State, id: Str) -> Tool {
  state.tools.get(id) else panic("a tool is never removed")
}

pub fn type_of(state: State, id: Str) -> Text {
  state.tools.read(id, tool => copy tool.tool_type) else panic("a tool is never removed")
}

pub fn is_of_type(state: State, id: Str, tool_type: Str) -> Bool {
  state.tools.read(id, tool => tool.tool_type == tool_type) == true
}

pub fn register(edit state: State, id: Str, tool_type: Str, used_minutes: Wear) {
  _ = error.check_field("tool_type", state.tool_types.get(tool_type), "isn't a known tool type")
  if state.tools.has(id) {
    fail error.conflict("a tool already has that id", code: "taken")
  }

  state.tools.insert(id, Tool { tool_type, used_minutes })
}

// Adds a type of tool or changes its limit, and stops the jobs that would take a tool past that.
pub fn set_allowed_minutes(edit state: State, stamp: Stamp, tool_type: Str, minutes: Span) {
  claim succeeds and state.tool_types.row(tool_type)?.allowed_minutes == minutes
  claim every id: Text {
    if state.tools.row(id)?.tool_type == tool_type { jobs.can_finish_its_job(state, id) }
  }

  // No other job is stopped.
  claim every id: Text {
    state.jobs.row(id) == (old state).jobs.row(id) or any tool_id: Text {
      (old state).tools.row(tool_id) is some(tool)
        and tool.tool_type == tool_type
        and tool.machine == (old state).jobs.row(id)?.machine
        and tool.reserved_minutes > 0
        and tool.used_minutes + tool.reserved_minutes > minutes
    }
  }

  claim if (old state).is_valid() { state.is_valid() }

  state.tool_types.put(tool_type, ToolType { allowed_minutes: minutes })
  proof frames.valid_after_quiet_change(old state, state)
  busy = state.tools.all_with_key(it => it.reserved, tool_type).keys()
  jobs.stop_those_beyond_life(edit state, stamp, busy)
}

pub fn allowed_minutes(state: State, tool_type: Str) -> Span {
  state.tool_types.get(tool_type)?.allowed_minutes else panic("a tool's type is never removed")
}

// The minutes that a new job may take from a tool. A tool can be past its limit, if it came that
// worn, the limit was lowered or it made a cut that had no minutes reserved.
pub fn free_minutes(state: State, tool: Tool) -> Wear {
  if tool.is_broken() { return 0 }
  max(allowed_minutes(state, tool.tool_type) - tool.used_minutes - tool.reserved_minutes, 0)
}

pub fn loaded_in(state: State, machine: Str) -> List<Text> {
  claim every id: Text { result.has(id) == (state.tools.row(id)?.machine == machine) }

  state.tools.all_by(it => it.loaded).under(machine).keys()
}

// Records that a machine has these tools and no others.
pub fn set_loaded(edit state: State, machine: Str, ids: [Text]) {
  claim identical(state, State { ..old state, tools: state.tools })
  claim every id: Text {
    is_only_moved((old state).tools.row(id), state.tools.row(id))
  }

  claim if succeeds and (old state).is_valid() { state.is_valid() } by {
    frames.valid_after_quiet_change(old state, state)
  }

  claim every id: Text { frames.keeps_minutes(old state, state, id) }

  for id in loaded_in(state, machine) {
    if not ids.has(id) { move_to(edit state, id, none) }
  }

  for at, id in ids {
    move_to(edit state, id, machine) catch e { fail error.with_field(e, "tools[{at}]") }
  }
}

pub spec fn is_only_moved(before: Tool?, after: Tool?) -> Bool {
  if before is some(was) {
    after is some(now) and now == Tool { ..was, machine: now.machine }
  } else {
    after is none
  }
}

// Puts a tool in a machine, or back in the tool room.
pub fn move_to(edit state: State, id: Str, take machine: Text?) {
  var tool = state.tools.get(id) else fail error.bad_request("that tool isn't registered")
  if tool.machine == machine { return }
  if tool.reserved_minutes > 0 {
    fail error.conflict("a running job still needs the tool", code: "tool_in_use")
  }

  tool.machine = machine
  state.tools.put(id, tool)
}

pub fn reserve(edit state: State, id: Str, minutes: Wear) {
  var tool = stored(state, id)
  if tool.reserved_minutes > 0 { panic("a tool has one run of one job at a time") }
  tool.reserved_minutes = minutes
  state.tools.put(id, tool)
}

// Frees the minutes that were reserved for a cut, once this tool or another copy has made it.
pub fn give_back(edit state: State, id: Str, minutes: Span) {
  var tool = stored(state, id)
  tool.reserved_minutes -= minutes
  state.tools.put(id, tool)
}

// A tool can't leave its machine while it has minutes reserved, so these are all of its job's.
pub fn cancel_reservations(edit state: State, machine: Str) {
  claim identical(state, State { ..old state, tools: state.tools })
  claim every id: Text {
    state.tools.row(id)
      == if (old state).tools.row(id) is some(was) and was.machine == machine {
        some(Tool { ..was, reserved_minutes: 0 })
      } else {
        (old state).tools.row(id)
      }
  }

  ids = loaded_in(state, machine)
  for at, id in ids {
    invariant every other: Text {
      state.tools.row(other)
        == if (old state).tools.row(other) is some(was) and ids[..at].has(other) {
          some(Tool { ..was, reserved_minutes: 0 })
        } else {
          (old state).tools.row(other)
        }
    }

    state.tools.put(id, Tool { ..stored(state, id), reserved_minutes: 0 })
  }
}
