// A part goes through its order's operations one at a time, and skips no type of tool.
import ./reports { awaits, is_recorded }
import /src/orders { Need, Operation }
import /src/parts { Part }
import /src/state { State }

pub spec fn are_valid(state: State) -> Bool {
  finishes_parts_last(state) and plans_every_type(state)
}

// A part keeps its list of operations, and moves to the next only once each type has cut it.
pub spec fn advance_by_cuts(before: State, after: State) -> Bool {
  every serial: Text {
    match (before.parts.row(serial), after.parts.row(serial)) {
      (_, none) => true
      (none, some(now)) => now.operation == 0
      (some(was), some(now)) => operations_of(after, now) == operations_of(before, was)
        and (now.operation == was.operation
          or (now.operation == was.operation + 1
            and was.stage is :machining(work)
            and is_cut_by_each_type(after, serial, work.job, needs_of(before, was))))
    }
  }
}

pub spec fn is_cut_by_each_type(state: State, serial: Text, job: Text, needs: [Need]) -> Bool {
  every need in needs {
    any tool: Text {
      has_type(state, tool, need.tool_type) and is_recorded(state, serial, job, tool)
    }
  }
}

spec fn finishes_parts_last(state: State) -> Bool {
  every serial: Text {
    if state.parts.row(serial) is some(part) {
      state.orders.row(part.order) is some(order) and match part.stage {
        :waiting | :machining(_) => part.operation < order.operations.size
        :finished => part.operation == order.operations.size
        :scrapped => true
      }
    }
  }
}

spec fn plans_every_type(state: State) -> Bool {
  every serial: Text {
    if state.parts.row(serial) is some(part) and part.stage is :machining(work) {
      every need in needs_of(state, part) {
        any tool: Text {
          has_type(state, tool, need.tool_type)
            and (awaits(state, serial, work.job, tool)
              or is_recorded(state, serial, work.job, tool))
        }
      }
    }
  }
}

spec fn operations_of(state: State, part: Part) -> [Operation] {
  order = state.orders.row(part.order) else return []
  order.operations
}

// What the part's order says that its next operation takes.
pub spec fn needs_of(state: State, part: Part) -> [Need] {
  all = operations_of(state, part)
  if part.operation < all.size { all[part.operation].tools } else { [] }
}

// Whether they're the same tool, or two registered tools of one type.
pub spec fn are_copies(state: State, tool: Text, other: Text) -> Bool {
  tool == other or (state.tools.row(tool) is some(row) and has_type(state, other, row.tool_type))
}

pub spec fn has_type(state: State, tool: Text, tool_type: Text) -> Bool {
  state.tools.row(tool)?.tool_type == tool_type
}
