// A part goes through its order's operations one at a time, and skips no type of tool.
import ./reports { awaits, is_recorded }
import /src/orders { Need, Operation }
import /src/parts { Part }
import /src/state { State }

pub spec fn are_valid(state: State) -> Bool {
  finishes_parts_last(state) and plans_every_type(state)
}

// A part keeps its list of operations, and only gets further through it by being cut.
pub spec fn advance_by_cuts(before: State, after: State) -> Bool {
  every serial: Text {
    match (before.parts.row(serial), after.parts.row(serial)) {
      (_, none) => true
      (none, some(now)) => now.operation == 0 and now.progress.bits == 0
      (some(was), some(now)) => operations_of(after, now.order) == operations_of(before, was.order)
        and (now.operation < was.operation or is_earned(before, after, serial, was, now))
    }
  }
}

// The part finished at most one operation, and each type that it stopped needing has cut it.
pub spec fn is_earned(before: State, after: State, serial: Text, was: Part, now: Part) -> Bool {
  (now.operation == was.operation
      or (now.operation == was.operation + 1
        and now.progress.bits == 0
        and was.counting_job() is not none))
    and every tool_type: Text {
      if still_needs(before, was, tool_type) {
        (now.operation == was.operation and still_needs(after, now, tool_type))
          or (was.counting_job() is some(job) and is_cut_by_type(after, serial, job, tool_type))
      }
    }
}

pub spec fn is_cut_by_type(state: State, serial: Text, job: Text, tool_type: Text) -> Bool {
  any tool: Text {
    has_type(state, tool, tool_type) and is_recorded(state, serial, job, tool)
  }
}

pub spec fn sends_none_back(before: State, after: State) -> Bool {
  every serial: Text {
    if before.parts.row(serial) is some(was) {
      after.parts.row(serial) is some(now) and was.operation <= now.operation
    }
  }
}

// No part goes back, or joins a job.
pub spec fn only_advance(before: State, after: State) -> Bool {
  sends_none_back(before, after) and every serial: Text {
    if after.parts.row(serial) is some(now) and now.counting_job() is not none {
      before.parts.row(serial) is some(was)
        and now.counting_job() == was.counting_job()
        and now.operation == was.operation
    }
  }
}

pub proof fn advances_add_up(start: State, before: State, after: State) {
  require advance_by_cuts(start, before) and only_advance(start, before)
  require advance_by_cuts(before, after) and only_advance(before, after)
  require every serial: Text {
    if before.parts.row(serial) is some(was) and was.counting_job() is none {
      after.parts.row(serial)?.progress == was.progress
    }
  }

  require every serial: Text, job: Text, tool_type: Text {
    if is_cut_by_type(before, serial, job, tool_type) {
      is_cut_by_type(after, serial, job, tool_type)
    }
  }

  claim advance_by_cuts(start, after)
}

spec fn finishes_parts_last(state: State) -> Bool {
  every serial: Text {
    if state.parts.row(serial) is some(part) {
      state.orders.row(part.order) is some(order) and match part.stage {
        :waiting | :machining(_) => part.operation < order.operations.size
        :finished => part.operation == order.operations.size
        :scrapped => true
      }
    }
  }
}

spec fn plans_every_type(state: State) -> Bool {
  every serial: Text {
    if state.parts.row(serial) is some(part) and part.stage is :machining(work) {
      every tool_type: Text {
        if still_needs(state, part, tool_type) {
          any tool: Text {
            has_type(state, tool, tool_type) and awaits(state, serial, work.job, tool)
          }
        }
      }
    }
  }
}

spec fn operations_of(state: State, id: Text) -> [Operation] {
  order = state.orders.row(id) else return []
  order.operations
}

pub spec fn needs_at(state: State, order: Text, position: Int) -> [Need] {
  all = operations_of(state, order)
  if 0 <= position < all.size { all[position].tools } else { [] }
}

// What the part's order says that its next operation takes.
pub spec fn needs_of(state: State, part: Part) -> [Need] {
  needs_at(state, part.order, part.operation)
}

pub spec fn still_needs(state: State, part: Part, tool_type: Text) -> Bool {
  part.progress.lacks(needs_of(state, part), tool_type)
}

// Whether they're the same tool, or two registered tools of one type.
pub spec fn are_copies(state: State, tool: Text, other: Text) -> Bool {
  tool == other or (state.tools.row(tool) is some(row) and has_type(state, other, row.tool_type))
}

pub spec fn has_type(state: State, tool: Text, tool_type: Text) -> Bool {
  state.tools.row(tool)?.tool_type == tool_type
}
