// Orders, and the minutes that their operations take from each type of tool. entering.stet,
// splitting.stet and pausing.stet have what a planner does to them.
import error
import json { Json }
import time
import ./parts { Part }
import ./progress { Progress }
import ./state { State }
import ./valid/operations { needs_at, needs_of, still_needs }
import ./values { Code, Span }

// An order's parts are all saved in one change, which this keeps short.
pub const largest_order = 10_000

pub type Quantity = Int where 1 <= it <= largest_order

pub type Label = Text where not it.is_blank() and it.size <= 200, "must have 1 to 200 bytes"

// The minutes that one part takes from a tool of this type.
pub data Need { tool_type: Code, minutes: Span }

pub type Needs = List<Need>
  where 1 <= it.size <= 50 and Set.of(it.map(need => need.tool_type)).size == it.size,
    "must list 1 to 50 different tool types"

pub data Operation is Json { name: Label, tools: Needs }

pub type Operations = List<Operation> where 1 <= it.size <= 50, "must list 1 to 50 operations"

// An order has no quantity of its own to keep in step. Its parts are those that name it.
pub data Order {
  product: Label,
  due: time.Date,
  operations: Operations,
  split_from: Text? = none,
  is_paused: Bool = false,  // Claims pass over it. This is all of an order that can change.
}

// These look up an id that came from a part or a job, without copying the whole order.
pub fn due(state: State, id: Str) -> time.Date {
  state.orders.read(id, order => order.due) else panic("an order is never removed")
}

pub fn is_paused(state: State, id: Str) -> Bool {
  state.orders.read(id, order => order.is_paused) else panic("an order is never removed")
}

pub fn operation_count(state: State, id: Str) -> Size {
  state.orders.read(id, order => order.operations.size) else panic("an order is never removed")
}

pub fn operation(state: State, id: Str, position: Size) -> Operation {
  claim state.orders.row(id)?.operations.get(position) == result

  state.orders.read(id, order => order.operations[position]) else panic("an order is never removed")
}

pub fn needs_left(state: State, id: Str, position: Size, progress: Progress) -> List<Need> {
  claim progress.leaves(needs_at(state, id, position), result)

  state.orders.read(id, order => progress.needs_left(order.operations[position].tools))
    else panic("an order is never removed")
}

pub fn progress_after_cut(state: State, part: Part, tool_type: Str) -> Progress {
  claim every other: Text {
    result.lacks(needs_of(state, part), other)
      == (still_needs(state, part, other) and other != tool_type)
  }

  state.orders.read(part.order, order => {
    part.progress.after_cut(order.operations[part.operation].tools, tool_type)
  }) else panic("an order is never removed")
}

pub fn minutes_for(state: State, id: Str, position: Size, tool_type: Str) -> Span? {
  claim if result is some(minutes) {
    any need in needs_at(state, id, position) {
      need.tool_type == tool_type and need.minutes == minutes
    }
  } else {
    every need in needs_at(state, id, position) { need.tool_type != tool_type }
  }

  state.orders.read(id, order => {
    order.operations[position].tools.first_where(need => need.tool_type == tool_type)?.minutes
  }) else panic("an order is never removed")
}

// The order has exactly this many more parts. Its index has at most that many more, which is all
// that the limit needs. The prover can't show more, since it doesn't know that `add_keys` returns.
pub spec fn gains_parts(before: State, after: State, order: Text, count: Int) -> Bool {
  count_in_rows(after, order) == count_in_rows(before, order) + count
    and count_in_index(after, order) <= count_in_index(before, order) + count
}

spec fn count_in_rows(state: State, order: Text) -> Int {
  state.parts.sum(part => if part.order == order { 1 } else { 0 })
}

// Replies and the limit of 10,000 parts go by this count.
pub spec fn count_in_index(state: State, order: Text) -> Int {
  state.parts.rows_with(it => it.order, order).size()
}

pub fn add(edit state: State, id: Str, take order: Order) {
  claim if succeeds and (old state).is_valid() { count_in_index(state, id) == 0 }

  proof unknown_order_is_empty(state, id)
  if state.orders.has(id) {
    fail error.conflict("an order already has that id", code: "taken")
  }

  state.orders.insert(id, order)
}

proof fn unknown_order_is_empty(state: State, id: Text) {
  claim if state.is_valid() and state.orders.row(id) is none { count_in_index(state, id) == 0 }

  if state.parts.rows_with(it => it.order, id).keys().first() is some(serial) {
    prove state.parts.row(serial)?.order == id
  }
}
