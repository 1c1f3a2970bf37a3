// Orders, and the minutes that their operations take from each type of tool.
import error
import json { Json }
import time
import ./parts { Entry, OfOrder, Part, Status }
import ./progress { Progress }
import ./proofs/frames
import ./serial_numbers { in_series, number_of, series_of }
import ./state { State }
import ./valid/minutes { are_distinct }
import ./valid/operations { needs_at, needs_of, still_needs }
import ./values { Code, Span, Stamp }

// An order's parts are all saved in one change, which this keeps short.
pub const largest_order = 10_000

pub type Quantity = Int where 1 <= it <= largest_order

pub type Label = Text where not it.is_blank() and it.size <= 200, "must have 1 to 200 bytes"

// The minutes that one part takes from a tool of this type.
pub data Need { tool_type: Code, minutes: Span }

pub type Needs = List<Need>
  where 1 <= it.size <= 50 and Set.of(it.map(need => need.tool_type)).size == it.size,
    "must list 1 to 50 different tool types"

pub data Operation is Json { name: Label, tools: Needs }

pub type Operations = List<Operation> where 1 <= it.size <= 50, "must list 1 to 50 operations"

// An order has no quantity of its own to keep in step. Its parts are those that name it.
pub data Order {
  product: Label,
  due: time.Date,
  operations: Operations,
  split_from: Text? = none,
  is_paused: Bool = false,  // Claims pass over it. This is all of an order that can change.
}

// These look up an id that came from a part or a job, without copying the whole order.
pub fn due(state: State, id: Str) -> time.Date {
  state.orders.read(id, order => order.due) else panic("an order is never removed")
}

pub fn is_paused(state: State, id: Str) -> Bool {
  state.orders.read(id, order => order.is_paused) else panic("an order is never removed")
}

pub fn operation_count(state: State, id: Str) -> Size {
  state.orders.read(id, order => order.operations.size) else panic("an order is never removed")
}

pub fn operation(state: State, id: Str, position: Size) -> Operation {
  claim state.orders.row(id)?.operations.get(position) == result

  state.orders.read(id, order => order.operations[position]) else panic("an order is never removed")
}

pub fn needs_left(state: State, id: Str, position: Size, progress: Progress) -> List<Need> {
  claim progress.leaves(needs_at(state, id, position), result)

  state.orders.read(id, order => progress.needs_left(order.operations[position].tools))
    else panic("an order is never removed")
}

pub fn progress_after_cut(state: State, part: Part, tool_type: Str) -> Progress {
  claim every other: Text {
    result.lacks(needs_of(state, part), other)
      == (still_needs(state, part, other) and other != tool_type)
  }

  state.orders.read(part.order, order => {
    part.progress.after_cut(order.operations[part.operation].tools, tool_type)
  }) else panic("an order is never removed")
}

pub fn minutes_for(state: State, id: Str, position: Size, tool_type: Str) -> Span? {
  claim if result is some(minutes) {
    any need in needs_at(state, id, position) {
      need.tool_type == tool_type and need.minutes == minutes
    }
  } else {
    every need in needs_at(state, id, position) { need.tool_type != tool_type }
  }

  state.orders.read(id, order => {
    order.operations[position].tools.first_where(need => need.tool_type == tool_type)?.minutes
  }) else panic("an order is never removed")
}

pub fn enter(edit state: State, stamp: Stamp, id: Str, take order: Order, quantity: Quantity) {
  claim if succeeds { state.parts.size() == (old state.parts).size() + quantity }
  claim if succeeds and (old state).is_valid() { quantity_of(state, id) <= quantity }
  claim if succeeds { frames.is_quiet(old state, state) }

  check_needs(state, order.operations)
  add(edit state, id, order)
  enter_parts(edit state, stamp, id, serials_after(id, 0, quantity))
}

pub fn set_paused(edit state: State, id: Str, paused: Bool) {
  claim succeeds == ((old state).orders.row(id) is not none)
  claim if (old state).orders.row(id) is some(was) {
    state.orders.row(id) == Order { ..was, is_paused: paused }
  }

  // No job, tool, part or other order changes.
  claim identical(state, State { ..old state, orders: state.orders })
  claim state.orders.differs_only_at((old state).orders, id)
  claim if succeeds { frames.is_quiet(old state, state) }

  order = error.found(state.orders.get(id))
  if order.is_paused != paused { state.orders.put(id, Order { ..order, is_paused: paused }) }
}

// Returns the new parts' serial numbers.
pub fn add_parts(edit state: State, stamp: Stamp, id: Str, quantity: Quantity) -> List<Text> {
  claim succeeds
    == ((old state).orders.row(id) is not none and quantity_of(old state, id) + quantity <= 10_000)
  claim if succeeds { quantity_of(state, id) <= 10_000 }

  // The order grows by exactly the number asked for, or not at all.
  claim if fails { identical(state, old state) }
  claim if succeeds {
    result.size == quantity and part_count(state, id) == part_count(old state, id) + quantity
  }

  // No job, tool or hold changes, and nor does any part that was there before.
  claim identical(state, State { ..old state, parts: state.parts, history: state.history })
  claim if succeeds { enters_only(old state, state, stamp, id, result) }
  claim if succeeds { frames.is_quiet(old state, state) }

  if not state.orders.has(id) { fail error.not_found() }
  room = largest_order - state.parts.count_by(it => it.order, id)
  if quantity > room {
    fail error.conflict("the order has room for only {room} more", code: "too_many_parts")
  }

  series = series_of_order(state, id)
  serials = serials_after(series, last_number(state, series), quantity)
  enter_parts(edit state, stamp, id, serials)
  serials
}

// A split keeps its parts' serial numbers, so an order shares one series of them with all that are
// split from it.
fn series_of_order(state: State, id: Str) -> Text {
  [serial] = state.parts.all_with_key(it => it.order, id).limit(1).keys()
    else panic("an order always has a part")
  series_of(serial)
}

// A series has no gaps, since no part is ever removed, so a binary search finds its end.
fn last_number(state: State, series: Str) -> Size {
  state.parts.size().partition_point(last => state.parts.has(in_series(series, last + 1)))
}

fn serials_after(series: Str, last: Size, quantity: Quantity) -> List<Text> {
  List.filled_by(quantity, i => in_series(series, last + 1 + i))
}

fn enter_parts(edit state: State, stamp: Stamp, order: Str, serials: [Text]) {
  proved require state.orders.row(order) is not none
  claim enters_only(old state, state, stamp, order, serials)
  claim part_count(state, order) == part_count(old state, order) + serials.size
  claim quantity_of(state, order) <= quantity_of(old state, order) + serials.size
  claim state.parts.size() == (old state.parts).size() + serials.size
  claim frames.is_quiet(old state, state)

  for at, serial in serials {
    invariant enters_only(old state, state, stamp, order, serials[..at])
    invariant part_count(state, order) == part_count(old state, order) + at
    invariant quantity_of(state, order) <= quantity_of(old state, order) + at
    invariant frames.is_quiet(old state, state)

    if state.parts.has(serial) {
      panic("no serial number is in use past the end of its series")
    }

    parts.save(edit state, serial, Part { order }, stamp, :entered(OfOrder { order }))
  }
}

// These serial numbers are new, and wait for the order's first operation. No other part changes.
spec fn enters_only(
  before: State,
  after: State,
  stamp: Stamp,
  order: Text,
  serials: [Text],
) -> Bool {
  every serial: Text {
    if serials.has(serial) {
      before.parts.row(serial) is none
        and after.parts.row(serial) == Part { order, event_count: 1 }
        and after.history.row((serial, 0)) == Entry { stamp, event: :entered(OfOrder { order }) }
    } else {
      after.parts.row(serial) == before.parts.row(serial)
    }
  }
}

// Moves the last `quantity` of an order's waiting parts to a new order, with its own due date. They
// keep their serial numbers and their progress, and the new order is paused if this one is.
pub fn split(
  edit state: State,
  stamp: Stamp,
  id: Str,
  new_id: Str,
  new_due: time.Date,
  quantity: Quantity,
) {
  claim if succeeds {
    every serial: Text {
      match ((old state).parts.row(serial), state.parts.row(serial)) {
        (none, none) => true
        (some(was), some(now)) => now == was
          or (is_waiting_in(was, id)
            and now == Part { ..was, order: new_id, event_count: now.event_count })
        else => false
      }
    }
  }

  // It moves as many parts as were asked for: the waiting ones with the highest serial numbers.
  claim if succeeds {
    part_count(state, new_id) == part_count(old state, new_id) + quantity
  }

  claim if succeeds {
    every moved: Text, left: Text {
      if state.parts.row(moved) != (old state).parts.row(moved)
          and state.parts.row(left) is some(part)
          and is_waiting_in(part, id) {
        number_of(left) <= number_of(moved)
      }
    }
  }

  claim if succeeds and (old state).orders.row(id) is some(was) {
    state.orders.row(new_id) == Order { ..was, due: new_due, split_from: id }
  }

  claim if succeeds and (old state).is_valid() { quantity_of(state, new_id) <= quantity }

  // A split that the order has the parts for is never refused.
  claim if (old state).orders.row(id) is not none
      and (old state).orders.row(new_id) is none
      and quantity <= (old state).parts.rows_with(it => it.status, (Status.waiting.name, id)).size()
      and quantity < (old state).parts.rows_with(it => it.order, id).size() {
    succeeds
  }

  claim if succeeds { frames.is_quiet(old state, state) }

  order = error.found(state.orders.get(id))
  waiting = waiting_serials(state, id)
  if quantity > waiting.size {
    fail error.conflict("only {waiting.size} of its parts are waiting", code: "too_few_parts")
  }

  if quantity == state.parts.count_by(it => it.order, id) {
    fail error.conflict("a split has to leave a part in the order", code: "too_few_parts")
  }

  add(edit state, new_id, Order { ..order, due: new_due, split_from: id })
  move_parts(edit state, stamp, waiting.last_items(quantity), new_id)
}

fn waiting_serials(state: State, order: Str) -> List<Text> {
  claim result.size == state.parts.rows_with(it => it.status, (Status.waiting.name, order)).size()
  claim every serial: Text {
    result.has(serial) == (state.parts.row(serial) is some(part) and is_waiting_in(part, order))
  }

  claim are_distinct(result) and is_rising(result)

  serials = state.parts.all_with_key(it => it.status, (Status.waiting.name, order)).keys()
  serials.sorted_by(serial => number_of(serial))
}

spec fn is_rising(serials: [Text]) -> Bool {
  every j in 0..serials.size {
    every i in 0..j { number_of(serials[i]) <= number_of(serials[j]) }
  }
}

fn move_parts(edit state: State, stamp: Stamp, serials: [Text], order: Str) {
  claim every other: Text {
    serials.has(other) or state.parts.row(other) == (old state).parts.row(other)
  }

  claim every serial in serials { state.parts.row(serial)?.order == order }
  claim quantity_of(state, order) <= quantity_of(old state, order) + serials.size
  claim frames.adds_no_cut_or_release(old state, state)
  claim frames.adds_no_assignment(old state, state) and frames.adds_no_rework(old state, state)
  claim if are_distinct(serials)
      and every serial in serials { (old state).parts.row(serial)?.order != order } {
    part_count(state, order) == part_count(old state, order) + serials.size
  }

  for at, serial in serials {
    invariant quantity_of(state, order) <= quantity_of(old state, order) + at
    invariant every other: Text {
      serials[..at].has(other) or state.parts.row(other) == (old state).parts.row(other)
    }

    invariant if are_distinct(serials)
        and every other in serials { (old state).parts.row(other)?.order != order } {
      part_count(state, order) == part_count(old state, order) + at
    }

    part = Part { ..parts.stored(state, serial), order }
    parts.save(edit state, serial, part, stamp, :moved(OfOrder { order }))
  }
}

spec fn is_waiting_in(part: Part, order: Text) -> Bool {
  part.order == order and part.stage is :waiting and not part.is_held
}

spec fn part_count(state: State, order: Text) -> Int {
  state.parts.sum(part => if part.order == order { 1 } else { 0 })
}

// The same count by the index, which is where replies and the limit take it from.
spec fn quantity_of(state: State, order: Text) -> Int {
  state.parts.rows_with(it => it.order, order).size()
}

fn add(edit state: State, id: Str, take order: Order) {
  claim if succeeds and (old state).is_valid() { quantity_of(state, id) == 0 }

  proof unknown_order_is_empty(state, id)
  if state.orders.has(id) {
    fail error.conflict("an order already has that id", code: "taken")
  }

  state.orders.insert(id, order)
}

proof fn unknown_order_is_empty(state: State, id: Text) {
  claim if state.is_valid() and state.orders.row(id) is none { quantity_of(state, id) == 0 }

  if state.parts.rows_with(it => it.order, id).keys().first() is some(serial) {
    prove state.parts.row(serial)?.order == id
  }
}

// Refuses work that no tool could ever do.
fn check_needs(state: State, operations: [Operation]) {
  for i, operation in operations {
    for j, need in operation.tools {
      field = "operations[{i}].tools[{j}]"
      known = state.tool_types.get(need.tool_type)
      tool_type = error.check_field("{field}.tool_type", known, "isn't a known tool type")
      if need.minutes > tool_type.allowed_minutes {
        too_long = error.bad_request("one part would take more than a new tool's allowed minutes")
        fail error.with_field(too_long, "{field}.minutes")
      }
    }
  }
}
