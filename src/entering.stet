// Entering an order, and adding parts to one. These are the only ways that a part comes to exist.
import error
import ./orders { Operation, Order, Quantity, count_in_index, gains_parts, largest_order }
import ./parts { Entry, OfOrder, Part }
import ./proofs/frames
import ./serial_numbers { in_series, series_of }
import ./state { State }
import ./values { Stamp }

pub fn enter(edit state: State, stamp: Stamp, id: Str, take order: Order, quantity: Quantity) {
  claim if succeeds { state.parts.size() == (old state.parts).size() + quantity }
  claim if succeeds and (old state).is_valid() { count_in_index(state, id) <= quantity }
  claim if succeeds { frames.is_quiet(old state, state) }

  check_needs(state, order.operations)
  orders.add(edit state, id, order)
  enter_parts(edit state, stamp, id, serials_after(id, 0, quantity))
}

// Refuses work that no tool could ever do.
fn check_needs(state: State, operations: [Operation]) {
  for i, operation in operations {
    for j, need in operation.tools {
      field = "operations[{i}].tools[{j}]"
      known = state.tool_types.get(need.tool_type)
      tool_type = error.check_field("{field}.tool_type", known, "isn't a known tool type")
      if need.minutes > tool_type.allowed_minutes {
        too_long = error.bad_request("one part would take more than a new tool's allowed minutes")
        fail error.with_field(too_long, "{field}.minutes")
      }
    }
  }
}

// Returns the new parts' serial numbers.
pub fn add_parts(edit state: State, stamp: Stamp, id: Str, quantity: Quantity) -> List<Text> {
  claim succeeds
    == ((old state).orders.row(id) is not none
      and count_in_index(old state, id) + quantity <= 10_000)
  claim if succeeds { count_in_index(state, id) <= 10_000 }

  // The order grows by exactly the number asked for, or not at all.
  claim if fails { identical(state, old state) }
  claim if succeeds {
    result.size == quantity and gains_parts(old state, state, id, quantity)
  }

  // No job, tool or hold changes, and nor does any part that was there before.
  claim identical(state, State { ..old state, parts: state.parts, history: state.history })
  claim if succeeds { enters_only(old state, state, stamp, id, result) }
  claim if succeeds { frames.is_quiet(old state, state) }

  if not state.orders.has(id) { fail error.not_found() }
  room = largest_order - state.parts.count_by(it => it.order, id)
  if quantity > room {
    fail error.conflict("the order has room for only {room} more", code: "too_many_parts")
  }

  series = series_of_order(state, id)
  serials = serials_after(series, last_number(state, series), quantity)
  enter_parts(edit state, stamp, id, serials)
  serials
}

// A split keeps its parts' serial numbers, so an order shares one series of them with all that are
// split from it.
fn series_of_order(state: State, id: Str) -> Text {
  [serial] = state.parts.all_with_key(it => it.order, id).limit(1).keys()
    else panic("an order always has a part")
  series_of(serial)
}

// A series has no gaps, since no part is ever removed, so a binary search finds its end.
fn last_number(state: State, series: Str) -> Size {
  state.parts.size().partition_point(last => state.parts.has(in_series(series, last + 1)))
}

fn serials_after(series: Str, last: Size, quantity: Quantity) -> List<Text> {
  List.filled_by(quantity, i => in_series(series, last + 1 + i))
}

fn enter_parts(edit state: State, stamp: Stamp, order: Str, serials: [Text]) {
  proved require state.orders.row(order) is not none
  claim enters_only(old state, state, stamp, order, serials)
  claim gains_parts(old state, state, order, serials.size)
  claim state.parts.size() == (old state.parts).size() + serials.size
  claim frames.is_quiet(old state, state)

  for at, serial in serials {
    invariant enters_only(old state, state, stamp, order, serials[..at])
    invariant gains_parts(old state, state, order, at)
    invariant frames.is_quiet(old state, state)

    if state.parts.has(serial) {
      panic("no serial number is in use past the end of its series")
    }

    parts.save(edit state, serial, Part { order }, stamp, :entered(OfOrder { order }))
  }
}

// These serial numbers are new, and wait for the order's first operation. No other part changes.
spec fn enters_only(
  before: State,
  after: State,
  stamp: Stamp,
  order: Text,
  serials: [Text],
) -> Bool {
  every serial: Text {
    if serials.has(serial) {
      before.parts.row(serial) is none
        and after.parts.row(serial) == Part { order, event_count: 1 }
        and after.history.row((serial, 0)) == Entry { stamp, event: :entered(OfOrder { order }) }
    } else {
      after.parts.row(serial) == before.parts.row(serial)
    }
  }
}
