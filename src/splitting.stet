// Splitting an order in two, which keeps every serial number.
import error
import time
import ./orders { Order, Quantity, count_in_index, gains_parts }
import ./parts { OfOrder, Part, Status }
import ./proofs/frames
import ./serial_numbers { number_of }
import ./state { State }
import ./values { Stamp, are_distinct }

// Moves the last `quantity` of an order's waiting parts to a new order, with its own due date. They
// keep their serial numbers and their progress, and the new order is paused if this one is.
pub fn split(
  edit state: State,
  stamp: Stamp,
  id: Str,
  new_id: Str,
  new_due: time.Date,
  quantity: Quantity,
) {
  claim if succeeds {
    every serial: Text {
      match ((old state).parts.row(serial), state.parts.row(serial)) {
        (none, none) => true
        (some(was), some(now)) => now == was
          or (is_waiting_in(was, id)
            and now == Part { ..was, order: new_id, event_count: now.event_count })
        else => false
      }
    }
  }

  // It moves as many parts as were asked for: the waiting ones with the highest serial numbers.
  claim if succeeds { gains_parts(old state, state, new_id, quantity) }

  claim if succeeds {
    every moved: Text, left: Text {
      if state.parts.row(moved) != (old state).parts.row(moved)
          and state.parts.row(left) is some(part)
          and is_waiting_in(part, id) {
        number_of(left) <= number_of(moved)
      }
    }
  }

  claim if succeeds and (old state).orders.row(id) is some(was) {
    state.orders.row(new_id) == Order { ..was, due: new_due, split_from: id }
  }

  claim if succeeds and (old state).is_valid() { count_in_index(state, new_id) <= quantity }

  // A split that the order has the parts for is never refused.
  claim if (old state).orders.row(id) is not none
      and (old state).orders.row(new_id) is none
      and quantity <= (old state).parts.rows_with(it => it.status, (Status.waiting.name, id)).size()
      and quantity < count_in_index(old state, id) {
    succeeds
  }

  claim if succeeds { frames.is_quiet(old state, state) }

  order = error.found(state.orders.get(id))
  waiting = waiting_serials(state, id)
  if quantity > waiting.size {
    fail error.conflict("only {waiting.size} of its parts are waiting", code: "too_few_parts")
  }

  if quantity == state.parts.count_by(it => it.order, id) {
    fail error.conflict("a split has to leave a part in the order", code: "too_few_parts")
  }

  orders.add(edit state, new_id, Order { ..order, due: new_due, split_from: id })
  move_parts(edit state, stamp, waiting.last_items(quantity), new_id)
}

fn waiting_serials(state: State, order: Str) -> List<Text> {
  claim result.size == state.parts.rows_with(it => it.status, (Status.waiting.name, order)).size()
  claim every serial: Text {
    result.has(serial) == (state.parts.row(serial) is some(part) and is_waiting_in(part, order))
  }

  claim are_distinct(result) and is_rising(result)

  serials = state.parts.all_with_key(it => it.status, (Status.waiting.name, order)).keys()
  serials.sorted_by(serial => number_of(serial))
}

spec fn is_rising(serials: [Text]) -> Bool {
  every j in 0..serials.size {
    every i in 0..j { number_of(serials[i]) <= number_of(serials[j]) }
  }
}

fn move_parts(edit state: State, stamp: Stamp, serials: [Text], order: Str) {
  claim every other: Text {
    serials.has(other) or state.parts.row(other) == (old state).parts.row(other)
  }

  claim every serial in serials { state.parts.row(serial)?.order == order }
  claim frames.adds_no_cut_or_release(old state, state)
  claim frames.adds_no_assignment(old state, state) and frames.adds_no_rework(old state, state)
  claim if are_distinct(serials)
      and every serial in serials { (old state).parts.row(serial)?.order != order } {
    gains_parts(old state, state, order, serials.size)
  }

  for at, serial in serials {
    invariant every other: Text {
      serials[..at].has(other) or state.parts.row(other) == (old state).parts.row(other)
    }

    invariant if are_distinct(serials)
        and every other in serials { (old state).parts.row(other)?.order != order } {
      gains_parts(old state, state, order, at)
    }

    part = Part { ..parts.stored(state, serial), order }
    parts.save(edit state, serial, part, stamp, :moved(OfOrder { order }))
  }
}

spec fn is_waiting_in(part: Part, order: Text) -> Bool {
  part.order == order and part.stage is :waiting and not part.is_held
}
