// Pausing an order, so that claims pass over it, and unpausing it.
import error
import ./orders { Order }
import ./proofs/frames
import ./state { State }

pub fn set_paused(edit state: State, id: Str, paused: Bool) {
  claim succeeds == ((old state).orders.row(id) is not none)
  claim if (old state).orders.row(id) is some(was) {
    state.orders.row(id) == Order { ..was, is_paused: paused }
  }

  // No job, tool, part or other order changes.
  claim identical(state, State { ..old state, orders: state.orders })
  claim state.orders.differs_only_at((old state).orders, id)
  claim if succeeds { frames.is_quiet(old state, state) }

  order = error.found(state.orders.get(id))
  if order.is_paused != paused { state.orders.put(id, Order { ..order, is_paused: paused }) }
}
