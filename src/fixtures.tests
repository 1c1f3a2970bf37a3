// Helpers for the tests that change a plain `State`, with no server.
import time
import ./access { Account }
import ./orders { Need, Operation, Order }
import ./state { State }
import ./tools { ToolType }
import ./values { Span, Stamp, Wear }
import ./entering

// This is the inspector's by default, since `State.rules` looks at no other role.
pub fn stamp(by: Str = "ida") -> Stamp { Stamp { by, at: Moment.epoch() } }

pub fn date_of(day: Int) -> time.Date { time.date(Moment.epoch() + 24h * day) }

// Adds a type of tool, and one copy of it.
pub fn add_tool(
  edit state: State,
  id: Str,
  tool_type: Str,
  allowed_minutes: Span,
  used_minutes: Wear = 0,
) {
  state.tool_types.put(tool_type, ToolType { allowed_minutes })
  tools.register(edit state, id, tool_type, used_minutes)
}

// An order with one operation.
pub fn order_needing(needs: [Need]) -> Order {
  operation = Operation { name: "holes", tools: copy needs }
  Order { product: "plate", due: date_of(0), operations: [operation] }
}

// Adds the inspector ida, the setter sam, and the drill D1, which has cut 4 of its 10 minutes. Each
// of the three parts of order A takes 3 minutes.
pub fn set_up_small_shop(edit state: State) {
  state.accounts.put("ida", Account { name: "ida", role: :inspector })
  state.accounts.put("sam", Account { name: "sam", role: :setter })
  add_tool(edit state, "D1", "drill", allowed_minutes: 10, used_minutes: 4)
  entering.enter(
    edit state,
    stamp(),
    "A",
    order_needing([Need { tool_type: "drill", minutes: 3 }]),
    3,
  )
}
