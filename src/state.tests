// These tests break each rule in `State.rules` on purpose. The routes never do, so nothing else
// would notice if a rule were weakened or removed.

// Returns the name of the rule that this edit breaks, or "" if it breaks none.
fn broken_rule(before: State, make_edit: fn(edit State), user_id: Str = "") -> Text {
  var after = copy before, tx = saved_state.fake_tx(user_id, Moment.epoch())
  make_edit(edit after)
  saved_state.run_rules(before, after, edit tx)
  tx.broken_rule?.text() else ""
}

// Has the inspector Ida, and the drill D1, which has cut 4 of its 10 minutes.
fn shop() -> State {
  var state = State {}
  state.accounts.put("ida", Account { name: "ida", role: :inspector })
  state.tool_types.put("drill", ToolType { allowed_minutes: 10 })
  tools.register(edit state, "D1", "drill", 4)
  state
}

test "an account keeps its name and role" {
  expect broken_rule(shop(), state => state.accounts.remove("ida"))
    == "an account keeps its name and role"
}

test "a tool's wear is never forgotten" {
  rule = "a tool's wear is never forgotten"
  expect broken_rule(shop(), state => state.tools.remove("D1")) == rule
  expect broken_rule(shop(), state => state.tools.put("D1", Tool { tool_type: "drill" })) == rule
}
