// These tests break each rule in `State.rules` on purpose. The routes never do, so nothing else
// would notice if a rule were weakened or removed.
import error
import ./fixtures { set_up_small_shop, stamp }
import ./inspection
import ./entering
import ./pausing

// Returns the name of the rule that this edit breaks, or "" if it breaks none.
fn broken_rule(
  before: State,
  make_edit: fn(edit State) fails error.Error,
  user_id: Str = "",
) -> Text {
  var after = copy before, tx = saved_state.fake_tx(user_id, Moment.epoch())
  make_edit(edit after)
  saved_state.run_rules(before, after, edit tx)
  tx.broken_rule?.text() else ""
}

fn shop() -> State {
  var state = State {}
  set_up_small_shop(edit state)
  state
}

// Edits a part, and gives it the entry in its history that any change needs.
fn edit_part(edit state: State, serial: Str, make_edit: fn(edit Part)) {
  var part = parts.stored(state, serial)
  make_edit(edit part)
  parts.save(edit state, serial, part, stamp(), :entered(parts.OfOrder { order: "A" }))
}

test "an account keeps its name and role" {
  expect broken_rule(shop(), state => state.accounts.remove("ida"))
    == "an account keeps its name and role"
}

test "a tool keeps its type and its wear" {
  rule = "a tool keeps its type and its wear"
  expect broken_rule(shop(), state => state.tools.remove("D1")) == rule
  expect broken_rule(shop(), state => state.tools.put("D1", Tool { tool_type: "drill" })) == rule
}

test "no serial number is lost" {
  rule = "no serial number is lost"
  expect broken_rule(shop(), state => state.parts.remove("A-00001")) == rule
  expect broken_rule(shop(), state => edit_part(edit state, "A-00001", part => part.order = "B"))
    == rule
}

test "an order has at most 10,000 parts" {
  var full = shop()
  expect broken_rule(full, state => { _ = entering.add_parts(edit state, stamp(), "A", 9_997) })
    == ""

  _ = entering.add_parts(edit full, stamp(), "A", 9_997)
  broken = broken_rule(full, state => {
    parts.save(
      edit state,
      "A-10001",
      Part { order: "A" },
      stamp(),
      :entered(parts.OfOrder { order: "A" }),
    )
  })

  expect broken == "an order has at most 10,000 parts"
}

test "a part's history only grows" {
  rule = "a part's history only grows"
  expect broken_rule(shop(), state => state.history.remove(("A-00001", 0))) == rule

  rewritten = Entry { stamp: stamp(), event: :entered(parts.OfOrder { order: "B" }) }
  expect broken_rule(shop(), state => state.history.put(("A-00001", 0), rewritten)) == rule
}

test "a tool's cuts and checks are never edited or removed" {
  rule = "a tool's cuts and checks only grow"
  cut = Cut { serial: "A-00001", entry: 1, job: "job", at: Moment.epoch() }
  check = Check { stamp: stamp(), cuts: 0 }
  var used = shop()
  used.cuts.put(("D1", 0), cut)
  used.checks.put(("D1", 0), check)

  expect broken_rule(used, state => state.cuts.put(("D1", 1), cut)) == ""
  expect broken_rule(used, state => state.cuts.remove(("D1", 0))) == rule
  expect broken_rule(used, state => state.cuts.put(("D1", 0), Cut { ..cut, serial: "A-00002" }))
    == rule

  expect broken_rule(used, state => state.checks.put(("D1", 1), check)) == ""
  expect broken_rule(used, state => state.checks.remove(("D1", 0))) == rule
  expect broken_rule(used, state => state.checks.put(("D1", 0), Check { ..check, cuts: 1 })) == rule
}

test "each change to a part is in its history" {
  rule = "each change to a part is in its history"
  unexplained = Part { ..parts.stored(shop(), "A-00001"), stage: :finished }
  expect broken_rule(shop(), state => state.parts.put("A-00001", unexplained)) == rule
  expect broken_rule(with_hold(), state => add_hold_row(edit state)) == rule
}

// Saves a job without reserving anything for it.
fn add_job(edit state: State, count: Size) {
  runs: List<Run> = [Run { tool: "D1", minutes_per_part: 3, first: 0, count }]
  state.jobs.put("job", Job { machine: "cell", order: "A", operation: "holes", serials: [], runs })
}

test "no job is planned beyond a tool's life" {
  rule = "a job's plan is within its tools' life, and is final"
  expect broken_rule(shop(), state => add_job(edit state, 2)) == ""
  expect broken_rule(shop(), state => add_job(edit state, 3)) == rule

  var broken = shop()
  breakages.record_breakage(edit broken, stamp(), "D1")
  expect broken_rule(broken, state => add_job(edit state, 1)) == rule
}

test "no tool is taken past its allowed minutes" {
  rule = "no tool is taken past its allowed minutes"
  expect broken_rule(shop(), state => tools.reserve(edit state, "D1", 6)) == ""
  expect broken_rule(shop(), state => tools.reserve(edit state, "D1", 6.01)) == rule

  // Only a cut may wear it past them, and only if no minutes stay reserved.
  worn = Tool { tool_type: "drill", used_minutes: 10.01, cut_count: 1 }
  expect broken_rule(shop(), state => state.tools.put("D1", worn)) == ""
  for wrong in [Tool { ..worn, cut_count: 0 }, Tool { ..worn, reserved_minutes: 0.01 }] {
    expect broken_rule(shop(), state => state.tools.put("D1", wrong)) == rule
  }
}

fn with_hold() -> State {
  var state = shop()
  parts.hold(edit state, stamp(), "A-00001", "D1")
  state
}

fn add_hold_row(edit state: State) { state.holds.put(("A-00001", "D2"), Hold { position: 9 }) }

fn assign(edit state: State, job: Str) {
  edit_part(edit state, "A-00001", part => part.stage =
    :machining(parts.Work { job, tools_left: ["D1"] }))
}

test "only a waiting part with no hold joins a job" {
  rule = "a part joins only a new job, from waiting with no hold, and for one operation"
  expect broken_rule(shop(), state => assign(edit state, "first")) == ""
  expect broken_rule(with_hold(), state => assign(edit state, "first")) == rule

  var in_job = shop()
  assign(edit in_job, "first")
  expect broken_rule(in_job, state => assign(edit state, "second")) == rule
}

test "a part is in a job once, for one operation" {
  rule = "a part joins only a new job, from waiting with no hold, and for one operation"
  var started = shop()
  add_job(edit started, 1)
  expect broken_rule(started, state => assign(edit state, "job")) == rule

  assign(edit started, "job")
  expect broken_rule(started, state => edit_part(edit state, "A-00001", part => part.operation = 1))
    == rule
}

test "a paused order's parts join no job, but may stay in one" {
  var paused = shop(), in_job = shop()
  assign(edit in_job, "first")
  pausing.set_paused(edit paused, "A", true)
  pausing.set_paused(edit in_job, "A", true)
  expect broken_rule(paused, state => assign(edit state, "first"))
    == "a paused order's parts join no job"
  expect broken_rule(in_job, state => assign(edit state, "first")) == ""
}

test "an order is only ever paused or unpaused" {
  rule = "an order is only ever paused or unpaused"
  expect broken_rule(shop(), state => pausing.set_paused(edit state, "A", true)) == ""
  expect broken_rule(shop(), state => state.orders.remove("A")) == rule
  expect rule == broken_rule(shop(), state => {
    _ = state.orders.update("A", order => { order.product = "screw" })
  })
}

fn move_to_new_order(edit state: State, operations_done: Size = 0) {
  state.orders.put("B", state.orders.get("A") else panic("the shop has order A"))
  edit_part(edit state, "A-00001", part => part = Part {
    ..part,
    order: "B",
    operation: operations_done,
  })
}

test "only a waiting part with no hold changes order, and it keeps its progress" {
  rule = "only a waiting part with no hold changes order"
  expect broken_rule(shop(), state => move_to_new_order(edit state)) == ""
  expect broken_rule(shop(), state => move_to_new_order(edit state, operations_done: 1)) == rule
  expect broken_rule(with_hold(), state => move_to_new_order(edit state)) == rule

  var in_job = shop()
  assign(edit in_job, "first")
  expect broken_rule(in_job, state => move_to_new_order(edit state)) == rule
}

fn release(edit state: State, by: Str, tool: Str = "D1") {
  inspection.release(edit state, stamp(by), "A-00001", parts.Release { tool })
}

test "only an inspector lifts a hold" {
  rule = "only an inspector lifts a hold"
  expect broken_rule(with_hold(), state => release(edit state, "ida"), user_id: "ida") == ""
  expect broken_rule(with_hold(), state => release(edit state, "sam"), user_id: "sam") == rule
  expect broken_rule(with_hold(), state => release(edit state, "ida"), user_id: "sam") == rule
  expect broken_rule(with_hold(), state => release(edit state, "sam"), user_id: "ida") == rule
}

test "an inspector lifts a hold only by a new release that names its part and its tool" {
  rule = "only an inspector lifts a hold"
  var held = with_hold()
  release(edit held, "ida")
  for tool in ["D1", "D2"] {
    for serial in ["A-00001", "A-00002"] { parts.hold(edit held, stamp(), serial, tool) }
  }

  (released, lifted) = each((none, "A-00001"), ("D2", "A-00001"), ("D1", "A-00002"))
  broken = broken_rule(held, user_id: "ida", make_edit: state => {
    if released is some(tool) { release(edit state, "ida", tool) }
    state.holds.remove((lifted, "D1"))
    edit_part(edit state, lifted, _ => {})
  })

  expect broken == rule
}

test "an old hold leaves its part's row only for the table" {
  var before = shop()
  edit_part(edit before, "A-00001", part => part.old_holds = ["D2"])
  moved = Part { ..parts.stored(before, "A-00001"), is_held: true, old_holds: [] }
  expect broken_rule(before, state => state.parts.put("A-00001", moved))
    == "an old hold leaves its part's row only for the table"

  (part, rule) = each(
    (moved, ""),
    (Part { ..moved, stage: :finished }, "each change to a part is in its history"),
  )
  expect rule == broken_rule(before, state => {
    add_hold_row(edit state)
    state.parts.put("A-00001", part)
  })
}

test "only an inspector sends a part back, and says so in its history" {
  rule = "only an inspector sends a part back"
  var done = shop()
  edit_part(edit done, "A-00001", part => part = Part { ..part, operation: 1, stage: :finished })
  expect rule == broken_rule(done, user_id: "ida", make_edit: state => {
    edit_part(edit state, "A-00001", part => part.operation = 0)
  })

  (by, user_id) = (each("ida", "sam"), each("ida", "sam"))
  rework = parts.Rework { operation: 1, tool_types: ["drill"] }
  broken = broken_rule(done, user_id: user_id, make_edit: state => {
    inspection.send_back(edit state, stamp(by), "A-00001", rework)
  })

  expect broken == if by == "ida" and user_id == "ida" { "" } else { rule }
}

test "only an inspector withdraws a check, and in their own name" {
  (by, user_id) = (each("ida", "sam"), each("ida", "sam"))
  broken = broken_rule(shop(), user_id: user_id, make_edit: state => {
    breakages.withdraw_checks(edit state, stamp(by), "D1", 0)
  })

  expect broken
    == if by == "ida" and user_id == "ida" { "" } else { "only an inspector withdraws a check" }
}

test "a part with a hold is marked as held" {
  rule = "a part with a hold is marked as held"
  expect rule == broken_rule(
    with_hold(),
    state => edit_part(edit state, "A-00001", part => part.is_held = false),
  )
  expect rule == broken_rule(shop(), state => {
    add_hold_row(edit state)
    edit_part(edit state, "A-00001", _ => {})
  })
}

test "scrapping and breaking are final" {
  rule = "scrapping and breaking are final"
  var ended = shop()
  edit_part(edit ended, "A-00001", part => part.stage = :scrapped)
  breakages.record_breakage(edit ended, stamp(), "D1")
  expect broken_rule(
    ended,
    state => edit_part(edit state, "A-00001", part => part.stage = :waiting),
  ) == rule
  expect broken_rule(ended, state => state.tools.put("D1", tools.stored(shop(), "D1"))) == rule
}
