// Runs the built server at the largest sizes that it allows, and kills it to see what it kept.
import exec
import json
import web
import ./shop {
  Cut, JobPart, Need, Operation, Order, Part, Shop, Tool, hire, hire_staff, longest_id, start,
}

// An order of 50 operations with 50 types of tool each, on a machine with 500 tools.
fn run_widest_job(shop: Shop) {
  var tools = List<Text>(), needs = List<Need>()
  for i in 0..50 {
    tools.append(shop.add_tools("mill{i}", allowed_minutes: 50, copies: 10))
    needs.push(Need { tool_type: longest_id("mill{i}"), minutes: 1 })
  }

  id = longest_id("wide")
  shop.enter(id, 10_000, List.filled(50, Operation { name: "n".repeat(200), tools: needs }))
  _ = shop.planner.post(
    "/orders/{id}/split",
    :json(`{"id":"rush","due":"2027-03-01","quantity":9999}`),
  )

  for order in [id, "rush"] { _ = shop.planner.post("/orders/{order}/pause", :json(`{}`)) }
  if shop.claim_job(tools) is not none { panic("a paused order got a job") }
  _ = shop.planner.post("/orders/rush/unpause", :json(`{}`))

  stopped = shop.claim_job(tools) else panic("there's no job")
  _ = shop.cell.post("/jobs/{stopped.id}/stop", :json(`{}`))
  job = shop.claim_job(tools) else panic("the stopped job kept its minutes")
  if job.parts.size != 500 { panic("the job has the wrong size") }
  shop.finish_job(job)
  _ = shop.planner.post("/orders/{id}/unpause", :json(`{}`))
  if shop.claim_job(tools) is not none { panic("spent tools got a job") }

  // The stopped job's cuts are reported only now, and then once more.
  for _ in 0..2 { shop.finish_job(stopped) }
  if shop.planner.get_json<Tool>("/tools/{tools[0]}").cuts != 100 {
    panic("late cuts weren't each recorded once")
  }
}

// A stopped job's 1,000 cuts are reported after its parts have had all their 50 operations.
fn run_latest_report(shop: Shop) {
  (tools, operation) = shop.set_up_operation("reamer", 50)
  shop.enter("late", 20, List.filled(50, operation))
  stopped = shop.claim_job(tools) else panic("there's no job")
  _ = shop.cell.post("/jobs/{stopped.id}/stop", :json(`{}`))
  while shop.claim_job(tools) is some(job) { shop.finish_job(job) }

  for _ in 0..2 {
    began = Clock.monotonic()
    shop.finish_job(stopped)
    took = Clock.monotonic() - began
    if took >= 1s { panic("the late report took {took}") }
    if shop.planner.get_json<Tool>("/tools/{tools[0]}").cuts != 51 * 20 {
      panic("late cuts weren't each recorded once")
    }
  }
}

// A stop leaves each of 500 parts needing a different set of its operation's 50 types.
fn run_most_scattered_stop(shop: Shop, inspector: web.Client) {
  (tools, operation) = shop.set_up_operation("broach", 50)
  shop.enter(longest_id("scattered"), 500, [operation])
  stopped = shop.claim_job(tools) else panic("there's no job")
  var cuts = List<Cut>()
  for number, part in stopped.parts {
    for at, tool in tools {
      if ((number >> (at % 9)) & 1) == 1 { cuts.push(Cut { serial: part.serial, tool }) }
    }
  }

  shop.report(stopped.id, cuts[..cuts.size / 2])
  _ = shop.cell.post("/jobs/{stopped.id}/stop", :json(`{}`))
  shop.report(stopped.id, cuts[cuts.size / 2..])

  // This is the first of the parts that lack only five types.
  nearest = stopped.parts[255].serial
  job = shop.claim_job(tools) else panic("there's no job")
  planned: List<Text> = [8, 17, 26, 35, 44].map(at => copy tools[at])
  if job.parts != [JobPart { serial: nearest, tools_left: planned }] {
    panic("the job has the wrong cuts")
  }

  shop.finish_job(job)
  types: List<Text> = operation.tools.map(need => copy need.tool_type)
  rework = json.object().put("operation", 1).put("tool_types", types.reversed()).finish()
  if inspector.post_json<Part>("/parts/{nearest}/rework", rework).types_left != types {
    panic("the part doesn't need its whole operation again")
  }
}

// The widest order is filled and split until its serial numbers need six digits.
fn run_largest_additions(shop: Shop) {
  (tools, operation) = shop.set_up_operation("burr", 50)
  id = longest_id("growing")
  shop.enter(id, 1, List.filled(50, operation))
  for round in 0..11 {
    expected = List.filled_by(9_999, i => "{id}-{(round * 9_999 + i + 2).zero_pad(5)}")
    if shop.add_parts(id, 9_999) != expected { panic("the serial numbers don't run on") }
    split = json.object().put("id", "lot{round}").put("due", "2027-04-01").put("quantity", 9_999)
    _ = shop.planner.post("/orders/{id}/split", :json(split.finish()))
  }

  if shop.planner.get_json<Part>("/parts/{id}-100000").types_left.size != 50 {
    panic("the part doesn't need its whole operation")
  }

  // The last lot has the numbers from 99,992 on.
  for round in 0..10 {
    _ = shop.planner.post("/orders/lot{round}/pause", :json(`{}`))
  }

  _ = shop.planner.post("/orders/{id}/pause", :json(`{}`))
  job = shop.claim_job(tools) else panic("there's no job")
  if job.parts.map(part => copy part.serial) != List.filled_by(500, i => "{id}-{99_992 + i}") {
    panic("the job doesn't have the lowest numbers")
  }
}

// Has a new tool cut all of a new order's 10,000 parts, which is as many as it may without a check.
fn cut_largest_order(shop: Shop, order: Str, tool_type: Str) -> Text {
  tools = shop.add_tools(tool_type, allowed_minutes: 1_000_000, copies: 1)
  need = Need { tool_type: longest_id(tool_type), minutes: 1 }
  shop.enter(order, 10_000, [Operation { name: "mark", tools: [need] }])
  for _ in 0..20 {
    shop.finish_job(shop.claim_job(tools) else panic("there's no job"))
  }

  tools[0]
}

// A tool that's due for a check breaks.
fn run_longest_breakage(shop: Shop, order: Str) {
  tool = cut_largest_order(shop, order, "engraver")
  tools: List<Text> = [tool]
  request = web.Request { method: "POST", body: :json(json.object().put("tools", tools).finish()) }
  :response(refusal) = shop.cell.send("/claims", request) else panic("the claim got no answer")
  if refusal.status != 409 { panic("the tool wasn't due for a check") }
  _ = shop.cell.post("/tools/{tool}/breakage", :json(`{}`))
}

// A tool cuts a whole order, which one check vouches for. It leaves its machine and breaks, and
// then the check is withdrawn.
fn run_longest_withdrawal(shop: Shop, inspector: web.Client, order: Str) {
  tool = cut_largest_order(shop, order, "etcher")
  _ = shop.cell.post("/tools/{tool}/checks", :json(`{"cuts":10000}`))
  if shop.claim_job([]) is not none { panic("an empty machine got a job") }
  _ = shop.cell.post("/tools/{tool}/breakage", :json(`{}`))
  _ = inspector.post("/tools/{tool}/checks/withdraw", :json(`{"cuts":0}`))
}

fn main() {
  var server = start()
  shop = hire_staff()
  inspector = hire("ida", "inspector")

  (order, withdrawn) = (longest_id("long"), longest_id("withdrawn"))
  run_widest_job(shop)
  run_latest_report(shop)
  run_most_scattered_stop(shop, inspector)
  run_longest_breakage(shop, order)
  run_longest_withdrawal(shop, inspector, withdrawn)
  run_largest_additions(shop)

  _ = exec.stop(server, :kill, 0s)
  server = start()
  for id in [order, withdrawn] {
    if shop.planner.get_json<Order>("/orders/{id}").parts.get("held") != 10_000 {
      panic("holds were lost")
    }
  }

  if exec.stop(server, :term, 10s) is not :exited(0) { panic("the server didn't stop cleanly") }
}
