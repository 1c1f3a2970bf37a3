// Tests of the whole server: who may call each route, what breaks a rule, and what survives a
// crash.
import json
import server/access_test { Customer }
import server/request_search
import server/scenarios { Reply }
import ./scene {
  Shop, add_parts, check_tool, claim_with, close_change, column, cut, drilling, hire, operation,
  order_json, pause_order, release_part, report_breakage, rework_part, scrap_part, set_limit,
  signed_in, split_order, stop_job, unpause_order, with_server, with_shop, withdraw,
}

// Hires one of each role, and sends a working request to each route that needs other records first.
fn set_up_shop(name: Str) -> Customer {
  planner = hire("{name}-planner", "planner")
  setter = hire("{name}-setter", "setter")
  inspector = hire("{name}-inspector", "inspector")
  machine = hire("{name}-machine", "machine")
  (admin, leaver) = (signed_in("admin"), hire("{name}-leaver", "planner"))
  passwords = json.object().put("old_password", "{name}-leaver pass phrase")
  _ = leaver.post("/password", passwords.put("new_password", "{name}-leaver pass phrase").finish())
  gone = signed_in("{name}-leaver")
  _ = admin.post("/accounts/{name}-leaver/disable", "")

  (drill, tool, spare) = ("{name}-drill", "{name}-D1", "{name}-D2")
  (tap, tap_tool) = ("{name}-tap", "{name}-T1")
  _ = set_limit(planner, drill, 3)
  _ = set_limit(planner, tap, 30)
  for (tool_type, id) in [(drill, tool), (drill, spare), (tap, tap_tool)] {
    _ = setter.post("/tools", json.object().put("id", id).put("tool_type", tool_type).finish())
  }

  _ = planner.post("/orders", order_json(name, 5, [operation("holes", [(drill, 1), (tap, 1)])]))

  _ = check_tool(setter, tool, 0)
  job = claim_with(machine, [tool, tap_tool])
  _ = cut(machine, job, tap_tool, ["{name}-00001", "{name}-00002"])
  _ = cut(machine, job, tool, ["{name}-00001", "{name}-00002"])
  _ = report_breakage(machine, tool)
  _ = stop_job(machine, job)
  _ = withdraw(inspector, tool, 0)

  _ = rework_part(inspector, "{name}-00001", 1, [drill, tap])
  _ = release_part(inspector, "{name}-00001", tool, note: "no marks")
  _ = scrap_part(inspector, "{name}-00005")

  change = setter.get("/tool-changes").text_at("items.0.id")
  _ = close_change(setter, change, spare)

  _ = split_order(planner, name, "{name}-rush", 1)
  _ = add_parts(planner, name, 1)
  _ = pause_order(planner, "{name}-rush")
  _ = unpause_order(planner, "{name}-rush")

  Customer {
    people: [planner, setter, inspector, machine],
    staff: [admin],
    staff_only: ["POST /accounts/*"],
    refused: [
      (gone, "/* except /login /healthz"),
      (admin, writes_except("/accounts/*")),
      (planner, writes_except("/tool-types/* /orders/*")),
      (setter, writes_except("/tools/* /tool-changes/* /jobs/*")),
      (setter, "POST /tools/:id/checks/withdraw"),
      (machine, "POST /tools/:id/checks/withdraw"),
      (inspector, writes_except("/tools/:id/* /parts/*")),
      (machine, writes_except("/claims /jobs/* /tools/:id/*")),
    ],
  }
}

fn writes_except(paths: Str) -> Text { "POST PUT /* except /login /logout /password {paths}" }

// There's one shop, whose people share all of its records.
test "each route refuses strangers and the wrong roles" with scenarios {
  set_time_limit(5m)
  access_test.run(with_server, set_up_shop, [:shared("/*")])
}

test "no sequence of requests breaks a rule" (seed: request_search.Seed) with scenarios {
  set_time_limit(5m)
  request_search.run(with_server, seed, set_up_shop)
}

// Claims a job, cuts two parts and breaks the drill. It gives up at a request that doesn't succeed.
fn work_until_breakage(shop: Shop) -> Reply {
  job = claim_with(shop.cell.with_header("idempotency-key", "claim"), ["D1"])
  if job.end is not :status(200) { return job }
  report = cut(shop.cell, job, "D1", ["A-00001", "A-00002"])
  if report.end is not :status(200) { return report }
  report_breakage(shop.cell.with_header("idempotency-key", "breakage"), "D1")
}

test "whatever fails, holds that were acknowledged are kept, and a retry repeats nothing"
    with scenarios {
  set_time_limit(5m)
  with_shop(shop => {
    shop.enter("A", 5, [drilling()])
    last = simulate(() => work_until_breakage(shop))
    if last.end is :status(200) { expect shop.held_serials() == "A-00001 A-00002" }

    expect work_until_breakage(shop).status() == 200
    expect shop.held_serials() == "A-00001 A-00002"
    expect shop.get("/tools/D1").json_at("used_minutes") == "6.00"
    expect column(shop.get("/orders/A/parts"), "status") == "held held machining waiting waiting"
    expect shop.open_changes("reason") == "broken"
  })
}
