import tasks
import server/scenarios
import ./fixtures { stamp }
import ./scene {
  check_tool, claim_with, close_change, column, cut, cut_all, drilling, hire, operation, plan_of,
  refusal, report_breakage, serial_range, serials_of, stop_job, with_shop, withdraw,
}

with scenarios

test "a breakage holds what the tool cut since its last good check, in any job or order" {
  with_shop(shop => {
    shop.enter("A", 2, [operation("holes", [("drill", 2)])])
    first = claim_with(shop.cell, ["D1"])
    _ = cut(shop.cell, first, "D1", ["A-00001"])
    expect check_tool(shop.cell, "D1", 1).status() == 200
    _ = cut(shop.cell, first, "D1", ["A-00002"])

    // D1 is planned for B-00002 but never cuts it, and its spare cuts B-00003.
    shop.enter("B", 3, [drilling()])
    second = claim_with(shop.cell, ["D1", "D2"])
    _ = cut(shop.cell, second, "D1", ["B-00001"])
    _ = cut(shop.cell, second, "D2", ["B-00003"])

    shop.break_tool("D1")
    expect shop.held_serials() == "A-00002 B-00001"
    expect column(shop.get("/parts/A-00002/history"), "event.type") == "entered assigned cut held"
  })
}

test "a check that's entered late vouches only for the cuts that it saw" {
  with_shop(shop => {
    shop.enter("A", 3, [drilling()])
    _ = cut(shop.cell, claim_with(shop.cell, ["D1"]), "D1", ["A-00001", "A-00002", "A-00003"])
    expect check_tool(shop.setter, "D1", 4).status() == 400
    expect check_tool(shop.setter, "D1", 2).status() == 200
    expect check_tool(shop.inspector, "D1", 1).status() == 200
    expect column(shop.get("/tools/D1/checks"), "by") == "sam ida"

    shop.break_tool("D1")
    expect shop.held_serials() == "A-00003"
  })
}

test "nobody may leave out how many cuts a check saw" {
  is_checked_by_machine = each(false, true)
  with_shop(shop => {
    shop.enter_ten_parts()
    job = claim_with(shop.cell, ["D1"])
    _ = cut(shop.cell, job, "D1", ["A-00001", "A-00002", "A-00003", "A-00004"])
    path = "/tools/D1/checks"
    for caller in [shop.inspector, shop.setter, shop.cell] {
      for reply in [check_tool(caller, "D1", none), caller.post(path, `{"cuts":null}`)] {
        expect reply.status() == 400 and reply.text_at("field") == "cuts"
      }
    }

    expect shop.get(path).int_at("items.size") == 0
    expect check_tool(shop.inspector, "D1", 1).status() == 200
    if is_checked_by_machine { expect check_tool(shop.cell, "D1", 4).status() == 200 }

    shop.break_tool("D1")
    expect shop.held_serials() == if is_checked_by_machine { "" } else { "A-00002 A-00003 A-00004" }
  })
}

test "a machine's check that arrives twice vouches only for the cuts that it saw" {
  with_shop(shop => {
    job = shop.claim_three_parts()
    _ = cut(shop.cell, job, "D1", ["A-00001"])
    refused = check_tool(shop.cell, "D1", none)
    expect refused.status() == 400 and refused.text_at("field") == "cuts"
    expect shop.get("/tools/D1/checks").int_at("items.size") == 0
    expect check_tool(shop.cell, "D1", 1).status() == 200

    _ = cut(shop.cell, job, "D1", ["A-00002", "A-00003"])
    expect check_tool(shop.cell, "D1", 1).status() == 200
    shop.break_tool("D1")
    expect shop.held_serials() == "A-00002 A-00003"
  })
}

test "a part is held whether its cut is reported before the breakage or after it" {
  with_shop(shop => {
    shop.enter("A", 2, [drilling()])
    job = claim_with(shop.cell, ["D1"])
    _ = simulate(only: [], () => tasks.map_index(2, i => {
      if i == 0 {
        report_breakage(shop.setter, "D1")
      } else {
        cut(shop.cell, job, "D1", ["A-00001"])
      }
    }))

    expect shop.held_serials() == "A-00001"
    _ = cut(shop.cell, job, "D1", ["A-00002"])
    expect shop.held_serials() == "A-00001 A-00002"
  })
}

test "neither a broken tool nor a held part gets another job" {
  with_shop(shop => {
    shop.enter("A", 3, [drilling(), drilling()])
    job = claim_with(shop.cell, ["D1"])
    _ = cut(shop.cell, job, "D1", ["A-00001"])
    shop.break_tool("D1")
    _ = stop_job(shop.cell, job)

    next = claim_with(shop.cell, ["D1", "D2"])
    expect serials_of(next) == "A-00002 A-00003" and column(next, "tool", "job.tools") == "D2"
  })
}

test "a machine is shown that a part in its job has been held" {
  with_shop(shop => {
    shop.enter("A", 1, [drilling(), drilling()])
    _ = cut(shop.cell, claim_with(shop.cell, ["D1"]), "D1", ["A-00001"])
    job = claim_with(shop.cell, ["D2"])
    shop.break_tool("D1")
    expect cut(shop.cell, job, "D2", []).json_at("parts.0.is_held") == "true"

    // If it's cut anyway, that's recorded, and it stays held.
    expect cut(shop.cell, job, "D2", ["A-00001"]).text_at("status") == "finished"
    expect shop.get("/parts/A-00001").text_at("status") == "held"
  })
}

test "a tool breaks once, and a machine checks only the tools in it" {
  with_shop(shop => {
    _ = claim_with(shop.cell, ["D1"])
    expect check_tool(hire("cell-2", "machine"), "D1", none).status() == 403
    expect report_breakage(shop.cell, "D1").text_at("broken.by") == "cell-1"
    expect refusal(report_breakage(shop.cell, "D1")) == "409 tool_broken"
    expect refusal(check_tool(shop.setter, "D1", none)) == "409 tool_broken"
  })
}

test "a machine may report the breakage of a spare that it used but didn't list" {
  with_shop(shop => {
    other = hire("cell-2", "machine")
    job = shop.claim_three_parts(quantity: 6)
    expect cut(shop.cell, job, "D2", ["A-00001"]).status() == 200
    expect check_tool(shop.cell, "D2", 1).status() == 403
    expect report_breakage(other, "D2").status() == 403

    expect report_breakage(shop.cell, "D2").status() == 200
    expect shop.held_serials() == "A-00001"
    expect plan_of(claim_with(other, ["D2"])) == "no job"
  })
}

test "a machine may report the breakage of a tool that it used, after the tool has left it" {
  is_listed_elsewhere = each(false, true)
  with_shop(shop => {
    shop.enter("A", 20, [operation("holes", [("drill", 2)])])
    cut_all(shop, claim_with(shop.cell, ["D1"]), ["D1"])
    expect close_change(shop.setter, shop.open_changes("id"), "D2").status() == 200
    if is_listed_elsewhere {
      expect claim_with(hire("cell-2", "machine"), ["D1"]).status() == 200
    }

    expect report_breakage(shop.cell, "D1").status() == 200
    expect shop.held_serials() == serial_range("A", 1, 5)
  })
}

test "a refusal for the role comes first, then for the tool, and then for a missing number" {
  with_shop(shop => {
    _ = shop.claim_three_parts()
    for (caller, status) in [(shop.cell, 403), (shop.setter, 404)] {
      expect report_breakage(caller, "Z").status() == status
      expect check_tool(caller, "Z", none).status() == status
    }

    expect withdraw(shop.inspector, "Z", none).status() == 404
    callers = [shop.planner, shop.cell, hire("cell-2", "machine"), shop.cell]
    expect callers.map(caller => report_breakage(caller, "D1").status()) == [403, 200, 403, 409]

    refused = withdraw(shop.inspector, "D1", none)
    expect refused.status() == 400 and refused.text_at("field") == "cuts"
  })
}

test "a machine that lists an idle tool may check it, and the one that used it may break it" {
  with_shop(shop => {
    other = hire("cell-2", "machine")
    cut_all(shop, shop.claim_three_parts(), ["D1"])
    expect plan_of(claim_with(other, ["D1"])) == "no job"
    expect check_tool(shop.cell, "D1", 1).status() == 403
    expect check_tool(other, "D1", 1).status() == 200

    expect report_breakage(shop.cell, "D1").status() == 200
    expect shop.held_serials() == "A-00002 A-00003"
    expect ["reason", "tool", "machine"].map(field => shop.open_changes(field))
      == ["broken", "D1", "cell-2"]
  })
}

test "a check is due after 10,000 cuts without one, unless the tool has broken" {
  tool = Tool { tool_type: "drill", cut_count: 10_005, checked_cuts: 5 }
  expect is_check_due(tool)
  expect not is_check_due(Tool { ..tool, checked_cuts: 6 })
  expect not is_check_due(Tool { ..tool, broken: stamp() })
}
