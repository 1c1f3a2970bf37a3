import server/scenarios
import ./scene {
  claim_with, close_change, column, cut, drilling, operation, pause_order, plan_of, refusal,
  serial_range, serials_of, stop_job, unpause_order, with_shop,
}

with scenarios

test "the tool that limits a job is changed once the job is done with it" {
  with_shop(shop => {
    shop.enter("A", 5, [operation("face", [("mill", 15), ("drill", 5)])])
    job = claim_with(shop.cell, ["M1", "D1"])
    expect shop.open_changes("tool") == "D1" and shop.open_changes("is_in_use") == "true"

    change = shop.open_changes("id")
    expect refusal(close_change(shop.setter, change, "D2")) == "409 tool_in_use"

    _ = cut(shop.cell, job, "D1", ["A-00001", "A-00002"])
    shop.break_tool("D3")
    for wrong in ["M2", "D1", "D3"] {
      expect refusal(close_change(shop.setter, change, wrong)) == "409 wrong_tool"
    }

    expect close_change(shop.setter, change, "D2").text_at("closed.by") == "sam"
    expect refusal(close_change(shop.setter, change)) == "409 closed"
    expect shop.get("/tools/D1").json_at("machine") == "null"
    expect shop.get("/tools/D2").text_at("machine") == "cell-1"
    expect shop.open_changes("tool") == ""
  })
}

test "no change is asked for if a spare can finish the work" {
  with_shop(shop => {
    shop.enter("A", 6, [drilling()])
    expect plan_of(claim_with(shop.cell, ["D1", "D2"])) == "D1:3 D2:3"
    expect shop.open_changes("tool") == ""
  })
}

test "a machine that keeps asking with a spent tool gets one change" {
  with_shop(shop => {
    shop.add_tool("D9", "drill", used_minutes: 8)
    shop.enter("A", 1, [drilling()])
    for _ in 0..2 { expect plan_of(claim_with(shop.cell, ["D9"])) == "no job" }
    expect shop.open_changes("reason") == "worn"

    shop.break_tool("D9")
    expect shop.open_changes("reason") == "broken"
  })
}

test "a tool that broke outside a machine gets a change when it turns up in one" {
  with_shop(shop => {
    shop.break_tool("D1")
    expect shop.open_changes("tool") == ""
    _ = claim_with(shop.cell, ["D1", "D2"])
    expect shop.open_changes("tool") == "D1"
  })
}

test "no change is asked for if a new tool couldn't finish a part either" {
  with_shop(shop => {
    shop.enter("A", 1, [drilling()])
    shop.allow("drill", 2)
    expect plan_of(claim_with(shop.cell, ["D1"])) == "no job"
    expect shop.open_changes("tool") == ""
  })
}

test "a worn change outlasts a pause and its job's stop, and needs no replacement" {
  with_shop(shop => {
    shop.enter("A", 20, [operation("holes", [("drill", 2)])])
    job = claim_with(shop.cell, ["D1"])
    expect plan_of(job) == "D1:5" and pause_order(shop.planner, "A").status() == 200
    _ = stop_job(shop.cell, job)
    expect ["tool", "reason", "is_in_use"].map(field => shop.open_changes(field))
      == ["D1", "worn", "false"]
    expect column(shop.get("/parts/A-00006/history"), "event.type") == "entered"

    expect close_change(shop.setter, shop.open_changes("id")).status() == 200
    tool = shop.get("/tools/D1")
    expect tool.json_at("machine") == "null" and tool.json_at("free_minutes") == "10.00"

    _ = unpause_order(shop.planner, "A")
    expect serials_of(claim_with(shop.cell, ["D1"])) == serial_range("A", 1, 5)
  })
}

test "a limit just below one part's minutes opens no change, and one just at them does" {
  with_shop(shop => {
    shop.enter("A", 3, [operation("holes", [("drill", 2)])])
    shop.allow("drill", 1.99)
    expect plan_of(claim_with(shop.cell, ["D1"])) == "no job"
    expect shop.open_changes("tool") == ""

    shop.allow("drill", 2)
    expect serials_of(claim_with(shop.cell, ["D1"])) == "A-00001"
    expect shop.open_changes("tool") == "D1" and shop.open_changes("reason") == "worn"
  })
}
