import tasks
import server/scenarios
import ./scene {
  claim_with, column, cut, cut_all, drilling, hire, operation, plan_of, refusal, serial_range,
  serials_of, signed_in, stop_job, with_shop,
}

with scenarios

test "a job is as large as its scarcest tools allow, and uses the most worn copy first" {
  with_shop(shop => {
    shop.add_tool("D9", "drill", used_minutes: 4)
    shop.enter("A", 20, [operation("plate", [("mill", 5), ("drill", 3)])])

    claimed = claim_with(shop.cell, ["M1", "M2", "D1", "D9"])
    expect plan_of(claimed) == "M1:5 D9:2 D1:3"
    expect column(claimed, "tools_left.1", "job.parts") == "D9 D9 D1 D1 D1"
    expect shop.get("/tools/D9").json_at("reserved_minutes") == "6.00"
    expect shop.get("/tools/M2").json_at("reserved_minutes") == "0.00"
  })
}

test "a machine gets the earliest order that its tools can do" {
  with_shop(shop => {
    shop.add_tool("D9", "drill", used_minutes: 4)
    shop.enter("A", 1, [drilling()], due: "9999-12-31")
    shop.enter("B", 1, [drilling()], due: "2027-03-09")
    shop.enter("C", 1, [operation("deep", [("drill", 7)])], due: "2027-03-02")
    shop.enter("D", 1, [operation("face", [("mill", 1)])], due: "2027-03-01")
    expect plan_of(claim_with(shop.cell, [])) == "no job"
    expect serials_of(claim_with(shop.cell, ["D9"])) == "B-00001"
  })
}

test "within an operation, the fewest types left come first, and then the lowest serial number" {
  with_shop(shop => {
    shop.enter("A", 5, [operation("face", [("mill", 1), ("drill", 1)])])
    (one, other) = each(("M1", "D1"), ("D1", "M1"))
    job = claim_with(shop.cell, ["M1", "D1"])
    _ = cut(shop.cell, job, one, ["A-00002", "A-00005"])
    _ = cut(shop.cell, job, other, ["A-00003", "A-00004"])
    _ = stop_job(shop.cell, job)

    for (tool, serials) in [(other, "A-00002 A-00005"), (one, "A-00003 A-00004")] {
      next = claim_with(shop.cell, ["M1", "D1"])
      expect serials_of(next) == serials and plan_of(next) == "{tool}:2"
      _ = cut(shop.cell, next, tool, serials.words().list())
    }

    expect plan_of(claim_with(shop.cell, ["M1", "D1"])) == "M1:1 D1:1"
  })
}

test "ids that differ only in case are different orders and tools, but not accounts" {
  with_shop(shop => {
    account = `{"name":"Pat","password":"a long password","role":"planner"}`
    expect signed_in("admin").post("/accounts", account).status() == 409

    holes = operation("holes", [("drill", 2)])
    shop.enter("A", 3, [holes])
    shop.enter("a", 1, [holes])
    shop.add_tool("d1", "drill")
    job = claim_with(shop.cell, ["d1"])
    expect serials_of(job) == serial_range("A", 1, 3)

    cut_all(shop, job, ["d1"])
    expect shop.get("/tools/D1").int_at("cuts") == 0
    expect serials_of(claim_with(shop.cell, ["d1"])) == "a-00001"
  })
}

test "a machine has one job at a time, and its tools can't be claimed elsewhere" {
  with_shop(shop => {
    other = hire("cell-2", "machine")
    shop.enter("A", 9, [drilling()])
    expect plan_of(claim_with(shop.cell, ["D1", "D2"], max_parts: 2)) == "D1:2"
    expect refusal(claim_with(shop.cell, ["D3"])) == "409 job_running"
    expect refusal(claim_with(other, ["D1"])) == "409 tool_in_use"
    expect claim_with(other, ["D2", "D2"]).status() == 400
    expect claim_with(other, ["D2", "X"]).text_at("field") == "tools[1]"
    expect serials_of(claim_with(other, ["D2"])) == "A-00003 A-00004 A-00005"
  })
}

test "machines that claim at once share no part and no tool" {
  with_shop(shop => {
    cells = [shop.cell, hire("cell-2", "machine"), hire("cell-3", "machine")]
    drills = ["D1", "D1", "D2"]
    shop.enter("A", 5, [drilling()])
    replies = simulate(only: [], () => tasks.map_index(3, i => claim_with(cells[i], [drills[i]])))
    given = replies.filter(reply => reply.status() == 200).map(serials_of)
    expect given.sorted() == ["A-00001 A-00002 A-00003", "A-00004 A-00005"]
  })
}
