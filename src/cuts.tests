import tasks
import server/scenarios
import ./scene {
  claim_with, column, cut, drilling, hire, job_path, operation, plan_of, refusal, report_cuts,
  scrap_part, serials_of, set_limit, stop_job, with_shop,
}

with scenarios

test "a part goes through its operations in order, and its history names each tool" {
  with_shop(shop => {
    shop.enter("A", 1, [operation("face", [("mill", 5), ("drill", 1)]), drilling()])
    expect plan_of(claim_with(shop.cell, ["D1"])) == "no job"

    first = claim_with(shop.cell, ["M1", "D1"])
    expect cut(shop.cell, first, "M1", ["A-00001"]).text_at("status") == "running"
    expect cut(shop.cell, first, "D1", ["A-00001"]).text_at("status") == "finished"
    expect shop.get("/parts/A-00001").text_at("status") == "waiting"

    _ = cut(shop.cell, claim_with(shop.cell, ["D2"]), "D2", ["A-00001"])
    expect shop.get("/parts/A-00001").text_at("status") == "finished"
    expect shop.get("/orders/A").int_at("parts.finished") == 1

    history = shop.get("/parts/A-00001/history")
    expect column(history, "event.type") == "entered assigned cut cut assigned cut"
    expect [2, 3, 5].map(i => history.text_at("items.{i}.event.tool")) == ["M1", "D1", "D2"]
  })
}

test "a part shows the types that its operation still needs, in that operation's order" {
  with_shop(shop => {
    shop.enter("A", 4, [operation("face", [("mill", 5), ("drill", 1)]), drilling()])
    expect scrap_part(shop.inspector, "A-00004").json_at("types_left") == "[]"
    job = claim_with(shop.cell, ["D1", "M1"], max_parts: 2)
    _ = cut(shop.cell, job, "D2", ["A-00001"])
    expect shop.types_left("A") == "mill mill+drill mill+drill -"

    _ = cut(shop.cell, job, "M1", ["A-00001"])
    expect shop.types_left("A") == "drill mill+drill mill+drill -"

    _ = stop_job(shop.cell, job)
    _ = cut(shop.cell, claim_with(shop.cell, ["D1"]), "D1", ["A-00001"])
    expect shop.types_left("A") == "- mill+drill mill+drill -"
  })
}

test "a cut that's reported twice wears the tool once" {
  with_shop(shop => {
    shop.enter("A", 2, [drilling()])
    job = claim_with(shop.cell, ["D1"])
    for _ in 0..2 {
      expect cut(shop.cell, job, "D1", ["A-00002", "A-00002", "A-00001"]).status() == 200
    }

    expect shop.get("/tools/D1").json_at("used_minutes") == "6.00"
    expect column(shop.get("/tools/D1/cuts"), "serial") == "A-00002 A-00001"
  })
}

test "two reports of a cut and a stop at once record it once" {
  with_shop(shop => {
    shop.enter("A", 2, [drilling()])
    job = claim_with(shop.cell, ["D1"])
    replies = simulate(only: [], () => tasks.map_index(3, i => match i {
      0 => cut(shop.cell, job, "D1", ["A-00001"])
      1 => cut(shop.setter, job, "D1", ["A-00001"])
      else => stop_job(shop.setter, job)
    }))

    expect replies.all(reply => reply.status() == 200)
    expect shop.statuses("A") == "fw"
    was_in_time = replies.any(reply => reply.text_at("status") == "running")
    expect column(shop.get("/parts/A-00001/history"), "event.type")
      == if was_in_time { "entered assigned cut" } else { "entered assigned returned cut" }
    tool = shop.get("/tools/D1")
    expect tool.json_at("used_minutes") == "3.00" and tool.json_at("reserved_minutes") == "0.00"
  })
}

test "a report with a part that isn't in the job is refused whole" {
  with_shop(shop => {
    shop.enter("A", 4, [drilling()])
    job = claim_with(shop.cell, ["D1", "D2"], max_parts: 3)
    expect refusal(cut(shop.cell, job, "D1", ["A-00001", "A-00004"])) == "409 not_planned"
    expect shop.get("/tools/D1").int_at("cuts") == 0
  })
}

test "a stopped job gives back its unfinished parts and unused minutes" {
  with_shop(shop => {
    shop.enter("A", 3, [operation("face", [("mill", 5), ("drill", 1)])])
    job = claim_with(shop.cell, ["M1", "D1"])
    _ = cut(shop.cell, job, "M1", ["A-00001", "A-00002"])
    _ = cut(shop.cell, job, "D1", ["A-00001"])

    expect stop_job(shop.cell, job).text_at("status") == "stopped"
    expect shop.get("/tools/M1").json_at("free_minutes") == "50.00"
    next = claim_with(shop.cell, ["M1", "D1"])
    expect serials_of(next) == "A-00002" and plan_of(next) == "D1:1"

    // The old job can't touch the new one's parts or minutes.
    expect cut(shop.cell, job, "D1", ["A-00002"]).status() == 200
    expect column(shop.get(job_path(next)), "tools_left.size", "parts") == "1"
    expect shop.get("/tools/D1").json_at("reserved_minutes") == "1.00"
    expect refusal(stop_job(shop.cell, job)) == "409 job_ended"
  })
}

test "a cut that's reported after its job was stopped is traced, and held if its tool breaks" {
  with_shop(shop => {
    shop.enter("A", 3, [drilling()])
    job = claim_with(shop.cell, ["D1"])
    _ = stop_job(shop.setter, job)
    expect cut(shop.cell, job, "D1", ["A-00001"]).status() == 200
    expect shop.get("/parts/A-00001/history").text_at("items.3.event.tool") == "D1"

    shop.break_tool("D1")
    expect shop.held_serials() == "A-00001"
    expect cut(shop.cell, job, "D1", ["A-00002"]).text_at("status") == "stopped"
    expect shop.held_serials() == "A-00001 A-00002"
  })
}

test "a report that's sent again after a stop wears the tool once for each cut" {
  with_shop(shop => {
    shop.enter("A", 3, [drilling()])
    job = claim_with(shop.cell, ["D1"])
    _ = cut(shop.cell, job, "D1", ["A-00001"])
    _ = stop_job(shop.setter, job)
    for _ in 0..2 {
      expect cut(shop.cell, job, "D1", ["A-00001", "A-00002", "A-00002"]).status() == 200
    }

    expect shop.get("/tools/D1").json_at("used_minutes") == "6.00"
    expect plan_of(claim_with(shop.cell, ["D1"])) == "D1:1"
  })
}

test "a late cut stops a job that was sized without it, once its tool can't finish that job" {
  with_shop(shop => {
    shop.enter("A", 3, [operation("holes", [("drill", 2)])])
    (first, other) = (claim_with(shop.cell, ["D1"]), hire("cell-2", "machine"))
    _ = stop_job(shop.setter, first)
    second = claim_with(other, ["D1"])

    // The second job has 6 of the drill's 10 minutes reserved.
    _ = cut(shop.cell, first, "D1", ["A-00001", "A-00002"])
    expect shop.get(job_path(second)).text_at("status") == "running"
    _ = cut(shop.cell, first, "D1", ["A-00003"])
    expect shop.get(job_path(second)).text_at("status") == "stopped"
    expect plan_of(claim_with(other, ["D1"])) == "D1:2"
  })
}

test "a stopped job's part may go to a second machine before the first reports its cut" {
  with_shop(shop => {
    first = shop.claim_three_parts()
    shop.allow("drill", 5)
    second = claim_with(hire("cell-2", "machine"), ["D2"])
    expect serials_of(second) == "A-00001 A-00002"

    late = cut(shop.cell, first, "D1", ["A-00001"])
    expect late.status() == 200 and late.text_at("status") == "stopped"
    expect shop.get(job_path(second)).json_at("parts.0.tools_left") == `["D2"]`

    shop.break_tool("D1")
    job = shop.get(job_path(second))
    expect job.text_at("status") == "running" and column(job, "is_held", "parts") == "true false"
  })
}

test "a late cut is recorded even if it takes its tool past the highest limit" {
  with_shop(shop => {
    shop.allow("drill", 1_000_000)
    shop.enter("A", 1, [operation("holes", [("drill", 1_000_000)])])
    first = claim_with(shop.cell, ["D1"])
    _ = stop_job(shop.setter, first)
    _ = cut(shop.cell, claim_with(shop.cell, ["D1"]), "D1", ["A-00001"])
    expect cut(shop.cell, first, "D1", ["A-00001"]).status() == 200
    expect shop.get("/tools/D1").json_at("used_minutes") == "2000000.00"
  })
}

test "a spare's cut stands in for the planned tool's, and is held if the spare breaks" {
  with_shop(shop => {
    shop.enter_ten_parts()
    job = claim_with(shop.cell, ["D1", "D2"], max_parts: 3)
    for _ in 0..2 {
      reply = report_cuts(shop.cell, job, [("A-00001", "D1"), ("A-00002", "D2")])
      expect reply.status() == 200 and reply.text_at("status") == "running"
      expect shop.statuses("A") == "ffmwwwwwww"
      expect shop.minutes_of("D1") == "2.00 used, 2.00 reserved"
      expect shop.minutes_of("D2") == "2.00 used, 0.00 reserved"
    }

    shop.break_tool("D2")
    expect shop.held_serials() == "A-00002"
  })
}

test "each copy that cut a part counts once, even after the job has finished" {
  with_shop(shop => {
    shop.enter_ten_parts()
    job = claim_with(shop.cell, ["D1", "D2"], max_parts: 3)
    for tool in ["D2", "D1"] {
      expect cut(shop.cell, job, tool, ["A-00002"]).status() == 200
    }

    history = shop.get("/parts/A-00002/history")
    expect column(history, "event.type") == "entered assigned cut cut"
    expect [2, 3].map(i => history.text_at("items.{i}.event.tool")) == ["D2", "D1"]
    expect shop.get("/parts/A-00002").int_at("operations_done") == 1
    expect shop.minutes_of("D1") == "2.00 used, 4.00 reserved"

    expect cut(shop.cell, job, "D2", ["A-00001", "A-00003"]).text_at("status") == "finished"
    expect shop.minutes_of("D2") == "6.00 used, 0.00 reserved"
    expect shop.minutes_of("D1") == "2.00 used, 0.00 reserved"

    expect cut(shop.cell, job, "D1", ["A-00003"]).text_at("status") == "finished"
    expect shop.minutes_of("D1") == "4.00 used, 0.00 reserved"
  })
}

test "a job is stopped only if a tool is short of minutes once the whole report is in" {
  with_shop(shop => {
    shop.enter_ten_parts()
    job = claim_with(shop.cell, ["D1", "D2"])
    expect plan_of(job) == "D1:5 D2:5"
    swapped = report_cuts(shop.cell, job, [("A-00001", "D2"), ("A-00006", "D1")])
    expect swapped.status() == 200 and swapped.text_at("status") == "running"
    for id in ["D1", "D2"] { expect shop.minutes_of(id) == "2.00 used, 8.00 reserved" }

    expect cut(shop.cell, job, "D2", ["A-00002"]).text_at("status") == "stopped"
    expect shop.statuses("A") == "ffwwwfwwww"
    expect shop.minutes_of("D1") == "2.00 used, 0.00 reserved"
    expect shop.minutes_of("D2") == "4.00 used, 0.00 reserved"
  })
}

test "a copy from the tool room may cut past its limit, but no other type, tool or part counts" {
  with_shop(shop => {
    shop.enter_ten_parts()
    shop.add_tool("D9", "drill", used_minutes: 9)
    job = claim_with(shop.cell, ["D1", "D2"], max_parts: 3)
    reply = cut(shop.cell, job, "D9", ["A-00001"])
    expect reply.status() == 200 and reply.text_at("status") == "running"
    expect shop.minutes_of("D9") == "11.00 used, 0.00 reserved"
    worn = shop.get("/tools/D9")
    expect worn.json_at("free_minutes") == "0.00" and worn.json_at("machine") == "null"

    for wrong in [("A-00003", "M1"), ("A-00003", "X1"), ("A-00004", "D2")] {
      expect refusal(report_cuts(shop.cell, job, [("A-00002", "D1"), wrong])) == "409 not_planned"
      expect shop.minutes_of("D1") == "0.00 used, 4.00 reserved"
      expect shop.statuses("A") == "fmmwwwwwww"
    }
  })
}

test "a spare's cut, the planned tool's and a lower limit at once leave no job short" {
  with_shop(shop => {
    shop.enter_ten_parts()
    job = claim_with(shop.cell, ["D1"], max_parts: 3)
    replies = simulate(only: [], () => tasks.map_index(3, i => match i {
      0 => cut(shop.cell, job, "D2", ["A-00001"])
      1 => cut(shop.setter, job, "D1", ["A-00001"])
      else => set_limit(shop.planner, "drill", 5)
    }))

    // In any order, D1 would need 6 minutes.
    expect replies.all(reply => reply.status() == 200)
    expect shop.get(job_path(job)).text_at("status") == "stopped"
    for id in ["D1", "D2"] { expect shop.minutes_of(id) == "2.00 used, 0.00 reserved" }
  })
}

test "a setter may report for any machine, and a machine only for itself" {
  with_shop(shop => {
    shop.enter("A", 2, [drilling()])
    (job, other) = (claim_with(shop.cell, ["D1"]), hire("cell-2", "machine"))
    expect cut(other, job, "D1", ["A-00001"]).status() == 403
    expect stop_job(other, job).status() == 403
    expect cut(shop.setter, job, "D1", ["A-00001"]).status() == 200
    expect stop_job(shop.setter, job).status() == 200
  })
}
