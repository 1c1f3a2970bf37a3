// A planner pauses an order, and unpauses it.
import tasks
import server/scenarios { Reply, kill, start }
import ./scene {
  add_parts, claim_with, cut, cut_all, job_path, operation, pause_order, plan_of, refusal,
  release_part, rework_part, serial_range, serials_of, split_order, stop_job, unpause_order,
  with_shop,
}

with scenarios

fn is_paused(order: Reply) -> Bool { order.json_at("is_paused") == "true" }

test "claims pass over a paused order and its splits, until each is unpaused" {
  with_shop(shop => {
    shop.enter("A", 100, [operation("holes", [("drill", 0.2)])])
    job = claim_with(shop.cell, ["D1"], max_parts: 3)
    shop.enter("B", 2, [operation("holes", [("drill", 2)])], due: "2027-05-01")
    expect refusal(pause_order(shop.setter, "A")) == "403 wrong_role"
    expect not is_paused(shop.get("/orders/A"))
    for _ in 0..2 {
      paused = pause_order(shop.planner, "A")
      expect paused.status() == 200 and is_paused(paused)
    }

    expect shop.get(job_path(job)).text_at("status") == "running"
    cut_all(shop, job, ["D1"])
    expect shop.get(job_path(job)).text_at("status") == "finished"
    next = claim_with(shop.cell, ["D1"])
    expect serials_of(next) == "B-00001 B-00002"
    cut_all(shop, next, ["D1"])
    expect is_paused(split_order(shop.planner, "A", "C", 10))

    kill()
    start([])
    expect plan_of(claim_with(shop.cell, ["D1"])) == "no job"
    expect shop.get("/tool-changes").int_at("items.size") == 0
    for _ in 0..2 {
      unpaused = unpause_order(shop.planner, "A")
      expect unpaused.status() == 200 and not is_paused(unpaused)
    }

    expect serials_of(claim_with(shop.cell, ["D1"])) == serial_range("A", 4, 30)
    expect is_paused(shop.get("/orders/C"))
  })
}

test "only a planner pauses or unpauses, and only an order that exists" {
  with_shop(shop => {
    shop.enter_ten_parts()
    for caller in [shop.setter, shop.inspector, shop.cell] {
      expect refusal(pause_order(caller, "A")) == "403 wrong_role"
      expect refusal(unpause_order(caller, "A")) == "403 wrong_role"
    }

    expect pause_order(shop.planner, "Z").status() == 404
    expect unpause_order(shop.planner, "Z").status() == 404
  })
}

test "a tool that's too worn for a paused order isn't changed for it" {
  with_shop(shop => {
    shop.add_tool("D9", "drill", used_minutes: 9)
    shop.enter_ten_parts()
    _ = pause_order(shop.planner, "A")
    expect plan_of(claim_with(shop.cell, ["D9"])) == "no job"
    expect shop.get("/tool-changes").int_at("items.size") == 0
  })
}

test "a paused order's parts can be added, returned, held and sent back, but get no job" {
  with_shop(shop => {
    job = shop.claim_three_parts()
    _ = pause_order(shop.planner, "A")
    expect add_parts(shop.planner, "A", 1).status() == 201
    expect cut(shop.cell, job, "D1", ["A-00001", "A-00002"]).status() == 200
    expect stop_job(shop.cell, job).status() == 200
    shop.break_tool("D1")
    expect rework_part(shop.inspector, "A-00001", 1, ["drill"]).status() == 200
    expect release_part(shop.inspector, "A-00001", "D1").status() == 200

    expect shop.statuses("A") == "whww"
    expect plan_of(claim_with(shop.cell, ["D2"])) == "no job"
    _ = unpause_order(shop.planner, "A")
    expect serials_of(claim_with(shop.cell, ["D2"])) == "A-00001 A-00003 A-00004"
  })
}

test "a claim that races a pause gets no part once the pause has been saved" {
  with_shop(shop => {
    shop.enter_ten_parts()
    replies = simulate(only: [], () => tasks.map_index(2, i => {
      if i == 0 { pause_order(shop.planner, "A") } else { claim_with(shop.cell, ["D1"]) }
    }))

    expect (replies[0].int_at("parts.machining"), plan_of(replies[1])[..]) is (0, "no job")
      | (5, "D1:5")
  })
}
