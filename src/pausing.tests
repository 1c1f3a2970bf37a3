// A planner takes an order out of the queue, and puts it back.
import tasks
import server/scenarios { Reply, kill, start }
import ./scene {
  Shop, add_parts, claim_with, cut, cut_all, job_path, operation, plan_of, refusal, serial_range,
  serials_of, split_order, stop_job, with_shop,
}

with scenarios

fn Shop.pause(self, id: Str) -> Reply { @planner.post("/orders/{id}/pause", "") }

fn Shop.unpause(self, id: Str) -> Reply { @planner.post("/orders/{id}/unpause", "") }

fn is_paused(order: Reply) -> Bool { order.json_at("is_paused") == "true" }

test "claims pass over a paused order and its splits, until each is unpaused" {
  with_shop(shop => {
    shop.enter("A", 100, [`{"name":"holes","tools":[{"tool_type":"drill","minutes":0.2}]}`])
    job = claim_with(shop.cell, ["D1"], max_parts: 3)
    shop.enter("B", 2, [operation("holes", [("drill", 2)])], due: "2027-05-01")
    expect refusal(shop.setter.post("/orders/A/pause", "")) == "403 wrong_role"
    expect not is_paused(shop.get("/orders/A"))
    for _ in 0..2 {
      paused = shop.pause("A")
      expect paused.status() == 200 and is_paused(paused)
    }

    expect shop.get(job_path(job)).text_at("status") == "running"
    cut_all(shop, job, ["D1"])
    expect shop.get(job_path(job)).text_at("status") == "finished"
    next = claim_with(shop.cell, ["D1"])
    expect serials_of(next) == "B-00001 B-00002"
    cut_all(shop, next, ["D1"])
    expect is_paused(split_order(shop.planner, "A", "C", 10))

    kill()
    start([])
    expect plan_of(claim_with(shop.cell, ["D1"])) == "no job"
    expect shop.get("/tool-changes").int_at("items.size") == 0
    for _ in 0..2 {
      unpaused = shop.unpause("A")
      expect unpaused.status() == 200 and not is_paused(unpaused)
    }

    expect serials_of(claim_with(shop.cell, ["D1"])) == serial_range("A", 4, 30)
    expect is_paused(shop.get("/orders/C"))
  })
}

test "only a planner pauses or unpauses, and only an order that exists" {
  with_shop(shop => {
    shop.enter_ten_parts()
    for action in ["pause", "unpause"] {
      for caller in [shop.setter, shop.inspector, shop.cell] {
        expect refusal(caller.post("/orders/A/{action}", "")) == "403 wrong_role"
      }

      expect shop.planner.post("/orders/Z/{action}", "").status() == 404
    }
  })
}

test "a tool that's too worn for a paused order isn't changed for it" {
  with_shop(shop => {
    shop.add_tool("D9", "drill", used_minutes: 9)
    shop.enter_ten_parts()
    _ = shop.pause("A")
    expect plan_of(claim_with(shop.cell, ["D9"])) == "no job"
    expect shop.get("/tool-changes").int_at("items.size") == 0
  })
}

test "a paused order's parts can be added, returned, held and sent back, but get no job" {
  with_shop(shop => {
    job = shop.claim_three_parts()
    _ = shop.pause("A")
    expect add_parts(shop.planner, "A", 1).status() == 201
    expect cut(shop.cell, job, "D1", ["A-00001", "A-00002"]).status() == 200
    expect stop_job(shop.cell, job).status() == 200
    shop.break_tool("D1")
    rework = `{"operation":1,"tool_types":["drill"]}`
    expect shop.inspector.post("/parts/A-00001/rework", rework).status() == 200
    expect shop.inspector.post("/parts/A-00001/release", `{"tool":"D1"}`).status() == 200

    expect shop.statuses("A") == "whww"
    expect plan_of(claim_with(shop.cell, ["D2"])) == "no job"
    _ = shop.unpause("A")
    expect serials_of(claim_with(shop.cell, ["D2"])) == "A-00001 A-00003 A-00004"
  })
}

test "a claim that races a pause gets no part once the pause has been saved" {
  with_shop(shop => {
    shop.enter_ten_parts()
    replies = simulate(only: [], () => tasks.map_index(2, i => {
      if i == 0 { shop.pause("A") } else { claim_with(shop.cell, ["D1"]) }
    }))

    expect (replies[0].int_at("parts.machining"), plan_of(replies[1])[..]) is (0, "no job")
      | (5, "D1:5")
  })
}
