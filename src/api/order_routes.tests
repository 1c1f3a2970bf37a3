import tasks
import server/scenarios
import /src/scene {
  claim_with, column, cut, drilling, operation, order_json, refusal, serials_of, split_order,
  with_shop,
}

with scenarios

test "each part of an order gets a serial number and a history" {
  with_shop(shop => {
    shop.enter("A", 3, [drilling()])
    expect shop.get("/orders/A").int_at("quantity") == 3
    expect column(shop.get("/orders/A/parts"), "serial") == "A-00001 A-00002 A-00003"

    entries = shop.get("/parts/A-00002/history")
    expect column(entries, "by") == "pat"
    expect entries.json_at("items.0.event") == `{"type":"entered","order":"A"}`
  })
}

test "an order's id is used once, and may look like a serial number" {
  with_shop(shop => {
    shop.enter("A", 1, [drilling()])
    expect refusal(shop.planner.post("/orders", order_json("A", 2, [drilling()]))) == "409 taken"

    shop.enter("A-00001", 1, [drilling()])
    expect column(shop.get("/parts/A-00001/history"), "event.order") == "A"
  })
}

test "an order that could never be cut is refused" {
  with_shop(shop => {
    cases: List<(Text, Text)> = [
      (operation("holes", [("tap", 1)]), "operations[0].tools[0].tool_type"),
      (operation("holes", [("mill", 1), ("drill", 11)]), "operations[0].tools[1].minutes"),
      (operation("holes", [("drill", 0)]), "operations[0].tools[0].minutes"),
      (operation("holes", [("drill", 6), ("drill", 6)]), "operations[0].tools"),
      (operation("holes", []), "operations[0].tools"),
    ]

    for (bad, field) in cases {
      reply = shop.planner.post("/orders", order_json("A", 1, [bad]))
      expect reply.status() == 400 and reply.text_at("field") == field
    }

    expect shop.planner.post("/orders", order_json("A", 1, [])).status() == 400
    expect shop.planner.post("/orders", order_json("A", 0, [drilling()])).status() == 400
    expect shop.get("/orders/A").status() == 404
  })
}

test "a split moves waiting parts, which keep their serial numbers and their progress" {
  with_shop(shop => {
    shop.enter("A", 4, [drilling(), operation("face", [("mill", 1)])])
    job = claim_with(shop.cell, ["D1"])
    _ = cut(shop.cell, job, "D1", ["A-00001"])
    expect refusal(split_order(shop.planner, "A", "B", 3)) == "409 too_few_parts"
    expect refusal(split_order(shop.planner, "A", "A", 2)) == "409 taken"
    expect split_order(shop.planner, "A", "B", 2).text_at("split_from") == "A"
    expect refusal(split_order(shop.planner, "B", "C", 2)) == "409 too_few_parts"

    expect column(shop.get("/orders/A/parts"), "serial") == "A-00002 A-00003"
    expect column(shop.get("/orders/B/parts"), "serial") == "A-00001 A-00004"
    expect shop.get("/parts/A-00001").int_at("operations_done") == 1

    shop.break_tool("D1")
    expect column(shop.get("/parts/A-00001/history"), "event.type")
      == "entered assigned cut moved held"
  })
}

test "a split and a claim at once can't both take a part" {
  with_shop(shop => {
    shop.enter("A", 4, [drilling()])
    replies = simulate(only: [], () => tasks.map_index(2, i => {
      if i == 0 { split_order(shop.planner, "A", "B", 2) } else { claim_with(shop.cell, ["D1"]) }
    }))

    expect (replies[0].status(), serials_of(replies[1])) is (201, "A-00003 A-00004")
      | (409, "A-00001 A-00002 A-00003")
  })
}
