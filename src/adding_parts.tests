// A planner adds parts to an order.
import json
import tasks
import server/scenarios { Reply, kill, start }
import ./scene {
  Shop, add_parts, claim_with, column, cut_all, hire, job_path, plan_of, refusal, scrap_part,
  serial_range, serials_of, split_order, with_plate_shop,
}

with scenarios

fn with_order_a(scene: fn(Shop)) {
  with_plate_shop(shop => {
    shop.enter_plates("A", 12)
    scene(shop)
  })
}

// The new serial numbers in a reply, with spaces between them.
fn added(reply: Reply) -> Text {
  expect reply.status() == 201
  serials = json.try_decode<List<Text>>(reply.json_at("added")) else panic("not a list")
  serials.join(" ")
}

fn claim_plates(shop: Shop) -> Reply { claim_with(shop.cell, ["M1", "D1", "T1"]) }

fn finish(shop: Shop, job: Reply) { cut_all(shop, job, ["M1", "D1", "T1"]) }

test "added parts run on from the order's last, and are entered in that planner's name" {
  with_order_a(shop => {
    reply = add_parts(hire("paula", "planner"), "A", 2)
    expect reply.status() == 201
    expect reply.int_at("quantity") == 14 and reply.int_at("parts.waiting") == 14
    expect reply.body
      == shop.get("/orders/A").body.trim_suffix("}") + `,"added":["A-00013","A-00014"]}`

    part = shop.get("/parts/A-00014")
    expect part.int_at("operations_done") == 0
    expect part.json_at("types_left") == `["mill","drill","tap"]`

    entries = shop.get("/parts/A-00014/history")
    expect column(entries, "by") == "paula"
    expect entries.json_at("items.0.event") == `{"type":"entered","order":"A"}`
  })
}

test "an added part replaces scrap in an order that had nothing left to do" {
  with_order_a(shop => {
    finish(shop, claim_plates(shop))
    expect scrap_part(shop.inspector, "A-00003").status() == 200
    reply = add_parts(shop.planner, "A", 1)
    expect reply.int_at("quantity") == 13
    expect reply.json_at("parts")
      == `{"waiting":1,"machining":0,"held":0,"finished":11,"scrapped":1}`

    job = claim_plates(shop)
    expect serials_of(job) == "A-00013" and plan_of(job) == "M1:1 D1:1 T1:1"
    finish(shop, job)
    expect shop.get("/orders/A").int_at("parts.finished") == 12
    expect shop.minutes_of("M1") == "78.00 used, 0.00 reserved"
  })
}

test "added parts don't join a job that's running" {
  with_order_a(shop => {
    job = claim_plates(shop)
    expect added(add_parts(shop.planner, "A", 5)) == serial_range("A", 13, 17)
    running = shop.get(job_path(job))
    expect running.text_at("status") == "running" and running.int_at("parts.size") == 12
    expect shop.minutes_of("M1") == "0.00 used, 72.00 reserved"
    expect shop.open_changes("tool") == ""

    finish(shop, job)
    expect serials_of(claim_plates(shop)) == serial_range("A", 13, 15)
    changes = shop.get("/tool-changes")
    expect column(changes, "tool") == "M1" and column(changes, "reason") == "worn"
  })
}

test "adding parts neither lifts nor spreads a hold" {
  with_order_a(shop => {
    finish(shop, claim_plates(shop))
    shop.break_tool("D1")
    reply = add_parts(shop.planner, "A", 2)
    expect reply.int_at("parts.held") == 12 and reply.int_at("parts.waiting") == 2
    expect shop.held_serials() == serial_range("A", 1, 12)
  })
}

test "a repeated request adds its parts once, and the numbers run on after a restart" {
  with_order_a(shop => {
    retrying = shop.planner.with_header("idempotency-key", "one-more")
    for _ in 0..2 { expect added(add_parts(retrying, "A", 1)) == "A-00013" }
    expect shop.get("/orders/A").int_at("quantity") == 13

    kill()
    start([])
    expect added(add_parts(shop.planner, "A", 2)) == "A-00014 A-00015"
  })
}

test "adding can't take an order past 10,000 parts, scrapped ones included" {
  set_time_limit(120s)
  with_plate_shop(shop => {
    shop.enter_plates("C", 9_998)
    expect scrap_part(shop.inspector, "C-00003").status() == 200
    expect refusal(add_parts(shop.planner, "C", 3)) == "409 too_many_parts"
    expect added(add_parts(shop.planner, "C", 2)) == "C-09999 C-10000"
    expect refusal(add_parts(shop.planner, "C", 1)) == "409 too_many_parts"

    // The limit is on its parts, and not on their numbers.
    expect split_order(shop.planner, "C", "D", 1).status() == 201
    expect added(add_parts(shop.planner, "C", 1)) == "C-10001"
  })
}

test "a refused request adds no part" {
  with_order_a(shop => {
    wrong = ["0", "-1", "1.5", "10001"].map(quantity => `{"quantity":` + quantity + "}")
    for body in wrong + [`{}`] {
      reply = shop.planner.post("/orders/A/parts", body)
      expect reply.status() == 400 and reply.text_at("field") == "quantity"
    }

    for other in [shop.setter, shop.inspector, shop.cell] {
      expect refusal(add_parts(other, "A", 1)) == "403 wrong_role"
    }

    expect add_parts(shop.planner, "Z", 1).status() == 404
    expect shop.get("/orders/A").int_at("quantity") == 12
  })
}

test "after a split, added parts skip the numbers that the other orders have" {
  with_order_a(shop => {
    expect split_order(shop.planner, "A", "B", 4).status() == 201
    expect split_order(shop.planner, "B", "C", 1).status() == 201
    (first, second) = (each("A", "B", "C"), each("A", "B", "C"))
    expect added(add_parts(shop.planner, first, 2)) == "A-00013 A-00014"
    expect added(add_parts(shop.planner, second, 1)) == "A-00015"
    expect shop.get("/parts/A-00015").text_at("order") == second
    expect column(shop.get("/parts/A-00015/history"), "event.order") == second
  })
}

test "an order whose id looks like a serial number has its own numbers for added parts" {
  with_order_a(shop => {
    shop.enter_plates("A-00013", 2)
    expect added(add_parts(shop.planner, "A", 2)) == "A-00013 A-00014"
    expect added(add_parts(shop.planner, "A-00013", 1)) == "A-00013-00003"
  })
}

test "two additions and a split at once repeat no serial number" {
  with_order_a(shop => {
    replies = simulate(only: [], () => tasks.map_index(3, i => {
      if i < 2 { add_parts(shop.planner, "A", 2) } else { split_order(shop.planner, "A", "B", 3) }
    }))

    expect replies[..2].map(added).sorted().join(" ") == serial_range("A", 13, 16)
    expect shop.get("/orders/A").int_at("quantity") == 13
    expect shop.get("/orders/B").int_at("quantity") == 3
  })
}

test "whatever fails, an order grows by all the parts asked for or by none" {
  set_time_limit(5m)
  with_order_a(shop => {
    retrying = shop.planner.with_header("idempotency-key", "three-more")
    reply = simulate(() => add_parts(retrying, "A", 3))
    quantity = shop.get("/orders/A").int_at("quantity")
    expect quantity == 15 or (quantity == 12 and reply.end is not :status(201))

    expect added(add_parts(retrying, "A", 3)) == serial_range("A", 13, 15)
    expect column(shop.get("/orders/A/parts"), "serial") == serial_range("A", 1, 15)
  })
}
