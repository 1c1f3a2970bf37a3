// An inspector has a bad cut made again.
import tasks
import server/scenarios
import ./scene {
  claim_with, column, cut, cut_all, plan_of, refusal, release_part, rework_part, scrap_part,
  serial_range, serials_of, stop_job, with_plate_shop,
}

with scenarios

test "a rework of the current operation adds to the types left, and lifts no hold" {
  with_plate_shop(shop => {
    shop.stop_after_drill_breaks()
    for _ in 0..2 {
      part = rework_part(shop.inspector, "A-00003", 1, ["drill"])
      expect part.status() == 200 and part.text_at("status") == "held"
      expect part.json_at("types_left") == `["drill","tap"]`
    }

    for i in 1..=3 {
      expect release_part(shop.inspector, "A-0000{i}", "D1").status() == 200
    }

    expect plan_of(claim_with(shop.cell, ["D2"])) == "no job"
    tapping = claim_with(shop.cell, ["D2", "T1"])
    expect serials_of(tapping) == "A-00001 A-00002" and plan_of(tapping) == "T1:2"
    cut_all(shop, tapping, ["T1"])
    expect serials_of(claim_with(shop.cell, ["D2", "T1"])) == serial_range("A", 3, 12)
    expect shop.minutes_of("D2") == "0.00 used, 20.00 reserved"
  })
}

test "a late cut doesn't count once its part has had another job or a rework" {
  with_plate_shop(shop => {
    shop.enter_two_operations("B")
    first = claim_with(shop.cell, ["D1", "T1"])
    _ = stop_job(shop.cell, first)
    second = claim_with(shop.cell, ["D1", "T1"], max_parts: 1)
    expect serials_of(second) == "B-00001"
    expect rework_part(shop.inspector, "B-00002", 1, ["drill"]).status() == 200

    _ = cut(shop.cell, first, "T1", ["B-00001", "B-00002", "B-00003"])
    for i in 1..=3 {
      expect column(shop.get("/parts/B-0000{i}/history"), "event.type").ends_with(" cut")
    }

    expect shop.minutes_of("T1") == "3.00 used, 1.00 reserved"
    expect shop.types_left("B") == "drill+tap drill+tap drill drill+tap"

    _ = stop_job(shop.cell, second)
    _ = cut(shop.cell, first, "D1", ["B-00001", "B-00002"])
    expect shop.types_left("B") == "drill+tap drill+tap drill drill+tap"
  })
}

test "a finished part goes back for just the types named, and then needs every later operation" {
  with_plate_shop(shop => {
    shop.enter_two_operations("B")
    first = claim_with(shop.cell, ["D1", "T1"])
    cut_all(shop, first, ["D1", "T1"])
    cut_all(shop, claim_with(shop.cell, ["D1", "T1"]), ["D1"])

    part = rework_part(shop.inspector, "B-00001", 1, ["tap"], note: "torn thread")
    expect part.text_at("status") == "waiting" and part.int_at("operations_done") == 0
    expect part.json_at("types_left") == `["tap"]`
    order = shop.get("/orders/B")
    expect order.int_at("parts.finished") == 3 and order.int_at("parts.waiting") == 1

    cut_all(shop, first, ["D1", "T1"])
    expect shop.get("/parts/B-00001").body == part.body

    tapping = claim_with(shop.cell, ["D1", "T1"])
    expect serials_of(tapping) == "B-00001" and plan_of(tapping) == "T1:1"
    cut_all(shop, tapping, ["T1"])
    expect shop.get("/parts/B-00001").int_at("operations_done") == 1
    expect shop.types_left("B") == "drill - - -"

    cut_all(shop, claim_with(shop.cell, ["D1", "T1"]), ["D1"])
    expect shop.statuses("B") == "ffff"
    history = shop.get("/parts/B-00001/history")
    expect column(history, "event.type")
      == "entered assigned cut cut assigned cut sent_back assigned cut assigned cut"
    expect history.text_at("items.6.by") == "ida"
    expect history.json_at("items.6.event")
      == `{"type":"sent_back","operation":1,"tool_types":["tap"],"note":"torn thread"}`
  })
}

test "a job that's still running can't make a rework's cut, and its own cut stays suspect" {
  with_plate_shop(shop => {
    shop.enter_ten_parts()
    first = claim_with(shop.cell, ["D1"])
    _ = cut(shop.cell, first, "D1", ["A-00001"])
    expect rework_part(shop.inspector, "A-00001", 1, ["drill"]).status() == 200
    expect cut(shop.cell, first, "D2", ["A-00001"]).text_at("status") == "running"
    _ = stop_job(shop.cell, first)
    expect cut(shop.cell, first, "D3", ["A-00001"]).status() == 200
    expect shop.statuses("A") == "wwwwwwwwww"

    cut_all(shop, claim_with(shop.cell, ["D2"], max_parts: 1), ["D2"])
    shop.break_tool("D1")
    expect shop.held_serials() == "A-00001"
  })
}

test "a rework that's refused changes nothing, and a bad field is named before any conflict" {
  with_plate_shop(shop => {
    shop.enter_two_operations("B")
    expect refusal(rework_part(shop.inspector, "B-00001", 2, ["drill"])) == "409 not_reached"
    expect rework_part(shop.setter, "B-00001", 1, ["drill"]).status() == 403
    expect rework_part(shop.inspector, "B-00009", 1, ["drill"]).status() == 404

    _ = scrap_part(shop.inspector, "B-00001")
    expect serials_of(claim_with(shop.cell, ["D1", "T1"], max_parts: 1)) == "B-00002"
    for number in [1, 2] {
      expect refusal(rework_part(shop.inspector, "B-00001", number, ["drill"])) == "409 scrapped"
      expect refusal(rework_part(shop.inspector, "B-00002", number, ["drill"])) == "409 job_running"
    }

    wrong: List<(Int, List<Text>, Text)> = [
      (0, ["drill"], "operation"),
      (3, ["drill"], "operation"),
      (Int.min_value(), [], "operation"),
      (1, [], "tool_types"),
      (1, ["mill"], "tool_types"),
      (1, ["tap", "tap"], "tool_types"),
      (2, ["drill", "tap"], "tool_types"),
    ]

    for serial in ["B-00001", "B-00002", "B-00003"] {
      for (number, tool_types, field) in wrong {
        reply = rework_part(shop.inspector, serial, number, tool_types)
        expect reply.status() == 400 and reply.text_at("field") == field
      }

      expect not shop.get("/parts/{serial}/history").contains("sent_back")
    }

    expect shop.types_left("B") == "- drill+tap drill+tap drill+tap"
  })
}

test "a rework and a late report at once leave the part needing the rework's cut" {
  with_plate_shop(shop => {
    shop.enter_ten_parts()
    job = claim_with(shop.cell, ["D1"])
    _ = stop_job(shop.setter, job)
    replies = simulate(only: [], () => tasks.map_index(2, i => match i {
      0 => rework_part(shop.inspector, "A-00001", 1, ["drill"])
      else => cut(shop.cell, job, "D1", ["A-00001"])
    }))

    expect replies.all(reply => reply.status() == 200)
    expect shop.get("/parts/A-00001").json_at("types_left") == `["drill"]`
  })
}
