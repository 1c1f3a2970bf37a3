// A part keeps the cuts that it had when its job was stopped.
import tasks
import server/scenarios { kill, start }
import ./scene {
  claim_with, column, cut, plan_of, refusal, release_part, report_cuts, serial_range, serials_of,
  split_order, stop_job, with_plate_shop,
}

with scenarios

test "after a breakage, the next job plans only the cuts that its parts still need" {
  with_plate_shop(shop => {
    shop.stop_after_drill_breaks()
    expect shop.statuses("A") == "hhhwwwwwwwww"
    expect shop.types_left("A") == "tap tap tap" + " drill+tap".repeat(9)
    expect shop.get("/holds").json_at("items.0.types_left") == `["tap"]`

    next = claim_with(shop.cell, ["M1", "D2", "T1"])
    expect serials_of(next) == serial_range("A", 4, 12)
    for i in 0..9 {
      expect next.json_at("job.parts.{i}.tools_left") == `["D2","T1"]`
    }

    expect shop.minutes_of("D2") == "0.00 used, 18.00 reserved"
    expect shop.minutes_of("T1") == "0.00 used, 9.00 reserved"
    expect shop.minutes_of("M1") == "72.00 used, 0.00 reserved"
    expect shop.open_changes("tool") == "D1"
  })
}

test "a cut that the part no longer needs is traced and wears its tool, but moves nothing on" {
  with_plate_shop(shop => {
    shop.stop_after_drill_breaks()
    next = claim_with(shop.cell, ["M1", "D2", "T1"])
    for _ in 0..2 {
      expect cut(shop.cell, next, "M1", ["A-00004"]).status() == 200
    }

    expect refusal(cut(shop.cell, next, "M1", ["A-00003"])) == "409 not_planned"
    expect shop.minutes_of("M1") == "78.00 used, 0.00 reserved"
    expect shop.get("/parts/A-00004").json_at("types_left") == `["drill","tap"]`

    shop.break_tool("M1")
    holds = shop.get("/holds")
    for i in 0..12 {
      expect holds.json_at("items.{i}.held_for") == if i < 3 { `["D1","M1"]` } else { `["M1"]` }
    }
  })
}

test "cuts outlast a lowered limit and a restart, and a tool that isn't needed isn't changed" {
  with_plate_shop(shop => {
    _ = shop.mill_twelve_plates()
    shop.allow("drill", 10)
    kill()
    start([])
    expect shop.types_left("A") == "drill+tap" + " drill+tap".repeat(11)

    next = claim_with(shop.cell, ["M1", "D1", "T1"])
    expect serials_of(next) == serial_range("A", 1, 5) and plan_of(next) == "D1:5 T1:5"
    changes = shop.get("/tool-changes")
    expect column(changes, "tool") == "D1" and column(changes, "reason") == "worn"
  })
}

test "a late cut counts toward its own job's operation, even after a split" {
  with_plate_shop(shop => {
    shop.enter_two_operations("B")
    job = claim_with(shop.cell, ["D1", "T1"])
    _ = stop_job(shop.setter, job)
    expect split_order(shop.planner, "B", "C", 1, due: "2027-05-01").status() == 201

    late = report_cuts(shop.cell, job, [
      ("B-00001", "D1"),
      ("B-00001", "T1"),
      ("B-00004", "D1"),
      ("B-00004", "T1"),
      ("B-00002", "D1"),
    ])

    expect late.status() == 200 and late.text_at("status") == "stopped"
    expect column(shop.get("/orders/B/parts"), "operations_done") == "1 0 0"
    expect shop.get("/parts/B-00004").int_at("operations_done") == 1
    expect shop.types_left("B") == "drill tap drill+tap" and shop.types_left("C") == "drill"

    _ = cut(shop.cell, job, "D2", ["B-00001"])
    expect shop.minutes_of("D2") == "2.00 used, 0.00 reserved"
    expect shop.types_left("B") == "drill tap drill+tap"

    next = claim_with(shop.cell, ["D1", "T1"])
    expect serials_of(next) == "B-00001" and plan_of(next) == "D1:1"
    expect shop.minutes_of("D1") == "6.00 used, 3.00 reserved"
  })
}

test "a late cut by a broken tool counts, and holds its part" {
  with_plate_shop(shop => {
    job = shop.mill_twelve_plates()
    shop.break_tool("D1")
    _ = stop_job(shop.cell, job)
    _ = report_cuts(shop.cell, job, [("A-00001", "D1"), ("A-00001", "T1")])
    expect shop.held_serials() == "A-00001"
    released = release_part(shop.inspector, "A-00001", "D1")
    expect released.text_at("status") == "finished"
  })
}

test "a job that's claimed during a late report plans just what its part then needs" {
  with_plate_shop(shop => {
    shop.enter_two_operations("B")
    job = claim_with(shop.cell, ["D1", "T1"])
    _ = stop_job(shop.cell, job)
    replies = simulate(only: [], () => tasks.map_index(2, i => match i {
      0 => claim_with(shop.cell, ["D1", "T1"], max_parts: 1)
      else => cut(shop.setter, job, "T1", ["B-00001"])
    }))

    expect replies.all(reply => reply.status() == 200) and serials_of(replies[0]) == "B-00001"
    left = shop.get("/parts/B-00001").json_at("types_left")
    expect "{plan_of(replies[0])} {left}" is `D1:1 ["drill"]` | `D1:1 T1:1 ["drill","tap"]`
  })
}
