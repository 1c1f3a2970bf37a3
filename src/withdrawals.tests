// An inspector withdraws checks that vouched for more cuts than were seen.
import tasks
import server/scenarios { kill, start }
import ./scene {
  Shop, check_tool, claim_with, column, cut, cut_all, operation, refusal, release_part,
  report_breakage, scrap_part, with_shop, withdraw,
}

with scenarios

test "a withdrawal lowers the earlier checks, and later ones count as usual" {
  is_checked_again = each(false, true)
  with_shop(shop => {
    cut_all(shop, shop.claim_three_parts(), ["D1"])
    _ = check_tool(shop.inspector, "D1", 3)
    expect check_tool(shop.inspector, "D1", 1).int_at("checked_cuts") == 3
    withdrawn = withdraw(shop.inspector, "D1", 1)
    expect withdrawn.status() == 200 and withdrawn.int_at("checked_cuts") == 1
    expect shop.held_serials() == ""

    checks = shop.get("/tools/D1/checks")
    expect List.filled_by(checks.int_at("items.size"), i => {
      "{checks.int_at("items.{i}.cuts")} {checks.json_at("items.{i}.is_withdrawal")}"
    }) == ["3 false", "1 false", "1 true"]

    kill()
    start([])
    if is_checked_again {
      expect check_tool(shop.inspector, "D1", 2).int_at("checked_cuts") == 2
    }

    shop.break_tool("D1")
    expect shop.held_serials() == if is_checked_again { "A-00003" } else { "A-00002 A-00003" }
  })
}

test "a withdrawn check that's entered again stands" {
  with_shop(shop => {
    cut_all(shop, shop.claim_three_parts(), ["D1"])
    expect check_tool(shop.inspector, "D1", 3).int_at("checked_cuts") == 3
    expect withdraw(shop.inspector, "D1", 3).int_at("checked_cuts") == 3
    expect withdraw(shop.inspector, "D1", 1).int_at("checked_cuts") == 1
    expect check_tool(shop.inspector, "D1", 3).int_at("checked_cuts") == 3
    expect column(shop.get("/tools/D1/checks"), "is_withdrawal") == "false true true false"

    shop.break_tool("D1")
    expect shop.held_serials() == ""
  })
}

test "a withdrawal puts a hold in a scrapped part's history, and it stays scrapped" {
  with_shop(shop => {
    cut_all(shop, shop.claim_three_parts(), ["D1"])
    _ = check_tool(shop.inspector, "D1", 3)
    _ = scrap_part(shop.inspector, "A-00002")
    shop.break_tool("D1")
    expect withdraw(shop.inspector, "D1", 0).status() == 200

    expect shop.held_serials() == "A-00001 A-00003"
    expect shop.get("/parts/A-00002").text_at("status") == "scrapped"
    expect column(shop.get("/parts/A-00002/history"), "event.type").ends_with(" scrapped held")
  })
}

// D1 cut all three parts, had a check of 2 and broke. A-00003 was held, and has been released.
fn with_released_part(scene: fn(Shop)) {
  with_shop(shop => {
    cut_all(shop, shop.claim_three_parts(), ["D1"])
    _ = check_tool(shop.inspector, "D1", 2)
    shop.break_tool("D1")
    expect shop.held_serials() == "A-00003"
    expect release_part(shop.inspector, "A-00003", "D1").status() == 200
    scene(shop)
  })
}

test "a withdrawal needs an inspector, a tool and a number of its checked cuts" {
  with_released_part(shop => {
    for body in [`{"cuts":3}`, `{"cuts":-1}`, `{"cuts":1.5}`, `{"cuts":null}`, `{}`] {
      reply = shop.inspector.post("/tools/D1/checks/withdraw", body)
      expect reply.status() == 400 and reply.text_at("field") == "cuts"
    }

    for caller in [shop.setter, shop.planner, shop.cell] {
      expect refusal(withdraw(caller, "D1", 0)) == "403 wrong_role"
    }

    expect withdraw(shop.inspector, "Z", 0).status() == 404
    expect shop.held_serials() == "" and shop.get("/tools/D1/checks").int_at("items.size") == 1
  })
}

test "a withdrawal after a breakage holds the parts at once, and only once" {
  with_released_part(shop => {
    expect withdraw(shop.inspector, "D1", 0).status() == 200
    expect shop.held_serials() == "A-00001 A-00002"
    for serial in ["A-00001", "A-00002"] {
      history = shop.get("/parts/{serial}/history")
      expect column(history, "by") == "pat cell-1 cell-1 ida"
      expect history.json_at("items.3.event") == `{"type":"held","tool":"D1"}`
    }

    expect shop.get("/parts/A-00003").text_at("status") == "finished"
    expect release_part(shop.inspector, "A-00001", "D1").status() == 200
    expect withdraw(shop.inspector, "D1", 0).status() == 200
    expect shop.held_serials() == "A-00002"
  })
}

test "a withdrawal leaves a part that was held or released for a later cut by the tool" {
  with_shop(shop => {
    holes = operation("holes", [("drill", 1)])
    shop.enter("A", 3, [holes, holes])
    cut_all(shop, claim_with(shop.cell, ["D1"]), ["D1"])
    _ = check_tool(shop.inspector, "D1", 3)
    _ = cut(shop.cell, claim_with(shop.cell, ["D1"]), "D1", ["A-00001", "A-00002"])
    shop.break_tool("D1")
    expect release_part(shop.inspector, "A-00001", "D1").status() == 200

    expect withdraw(shop.inspector, "D1", 0).status() == 200
    expect shop.held_serials() == "A-00002 A-00003"
    expect column(shop.get("/parts/A-00002/history"), "event.type")
      == "entered assigned cut assigned cut held"
  })
}

test "a withdrawal and a breakage at once hold the same parts, whichever comes first" {
  with_shop(shop => {
    cut_all(shop, shop.claim_three_parts(), ["D1"])
    _ = check_tool(shop.inspector, "D1", 3)
    replies = simulate(only: [], () => tasks.map_index(2, i => {
      if i == 0 { withdraw(shop.inspector, "D1", 1) } else { report_breakage(shop.cell, "D1") }
    }))

    expect replies.all(reply => reply.status() == 200)
    expect shop.held_serials() == "A-00002 A-00003"
  })
}
