import server/scenarios
import /src/scene { claim_with, column, cut, hire, job_path, refusal, with_shop }

with scenarios

test "a tool's free minutes follow its wear and its type's limit" {
  with_shop(shop => {
    tool = shop.setter.post("/tools", `{"id":"D9","tool_type":"drill","used_minutes":7.25}`)
    expect tool.json_at("free_minutes") == "2.75"

    shop.allow("drill", 5)
    expect shop.get("/tools/D9").json_at("free_minutes") == "0.00"
  })
}

test "lowering a limit stops just the jobs that would pass it, in the planner's name" {
  with_shop(shop => {
    shop.enter_ten_parts()
    first = claim_with(shop.cell, ["D1"])
    _ = cut(shop.cell, first, "D1", ["A-00001"])
    second = claim_with(hire("cell-2", "machine"), ["D2"], max_parts: 2)

    reply = shop.planner.put("/tool-types/drill", `{"allowed_minutes":4}`)
    expect reply.body == `{"id":"drill","allowed_minutes":4.00}`
    expect shop.get(job_path(first)).text_at("status") == "stopped"
    expect shop.get(job_path(second)).text_at("status") == "running"
    expect shop.statuses("A") == "fwwwwmmwww"
    expect shop.minutes_of("D1") == "2.00 used, 0.00 reserved"
    for number in 2..=5 {
      history = shop.get("/parts/A-0000{number}/history")
      expect column(history, "event.type") == "entered assigned returned"
      expect history.text_at("items.2.by") == "pat"
    }

    expect shop.planner.put("/tool-types/drill", `{"allowed_minutes":3.99}`).status() == 200
    expect shop.get(job_path(second)).text_at("status") == "stopped"
  })
}

test "registering a tool again can't wipe its wear" {
  with_shop(shop => {
    shop.add_tool("D9", "drill", used_minutes: 9)
    expect refusal(shop.setter.post("/tools", `{"id":"D9","tool_type":"drill"}`)) == "409 taken"
    expect shop.get("/tools/D9").json_at("used_minutes") == "9.00"
  })
}

test "a tool needs a known type, a plain id and exact minutes" {
  with_shop(shop => {
    bodies = [
      `{"id":"T1","tool_type":"tap"}`,
      `{"id":"D/9","tool_type":"drill"}`,
      `{"id":"..","tool_type":"drill"}`,
      `{"id":"D9","tool_type":"drill","used_minutes":-1}`,
      `{"id":"D9","tool_type":"drill","used_minutes":0.001}`,
    ]

    for body in bodies { expect shop.setter.post("/tools", body).status() == 400 }
    expect shop.planner.put("/tool-types/tap", `{"allowed_minutes":0}`).status() == 400
  })
}

test "a list comes in pages" {
  with_shop(shop => {
    first = shop.get("/tools?limit=3")
    second = shop.get("/tools?limit=3&from={first.text_at("next")}")
    expect first.int_at("items.size") == 3 and second.text_at("items.0.id") == "M1"
    expect second.json_at("next") == "null"
  })
}
