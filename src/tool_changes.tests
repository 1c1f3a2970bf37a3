import server/scenarios
import ./scene { Shop, claim_with, column, cut, drilling, operation, plan_of, refusal, with_shop }

with scenarios

fn open_changes(shop: Shop, field: Str) -> Text { column(shop.get("/tool-changes"), field) }

test "the tool that limits a job is changed once the job is done with it" {
  with_shop(shop => {
    shop.enter("A", 5, [operation("face", [("mill", 15), ("drill", 5)])])
    job = claim_with(shop.cell, ["M1", "D1"])
    expect open_changes(shop, "tool") == "D1" and open_changes(shop, "is_in_use") == "true"

    path = "/tool-changes/{open_changes(shop, "id")}/close"
    expect refusal(shop.setter.post(path, `{"replacement":"D2"}`)) == "409 tool_in_use"

    _ = cut(shop.cell, job, "D1", ["A-00001", "A-00002"])
    shop.break_tool("D3")
    for wrong in [`{"replacement":"M2"}`, `{"replacement":"D1"}`, `{"replacement":"D3"}`] {
      expect refusal(shop.setter.post(path, wrong)) == "409 wrong_tool"
    }

    expect shop.setter.post(path, `{"replacement":"D2"}`).text_at("closed.by") == "sam"
    expect refusal(shop.setter.post(path, `{}`)) == "409 closed"
    expect shop.get("/tools/D1").json_at("machine") == "null"
    expect shop.get("/tools/D2").text_at("machine") == "cell-1"
    expect open_changes(shop, "tool") == ""
  })
}

test "no change is asked for if a spare can finish the work" {
  with_shop(shop => {
    shop.enter("A", 6, [drilling()])
    expect plan_of(claim_with(shop.cell, ["D1", "D2"])) == "D1:3 D2:3"
    expect open_changes(shop, "tool") == ""
  })
}

test "a machine that keeps asking with a spent tool gets one change" {
  with_shop(shop => {
    shop.add_tool("D9", "drill", used_minutes: 8)
    shop.enter("A", 1, [drilling()])
    for _ in 0..2 { expect plan_of(claim_with(shop.cell, ["D9"])) == "no job" }
    expect open_changes(shop, "reason") == "worn"

    shop.break_tool("D9")
    expect open_changes(shop, "reason") == "broken"
  })
}

test "a tool that broke outside a machine gets a change when it turns up in one" {
  with_shop(shop => {
    shop.break_tool("D1")
    expect open_changes(shop, "tool") == ""
    _ = claim_with(shop.cell, ["D1", "D2"])
    expect open_changes(shop, "tool") == "D1"
  })
}

test "no change is asked for if a new tool couldn't finish a part either" {
  with_shop(shop => {
    shop.enter("A", 1, [drilling()])
    shop.allow("drill", 2)
    expect plan_of(claim_with(shop.cell, ["D1"])) == "no job"
    expect open_changes(shop, "tool") == ""
  })
}
