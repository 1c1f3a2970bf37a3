import server/scenarios
import ./scene {
  Shop, claim_with, column, cut, drilling, operation, plan_of, refusal, release_part, scrap_part,
  serials_of, with_shop,
}

with scenarios

// A-00001 and A-00002 have one operation left, and are held for both D1 and M1.
fn hold_two_parts(shop: Shop) {
  shop.enter("A", 2, [operation("face", [("mill", 5), ("drill", 1)]), drilling()])
  job = claim_with(shop.cell, ["M1", "D1"])
  for tool in ["D1", "M1"] {
    _ = cut(shop.cell, job, tool, ["A-00001", "A-00002"])
    shop.break_tool(tool)
  }
}

test "a part goes on once each of its holds is released" {
  with_shop(shop => {
    hold_two_parts(shop)
    expect release_part(shop.setter, "A-00001", "D1").status() == 403
    expect release_part(shop.inspector, "A-00001", "D1").json_at("held_for") == `["M1"]`
    expect refusal(release_part(shop.inspector, "A-00001", "D1")) == "409 not_held"
    expect plan_of(claim_with(shop.cell, ["D2"])) == "no job"

    expect release_part(shop.inspector, "A-00001", "M1", note: "no marks").status() == 200
    expect serials_of(claim_with(shop.cell, ["D2"])) == "A-00001"
    expect refusal(scrap_part(shop.inspector, "A-00001")) == "409 job_running"

    history = shop.get("/parts/A-00001/history")
    expect column(history, "by") == "pat cell-1 cell-1 sam cell-1 sam ida ida cell-1"
    expect history.text_at("items.7.event.note") == "no marks"
  })
}

test "a scrapped part leaves the inspectors' list, and stays in its order" {
  with_shop(shop => {
    hold_two_parts(shop)
    expect scrap_part(shop.inspector, "A-00002", note: "burr").status() == 200
    expect refusal(release_part(shop.inspector, "A-00002", "D1")) == "409 scrapped"
    expect shop.held_serials() == "A-00001"
    expect column(shop.get("/orders/A/parts"), "status") == "held scrapped"
  })
}
