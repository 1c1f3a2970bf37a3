// Serial numbers that pass five digits.
import server/scenarios
import ./scene { add_parts, claim_with, column, operation, serials_of, split_order, with_shop }

const later = "2027-05-01"

test "past 99,999, a split takes the highest numbers and a claim the lowest" with scenarios {
  set_time_limit(5m)
  with_shop(shop => {
    shop.enter("A", 10_000, [operation("holes", [("drill", 2)])])
    for round in 0..10 {
      expect split_order(shop.planner, "A", "lot{round}", 9_999, due: later).status() == 201
      expect add_parts(shop.planner, "A", if round < 9 { 9_999 } else { 11 }).status() == 201
    }

    expect split_order(shop.planner, "A", "B", 2, due: later).status() == 201
    expect column(shop.get("/orders/B/parts"), "serial") == "A-100001 A-100002"
    expect serials_of(claim_with(shop.cell, ["D1"], max_parts: 2)) == "A-00001 A-99992"
  })
}
