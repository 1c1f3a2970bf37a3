// Serial numbers that pass five digits.
import sim
import server/saved_state
import server/scenarios
import ./dispatch
import ./fixtures { add_tool, date_of, order_needing, stamp }
import ./jobs
import ./orders { Need }
import ./parts { Part }
import ./progress { Progress }
import ./state { State }
import ./scene { add_parts, claim_with, column, operation, serials_of, split_order, with_shop }
import ./splitting

const later = "2027-05-01"

test "a serial number gives back its series and its number, and ranks by that number" {
  (series, number) = (each("A", "A-", "9", "A-100000"), each(1, 9_999, 99_999, 999_999))
  (serial, next) = (in_series(series, number), in_series(series, number + 1))
  expect series_of(serial) == series and number_of(serial) == number
  expect (rank_of(serial), serial) < (rank_of(next), next)
}

test "past 99,999, a split takes the highest numbers and a claim the lowest" with scenarios {
  set_time_limit(5m)
  with_shop(shop => {
    shop.enter("A", 10_000, [operation("holes", [("drill", 2)])])
    for round in 0..10 {
      expect split_order(shop.planner, "A", "lot{round}", 9_999, due: later).status() == 201
      expect add_parts(shop.planner, "A", if round < 9 { 9_999 } else { 11 }).status() == 201
    }

    expect split_order(shop.planner, "A", "B", 2, due: later).status() == 201
    expect column(shop.get("/orders/B/parts"), "serial") == "A-100001 A-100002"
    expect serials_of(claim_with(shop.cell, ["D1"], max_parts: 2)) == "A-00001 A-99992"
  })
}

// A series is named by an order's id, which may itself look like a serial number. The result is in
// the order of the numbers, which lie around those that first need five, six and seven digits.
fn random_serials() -> List<Text> {
  series = sim.one_of(["A", "A-", "9", "A-100000"])
  numbers = List.filled_by(2 + Sim.below(10), _ => {
    sim.one_of([10_000, 100_000, 1_000_000]) - 3 + Sim.below(6)
  })

  Set.of(numbers).keys().sorted().map(number => "{series}-{number.zero_pad(5)}")
}

// Each part waits in order A, and needs either its drill or its mill.
fn shop_with(serials: [Text]) -> State {
  var state = State {}
  needs = ["drill", "mill"].map(tool_type => Need { tool_type, minutes: 1 })
  for need in needs {
    add_tool(edit state, need.tool_type, need.tool_type, allowed_minutes: 100)
  }

  state.orders.put("A", order_needing(needs))
  for serial in serials {
    progress = Progress.leaving(needs, [sim.one_of(needs).tool_type])
    state.parts.put(serial, Part { order: "A", progress })
  }

  state
}

test "a claim takes the group with the lowest number, and that group's lowest" (extra: u8) {
  (serials, most) = (random_serials(), 1 + Int(extra) % 6)
  var state = shop_with(serials), tx = saved_state.fake_tx("", Moment.epoch())
  first = parts.stored(state, serials[0])
  group = serials.filter(serial => parts.stored(state, serial).progress == first.progress)

  job = dispatch.claim_job(edit state, edit tx, stamp("cell"), ["drill", "mill"], most)
  expect jobs.stored(state, job else panic("there's no job")).serials == group.first_items(most)
}

test "a split takes the highest numbers" (extra: u8) {
  serials = random_serials()
  if serials.size == 1 { return }
  quantity = 1 + Int(extra) % (serials.size - 1)
  var state = shop_with(serials)

  splitting.split(edit state, stamp(), "A", "B", date_of(0), quantity)
  expect serials.filter(serial => parts.stored(state, serial).order == "B")
    == serials.last_items(quantity)
}
