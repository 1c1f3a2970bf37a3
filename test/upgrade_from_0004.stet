// Starts the built server on data that was written by the release of saved/0004.
//
// There, D1 cut order A's three parts, had a check of 2 and broke, and A-00003 was released. Then
// the machine claimed three of order B's six parts with D3, and reported that D2 cut B-00001.
import exec
import json { Json }
import web
import ./shop { Shop, log_in, log_in_staff, restore, start }

const old_data = embed "data_0004/"

data Page<T> { items: List<T> }
Page<T: Json> is Json

data Part is Json { serial: Text }
data Order is Json { is_paused: Bool }
data Check is Json { is_withdrawal: Bool }

fn expect_holds(shop: Shop, serials: Str) {
  held = shop.planner.get_json<Page<Part>>("/holds").items.map(part => copy part.serial)
  if held.join(" ") != serials { panic("the held parts aren't {serials}") }
}

fn expect_forbidden(caller: web.Client, path: Url, body: Str) {
  request = web.Request { method: "POST", body: :json(body) }
  :response(reply) = caller.send(path, request) else panic("a request got no answer")
  if reply.status != 403 { panic("a request wasn't forbidden") }
}

fn withdraw_checks(shop: Shop) {
  inspector = log_in("ida")
  _ = inspector.post("/tools/D1/checks/withdraw", :json(`{"cuts":0}`))
  expect_holds(shop, "A-00001 A-00002")
  _ = inspector.post("/parts/A-00001/release", :json(`{"tool":"D1"}`))
  _ = inspector.post("/tools/D1/checks/withdraw", :json(`{"cuts":0}`))
  expect_holds(shop, "A-00002")

  checks = shop.planner.get_json<Page<Check>>("/tools/D1/checks").items
  if checks.map(check => check.is_withdrawal) != [false, true, true] {
    panic("the wrong checks are withdrawals")
  }
}

fn break_spare(shop: Shop) {
  other = Shop { ..shop, cell: log_in("cell-2") }
  expect_forbidden(shop.cell, "/tools/D2/checks", `{"cuts":1}`)
  expect_forbidden(other.cell, "/tools/D2/breakage", `{}`)
  _ = shop.cell.post("/tools/D2/breakage", :json(`{}`))
  expect_holds(shop, "A-00002 B-00001")
  if other.claim_job(["D2"]) is not none { panic("a broken tool got a job") }
}

fn main() {
  restore(old_data)
  server = start()
  shop = log_in_staff()
  orders = shop.planner.get_json<Page<Order>>("/orders").items
  if orders.map(order => order.is_paused) != [false, false] { panic("an order is paused") }

  expect_holds(shop, "")
  withdraw_checks(shop)
  break_spare(shop)
  if exec.stop(server, :term, 10s) is not :exited(0) { panic("the server didn't stop cleanly") }
}
