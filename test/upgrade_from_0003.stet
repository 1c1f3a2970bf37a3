// Starts the built server on data that was written by the release of saved/0003.
//
// There, order A's 12 parts need a mill, a drill and a tap. A job for three was stopped after M1
// had cut A-00003. A job for the first two is running, in which M1 has cut A-00002.
import exec
import ./shop { Cut, Part, Shop, log_in_staff, restore, start }

const old_data = embed "data_0003/"
const stopped_job = "06648b8a2257103b160ecaab8d219cb9"
const running_job = "06648b8a226a98969df466d96a28cb77"

fn expect_types(shop: Shop, serial: Str, types: Str) {
  part = shop.planner.get_json<Part>("/parts/{serial}")
  if part.types_left.join(" ") != types { panic("{serial} doesn't need just {types}") }
}

fn main() {
  restore(old_data)
  var server = start()
  shop = log_in_staff()
  expect_types(shop, "A-00002", "drill tap")
  shop.report(running_job, [Cut { serial: "A-00001", tool: "D2" }])
  _ = shop.cell.post("/jobs/{running_job}/stop", :json(`{}`))
  expect_types(shop, "A-00001", "mill tap")
  expect_types(shop, "A-00002", "drill tap")

  _ = exec.stop(server, :kill, 0s)
  server = start()
  shop.report(running_job, [Cut { serial: "A-00002", tool: "D1" }])
  expect_types(shop, "A-00002", "tap")

  expect_types(shop, "A-00003", "mill drill tap")
  shop.report(stopped_job, [Cut { serial: "A-00003", tool: "D1" }])
  expect_types(shop, "A-00003", "mill drill tap")

  if shop.add_parts("A", 1) != ["A-00013"] { panic("the serial numbers don't run on") }
  expect_types(shop, "A-00013", "mill drill tap")
  if exec.stop(server, :term, 10s) is not :exited(0) { panic("the server didn't stop cleanly") }
}
