// Starts the built server on data that was written by the release of saved/0002.
//
// There, a stopped job reported that D1 and M1 cut A-00001, and then M1 and D1 broke. A second job
// is running with 4 minutes reserved on D2, although the drill's limit was then lowered to 3.
import exec
import json { Json }
import ./shop { Cut, Shop, Tool, log_in_staff, restore, start }

const old_data = embed "data_0002/"
const stopped_job = "06648a892c6360c45fcdea545acf14d7"
const running_job = "06648a892c7ad0a647fce063b20e86c9"

data Part is Json { status: Text, held_for: List<Text> }
data Job is Json { status: Text }

fn expect_holds(shop: Shop, tools: Str) {
  part = shop.planner.get_json<Part>("/parts/A-00001")
  if part.status != "held" or part.held_for.join(" ") != tools { panic("the holds aren't {tools}") }
}

// Reports a cut twice, and returns the job's status.
fn report(shop: Shop, job: Str, serial: Str, tool: Str) -> Text {
  cuts = List.filled(2, Cut { serial, tool })
  shop.cell.post_json<Job>("/jobs/{job}/cuts", json.object().put("cuts", cuts).finish()).status
}

fn main() {
  restore(old_data)
  var server = start()
  shop = log_in_staff()
  expect_holds(shop, "M1 D1")

  // The first of these is a repeat of a cut in the old data.
  for tool in ["D1", "M2"] {
    _ = report(shop, stopped_job, "A-00001", tool)
    if shop.planner.get_json<Tool>("/tools/{tool}").cuts != 1 { panic("{tool} hasn't one cut") }
  }

  if report(shop, running_job, "A-00002", "D2") != "stopped" {
    panic("a job went on past a lowered limit")
  }

  _ = shop.setter.post("/tools/M2/breakage", :json(`{}`))
  _ = exec.stop(server, :kill, 0s)
  server = start()
  expect_holds(shop, "M1 D1 M2")
  if exec.stop(server, :term, 10s) is not :exited(0) { panic("the server didn't stop cleanly") }
}
