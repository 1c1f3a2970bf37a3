// Helpers for the tests that run the real server on a simulated network, disk and clock.
import json
import server/scenarios { Reply, TestClient, anonymous, as_user }
import ./main
import ./values { Minutes }

pub fn with_server(scene: fn()) {
  scenarios.run(
    main.main,
    settings: ["ADMIN_NAME=admin", "ADMIN_PASSWORD=admin pass phrase"],
    scene,
  )
}

pub fn signed_in(name: Str) -> TestClient {
  as_user(name)
    .with_login(anonymous().post("/login", "name={name}&password={name}+pass+phrase", :form))
}

// Has the admin make an account, and signs in with it.
pub fn hire(name: Str, role: Str) -> TestClient {
  body = json.object().put("name", name).put("password", "{name} pass phrase").put("role", role)
  expect signed_in("admin").post("/accounts", body.finish()).status() == 201
  signed_in(name)
}

pub data Shop { planner: TestClient, setter: TestClient, inspector: TestClient, cell: TestClient }

// Starts a shop with one of each role. A drill may cut for 10 minutes, and a mill for 60. The
// drills D1 to D3 and the mills M1 and M2 are new.
pub fn with_shop(scene: fn(Shop)) {
  with_server(() => {
    shop = Shop {
      planner: hire("pat", "planner"),
      setter: hire("sam", "setter"),
      inspector: hire("ida", "inspector"),
      cell: hire("cell-1", "machine"),
    }

    shop.allow("drill", 10)
    shop.allow("mill", 60)
    for id in ["D1", "D2", "D3"] { shop.add_tool(id, "drill") }
    for id in ["M1", "M2"] { shop.add_tool(id, "mill") }
    scene(shop)
  })
}

// The same shop, where a mill may cut for 90 minutes, a drill for 60, and the new tap T1 for 40.
pub fn with_plate_shop(scene: fn(Shop)) {
  with_shop(shop => {
    shop.allow("mill", 90)
    shop.allow("drill", 60)
    shop.allow("tap", 40)
    shop.add_tool("T1", "tap")
    scene(shop)
  })
}

pub fn set_limit(planner: TestClient, tool_type: Str, minutes: Minutes) -> Reply {
  planner.put("/tool-types/{tool_type}", json.object().put("allowed_minutes", minutes).finish())
}

pub fn Shop.allow(self, tool_type: Str, minutes: Minutes) {
  expect set_limit(@planner, tool_type, minutes).status() == 200
}

pub fn Shop.add_tool(self, id: Str, tool_type: Str, used_minutes: Int = 0) {
  body = json.object().put("id", id).put("tool_type", tool_type).put("used_minutes", used_minutes)
  expect @setter.post("/tools", body.finish()).status() == 201
}

pub fn Shop.get(self, path: Str) -> Reply { @planner.get(path) }

// A refusal's status and code, as in "409 taken".
pub fn refusal(reply: Reply) -> Text { "{reply.status()} {reply.text_at("error")}" }

// An operation, with the minutes that it takes from each type of tool.
pub fn operation(name: Str, needs: [(Str, Minutes)]) -> Text {
  tools = needs.map(((tool_type, minutes)) => {
    json.object().put("tool_type", tool_type).put("minutes", minutes).finish()
  })

  `{"name":` + json.quote(name) + `,"tools":[` + tools.join(",") + "]}"
}

// A new drill can do this to three parts.
pub fn drilling() -> Text { operation("holes", [("drill", 3)]) }

pub fn order_json(id: Str, quantity: Int, operations: [Text], due: Str = "2027-04-01") -> Text {
  fields = json.object().put("id", id).put("product", "Tibia plate").put("due", due)
  list = json.try_decode<json.RawJson>("[{operations.join(",")}]") else panic("not JSON")
  fields.put("quantity", quantity).put("operations", list).finish()
}

pub fn Shop.enter(self, id: Str, quantity: Int, operations: [Text], due: Str = "2027-04-01") {
  expect @planner.post("/orders", order_json(id, quantity, operations, due)).status() == 201
}

// Order A has 10 parts, and a new drill can finish five of them.
pub fn Shop.enter_ten_parts(self) { @enter("A", 10, [operation("holes", [("drill", 2)])]) }

// Enters order A, whose parts each take 2 minutes of a drill, and claims three of them with D1.
pub fn Shop.claim_three_parts(self, quantity: Int = 3) -> Reply {
  @enter("A", quantity, [operation("holes", [("drill", 2)])])
  claim_with(@cell, ["D1"], max_parts: 3)
}

// A tool's minutes, as in "2.00 used, 4.00 reserved".
pub fn Shop.minutes_of(self, id: Str) -> Text {
  tool = @get("/tools/{id}")
  "{tool.json_at("used_minutes")} used, {tool.json_at("reserved_minutes")} reserved"
}

// The first letter of each part's status, as in "ffmw".
pub fn Shop.statuses(self, order: Str) -> Text {
  column(@get("/orders/{order}/parts"), "status").words().map(status => status[..1]).join("")
}

// The types that each part still needs, as in "mill+drill drill -".
pub fn Shop.types_left(self, order: Str) -> Text {
  page = @get("/orders/{order}/parts")
  lists = List.filled_by(page.int_at("items.size"), i => {
    json.try_decode<List<Text>>(page.json_at("items.{i}.types_left")) else panic("not a list")
  })

  lists.map(types => if types.is_empty() { "-" } else { types.join("+") }).join(" ")
}

// One field of each item of a list in a reply, with spaces between them.
pub fn column(reply: Reply, field: Str, list: Str = "items") -> Text {
  List.filled_by(reply.int_at("{list}.size"), i => reply.text_at("{list}.{i}.{field}")).join(" ")
}

pub fn claim_with(machine: TestClient, tools: [Str], max_parts: Int = 500) -> Reply {
  ids: List<Text> = tools.map(id => "{id}")
  machine.post("/claims", json.object().put("tools", ids).put("max_parts", max_parts).finish())
}

// How many parts each tool of a claimed job is to cut, as in "D1:3 D2:1".
pub fn plan_of(claimed: Reply) -> Text {
  if claimed.json_at("job") == "null" { return "no job" }
  runs = List.filled_by(claimed.int_at("job.tools.size"), i => {
    "{claimed.text_at("job.tools.{i}.tool")}:{claimed.int_at("job.tools.{i}.parts")}"
  })

  runs.join(" ")
}

pub fn serials_of(claimed: Reply) -> Text { column(claimed, "serial", "job.parts") }

pub fn job_path(claimed: Reply) -> Text { "/jobs/{claimed.text_at("job.id")}" }

data SentCut is json.Json { serial: Text, tool: Text }

// Reports cuts of a claimed job, each as a serial number and a tool.
pub fn report_cuts(machine: TestClient, claimed: Reply, made: [(Str, Str)]) -> Reply {
  cuts = made.map(((serial, tool)) => SentCut { serial, tool })
  machine.post("{job_path(claimed)}/cuts", json.object().put("cuts", cuts).finish())
}

// Reports that one tool has cut these parts of a claimed job.
pub fn cut(machine: TestClient, claimed: Reply, tool: Str, serials: [Str]) -> Reply {
  report_cuts(machine, claimed, serials.map(serial => (serial, tool)))
}

// Reports that each of these tools has cut all the job's parts.
pub fn cut_all(shop: Shop, job: Reply, tools: [Str]) {
  serials = serials_of(job)
  for tool in tools {
    expect cut(shop.cell, job, tool, serials.words().list()).status() == 200
  }
}

pub fn stop_job(machine: TestClient, claimed: Reply) -> Reply {
  machine.post("{job_path(claimed)}/stop", "")
}

// In these bodies, a none is left out.
data SentCheck is json.Json { cuts: Int? }
data SentRelease is json.Json { tool: Text, note: Text? }
data SentScrap is json.Json { note: Text? }
data SentRework is json.Json { operation: Int, tool_types: List<Text>, note: Text? }
data SentClosing is json.Json { replacement: Text? }

pub fn check_tool(caller: TestClient, tool: Str, cuts: Int?) -> Reply {
  caller.post("/tools/{tool}/checks", json.encode(SentCheck { cuts }))
}

pub fn withdraw(caller: TestClient, tool: Str, cuts: Int?) -> Reply {
  caller.post("/tools/{tool}/checks/withdraw", json.encode(SentCheck { cuts }))
}

pub fn report_breakage(caller: TestClient, tool: Str) -> Reply {
  caller.post("/tools/{tool}/breakage", "")
}

pub fn Shop.break_tool(self, id: Str) { expect report_breakage(@setter, id).status() == 200 }

pub fn Shop.held_serials(self) -> Text { column(@get("/holds"), "serial") }

pub fn release_part(caller: TestClient, serial: Str, tool: Str, note: Text? = none) -> Reply {
  caller.post("/parts/{serial}/release", json.encode(SentRelease { tool, note }))
}

pub fn scrap_part(caller: TestClient, serial: Str, note: Text? = none) -> Reply {
  caller.post("/parts/{serial}/scrap", json.encode(SentScrap { note }))
}

// `number` is the operation's, counted from 1.
pub fn rework_part(
  caller: TestClient,
  serial: Str,
  number: Int,
  tool_types: List<Text>,
  note: Text? = none,
) -> Reply {
  caller.post("/parts/{serial}/rework", json.encode(SentRework {
    operation: number,
    tool_types,
    note,
  }))
}

// One field of each open tool change, with spaces between them.
pub fn Shop.open_changes(self, field: Str) -> Text { column(@get("/tool-changes"), field) }

pub fn close_change(caller: TestClient, id: Str, replacement: Text? = none) -> Reply {
  caller.post("/tool-changes/{id}/close", json.encode(SentClosing { replacement }))
}

pub fn pause_order(caller: TestClient, id: Str) -> Reply { caller.post("/orders/{id}/pause", "") }

pub fn unpause_order(caller: TestClient, id: Str) -> Reply {
  caller.post("/orders/{id}/unpause", "")
}

pub fn split_order(
  planner: TestClient,
  id: Str,
  new_id: Str,
  quantity: Int,
  due: Str = "2027-03-02",
) -> Reply {
  body = json.object().put("id", new_id).put("due", due).put("quantity", quantity)
  planner.post("/orders/{id}/split", body.finish())
}

pub fn add_parts(planner: TestClient, id: Str, quantity: Int) -> Reply {
  planner.post("/orders/{id}/parts", json.object().put("quantity", quantity).finish())
}

pub fn serial_range(order: Str, first: Int, last: Int) -> Text {
  List.filled_by(last - first + 1, i => "{order}-{(first + i).zero_pad(5)}").join(" ")
}

pub fn Shop.enter_plates(self, id: Str, quantity: Int) {
  @enter(id, quantity, [operation("plate", [("mill", 6), ("drill", 2), ("tap", 1)])])
}

// Order A has 12 parts to mill, drill and tap. Returns a job for all of them, which M1 has done.
pub fn Shop.mill_twelve_plates(self) -> Reply {
  @enter_plates("A", 12)
  job = claim_with(@cell, ["M1", "D1", "T1"])
  serials = serial_range("A", 1, 12)
  expect cut(@cell, job, "M1", serials.words().list()).status() == 200
  job
}

// In that job, D1 breaks after three parts, and the machine stops.
pub fn Shop.stop_after_drill_breaks(self) {
  job = @mill_twelve_plates()
  expect cut(@cell, job, "D1", ["A-00001", "A-00002", "A-00003"]).status() == 200
  @break_tool("D1")
  expect stop_job(@cell, job).status() == 200
}

// The order has 4 parts to drill and tap, and then to drill again.
pub fn Shop.enter_two_operations(self, id: Str) {
  @enter(id, 4, [operation("holes", [("drill", 2), ("tap", 1)]), drilling()])
}
