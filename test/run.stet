// Runs the built server at the largest sizes that it allows, and kills it to see what it kept.
import exec
import json { Json }
import settings
import web

type Minutes = Decimal(2)

data Session is Json { token: Text }
data Need is Json { tool_type: Text, minutes: Minutes }
data Operation is Json { name: Text, tools: List<Need> }
data JobPart { serial: Text, tools_left: List<Text> }
data Job { id: Text, parts: List<JobPart> }
data Claimed is Json { job: Job? }
data Cut is Json { serial: Text, tool: Text }
data Tool is Json { cuts: Int }
data Order is Json { parts: Map<Text, Int> }

const password = "a long password"

type Shop { planner: web.Client, setter: web.Client, cell: web.Client }

fn start() -> exec.Child {
  program = settings.program("PROGRAM") else panic("PROGRAM isn't set")
  options = exec.Start {
    output: :pipe,
    error: :inherit,
    settings: [
      exec.EnvVar { name: "ADMIN_NAME", value: "admin" },
      exec.EnvVar { name: "ADMIN_PASSWORD", value: password },
    ],
    overrides: exec.any_environment(),
  }

  :started(server) = exec.start(program, options) else panic("the server didn't start")
  if Exec.stream(server, :output)?.next() is none { panic("the server didn't say that it's ready") }
  server
}

fn log_in(name: Str) -> web.Client {
  url = settings.url("URL") else panic("URL isn't set")
  var client = web.Client { site: web.site(url) }
  login = json.object().put("name", name).put("password", password).finish()
  client.auth = web.bearer_from_secret(client.post_json<Session>("/login", login).token, url)
  client
}

fn hire(name: Str, role: Str) -> web.Client {
  account = json.object().put("name", name).put("password", password).put("role", role).finish()
  _ = log_in("admin").post("/accounts", :json(account))
  log_in(name)
}

fn longest_id(start_of_id: Str) -> Text { start_of_id.pad_end(64, 'x') }

fn Shop.add_tools(self, tool_type: Str, allowed_minutes: Int, copies: Size) -> List<Text> {
  life = json.object().put("allowed_minutes", allowed_minutes).finish()
  _ = @planner.request("/tool-types/{longest_id(tool_type)}", web.Request {
    method: "PUT",
    body: :json(life),
  })

  ids = List.filled_by(copies, i => longest_id("{tool_type}-{i}"))
  for id in ids {
    tool = json.object().put("id", id).put("tool_type", longest_id(tool_type)).finish()
    _ = @setter.post("/tools", :json(tool))
  }

  ids
}

fn Shop.enter(self, id: Str, quantity: Int, operations: List<Operation>) {
  order = json.object().put("id", id).put("product", "plate").put("due", "2027-04-01")
  _ = @planner.post(
    "/orders",
    :json(order.put("quantity", quantity).put("operations", operations).finish()),
  )
}

fn Shop.claim_job(self, tools: List<Text>) -> Job? {
  @cell.post_json<Claimed>("/claims", json.object().put("tools", tools).finish()).job
}

fn Shop.finish_job(self, job: Job) {
  cuts = job.parts.flat_map(part => part.tools_left.map(tool => Cut { serial: part.serial, tool }))
  for batch in cuts.chunks(1_000) {
    _ = @cell.post("/jobs/{job.id}/cuts", :json(json.object().put("cuts", copy batch).finish()))
  }
}

// Registers one tool with ample life for each of `count` new types. Returns the tools, and an
// operation that takes a hundredth of a minute from each.
fn Shop.set_up_operation(self, name: Str, count: Size) -> (List<Text>, Operation) {
  types = List.filled_by(count, i => "{name}{i}")
  tools = types.flat_map(tool_type => @add_tools(tool_type, allowed_minutes: 1_000, copies: 1))
  needs = types.map(tool_type => Need { tool_type: longest_id(tool_type), minutes: 0.01 })
  (tools, Operation { name, tools: needs })
}

// An order of 50 operations with 50 types of tool each, on a machine with 500 tools.
fn run_widest_job(shop: Shop) {
  var tools = List<Text>(), needs = List<Need>()
  for i in 0..50 {
    tools.append(shop.add_tools("mill{i}", allowed_minutes: 50, copies: 10))
    needs.push(Need { tool_type: longest_id("mill{i}"), minutes: 1 })
  }

  id = longest_id("wide")
  shop.enter(id, 10_000, List.filled(50, Operation { name: "n".repeat(200), tools: needs }))
  _ = shop.planner.post(
    "/orders/{id}/split",
    :json(`{"id":"rush","due":"2027-03-01","quantity":9999}`),
  )

  stopped = shop.claim_job(tools) else panic("there's no job")
  _ = shop.cell.post("/jobs/{stopped.id}/stop", :json(`{}`))
  job = shop.claim_job(tools) else panic("the stopped job kept its minutes")
  if job.parts.size != 500 { panic("the job has the wrong size") }
  shop.finish_job(job)
  if shop.claim_job(tools) is not none { panic("spent tools got a job") }

  // The stopped job's cuts are reported only now, and then once more.
  for _ in 0..2 { shop.finish_job(stopped) }
  if shop.planner.get_json<Tool>("/tools/{tools[0]}").cuts != 100 {
    panic("late cuts weren't each recorded once")
  }
}

// A stopped job's 1,000 cuts are reported after its parts have had all their 50 operations.
fn run_latest_report(shop: Shop) {
  (tools, operation) = shop.set_up_operation("reamer", 50)
  shop.enter("late", 20, List.filled(50, operation))
  stopped = shop.claim_job(tools) else panic("there's no job")
  _ = shop.cell.post("/jobs/{stopped.id}/stop", :json(`{}`))
  while shop.claim_job(tools) is some(job) { shop.finish_job(job) }

  for _ in 0..2 {
    began = Clock.monotonic()
    shop.finish_job(stopped)
    took = Clock.monotonic() - began
    if took >= 1s { panic("the late report took {took}") }
    if shop.planner.get_json<Tool>("/tools/{tools[0]}").cuts != 51 * 20 {
      panic("late cuts weren't each recorded once")
    }
  }
}

// A tool cuts as many parts as it may without a check, and then breaks.
fn run_longest_breakage(shop: Shop, order: Str) {
  tools = shop.add_tools("engraver", allowed_minutes: 1_000_000, copies: 1)
  need = Need { tool_type: longest_id("engraver"), minutes: 1 }
  shop.enter(order, 10_000, [Operation { name: "mark", tools: [need] }])
  for _ in 0..20 {
    shop.finish_job(shop.claim_job(tools) else panic("there's no job"))
  }

  request = web.Request { method: "POST", body: :json(json.object().put("tools", tools).finish()) }
  :response(refusal) = shop.cell.send("/claims", request) else panic("the claim got no answer")
  if refusal.status != 409 { panic("the tool wasn't due for a check") }
  _ = shop.cell.post("/tools/{tools[0]}/breakage", :json(`{}`))
}

fn main() {
  var server = start()
  shop = Shop {
    planner: hire("pat", "planner"),
    setter: hire("sam", "setter"),
    cell: hire("cell", "machine"),
  }

  order = longest_id("long")
  run_widest_job(shop)
  run_latest_report(shop)
  run_longest_breakage(shop, order)

  _ = exec.stop(server, :kill, 0s)
  server = start()
  if shop.planner.get_json<Order>("/orders/{order}").parts.get("held") != 10_000 {
    panic("holds were lost")
  }

  if exec.stop(server, :term, 10s) is not :exited(0) { panic("the server didn't stop cleanly") }
}
