// Helpers for the scripts that run the built server.
import exec
import io
import json { Json }
import settings
import web

pub type Minutes = Decimal(2)

data Session is Json { token: Text }
pub data Need is Json { tool_type: Text, minutes: Minutes }
pub data Operation is Json { name: Text, tools: List<Need> }
pub data JobPart { serial: Text, tools_left: List<Text> }
pub data Job { id: Text, parts: List<JobPart> }
data Claimed is Json { job: Job? }
pub data Cut is Json { serial: Text, tool: Text }
pub data Part is Json { types_left: List<Text> }
pub data Tool is Json { cuts: Int }
pub data Order is Json { parts: Map<Text, Int> }
data GrownOrder is Json { added: List<Text> }

const password = "a long password"

pub data Shop { planner: web.Client, setter: web.Client, cell: web.Client }

// Puts the files that an earlier release wrote in the data folder.
pub fn restore(files: [(Str, [u8])]) {
  io.make_folders("data/store")
  for (name, contents) in files {
    match name.cut('/') {
      (folder, some(file)) => io.save("data/{folder}/{file}", contents)
      (file, none) => io.save("data/{file}", contents)
    }
  }
}

pub fn start() -> exec.Child {
  program = settings.program("PROGRAM") else panic("PROGRAM isn't set")
  options = exec.Start {
    output: :pipe,
    error: :inherit,
    settings: [
      exec.EnvVar { name: "ADMIN_NAME", value: "admin" },
      exec.EnvVar { name: "ADMIN_PASSWORD", value: password },
    ],
    overrides: exec.any_environment(),
  }

  :started(server) = exec.start(program, options) else panic("the server didn't start")
  if Exec.stream(server, :output)?.next() is none { panic("the server didn't say that it's ready") }
  server
}

pub fn log_in(name: Str) -> web.Client {
  url = settings.url("URL") else panic("URL isn't set")
  var client = web.Client { site: web.site(url) }
  login = json.object().put("name", name).put("password", password).finish()
  client.auth = web.bearer_from_secret(client.post_json<Session>("/login", login).token, url)
  client
}

pub fn hire(name: Str, role: Str) -> web.Client {
  account = json.object().put("name", name).put("password", password).put("role", role).finish()
  _ = log_in("admin").post("/accounts", :json(account))
  log_in(name)
}

pub fn hire_staff() -> Shop {
  Shop {
    planner: hire("pat", "planner"),
    setter: hire("sam", "setter"),
    cell: hire("cell", "machine"),
  }
}

pub fn log_in_staff() -> Shop {
  Shop { planner: log_in("pat"), setter: log_in("sam"), cell: log_in("cell") }
}

pub fn longest_id(start_of_id: Str) -> Text { start_of_id.pad_end(64, 'x') }

pub fn Shop.add_tools(self, tool_type: Str, allowed_minutes: Int, copies: Size) -> List<Text> {
  life = json.object().put("allowed_minutes", allowed_minutes).finish()
  _ = @planner.request("/tool-types/{longest_id(tool_type)}", web.Request {
    method: "PUT",
    body: :json(life),
  })

  ids = List.filled_by(copies, i => longest_id("{tool_type}-{i}"))
  for id in ids {
    tool = json.object().put("id", id).put("tool_type", longest_id(tool_type)).finish()
    _ = @setter.post("/tools", :json(tool))
  }

  ids
}

pub fn Shop.enter(self, id: Str, quantity: Int, operations: List<Operation>) {
  order = json.object().put("id", id).put("product", "plate").put("due", "2027-04-01")
  _ = @planner.post(
    "/orders",
    :json(order.put("quantity", quantity).put("operations", operations).finish()),
  )
}

pub fn Shop.add_parts(self, id: Str, quantity: Int) -> List<Text> {
  body = json.object().put("quantity", quantity).finish()
  @planner.post_json<GrownOrder>("/orders/{id}/parts", body).added
}

pub fn Shop.claim_job(self, tools: List<Text>) -> Job? {
  @cell.post_json<Claimed>("/claims", json.object().put("tools", tools).finish()).job
}

pub fn Shop.finish_job(self, job: Job) {
  cuts = job.parts.flat_map(part => part.tools_left.map(tool => Cut { serial: part.serial, tool }))
  @report(job.id, cuts)
}

pub fn Shop.report(self, job: Str, cuts: [Cut]) {
  for batch in cuts.chunks(1_000) {
    _ = @cell.post("/jobs/{job}/cuts", :json(json.object().put("cuts", copy batch).finish()))
  }
}

// Registers one tool with ample life for each of `count` new types. Returns the tools, and an
// operation that takes a hundredth of a minute from each.
pub fn Shop.set_up_operation(self, name: Str, count: Size) -> (List<Text>, Operation) {
  types = List.filled_by(count, i => "{name}{i}")
  tools = types.flat_map(tool_type => @add_tools(tool_type, allowed_minutes: 1_000, copies: 1))
  needs = types.map(tool_type => Need { tool_type: longest_id(tool_type), minutes: 0.01 })
  (tools, Operation { name, tools: needs })
}
