// Helpers for the tests that run the real server on a simulated network, disk and clock.
import json
import server/scenarios { Reply, TestClient, anonymous, as_user }
import ./main

pub fn with_server(scene: fn()) {
  scenarios.run(
    main.main,
    settings: ["ADMIN_NAME=admin", "ADMIN_PASSWORD=admin pass phrase"],
    scene,
  )
}

pub fn signed_in(name: Str) -> TestClient {
  as_user(name)
    .with_login(anonymous().post("/login", "name={name}&password={name}+pass+phrase", :form))
}

// Has the admin make an account, and signs in with it.
pub fn hire(name: Str, role: Str) -> TestClient {
  body = json.object().put("name", name).put("password", "{name} pass phrase").put("role", role)
  expect signed_in("admin").post("/accounts", body.finish()).status() == 201
  signed_in(name)
}

pub data Shop { planner: TestClient, setter: TestClient, inspector: TestClient, cell: TestClient }

// Starts a shop with one of each role. A drill may cut for 10 minutes, and a mill for 60. The
// drills D1 to D3 and the mills M1 and M2 are new.
pub fn with_shop(scene: fn(Shop)) {
  with_server(() => {
    shop = Shop {
      planner: hire("pat", "planner"),
      setter: hire("sam", "setter"),
      inspector: hire("ida", "inspector"),
      cell: hire("cell-1", "machine"),
    }

    shop.allow("drill", 10)
    shop.allow("mill", 60)
    for id in ["D1", "D2", "D3"] { shop.add_tool(id, "drill") }
    for id in ["M1", "M2"] { shop.add_tool(id, "mill") }
    scene(shop)
  })
}

pub fn Shop.allow(self, tool_type: Str, minutes: Int) {
  body = json.object().put("allowed_minutes", minutes).finish()
  expect @planner.put("/tool-types/{tool_type}", body).status() == 200
}

pub fn Shop.add_tool(self, id: Str, tool_type: Str, used_minutes: Int = 0) {
  body = json.object().put("id", id).put("tool_type", tool_type).put("used_minutes", used_minutes)
  expect @setter.post("/tools", body.finish()).status() == 201
}

pub fn Shop.get(self, path: Str) -> Reply { @planner.get(path) }

// A refusal's status and code, as in "409 taken".
pub fn refusal(reply: Reply) -> Text { "{reply.status()} {reply.text_at("error")}" }
