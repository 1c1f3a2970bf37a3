// Helpers for the tests that run the real server on a simulated network, disk and clock.
import json
import server/scenarios { TestClient, anonymous, as_user }
import ./main

pub fn with_server(scene: fn()) {
  scenarios.run(
    main.main,
    settings: ["ADMIN_NAME=admin", "ADMIN_PASSWORD=admin pass phrase"],
    scene,
  )
}

pub fn signed_in(name: Str) -> TestClient {
  as_user(name)
    .with_login(anonymous().post("/login", "name={name}&password={name}+pass+phrase", :form))
}

// Has the admin make an account, and signs in with it.
pub fn hire(name: Str, role: Str) -> TestClient {
  body = json.object().put("name", name).put("password", "{name} pass phrase").put("role", role)
  expect signed_in("admin").post("/accounts", body.finish()).status() == 201
  signed_in(name)
}
