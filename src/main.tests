// Tests that find every route by themselves.
import server/access_test { Customer }
import server/request_search
import server/scenarios
import ./scene { hire, signed_in, with_server }

// Hires one of each role.
fn set_up_shop(name: Str) -> Customer {
  planner = hire("{name}-planner", "planner")
  setter = hire("{name}-setter", "setter")
  inspector = hire("{name}-inspector", "inspector")
  machine = hire("{name}-machine", "machine")
  (admin, leaver) = (signed_in("admin"), hire("{name}-leaver", "planner"))
  _ = admin.post("/accounts/{name}-leaver/disable", "")

  Customer {
    people: [planner, setter, inspector, machine],
    staff: [admin],
    staff_only: ["POST /accounts/*"],
    refused: [(leaver, "/* except /login /healthz")],
  }
}

// There's one shop, whose people share all of its records.
test "each route refuses strangers and the wrong roles" with scenarios {
  set_time_limit(5m)
  access_test.run(with_server, set_up_shop, [:shared("/*")])
}

test "no sequence of requests breaks a rule" (seed: request_search.Seed) with scenarios {
  request_search.run(with_server, seed, set_up_shop)
}
