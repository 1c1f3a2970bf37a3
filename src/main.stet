// A service that sizes machining jobs to the life left in their tools, and traces suspect parts
// when a tool breaks. NOTES.md lists what must never happen, and `State.rules` enforces it.

import cores
import settings
import system
import server/auth
import server/config
import server/http
import server/members
import server/saved_state
import server/saved_state_disk
import ./api/account_routes
import ./api/job_routes
import ./api/order_routes
import ./api/part_routes
import ./api/quality_routes
import ./api/tool_change_routes
import ./api/tool_routes
import ./old_data
import ./state { database }

const admin_role = 1

fn add_routes(edit router: http.Router<Text>) {
  account_routes.add_routes(edit router)

  // An order, a split or a breakage may save 10,000 parts, which takes over the usual 250 ms.
  router.with(http.Options { cpu: 5s, max_body: 512 << 10 }, group => {
    tool_routes.add_routes(edit group)
    order_routes.add_routes(edit group)
    part_routes.add_routes(edit group)
    job_routes.add_routes(edit group)
    quality_routes.add_routes(edit group)
    tool_change_routes.add_routes(edit group)
  })

  router.health("/healthz", () => true)
}

fn sign_in(request: http.SignInRequest) -> auth.SignIn<Text> {
  members.identify_caller(request, database.members())
}

pub fn main() {
  system.private_file_modes()
  host = settings.host("HOST") else "127.0.0.1"
  port = settings.port("PORT") else 8080
  http_config = http.Config { max_body: 64 << 10, staff_role: admin_role, logged_params: ["id"] }

  // Check the settings first, since opening the data may upgrade it, and that can't be undone.
  http_config.validate(host)
  with saved_state.Store = saved_state_disk.open(database) {
    old_data.move_holds()
    members.add_admin_from_env("ADMIN_NAME", "ADMIN_PASSWORD", database, admin_role)
    cores.each(config.core_count(port), _ => {
      http.serve(
        host,
        port,
        http_config,
        sign_in,
        http.coded_errors,
        add_routes,
        store: database.upkeep(),
      )
    })
  }
}
