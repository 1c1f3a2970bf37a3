// Checks of tools, breakages, and the parts that they send to inspectors.
import error
import json { Json }
import server/http { Request, Response, SignedIn }
import server/verbs { Verbs }
import ./pages { Page, Wanted }
import ./part_routes { PartView }
import ./tool_routes
import /src/access
import /src/breakages
import /src/inspection
import /src/parts { Release, Rework, Scrap, Status }
import /src/serial_numbers { Serial }
import /src/state { database }
import /src/tool_changes
import /src/values { Code }

pub fn add_routes(edit router: http.Router<Text>) {
  router.write("POST /tools/:id/checks", record_check)
  router.write("POST /tools/:id/checks/withdraw", withdraw_checks)
  router.read("GET /tools/:id/checks", list_checks)
  router.write("POST /tools/:id/breakage", record_breakage)
  router.read("GET /holds", list_holds)
  router.write("POST /parts/:id/release", release)
  router.write("POST /parts/:id/scrap", scrap)
  router.write("POST /parts/:id/rework", send_back)
}

data NewCheck is Json { cuts: Size? }

fn record_check(caller: SignedIn<Text>, request: Request, id: Code, new: NewCheck) -> Response {
  database.write(request, caller, (state, tx) => {
    breakages.record_good_check(edit state, access.permit_check(state, tx, id), id, new.cuts)
    http.json_of(200, tool_routes.find_view(state, id))
  })
}

fn withdraw_checks(caller: SignedIn<Text>, request: Request, id: Code, new: NewCheck) -> Response {
  database.write(request, caller, (state, tx) => {
    stamp = access.permit(state, tx, :inspect)
    tx.allow_when_full()
    breakages.withdraw_checks(edit state, stamp, id, new.cuts)
    http.json_of(200, tool_routes.find_view(state, id))
  })
}

data CheckView is Json { at: Moment, by: Text, cuts: Int, is_withdrawal: Bool }

fn list_checks(_: SignedIn<Text>, request: Request, id: Code, wanted: Wanted) -> Page<CheckView> {
  database.read(request, state => {
    if not state.tools.has(id) { fail error.not_found() }
    pages.of(state.checks.all().under(id).page(wanted.from, wanted.limit, (_, row) => {
      CheckView {
        at: row.stamp.at,
        by: row.stamp.by,
        cuts: row.cuts,
        is_withdrawal: row.is_withdrawal,
      }
    }))
  })
}

fn record_breakage(caller: SignedIn<Text>, request: Request, id: Code) -> Response {
  database.write(request, caller, (state, tx) => {
    stamp = access.permit_breakage(state, tx, id)
    tx.allow_when_full()
    breakages.record_breakage(edit state, stamp, id)
    tool_changes.request(edit state, edit tx, id)
    http.json_of(200, tool_routes.find_view(state, id))
  })
}

fn list_holds(_: SignedIn<Text>, request: Request, wanted: Wanted) -> Page<PartView> {
  database.read(request, state => {
    rows = state.parts.all_by(it => it.status).under(Status.held.name)
    pages.of(
      rows.page(wanted.from, wanted.limit, (serial, part) => part_routes.view(state, serial, part))
    )
  })
}

fn release(caller: SignedIn<Text>, request: Request, id: Serial, verdict: Release) -> Response {
  database.write(request, caller, (state, tx) => {
    inspection.release(edit state, access.permit(state, tx, :inspect), id, verdict)
    http.json_of(200, part_routes.find_view(state, id))
  })
}

fn scrap(caller: SignedIn<Text>, request: Request, id: Serial, verdict: Scrap) -> Response {
  database.write(request, caller, (state, tx) => {
    inspection.scrap(edit state, access.permit(state, tx, :inspect), id, verdict)
    http.json_of(200, part_routes.find_view(state, id))
  })
}

fn send_back(caller: SignedIn<Text>, request: Request, id: Serial, rework: Rework) -> Response {
  database.write(request, caller, (state, tx) => {
    inspection.send_back(edit state, access.permit(state, tx, :inspect), id, rework)
    http.json_of(200, part_routes.find_view(state, id))
  })
}
