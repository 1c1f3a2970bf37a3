// Where each serial number is, and its history.
import error
import json { Json }
import server/http { Request, SignedIn }
import server/verbs { Verbs }
import ./pages { Page, Wanted }
import /src/parts { Event, Part, Status }
import /src/serial_numbers { Serial }
import /src/state { database, State }
import /src/values { Code }

pub fn add_routes(edit router: http.Router<Text>) {
  router.read("GET /orders/:id/parts", list_of_order)
  router.read("GET /parts/:id", show)
  router.read("GET /parts/:id/history", history)
}

pub data PartView {
  serial: Text,
  order: Text,
  status: Status,
  operations_done: Int,
  types_left: List<Text>,
  held_for: List<Text>,
}

pub PartView is Json { writes_null = true }

pub fn view(state: State, serial: Str, part: Part) -> PartView {
  PartView {
    serial,
    order: part.order,
    status: part.status(),
    operations_done: part.operation,
    types_left: parts.types_left(state, part),
    held_for: if part.is_held { parts.held_for(state, serial) } else { [] },
  }
}

pub fn find_view(state: State, serial: Str) -> PartView {
  view(state, serial, error.found(state.parts.get(serial)))
}

fn list_of_order(_: SignedIn<Text>, request: Request, id: Code, wanted: Wanted) -> Page<PartView> {
  database.read(request, state => {
    if not state.orders.has(id) { fail error.not_found() }
    rows = state.parts.all_with_key(it => it.order, id)
    pages.of(rows.page(wanted.from, wanted.limit, (serial, part) => view(state, serial, part)))
  })
}

fn show(_: SignedIn<Text>, request: Request, id: Serial) -> PartView {
  database.read(request, state => find_view(state, id))
}

data EntryView is Json { at: Moment, by: Text, event: Event }

fn history(_: SignedIn<Text>, request: Request, id: Serial, wanted: Wanted) -> Page<EntryView> {
  database.read(request, state => {
    if not state.parts.has(id) { fail error.not_found() }
    pages.of(state.history.all().under(id).page(wanted.from, wanted.limit, (_, entry) => {
      EntryView { at: entry.stamp.at, by: entry.stamp.by, event: entry.event }
    }))
  })
}
