// Planners enter orders, add parts to them, split them and pause them.
import error
import format { Flat }
import json { Json }
import time
import server/http { Request, Response, SignedIn }
import server/verbs { Verbs }
import ./pages { Page, Wanted }
import /src/access
import /src/orders { Label, Operation, Operations, Order, Quantity }
import /src/parts { Status }
import /src/state { database, State }
import /src/values { Code }
import ../entering
import ../splitting
import ../pausing

pub fn add_routes(edit router: http.Router<Text>) {
  router.write("POST /orders", enter)
  router.read("GET /orders", list)
  router.read("GET /orders/:id", show)
  router.write("POST /orders/:id/parts", add_parts)
  router.write("POST /orders/:id/split", split)
  router.write("POST /orders/:id/pause", pause)
  router.write("POST /orders/:id/unpause", unpause)
}

data OrderView {
  id: Text,
  product: Text,
  due: time.Date,
  split_from: Text?,
  is_paused: Bool,
  quantity: Int,
  parts: Map<Text, Int>,  // how many have each status
  operations: List<Operation>,
}

OrderView is Json { writes_null = true }

fn view(state: State, id: Str, order: Order) -> OrderView {
  OrderView {
    id,
    product: order.product,
    due: order.due,
    split_from: order.split_from,
    is_paused: order.is_paused,
    quantity: state.parts.count_by(it => it.order, id),
    parts: Map.of(Status.all, status => {
      (copy status.name, state.parts.count_by(it => it.status, (status.name, id)))
    }),
    operations: order.operations,
  }
}

fn find_view(state: State, id: Str) -> OrderView {
  view(state, id, error.found(state.orders.get(id)))
}

data NewOrder is Json {
  id: Code,
  product: Label,
  due: time.Date,
  quantity: Quantity,
  operations: Operations,
}

fn enter(caller: SignedIn<Text>, request: Request, new: NewOrder) -> Response {
  database.write(request, caller, (state, tx) => {
    stamp = access.permit(state, tx, :plan)
    order = Order { product: new.product, due: new.due, operations: new.operations }
    entering.enter(edit state, stamp, new.id, order, new.quantity)
    http.json_of(201, find_view(state, new.id))
  })
}

fn list(_: SignedIn<Text>, request: Request, wanted: Wanted) -> Page<OrderView> {
  database.read(request, state => {
    rows = state.orders.all()
    pages.of(rows.page(wanted.from, wanted.limit, (id, order) => view(state, id, order)))
  })
}

fn show(_: SignedIn<Text>, request: Request, id: Code) -> OrderView {
  database.read(request, state => find_view(state, id))
}

data Addition is Json { quantity: Quantity }
data GrownOrder is Json { order: Flat<OrderView>, added: List<Text> }

fn add_parts(caller: SignedIn<Text>, request: Request, id: Code, new: Addition) -> Response {
  database.write(request, caller, (state, tx) => {
    added = entering.add_parts(edit state, access.permit(state, tx, :plan), id, new.quantity)
    http.json_of(201, GrownOrder { order: Flat(find_view(state, id)), added })
  })
}

data Split is Json { id: Code, due: time.Date, quantity: Quantity }

fn split(caller: SignedIn<Text>, request: Request, id: Code, new: Split) -> Response {
  database.write(request, caller, (state, tx) => {
    splitting.split(edit state, access.permit(state, tx, :plan), id, new.id, new.due, new.quantity)
    http.json_of(201, find_view(state, new.id))
  })
}

fn pause(caller: SignedIn<Text>, request: Request, id: Code) -> Response {
  set_paused(caller, request, id, true)
}

fn unpause(caller: SignedIn<Text>, request: Request, id: Code) -> Response {
  set_paused(caller, request, id, false)
}

fn set_paused(caller: SignedIn<Text>, request: Request, id: Code, paused: Bool) -> Response {
  database.write(request, caller, (state, tx) => {
    _ = access.permit(state, tx, :plan)
    pausing.set_paused(edit state, id, paused)
    http.json_of(200, find_view(state, id))
  })
}
