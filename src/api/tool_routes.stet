// Planners say how long each type of tool may cut, and setters register the tools.
import error
import json { Json }
import server/http { Request, Response, SignedIn }
import server/verbs { Verbs }
import ./pages { Page, Wanted }
import /src/access
import /src/state { database, State }
import /src/tools { Tool }
import /src/values { Code, Minutes, Span, Stamp, Wear }

pub fn add_routes(edit router: http.Router<Text>) {
  router.write("PUT /tool-types/:id", set_type)
  router.read("GET /tool-types", list_types)
  router.write("POST /tools", register)
  router.read("GET /tools", list)
  router.read("GET /tools/:id", show)
  router.read("GET /tools/:id/cuts", list_cuts)
}

data Life is Json { allowed_minutes: Span }
data TypeView is Json { id: Text, allowed_minutes: Minutes }

fn set_type(caller: SignedIn<Text>, request: Request, id: Code, life: Life) -> Response {
  database.write(request, caller, (state, tx) => {
    tools.set_allowed_minutes(edit state, access.permit(state, tx, :plan), id, life.allowed_minutes)
    http.json_of(200, TypeView { id, allowed_minutes: life.allowed_minutes })
  })
}

fn list_types(_: SignedIn<Text>, request: Request, wanted: Wanted) -> Page<TypeView> {
  database.read(request, state => {
    pages.of(state.tool_types.all().page(wanted.from, wanted.limit, (id, tool_type) => {
      TypeView { id, allowed_minutes: tool_type.allowed_minutes }
    }))
  })
}

pub data ToolView {
  id: Text,
  tool_type: Text,
  allowed_minutes: Minutes,
  used_minutes: Minutes,
  reserved_minutes: Minutes,
  free_minutes: Minutes,
  machine: Text?,
  cuts: Int,
  checked_cuts: Int,
  broken: Stamp?,
}

pub ToolView is Json { writes_null = true }

fn view(state: State, id: Str, tool: Tool) -> ToolView {
  ToolView {
    id,
    tool_type: tool.tool_type,
    allowed_minutes: tools.allowed_minutes(state, tool.tool_type),
    used_minutes: tool.used_minutes,
    reserved_minutes: tool.reserved_minutes,
    free_minutes: tools.free_minutes(state, tool),
    machine: tool.machine,
    cuts: tool.cut_count,
    checked_cuts: tool.checked_cuts,
    broken: tool.broken,
  }
}

data NewTool is Json { id: Code, tool_type: Code, used_minutes: Wear = 0 }

fn register(caller: SignedIn<Text>, request: Request, new: NewTool) -> Response {
  database.write(request, caller, (state, tx) => {
    _ = access.permit(state, tx, :keep_tools)
    tools.register(edit state, new.id, new.tool_type, new.used_minutes)
    http.json_of(201, find_view(state, new.id))
  })
}

fn list(_: SignedIn<Text>, request: Request, wanted: Wanted) -> Page<ToolView> {
  database.read(request, state => {
    pages.of(state.tools.all().page(wanted.from, wanted.limit, (id, tool) => view(state, id, tool)))
  })
}

fn show(_: SignedIn<Text>, request: Request, id: Code) -> ToolView {
  database.read(request, state => find_view(state, id))
}

pub fn find_view(state: State, id: Str) -> ToolView {
  view(state, id, error.found(state.tools.get(id)))
}

data CutView is Json { number: Int, serial: Text, job: Text, at: Moment }

fn list_cuts(_: SignedIn<Text>, request: Request, id: Code, wanted: Wanted) -> Page<CutView> {
  database.read(request, state => {
    if not state.tools.has(id) { fail error.not_found() }
    pages.of(state.cuts.all().under(id).page(wanted.from, wanted.limit, ((_, position), cut) => {
      CutView { number: position + 1, serial: cut.serial, job: cut.job, at: cut.at }
    }))
  })
}
