// The setters' list of tools to replace.
import error
import json { Json }
import server/http { Request, Response, SignedIn }
import server/verbs { Verbs }
import ./pages { Page, Wanted }
import /src/access
import /src/state { database, State }
import /src/tool_changes { Reason, ToolChange }
import /src/tools
import /src/values { Stamp }

pub fn add_routes(edit router: http.Router<Text>) {
  router.read("GET /tool-changes", list_open)
  router.read("GET /tool-changes/:id", show)
  router.write("POST /tool-changes/:id/close", close)
}

data ChangeView {
  id: Text,
  machine: Text,
  tool: Text,
  tool_type: Text,
  reason: Reason,
  opened_at: Moment,
  is_in_use: Bool,  // the machine's job has yet to finish with the tool
  closed: Stamp?,
  replacement: Text?,
}

ChangeView is Json { writes_null = true }

fn view(state: State, id: Str, change: ToolChange) -> ChangeView {
  tool = tools.stored(state, change.tool)
  ChangeView {
    id,
    machine: change.machine,
    tool: change.tool,
    tool_type: tool.tool_type,
    reason: change.reason,
    opened_at: change.opened_at,
    is_in_use: tool.machine == change.machine and tool.reserved_minutes > 0,
    closed: change.closed,
    replacement: change.replacement,
  }
}

fn find_view(state: State, id: Str) -> ChangeView {
  view(state, id, error.found(state.tool_changes.get(id)))
}

fn list_open(_: SignedIn<Text>, request: Request, wanted: Wanted) -> Page<ChangeView> {
  database.read(request, state => {
    rows = state.tool_changes.all_by(it => it.open)
    pages.of(rows.page(wanted.from, wanted.limit, (id, change) => view(state, id, change)))
  })
}

fn show(_: SignedIn<Text>, request: Request, id: Str) -> ChangeView {
  database.read(request, state => find_view(state, id))
}

data Closing is Json { replacement: Text? }

fn close(caller: SignedIn<Text>, request: Request, id: Str, closing: Closing) -> Response {
  database.write(request, caller, (state, tx) => {
    tool_changes.close(edit state, access.permit(state, tx, :keep_tools), id, closing.replacement)
    http.json_of(200, find_view(state, id))
  })
}
