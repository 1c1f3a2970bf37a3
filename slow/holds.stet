// Breaks 110 tools with the longest ids, which have each cut the same 9,500 parts.
import exec
import json { Json }
import /test/shop { Operation, hire_staff, start }

data Part { held_for: List<Text> }
data Page is Json { items: List<Part>, next: Text? }

fn main() {
  server = start()
  shop = hire_staff()
  var tools = List<Text>(), operations = List<Operation>()
  for (name, count) in [("drill", 50), ("mill", 50), ("tap", 10)] {
    (ids, operation) = shop.set_up_operation(name, count)
    tools.append(ids)
    operations.push(operation)
  }

  shop.enter("A", 9_500, operations)
  while shop.claim_job(tools) is some(job) { shop.finish_job(job) }
  for tool in tools { _ = shop.setter.post("/tools/{tool}/breakage", :json(`{}`)) }

  var from = "", held = 0
  loop {
    page = shop.planner.get_json<Page>("/holds?limit=500&from={from}")
    held += page.items.count(part => part.held_for == tools)
    from = page.next else break
  }

  if held != 9_500 { panic("only {held} parts have every hold") }
  if exec.stop(server, :term, 10s) is not :exited(0) { panic("the server didn't stop cleanly") }
}
