// Runs random shifts, and compares the shop with a plain model that's written from SPEC.md and
// NOTES.md. The model's minutes are in hundredths.
import error
import sim
import server/saved_state { Tx }
import server/store
import ./access { Account }
import ./breakages
import ./cuts { SentCut }
import ./dispatch
import ./fixtures { date_of, stamp }
import ./inspection
import ./jobs
import ./orders { Need, Operation, Order }
import ./parts { Event, Release, Rework, Scrap }
import ./progress { Progress }
import ./state { State }
import ./tool_changes { Reason }
import ./tools
import ./values { Minutes, Stamp }
import ./entering
import ./splitting
import ./pausing

const machines: List<Text> = ["cell-1", "cell-2"]
const tool_types: List<Text> = ["drill", "mill", "tap"]

// These often use a tool up exactly, or miss by a hundredth.
const lives: List<Int> = [1000, 1000, 999, 1500, 300]
const spans: List<Int> = [1, 100, 250, 333, 334]

data ModelTool {
  tool_type: Text,
  used: Int,
  machine: Text? = none,
  is_broken: Bool = false,
  serials_cut: List<Text> = [],
  checks: List<ModelCheck> = [],
}

data ModelCheck { cuts: Int, is_withdrawal: Bool = false }

// Whether some check saw this cut, and no withdrawal since has said that it didn't.
fn ModelTool.is_vouched_for(self, position: Int) -> Bool {
  any at in 0..@checks.size {
    not @checks[at].is_withdrawal
      and position < @checks[at].cuts
      and @checks[at..].all(later => not later.is_withdrawal or position < later.cuts)
  }
}

fn ModelTool.checked_cuts(self) -> Size {
  List.filled_by(@serials_cut.size, position => @is_vouched_for(position)).count(it => it)
}

// For each operation, `routing` has the minutes that it takes from each type of tool.
data ModelOrder { due_day: Int, routing: List<List<(Text, Int)>>, is_paused: Bool = false }

data ModelPart {
  order: Text,
  operations_done: Int = 0,
  types_done: List<Text> = [],  // in the next operation
  job: Text? = none,
  cuts_left: Map<Text, Int> = Map(),  // minutes, by tool
  held_for: List<Text> = [],
  is_scrapped: Bool = false,
  history: List<Text>,
}

data ModelJob {
  machine: Text,
  operation: Int,
  planned: List<SentCut>,
  needs: Map<Text, Int>,  // the order's minutes, by type of tool
  reported: List<SentCut> = [],
  is_stopped: Bool = false,
  lacks_cut_keys: Bool = false,
}

data Model {
  lives: Map<Text, Int> = Map(),
  tools: Map<Text, ModelTool> = Map(),
  orders: Map<Text, ModelOrder> = Map(),
  parts: Map<Text, ModelPart> = Map(),
  jobs: Map<Text, ModelJob> = Map(),
  tool_changes: Map<(Text, Text), Reason> = Map(),  // those open, by machine and tool
}

fn Model.status(self, part: ModelPart) -> Str {
  if part.is_scrapped { return "scrapped" }
  if not part.held_for.is_empty() { return "held" }
  if part.job is not none { return "machining" }
  if part.operations_done < @orders[part.order].routing.size { "waiting" } else { "finished" }
}

fn Model.needs_left(self, part: ModelPart) -> List<(Text, Int)> {
  if part.is_scrapped { return [] }
  needs = @orders[part.order].routing.get(part.operations_done) else return []
  needs.filter(((tool_type, _)) => not part.types_done.has(tool_type))
}

fn Model.serials_where(self, is_wanted: fn(ModelPart) -> Bool) -> List<Text> {
  @parts.keys().filter(serial => is_wanted(@parts[serial])).sorted()
}

fn Model.is_running(self, job: Str) -> Bool { @parts.any((_, part) => part.job == job) }

fn Model.reserved(self, tool: Str) -> Int {
  @parts.values().sum(part => part.cuts_left.get(tool) else 0)
}

fn Model.can_move(self, tool: Str, machine: Str?) -> Bool {
  @tools[tool].machine == machine or @reserved(tool) == 0
}

fn Model.hold(edit self, serial: Str, tool: Str) {
  edit part = @parts[serial]
  if part.held_for.has(tool) { return }
  part.held_for.push(tool)
  part.history.push("held {tool}")
}

fn Model.ask_for_change(edit self, id: Str) {
  machine = copy @tools[id].machine else return
  @tool_changes[(machine, id)] = if @tools[id].is_broken { :broken } else { :worn }
}

data Plan { parts: Map<Text, Map<Text, Int>> = Map(), spent_types: Set<Text> = Set() }

// Gives the waiting parts their tools one at a time, until some type has no copy that could cut
// the next.
fn Model.plan(self, loaded: [Text], most: Int) -> Plan {
  var plan = Plan {}
  offered = @serials_where(part => @status(part) == "waiting" and not @orders[part.order].is_paused)
  waiting = offered.sorted_by(serial => {
    part = @parts[serial]
    (@orders[part.order].due_day, copy part.order, -part.operations_done, @needs_left(part).size)
  })

  groups = waiting.group_by(serial => {
    part = @parts[serial]
    (copy part.order, part.operations_done, @needs_left(part))
  })

  for (_, _, needs), group in groups {
    is_set_up = needs.all(((tool_type, minutes)) => {
      minutes <= @lives[tool_type] and loaded.any(id => @tools[id].tool_type == tool_type)
    })

    if not is_set_up { continue }
    var trial = copy @tools
    for serial in group {
      var chosen = Map<Text, Int>()
      for (tool_type, minutes) in needs {
        able = loaded.filter(id => {
          trial[id].tool_type == tool_type
            and not trial[id].is_broken
            and trial[id].used + minutes <= @lives[tool_type]
        })

        match able.min_by(id => (-trial[id].used, copy id)) {
          some(id) => chosen[id] = minutes
          none => plan.spent_types.add(tool_type)
        }
      }

      if chosen.size < needs.size or plan.parts.size == most { break }
      for id, minutes in chosen { trial[id].used += minutes }
      plan.parts[serial] = chosen
    }

    if not plan.parts.is_empty() { break }
  }

  plan
}

// The real state and the model, which take each step together. Steps are tried whether or not
// they're allowed, and the two have to refuse the same ones.
type Shift { state: State = State {}, model: Model = Model {}, tx: Tx }

// Makes a change as the store would. Returns false if it's refused.
fn Shift.change(edit self, make_edit: fn(edit State, edit Tx) fails error.Error) -> Bool {
  var after = copy @state, rules_tx = saved_state.fake_tx("ida", Moment.epoch())
  make_edit(edit after, edit @tx) catch _ { return false }
  saved_state.run_rules(@state, after, edit rules_tx)
  expect (rules_tx.broken_rule?.text() else "") == ""
  @state = after
  true
}

fn Shift.allow(edit self, tool_type: Str, life: Int) {
  expect @change(
    (state, _) => tools.set_allowed_minutes(edit state, stamp(), tool_type, Minutes.units(life))
  )
  @model.lives[tool_type] = life
  @model.stop_jobs_short_of(
    @model.tools.keys().filter(id => @model.tools[id].tool_type == tool_type)
  )
}

// Sets a limit to just what a busy tool needs, or a hundredth less. It's then put back, so that the
// shop doesn't run out of work.
fn Shift.try_tight_limit(edit self) {
  busy = @model.tools.keys().filter(id => @model.reserved(id) > 0)
  if busy.is_empty() { return }
  id = sim.one_of(busy)
  tool = copy @model.tools[id]
  life = @model.lives[tool.tool_type]
  @allow(tool.tool_type, max(tool.used + @model.reserved(id) - Sim.below(2), 1))
  @compare()
  @allow(tool.tool_type, life)
}

fn Shift.add_tool(edit self, tool_type: Str) {
  (id, used) = ("{tool_type}{@model.tools.size}", sim.one_of([0, 0, 0, 1, 500, 1100]))
  expect @change((state, _) => tools.register(edit state, id, tool_type, Minutes.units(used)))
  @model.tools[id] = ModelTool { tool_type, used }
}

fn random_needs() -> List<(Text, Int)> {
  first = Sim.below(3)
  List.filled_by(1 + Sim.below(3), i => (copy tool_types[(first + i) % 3], sim.one_of(spans)))
}

// A new order may sort before or after the others, and is often due on the same day as one.
fn Shift.new_order_id(self) -> Text { "{sim.one_of(["A", "B", "C"])}{@model.orders.size}" }

fn Shift.enter_order(edit self) {
  (id, quantity) = (@new_order_id(), 1 + Sim.below(9))
  expected = ModelOrder {
    due_day: Sim.below(3),
    routing: List.filled_by(1 + Sim.below(3), _ => random_needs()),
  }

  operations = expected.routing.map(needs => Operation {
    name: "cut",
    tools: needs.map(((tool_type, minutes)) => Need { tool_type, minutes: Minutes.units(minutes) }),
  })

  order = Order { product: "plate", due: date_of(expected.due_day), operations }
  is_possible = expected.routing.all(needs => {
    needs.all(((tool_type, minutes)) => minutes <= @model.lives[tool_type])
  })

  expect @change((state, _) => entering.enter(edit state, stamp(), id, order, quantity))
    == is_possible
  if not is_possible { return }
  @model.orders[id] = expected
  for i in 1..=quantity {
    @model.parts["{id}-0000{i}"] = ModelPart { order: id, history: ["entered {id}"] }
  }
}

// Counts on from the order's last part, past any numbers that other orders have.
fn Shift.add_parts(edit self, id: Str) {
  quantity = 1 + Sim.below(3)
  last = copy @model.serials_where(part => part.order == id).last() else panic("it has no part")
  var number = last.last_bytes(5).to_int() else panic("it has no number")
  var expected = List<Text>(), added = List<Text>()
  while expected.size < quantity {
    number += 1
    serial = "{last[..last.size - 5]}{number.zero_pad(5)}"
    if @model.parts.has(serial) { continue }
    @model.parts[serial] = ModelPart { order: id, history: ["entered {id}"] }
    expected.push(serial)
  }

  expect @change((state, _) => added = entering.add_parts(edit state, stamp(), id, quantity))
  expect added == expected
}

fn Shift.split_order(edit self, id: Str) {
  (new_id, due_day, quantity) = (@new_order_id(), Sim.below(3), 1 + Sim.below(4))
  waiting = @model.serials_where(part => part.order == id and @model.status(part) == "waiting")
  is_allowed =
    quantity <= waiting.size and quantity < @model.parts.count((_, part) => part.order == id)
  expect is_allowed == @change(
    (state, _) => splitting.split(edit state, stamp(), id, new_id, date_of(due_day), quantity)
  )
  if not is_allowed { return }

  @model.orders[new_id] = ModelOrder { ..@model.orders[id], due_day }
  for serial in waiting[waiting.size - quantity..] {
    @model.parts[serial].order = new_id
    @model.parts[serial].history.push("moved {new_id}")
  }
}

fn Shift.set_paused(edit self, id: Str, paused: Bool) {
  expect @change((state, _) => pausing.set_paused(edit state, id, paused))
  @model.orders[id].is_paused = paused
}

fn Shift.claim_job(edit self, machine: Str) {
  most = 1 + Sim.below(6)
  loaded = @model.tools.keys().filter(id => {
    if @model.reserved(id) == 0 { Sim.below(3) > 0 } else { Sim.below(12) == 0 }
  })

  is_allowed = loaded.all(id => @model.can_move(id, machine))
    and not @model.jobs.any((id, job) => job.machine == machine and @model.is_running(id))
  var claimed: Text? = none
  expect is_allowed == @change((state, tx) => {
    claimed = dispatch.claim_job(edit state, edit tx, stamp(machine), loaded, most)
  })

  if not is_allowed { return }
  plan = @model.plan(loaded, most)
  for id in @model.tools.keys() {
    edit tool = @model.tools[id]
    if tool.machine == machine { tool.machine = none }
    if not loaded.has(id) { continue }
    tool.machine = machine
    if tool.is_broken or plan.spent_types.has(tool.tool_type) { @model.ask_for_change(id) }
  }

  expect (claimed is none) == plan.parts.is_empty()
  job = claimed else return
  var planned = List<SentCut>()
  for serial, chosen in plan.parts {
    edit part = @model.parts[serial]
    (part.job, part.cuts_left) = (job, chosen)
    part.history.push("assigned {job} {machine}")
    for tool, _ in chosen { planned.push(SentCut { serial, tool }) }
  }

  first = @model.parts[planned[0].serial]
  needs = Map.of_pairs(@model.orders[first.order].routing[first.operations_done])
  @model.jobs[job] = ModelJob { machine, operation: first.operations_done, planned, needs }
}

// Usually a planned cut, but often one by another copy or type, and sometimes of any part or tool.
fn Model.random_cut(self, job: Str) -> SentCut {
  cut = sim.one_of(@jobs[job].planned)
  copies = @tools.keys().filter(id => @tools[id].tool_type == @tools[cut.tool].tool_type)
  match Sim.below(40) {
    0 => SentCut { ..cut, serial: sim.one_of(@parts.keys()) }
    1 => SentCut { ..cut, tool: sim.one_of(@tools.keys() + ["unregistered"]) }
    2..=9 => SentCut { ..cut, tool: sim.one_of(copies) }
    10..=13 => SentCut {
      ..cut,
      tool: sim.one_of(@tools.keys().filter(id => @jobs[job].needs.has(@tools[id].tool_type))),
    }
    else => cut
  }
}

// A report may repeat cuts, from itself or from earlier ones.
fn Shift.report(edit self, job: Str) {
  sent = List.filled_by(1 + Sim.below(6), _ => @model.random_cut(job))
  is_allowed = sent.all(cut => {
    @model.jobs[job].planned.any(planned => planned.serial == cut.serial)
      and @model.tools.get(cut.tool) is some(tool)
      and @model.jobs[job].needs.has(tool.tool_type)
  })

  var without_history = copy @state
  without_history.history = store.Table()
  expect @change((state, _) => cuts.report(edit state, stamp(), job, sent)) == is_allowed
  if not is_allowed { return }

  // A history can be of any length, so a report has to find its repeats without reading one.
  if not @model.jobs[job].lacks_cut_keys {
    cuts.report(edit without_history, stamp(), job, sent)
    expect without_history.cuts.size() == @state.cuts.size()
  }

  for cut in sent { @model.cut(job, cut) }
  @model.stop_jobs_short_of(sent.map(cut => copy cut.tool))
}

fn Model.counts_late(self, job: Str, part: ModelPart) -> Bool {
  stop = part.history.find("returned {job}") else return false
  part.operations_done == @jobs[job].operation
    and not part.history[stop..].any(
      entry => entry.cut(' ').0 is "assigned" | "sent_back" | "scrapped"
    )
}

fn Model.cut(edit self, job: Str, cut: SentCut) {
  if @jobs[job].reported.has(cut) { return }
  @jobs[job].reported.push(cut)
  tool_type = copy @tools[cut.tool].tool_type
  minutes = @jobs[job].needs[tool_type]
  counts = @parts[cut.serial].job == job or @counts_late(job, @parts[cut.serial])

  edit part = @parts[cut.serial]
  part.history.push("cut {cut.tool} {job} {minutes}")
  if counts {
    part.cuts_left.retain((id, _) => @tools[id].tool_type != tool_type)
    part.types_done.push_unique(tool_type)
    if part.types_done.size == @jobs[job].needs.size {
      (part.job, part.types_done) = (none, [])
      part.operations_done += 1
    }
  }

  edit tool = @tools[cut.tool]
  tool.used += minutes
  tool.serials_cut.push(cut.serial)
  if tool.is_broken { @hold(cut.serial, cut.tool) }
}

fn Model.stop_jobs_short_of(edit self, ids: [Text]) {
  short = ids.filter(id => @tools[id].used + @reserved(id) > @lives[@tools[id].tool_type])
  for job in @jobs.keys() {
    if @parts.any((_, part) => part.job == job and short.any(id => part.cuts_left.has(id))) {
      @stop(job)
    }
  }
}

fn Model.stop(edit self, job: Str) {
  @jobs[job].is_stopped = true
  for serial in @serials_where(part => part.job == job) {
    edit part = @parts[serial]
    (part.job, part.cuts_left) = (none, Map())
    part.history.push("returned {job}")
  }
}

// Leaves a job as saved/0002 has it.
fn Shift.drop_cut_keys(edit self, id: Str) {
  expect @state.jobs.update(id, job => { job.has_cut_keys = false })
  for key in @state.cut_keys.all().under(id).keys() { @state.cut_keys.remove(key) }
  @model.jobs[id].lacks_cut_keys = true
}

// Leaves a running job as saved/0003 has it, which kept no progress and planned every type.
fn Shift.drop_progress(edit self, id: Str) {
  (planned, needs) = (@model.jobs[id].planned, @model.jobs[id].needs)
  is_whole = planned.count(cut => cut.serial == planned[0].serial) == needs.size
  if not (is_whole and @model.is_running(id)) { return }

  expect @state.jobs.update(id, job => { job.operation_position = none })
  for serial in @model.serials_where(part => part.job == id) {
    expect @state.parts.update(serial, part => { part.progress = Progress {} })
  }
}

fn Shift.stop_job(edit self, job: Str) {
  is_allowed = @model.is_running(job)
  expect @change((state, _) => jobs.stop(edit state, stamp(), job)) == is_allowed
  if is_allowed { @model.stop(job) }
}

// A late check may have seen fewer cuts than an earlier one, or claim one that wasn't made.
fn Shift.check_tool(edit self, id: Str) {
  made = @model.tools[id].serials_cut.size
  seen: Size? = match Sim.below(6) {
    0 => none
    1..=2 => made
    else => Sim.below(made + 2)
  }

  by = if Sim.below(3) == 0 { "ida" } else { copy @model.tools[id].machine else "sam" }
  is_allowed = not @model.tools[id].is_broken and seen is some(count) and count <= made
  expect is_allowed
    == @change((state, _) => breakages.record_good_check(edit state, stamp(by), id, seen))
  if is_allowed and seen is some(count) { @model.tools[id].checks.push(ModelCheck { cuts: count }) }
}

fn Shift.withdraw_checks(edit self, id: Str) {
  was = copy @model.tools[id]
  seen: Size? = if Sim.below(10) == 0 { none } else { Sim.below(was.checked_cuts() + 2) }
  is_allowed = seen is some(count) and count <= was.checked_cuts()
  expect is_allowed
    == @change((state, _) => breakages.withdraw_checks(edit state, stamp(), id, seen))
  if not is_allowed { return }
  cuts = seen else return

  @model.tools[id].checks.push(ModelCheck { cuts, is_withdrawal: true })
  if not was.is_broken { return }
  for serial in was.serials_cut[cuts..was.checked_cuts()] {
    if not @model.parts[serial].history.has("released {id}") { @model.hold(serial, id) }
  }
}

fn Shift.break_tool(edit self, id: Str) {
  tool = copy @model.tools[id]
  expect tool.is_broken != @change((state, tx) => {
    breakages.record_breakage(edit state, stamp(), id)
    tool_changes.request(edit state, edit tx, id)
  })

  if tool.is_broken { return }
  @model.tools[id].is_broken = true
  @model.ask_for_change(id)
  for position, serial in tool.serials_cut {
    if not tool.is_vouched_for(position) { @model.hold(serial, id) }
  }
}

fn Shift.release(edit self, serial: Str, tool: Str) {
  is_allowed = @model.parts[serial].held_for.has(tool) and not @model.parts[serial].is_scrapped
  expect is_allowed
    == @change((state, _) => inspection.release(edit state, stamp(), serial, Release { tool }))
  if not is_allowed { return }
  @model.parts[serial].held_for.retain(other => other != tool)
  @model.parts[serial].history.push("released {tool}")
}

fn Shift.scrap(edit self, serial: Str) {
  is_allowed = @model.parts[serial].job is none and not @model.parts[serial].is_scrapped
  expect is_allowed
    == @change((state, _) => inspection.scrap(edit state, stamp(), serial, Scrap {}))
  if not is_allowed { return }
  @model.parts[serial].is_scrapped = true
  @model.parts[serial].history.push("scrapped")
}

// Usually names an operation that the part has reached, and some of its types.
fn Model.random_rework(self, part: ModelPart) -> Rework {
  routing = @orders[part.order].routing
  if Sim.below(5) == 0 {
    named = List.filled_by(Sim.below(3), _ => copy sim.one_of(tool_types))
    return Rework { operation: Sim.below(routing.size + 2), tool_types: named }
  }

  position = Sim.below(min(part.operations_done + 1, routing.size))
  named = List.filled_by(1 + Sim.below(3), _ => copy sim.one_of(routing[position]).0)
  Rework { operation: position + 1, tool_types: Set.of(named).keys() }
}

fn Shift.send_back(edit self, serial: Str) {
  was = copy @model.parts[serial]
  rework = @model.random_rework(was)
  needs = copy @model.orders[was.order].routing.get(rework.operation - 1) else []
  types = needs.map(((tool_type, _)) => copy tool_type)
  is_allowed = not rework.tool_types.is_empty()
    and types.count(tool_type => rework.tool_types.has(tool_type)) == rework.tool_types.size
    and not was.is_scrapped
    and was.job is none
    and rework.operation <= was.operations_done + 1
  expect is_allowed
    == @change((state, _) => inspection.send_back(edit state, stamp(), serial, rework))
  if not is_allowed { return }

  edit part = @model.parts[serial]
  if rework.operation <= was.operations_done {
    (part.operations_done, part.types_done) = (rework.operation - 1, types)
  }

  part.types_done.retain(tool_type => not rework.tool_types.has(tool_type))
  part.history.push("sent_back {rework.operation} {rework.tool_types}")
}

fn Shift.close_tool_change(edit self, machine: Str, old_id: Str) {
  (id, _) = @state.tool_changes.find(it => it.open, (machine, old_id)) else panic("it isn't open")
  old_tool = copy @model.tools[old_id]
  copies = @model.tools.keys().filter(other => @model.tools[other].tool_type == old_tool.tool_type)
  replacement: Text? = match Sim.below(4) {
    0 => none
    1 => sim.one_of(@model.tools.keys())
    else => sim.one_of(copies)
  }

  var is_allowed = old_tool.machine != machine or @model.reserved(old_id) == 0
  if replacement is some(new_id) {
    new = @model.tools[new_id]
    has_life =
      not new.is_broken and new.used + @model.reserved(new_id) < @model.lives[new.tool_type]
    is_allowed = is_allowed
      and new_id != old_id
      and copies.has(new_id)
      and has_life
      and @model.can_move(new_id, machine)
  }

  expect is_allowed
    == @change((state, _) => tool_changes.close(edit state, stamp(), id, replacement))
  if not is_allowed { return }
  @model.tool_changes.swap_remove((machine, old_id))
  if old_tool.machine == machine { @model.tools[old_id].machine = none }
  if replacement is some(new_id) { @model.tools[new_id].machine = machine }
}

fn describe(event: Event) -> Text {
  match event {
    :entered(it) => "entered {it.order}"
    :moved(it) => "moved {it.order}"
    :assigned(it) => "assigned {it.job} {it.machine}"
    :cut(it) => "cut {it.tool} {it.job} {it.minutes.units}"
    :returned(it) => "returned {it.job}"
    :held(it) => "held {it.tool}"
    :released(it) => "released {it.tool}"
    :scrapped(_) => "scrapped"
    :sent_back(it) => "sent_back {it.operation} {it.tool_types}"
  }
}

fn Shift.compare(self) {
  expect @state.parts.size() == @model.parts.size
  for serial, expected in @model.parts {
    part = parts.stored(@state, serial)
    expect parts.held_for(@state, serial) == expected.held_for
    expect part.order == expected.order and part.operation == expected.operations_done
    expect part.status().name == @model.status(expected)
    expect parts.types_left(@state, part)
      == @model.needs_left(expected).map(((tool_type, _)) => copy tool_type)
    expect (part.work_in(expected.job else "")?.tools_left else []).sorted()
      == expected.cuts_left.keys().sorted()
  }

  for id, expected in @model.tools {
    tool = tools.stored(@state, id)
    expect tool.used_minutes.units == expected.used
    expect tool.reserved_minutes.units == @model.reserved(id)
    expect tool.machine == expected.machine
    expect tool.checked_cuts == expected.checked_cuts()
    expect tool.reserved_minutes == 0
      or expected.used + tool.reserved_minutes.units <= @model.lives[expected.tool_type]
  }

  for id, expected in @model.orders { expect orders.is_paused(@state, id) == expected.is_paused }

  for id, expected in @model.jobs {
    ending = if expected.is_stopped { "stopped" } else { "finished" }
    expect jobs.stored(@state, id).status.name
      == if @model.is_running(id) { "running" } else { ending }
  }

  open = @state.tool_changes.all_by(it => it.open).values()
  expect Map.of(open, change => ((copy change.machine, copy change.tool), change.reason))
    == @model.tool_changes
}

// A machine may check the tools that it has, and report a breakage of those or any that it used.
fn Shift.compare_access(self, id: Str) {
  for machine in machines {
    tx = saved_state.fake_tx(machine, Moment.epoch())
    has_tool = @model.tools[id].machine == machine
    has_used = @model.jobs.any((_, job) => {
      job.machine == machine and job.reported.any(cut => cut.tool == id)
    })

    expect is_permitted(() => access.permit_check(@state, tx, id)) == has_tool
    expect is_permitted(() => access.permit_breakage(@state, tx, id)) == (has_tool or has_used)
  }
}

fn is_permitted(ask: fn() -> Stamp fails error.Error) -> Bool {
  _ = ask() catch _ { return false }
  true
}

// These are never rewritten, so one look at the end of a shift sees every mistake.
fn Shift.compare_records(self) {
  for serial, expected in @model.parts {
    expect @state.history.all().under(serial).values().map(entry => describe(entry.event))
      == expected.history
  }

  for id, expected in @model.tools {
    expect @state.cuts.all().under(id).values().map(cut => copy cut.serial) == expected.serials_cut
    expect @state.checks.all().under(id).values().map(check => {
      ModelCheck { cuts: check.cuts, is_withdrawal: check.is_withdrawal }
    }) == expected.checks
  }
}

// Usually picks one of `likely`, since most of the others would only be refused or do nothing.
fn pick(likely: [Text], all: [Text]) -> Text? {
  if all.is_empty() { return none }
  sim.one_of(if likely.is_empty() or Sim.below(5) == 0 { all } else { likely })
}

fn Shift.take_step(edit self) {
  (all_tools, all_jobs) = (@model.tools.keys(), @model.jobs.keys())
  tool =
    pick(all_tools.filter(id => not @model.tools[id].serials_cut.is_empty()), all_tools) else return
  job = pick(all_jobs.filter(id => @model.is_running(id)), all_jobs)
  serial = pick(@model.serials_where(part => not part.held_for.is_empty()), @model.parts.keys())
    else return
  @compare_access(tool)
  match Sim.below(56) {
    0 => @allow(sim.one_of(tool_types), sim.one_of(lives))
    1 => @enter_order()
    2 => @scrap(serial)
    3..=4 => @split_order(sim.one_of(@model.orders.keys()))
    5..=6 => @add_tool(sim.one_of(tool_types))
    7..=8 => @break_tool(tool)
    9..=10 => if job is some(id) { @stop_job(id) }
    11..=14 => @check_tool(tool)
    15..=18 => @release(serial, pick(@model.parts[serial].held_for, all_tools) else tool)
    19..=20 => if not @model.tool_changes.is_empty() {
      (machine, id) = sim.one_of(@model.tool_changes.keys())
      @close_tool_change(machine, id)
    }
    21..=27 => @claim_job(sim.one_of(machines))
    28..=40 => if job is some(id) { @report(id) }
    41..=42 => if pick(all_jobs.filter(id => @model.jobs[id].is_stopped), all_jobs) is some(id) {
      @report(id)
    }
    43 => @try_tight_limit()
    44 => if job is some(id) { @drop_cut_keys(id) }
    45 => if job is some(id) { @drop_progress(id) }
    46 => @send_back(serial)
    47..=48 => {
      begun = @model.serials_where(part => part.job is none and part.history.size > 2)
      @send_back(pick(begun, @model.parts.keys()) else serial)
    }
    49 => @add_parts(sim.one_of(@model.orders.keys()))
    50..=52 => {
      checked = all_tools.filter(id => @model.tools[id].checked_cuts() > 0)
      @withdraw_checks(pick(checked.filter(id => @model.tools[id].is_broken), checked) else tool)
    }
    53..=54 => @set_paused(sim.one_of(@model.orders.keys()), Sim.below(3) == 0)
    else => if pick(all_jobs.filter(id => not @model.is_running(id)), all_jobs) is some(id) {
      @report(id)
    }
  }
}

test "a random shift agrees with the model" (extra_steps: u8) {
  var shift = Shift { tx: saved_state.fake_tx("", Moment.epoch()) }
  shift.state.accounts.put("ida", Account { name: "ida", role: :inspector })
  for name in machines {
    shift.state.accounts.put(name, Account { name, role: :machine })
  }

  for tool_type in tool_types {
    shift.allow(tool_type, 1000)
    for _ in 0..3 { shift.add_tool(tool_type) }
  }

  for _ in 0..2 { shift.enter_order() }
  for _ in 0..50 + Int(extra_steps) {
    shift.take_step()
    shift.compare()
  }

  shift.compare_records()
}
