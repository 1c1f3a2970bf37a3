// Runs random shifts, and compares the shop with a plain model that's written from SPEC.md.
import sim
import time
import server/saved_state { Tx }
import ./breakages
import ./cuts
import ./dispatch
import ./inspection
import ./jobs
import ./orders { Need, Operation, Order }
import ./parts { Release, Scrap }
import ./state { State }
import ./tools { ToolType }
import ./values { Stamp }

const life = 10
const machines: List<Text> = ["cell-1", "cell-2"]

// For each operation, the minutes that it takes from each type of tool.
const routing: List<List<(Text, Int)>> = [[("drill", 3), ("mill", 2)], [("drill", 1)]]

data ModelTool {
  tool_type: Text,
  used: Int = 0,
  is_broken: Bool = false,
  cut_since_check: List<Text> = [],
}

data ModelPart {
  order: Text,
  operations_done: Int = 0,
  job: Text? = none,
  cuts_left: Map<Text, Int> = Map(),  // minutes, by tool
  held_for: Set<Text> = Set(),
  is_scrapped: Bool = false,
}

fn ModelPart.is_waiting(self) -> Bool {
  @job is none and @held_for.is_empty() and not @is_scrapped and @operations_done < routing.size
}

data Model { tools: Map<Text, ModelTool> = Map(), parts: Map<Text, ModelPart> = Map() }

// A job has one order and one operation. This tries the waiting parts that share those with `like`,
// one at a time, until some type has no copy that could cut the next.
fn Model.parts_possible(self, loaded: [Text], like: ModelPart) -> Int {
  operation = like.operations_done
  var trial = copy @tools, count = 0
  for _, part in @parts {
    if not part.is_waiting() or part.order != like.order or part.operations_done != operation {
      continue
    }

    for (tool_type, minutes) in routing[operation] {
      able = loaded.first_where(id => {
        trial[id].tool_type == tool_type
          and not trial[id].is_broken
          and trial[id].used + minutes <= life
      })

      trial[able else return count].used += minutes
    }

    count += 1
  }

  count
}

// The real state and the model, which take each step together.
type Shift { state: State = State {}, model: Model = Model {}, tx: Tx }

fn stamp(by: Str = "someone") -> Stamp { Stamp { by, at: Moment.epoch() } }

fn Shift.set_up(edit self) {
  for tool_type in ["drill", "mill"] {
    @state.tool_types.put(tool_type, ToolType { allowed_minutes: life })
    for i in 0..5 {
      tools.register(edit @state, "{tool_type}{i}", tool_type, 0)
      @model.tools["{tool_type}{i}"] = ModelTool { tool_type }
    }
  }

  operations = routing.map(needs => Operation {
    name: "cut",
    tools: needs.map(((tool_type, minutes)) => Need {
      tool_type,
      minutes: values.Minutes.units(minutes * 100),
    }),
  })

  order = Order { product: "plate", due: time.date(Moment.epoch()), operations }
  orders.enter(edit @state, stamp(), "A", order, 9)
  for i in 1..=9 { @model.parts["A-0000{i}"] = ModelPart { order: "A" } }
}

fn Shift.claim_job(edit self) {
  machine = sim.one_of(machines)
  if @state.jobs.count_by(it => it.running_on, machine) > 0 { return }
  idle = @model.tools.keys().filter(id => not @model.parts.any((_, part) => part.cuts_left.has(id)))
  (loaded, most) = (idle.filter(_ => Sim.below(2) == 0), 1 + Sim.below(6))

  claimed = dispatch.claim_job(edit @state, edit @tx, stamp(machine), loaded, most)
  possible = Map.of(
    @model.parts.entry_list(),
    entry => (copy entry.key, @model.parts_possible(loaded, entry.value)),
  )
  expect (claimed is none) == (possible.values().sum() == 0)

  id = claimed else return
  serials = @state.jobs.get(id)?.serials else panic("the job wasn't saved")
  for serial in serials {
    edit part = @model.parts[serial]
    expect part.is_waiting() and serials.size == min(most, possible[serial])

    planned = parts.stored(@state, serial).work_in(id)?.tools_left else []
    expect planned.size == routing[part.operations_done].size
    for at, (tool_type, minutes) in routing[part.operations_done] {
      tool = @model.tools[planned[at]]
      expect loaded.has(planned[at]) and tool.tool_type == tool_type and not tool.is_broken
      part.cuts_left[planned[at]] = minutes
    }

    part.job = id
  }
}

fn Shift.cut(edit self) {
  in_jobs = @model.parts.keys().filter(serial => @model.parts[serial].job is not none)
  if in_jobs.is_empty() { return }
  serial = sim.one_of(in_jobs)
  edit part = @model.parts[serial]
  (job_id, tool_id) = (part.job else "", sim.one_of(part.cuts_left.keys()))
  cuts.report(edit @state, stamp(), job_id, [cuts.SentCut { serial, tool: tool_id }])

  edit tool = @model.tools[tool_id]
  tool.used += part.cuts_left.swap_remove(tool_id) else 0
  tool.cut_since_check.push(serial)
  if tool.is_broken { part.held_for.add(tool_id) }
  if part.cuts_left.is_empty() {
    part.job = none
    part.operations_done += 1
  }
}

fn Shift.stop_job_of(edit self, serial: Str) {
  id = @model.parts[serial].job else return
  jobs.stop(edit @state, stamp(), id)
  for each_serial in @model.parts.keys() {
    edit part = @model.parts[each_serial]
    if part.job == id { part = ModelPart { ..part, job: none, cuts_left: Map() } }
  }
}

fn Shift.check_tool(edit self, id: Str) {
  if @model.tools[id].is_broken { return }
  breakages.record_good_check(edit @state, stamp(), id, none)
  @model.tools[id].cut_since_check.clear()
}

fn Shift.break_tool(edit self, id: Str) {
  if @model.tools[id].is_broken { return }
  breakages.record_breakage(edit @state, stamp(), id)
  @model.tools[id].is_broken = true
  for serial in @model.tools[id].cut_since_check { @model.parts[serial].held_for.add(id) }
}

fn Shift.inspect(edit self, serial: Str) {
  edit part = @model.parts[serial]
  if part.held_for.is_empty() or part.is_scrapped { return }
  if part.job is none and Sim.below(4) == 0 {
    inspection.scrap(edit @state, stamp(), serial, Scrap {})
    part.is_scrapped = true
  } else {
    tool = sim.one_of(part.held_for.keys())
    inspection.release(edit @state, stamp(), serial, Release { tool })
    part.held_for.swap_remove(tool)
  }
}

fn Shift.split_order_of(edit self, serial: Str) {
  (order, new_id) = (copy @model.parts[serial].order, @tx.new_id())
  waiting = @model.parts.keys().filter(other => {
    @model.parts[other].order == order and @model.parts[other].is_waiting()
  })

  if waiting.size < 2 { return }
  orders.split(edit @state, stamp(), order, new_id, time.date(Moment.epoch()), waiting.size / 2)
  for moved in waiting.last_items(waiting.size / 2) { @model.parts[moved].order = new_id }
}

fn Shift.compare(self) {
  expect @state.parts.size() == @model.parts.size
  for serial, expected in @model.parts {
    part = parts.stored(@state, serial)
    expect part.held_for.sorted() == expected.held_for.keys().sorted()
    expect part.order == expected.order and part.operation == expected.operations_done
    expect (part.status() is :waiting) == expected.is_waiting()
  }

  for id, expected in @model.tools {
    tool = tools.stored(@state, id)
    planned = @model.parts.values().sum(part => part.cuts_left.get(id) else 0)
    expect expected.used + planned <= life
    expect tool.used_minutes.units == expected.used * 100
    expect tool.reserved_minutes.units == planned * 100
  }
}

test "a random shift agrees with the model" (extra_steps: u8) {
  var shift = Shift { tx: saved_state.fake_tx("", Moment.epoch()) }
  shift.set_up()
  for _ in 0..50 + Int(extra_steps) {
    (serial, tool) = (sim.one_of(shift.model.parts.keys()), sim.one_of(shift.model.tools.keys()))
    match Sim.below(24) {
      0 => shift.break_tool(tool)
      1 => shift.stop_job_of(serial)
      2 => shift.split_order_of(serial)
      3..=5 => shift.check_tool(tool)
      6..=9 => shift.inspect(serial)
      10..=13 => shift.claim_job()
      else => shift.cut()
    }

    shift.compare()
  }
}
