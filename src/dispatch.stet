// Chooses a machine's next job.
import error
import server/saved_state { Tx }
import ./breakages
import ./jobs { Job, Run }
import ./orders { Need }
import ./progress { Progress }
import ./serial_numbers
import ./sizing { LoadedTool, Supply }
import ./state { State }
import ./tool_changes
import ./tools
import ./valid/operations { needs_at }
import ./values { Stamp, Wear }

pub const largest_job = 500

pub type JobSize = Int where 1 <= it <= largest_job

// Records which tools are in the machine that `stamp` names, and starts the most urgent job that
// they can do. Returns its id, or none if there's no such job.
pub fn claim_job(
  edit state: State,
  edit tx: Tx,
  stamp: Stamp,
  loaded: [Text],
  max_parts: JobSize,
) -> Text? {
  claim if succeeds and (old state).is_valid() { state.is_valid() }

  machine = stamp.by
  if state.jobs.count_by(it => it.running_on, machine) > 0 {
    fail error.conflict("finish or stop this machine's job first", code: "job_running")
  }

  tools.set_loaded(edit state, machine, loaded)
  if loaded.find_where(id => breakages.is_check_due(tools.stored(state, id))) is some(at) {
    overdue = error.conflict("check this tool before it cuts any more", code: "check_due")
    fail error.with_field(overdue, "tools[{at}]")
  }

  var spent_types = Set<Text>()
  planned = plan_job(state, machine, max_parts, edit spent_types)
  request_tool_changes(edit state, edit tx, loaded, spent_types)

  job = try planned
  id = tx.new_id()
  jobs.start(edit state, stamp, id, job)
  id
}

fn request_tool_changes(edit state: State, edit tx: Tx, loaded: [Text], spent_types: Set<Text>) {
  claim identical(state, State { ..old state, tool_changes: state.tool_changes })
  claim if (old state).is_valid() { state.is_valid() }

  for id in loaded {
    tool = tools.stored(state, id)
    if tool.is_broken() or spent_types.has(tool.tool_type) {
      tool_changes.request(edit state, edit tx, id)
    }
  }
}

// Also adds to `spent` the types of tool that keep parts waiting, in this job's queue or a more
// urgent one.
fn plan_job(state: State, machine: Str, max_parts: JobSize, edit spent: Set<Text>) -> Job? {
  proved require jobs.is_idle(state, machine)
  claim if result is some(job) {
    job.can_start(state)
      and job.follows_order(state)
      and state.orders.row(job.order)?.is_paused == false
      and every run in job.runs { state.has_life_for(run) }
  }

  longest = longest_cuts(state, machine)
  for queue in queues_by_urgency(state) {
    if orders.is_paused(state, queue.order) { continue }
    needs = orders.needs_left(state, queue.order, queue.operation, queue.progress)
    if not is_set_up_for(state, longest, needs) { continue }

    // One spent tool can block thousands of queues, so rule those out before sizing anything.
    unmet = needs.filter(need => need.minutes > longest[need.tool_type])
    for need in unmet { spent.add(need.tool_type) }
    if not unmet.is_empty() { continue }

    supplies = needs.map(need => supply_for(state, machine, need))
    waiting = queue.size(state)
    size = sizing.job_size(supplies, min(waiting, max_parts))
    for at, need in needs {
      if size < waiting and supplies[at].capacity() == size { spent.add(need.tool_type) }
    }

    return job_for(state, machine, queue, needs, supplies, size)
  }

  none
}

fn job_for(
  state: State,
  machine: Str,
  queue: Queue,
  needs: [Need],
  supplies: [Supply],
  size: Size,
) -> Job {
  proved require queue.progress.leaves(needs_at(state, queue.order, queue.operation), needs)
  proved require supplies.size == needs.size
  proved require every at, supply in supplies {
    is_real(state, supply) and is_supply_for(state, machine, needs[at], supply)
  }

  proved require jobs.is_idle(state, machine) and size <= queue.size(state)
  claim result.can_start(state) and every run in result.runs { state.has_life_for(run) }
  claim result.follows_order(state) and result.order == queue.order

  job = Job {
    machine,
    order: queue.order,
    operation: orders.operation(state, queue.order, queue.operation).name,
    operation_position: queue.operation,
    serials: queue.first_serials(state, size),
    runs: plan_runs(supplies, size),
    has_cut_keys: true,
  }

  proof runs_meet_needs(state, job, queue.progress, needs, supplies)
  job
}

proof fn runs_meet_needs(
  state: State,
  job: Job,
  progress: Progress,
  needs: [Need],
  supplies: [Supply],
) {
  require progress.leaves(job.needs(state), needs) and supplies.size == needs.size
  require every at, supply in supplies { is_supply_for(state, job.machine, needs[at], supply) }
  require are_shares_of(supplies, job.runs, job.serials.size)
  require state.orders.row(job.order) is not none and job.operation_position is not none
  claim job.follows_operation(state) and job.meets(state, job.needs(state), progress)

  prove every at in 0..needs.size { job.covers_type(state, needs[at].tool_type) } by {
    prove every position in 0..job.serials.size {
      any run in job.runs {
        run.includes(position) and is_share_of(supplies[at], run, job.serials.size)
      }
    }
  }
}

// The parts of an order that are ready for one of its operations, and need the same cuts in it.
data Queue { order: Text, operation: Size, progress: Progress, first_number: Int }

fn Queue.size(self, state: State) -> Size {
  state.parts.all_by(it => it.ready_for).under((@order, @operation, @progress.bits)).count()
}

// The index has a queue's parts in the order of their numbers.
fn Queue.first_serials(self, state: State, count: Size) -> List<Text> {
  proved require count <= @size(state)
  claim result.size == count
  claim every serial in result {
    state.parts.row(serial) is some(part)
      and part.order == @order
      and part.operation == @operation
      and part.progress == @progress
  }

  rows = state.parts.all_by(it => it.ready_for).under((@order, @operation, @progress.bits))
  serials = rows.limit(count).keys()
  if serials.size < count { panic("a job is no larger than its queue") }
  serials
}

// The earliest due date comes first. Within an order, the parts nearest to being finished do.
fn queues_by_urgency(state: State) -> List<Queue> {
  var queues = List<Queue>(), last: (Text, Int, u64) = ("", -1, 0)

  // This jumps from each queue to the next, so its cost doesn't grow with their sizes.
  while state.parts.all_by(it => it.ready_for).after(last).limit(1).to_list() is [(serial, part)] {
    queues.push(Queue {
      order: part.order,
      operation: part.operation,
      progress: part.progress,
      first_number: serial_numbers.number_of(serial),
    })

    last = (part.order, part.operation, part.progress.bits)
  }

  queues.sorted_by(
    queue => (
      orders.due(state, queue.order),
      queue.order[..],
      -queue.operation,
      -queue.progress.types_done(),
      queue.first_number,
    )
  )
}

// For each type of tool in the machine, the most minutes that any one copy has free.
fn longest_cuts(state: State, machine: Str) -> Map<Text, Wear> {
  var longest = Map<Text, Wear>()
  for id in tools.loaded_in(state, machine) {
    tool = tools.stored(state, id)
    longest[tool.tool_type] =
      max(longest.get(tool.tool_type) else 0, tools.free_minutes(state, tool))
  }

  longest
}

// Whether the machine could do the operation if all its tools were new.
fn is_set_up_for(state: State, longest: Map<Text, Wear>, needs: [Need]) -> Bool {
  needs.all(need => {
    longest.has(need.tool_type) and need.minutes <= tools.allowed_minutes(state, need.tool_type)
  })
}

// The most worn copy comes first, so that fresh spares stay fresh.
fn supply_for(state: State, machine: Str, need: Need) -> Supply {
  claim is_real(state, result) and is_supply_for(state, machine, need, result)

  ids = state.tools.all_with_key(it => it.loaded, (machine, need.tool_type)).keys()
  copies = ids.map(id => LoadedTool {
    id,
    free_minutes: tools.free_minutes(state, tools.stored(state, id)),
  })

  Supply { minutes: need.minutes, copies: copies.sorted_by(tool => tool.free_minutes) }
}

spec fn is_supply_for(state: State, machine: Text, need: Need, supply: Supply) -> Bool {
  supply.minutes == need.minutes and every loaded in supply.copies {
    state.tools.row(loaded.id) is some(tool)
      and tool.tool_type == need.tool_type
      and tool.machine == machine
  }
}

spec fn is_real(state: State, supply: Supply) -> Bool {
  every loaded in supply.copies { has_free(state, loaded.id, loaded.free_minutes.units) }
}

spec fn has_free(state: State, id: Text, units: Int) -> Bool {
  units == 0
    or (state.tools.row(id) is some(tool)
      and state.tool_types.row(tool.tool_type) is some(limit)
      and tool.broken is none
      and units + tool.used_minutes.units + tool.reserved_minutes.units
        <= limit.allowed_minutes.units)
}

fn plan_runs(supplies: [Supply], size: Size) -> List<Run> {
  claim are_shares_of(supplies, result, size)

  supplies.flat_map(supply => share_out(supply, size))
}

spec fn are_shares_of(supplies: [Supply], runs: [Run], size: Int) -> Bool {
  every run in runs {
    any supply in supplies { is_share_of(supply, run, size) }
  }
    and every supply in supplies {
      every position in 0..size {
        any run in runs { run.includes(position) and is_share_of(supply, run, size) }
      }
    }
}

fn share_out(supply: Supply, size: Size) -> List<Run> {
  claim every run in result { is_share_of(supply, run, size) }
  claim every position in 0..size {
    any run in result { run.includes(position) }
  }

  shares = supply.share(size)
  var runs = List<Run>(), first = 0
  for at, count in shares {
    invariant first == shares[..at].sum()
    invariant every position in 0..first {
      any run in runs { run.includes(position) }
    }

    if count == 0 { continue }
    runs.push(Run { tool: supply.copies[at].id, minutes_per_part: supply.minutes, first, count })
    first += count
  }

  runs
}

spec fn is_share_of(supply: Supply, run: Run, size: Int) -> Bool {
  run.count > 0
    and run.first + run.count <= size
    and run.minutes_per_part == supply.minutes
    and any tool in supply.copies {
      tool.id == run.tool and run.count * run.minutes_per_part.units <= tool.free_minutes.units
    }
}
