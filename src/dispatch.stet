// Chooses a machine's next job.
part proofs/dispatch

import error
import server/saved_state { Tx }
import ./breakages
import ./groups { Group }
import ./jobs { Job, Run }
import ./orders { Need }
import ./progress { Progress }
import ./sizing { LoadedTool, Supply }
import ./state { State }
import ./tool_changes
import ./tools
import ./valid/operations { needs_at }
import ./values { Stamp, Wear }

pub const largest_job = 500

pub type JobSize = Int where 1 <= it <= largest_job

// Records which tools are in the machine that `stamp` names, and starts the most urgent job that
// they can do. Returns its id, or none if there's no such job.
pub fn claim_job(
  edit state: State,
  edit tx: Tx,
  stamp: Stamp,
  loaded: [Text],
  max_parts: JobSize,
) -> Text? {
  claim if succeeds and (old state).is_valid() { state.is_valid() }

  machine = stamp.by
  if state.jobs.count_by(it => it.running_on, machine) > 0 {
    fail error.conflict("finish or stop this machine's job first", code: "job_running")
  }

  tools.set_loaded(edit state, machine, loaded)
  if loaded.find_where(id => breakages.is_check_due(tools.stored(state, id))) is some(at) {
    overdue = error.conflict("check this tool before it cuts any more", code: "check_due")
    fail error.with_field(overdue, "tools[{at}]")
  }

  plan = plan_job(state, machine, max_parts)
  request_tool_changes(edit state, edit tx, loaded, plan.spent_types)

  job = try plan.job
  id = tx.new_id()
  jobs.start(edit state, stamp, id, job)
  id
}

fn request_tool_changes(edit state: State, edit tx: Tx, loaded: [Text], spent_types: Set<Text>) {
  claim identical(state, State { ..old state, tool_changes: state.tool_changes })
  claim if (old state).is_valid() { state.is_valid() }

  for id in loaded {
    tool = tools.stored(state, id)
    if tool.is_broken() or spent_types.has(tool.tool_type) {
      tool_changes.request(edit state, edit tx, id)
    }
  }
}

// `spent_types` are the types of tool that keep parts waiting, in the job's group or a more urgent
// one.
data Plan { job: Job?, spent_types: Set<Text> }

fn plan_job(state: State, machine: Str, max_parts: JobSize) -> Plan {
  proved require jobs.is_idle(state, machine)
  claim if result.job is some(job) {
    job.can_start(state)
      and job.follows_order(state)
      and state.orders.row(job.order)?.is_paused == false
      and every run in job.runs { state.has_life_for(run) }
  }

  choice = choose_group(state, machine)
  group = choice.group else return Plan { job: none, spent_types: choice.blocking_types }

  needs = group.needs_left(state)
  supplies = needs.map(need => supply_for(state, machine, need))
  serials = group.first_serials(state, sizing.job_size(supplies, max_parts))
  limiting = limiting_types(needs, supplies, serials.size, waiting: group.size(state))
  Plan {
    job: job_for(state, machine, group, needs, supplies, serials),
    spent_types: choice.blocking_types.union(limiting),
  }
}

// `blocking_types` are too worn to cut one part of some group that was passed over.
data Choice { group: Group?, blocking_types: Set<Text> }

// Finds the most urgent group of which the machine can finish a part.
fn choose_group(state: State, machine: Str) -> Choice {
  claim if result.group is some(group) { state.orders.row(group.order)?.is_paused == false }

  longest = longest_cuts(state, machine)
  var blocking_types = Set<Text>()
  for group in groups.by_urgency(state) {
    if orders.is_paused(state, group.order) { continue }
    needs = group.needs_left(state)
    if not is_set_up_for(state, longest, needs) { continue }

    // One spent tool can block thousands of groups, so this rules them out without sizing a job.
    unmet = needs.filter(need => need.minutes > longest[need.tool_type])
    if unmet.is_empty() { return Choice { group, blocking_types } }
    for need in unmet { blocking_types.add(need.tool_type) }
  }

  Choice { group: none, blocking_types }
}

// For each type of tool in the machine, the most minutes that any one copy has free.
fn longest_cuts(state: State, machine: Str) -> Map<Text, Wear> {
  var longest = Map<Text, Wear>()
  for id in tools.loaded_in(state, machine) {
    tool = tools.stored(state, id)
    longest[tool.tool_type] =
      max(longest.get(tool.tool_type) else 0, tools.free_minutes(state, tool))
  }

  longest
}

// Whether the machine could do the operation if all its tools were new.
fn is_set_up_for(state: State, longest: Map<Text, Wear>, needs: [Need]) -> Bool {
  needs.all(need => {
    longest.has(need.tool_type) and need.minutes <= tools.allowed_minutes(state, need.tool_type)
  })
}

// The most worn copy comes first, so that fresh spares stay fresh.
fn supply_for(state: State, machine: Str, need: Need) -> Supply {
  claim is_real(state, result) and is_supply_for(state, machine, need, result)

  ids = state.tools.all_with_key(it => it.loaded, (machine, need.tool_type)).keys()
  copies = ids.map(id => LoadedTool {
    id,
    free_minutes: tools.free_minutes(state, tools.stored(state, id)),
  })

  Supply { minutes: need.minutes, copies: copies.sorted_by(tool => tool.free_minutes) }
}

// The types that couldn't finish another part, if a job of this size leaves any waiting.
fn limiting_types(needs: [Need], supplies: [Supply], size: Size, waiting: Size) -> Set<Text> {
  var types = Set<Text>()
  for at, need in needs {
    if size < waiting and supplies[at].capacity() == size { types.add(need.tool_type) }
  }

  types
}

fn job_for(
  state: State,
  machine: Str,
  group: Group,
  needs: [Need],
  supplies: [Supply],
  take serials: List<Text>,
) -> Job {
  proved require group.progress.leaves(needs_at(state, group.order, group.operation), needs)
  proved require supplies.size == needs.size
  proved require every at, supply in supplies {
    is_real(state, supply) and is_supply_for(state, machine, needs[at], supply)
  }

  proved require jobs.is_idle(state, machine)
  proved require every serial in serials { group.has(state, serial) }
  claim result.can_start(state) and every run in result.runs { state.has_life_for(run) }
  claim result.follows_order(state) and result.order == group.order

  runs = plan_runs(supplies, serials.size)
  job = Job {
    machine,
    order: group.order,
    operation: orders.operation(state, group.order, group.operation).name,
    operation_position: group.operation,
    serials,
    runs,
    has_cut_keys: true,
  }

  proof runs_meet_needs(state, job, group.progress, needs, supplies)
  job
}

fn plan_runs(supplies: [Supply], size: Size) -> List<Run> {
  claim are_shares_of(supplies, result, size)

  supplies.flat_map(supply => share_out(supply, size))
}

fn share_out(supply: Supply, size: Size) -> List<Run> {
  claim every run in result { is_share_of(supply, run, size) }
  claim every position in 0..size {
    any run in result { run.includes(position) }
  }

  shares = supply.share(size)
  var runs = List<Run>(), first = 0
  for at, count in shares {
    invariant first == shares[..at].sum()
    invariant every position in 0..first {
      any run in runs { run.includes(position) }
    }

    if count == 0 { continue }
    runs.push(Run { tool: supply.copies[at].id, minutes_per_part: supply.minutes, first, count })
    first += count
  }

  runs
}
