// A tool's minutes are those that the orders give for its cuts.
import ./operations { has_type, needs_of }
import ./reports { awaits }
import /src/orders { Need }
import /src/parts { CutMade }
import /src/state { State }
import /src/values { are_distinct }

// A tool has the order's minutes reserved for each part that awaits it, and nothing more.
pub proof fn reservations_are_exact(state: State, tool: Text, serial: Text, id: Text) {
  require state.is_valid()
  claim if awaits(state, serial, id, tool) {
    state.parts.row(serial) is some(part)
      and state.jobs.row(id) is some(job)
      and job.serials.has(serial)
      and any need in needs_of(state, part) {
        has_type(state, tool, need.tool_type)
          and reserved(state, tool) == need.minutes.units * cuts_left(state, job.serials, id, tool)
      }
  }

  claim if awaits(state, serial, id, tool) {
    every other: Text, other_id: Text {
      if awaits(state, other, other_id, tool) { other_id == id }
    }
  }

  claim reserved(state, tool) == 0 or is_awaited(state, tool)
}

// A tool's wear rises by the minutes of its new cuts, and by nothing else.
pub spec fn wear_follows_cuts(before: State, after: State) -> Bool {
  every id: Text {
    if before.tools.row(id) is some(was) and after.tools.row(id) is some(now) {
      was.cut_count <= now.cut_count
        and now.used_minutes.units
          == was.used_minutes.units + cut_minutes(after, id, was.cut_count, now.cut_count)
    }
  }
}

// Each new cut is of one of its job's parts, with the order's minutes for that job's operation.
// While the part is in that job, those are what its order gives for its next operation.
pub spec fn cuts_follow_orders(before: State, after: State) -> Bool {
  every serial: Text, entry: Int {
    if before.history.row((serial, entry)) is none
        and after.history.row((serial, entry))?.event is some(:cut(made)) {
      follows_plan(before, serial, made) and follows_order(before, serial, made)
    }
  }
}

pub spec fn follows_plan(state: State, serial: Text, made: CutMade) -> Bool {
  state.jobs.row(made.job) is some(job)
    and job.serials.has(serial)
    and is_needed(state, made.tool, made.minutes.units, job.needs(state))
}

pub spec fn follows_order(state: State, serial: Text, made: CutMade) -> Bool {
  if state.parts.row(serial) is some(part)
      and part.stage is :machining(work)
      and work.job == made.job {
    is_needed(state, made.tool, made.minutes.units, needs_of(state, part))
  }
}

// The total that the parts' histories give for this range of a tool's cuts.
pub spec fn cut_minutes(state: State, tool: Text, from: Int, to: Int) -> Int {
  range_list(from, to).sum(position => minutes_of_cut(state, tool, position))
}

pub spec fn minutes_of_cut(state: State, tool: Text, position: Int) -> Int {
  // A proof's texts and numbers can be larger than any key.
  if tool.size > Size.max_items() or position < 0 or position > Int.max_value() { return 0 }
  cut = state.cuts.row((tool, position)) else return 0
  if state.history.row((cut.serial, cut.entry))?.event is some(:cut(made)) {
    made.minutes.units
  } else {
    0
  }
}

pub spec fn are_valid(state: State) -> Bool {
  repeats_nothing_in_jobs(state)
    and runs_one_job_per_machine(state)
    and awaits_loaded_tools(state)
    and plans_the_orders_minutes(state)
    and reserves_what_is_left(state)
    and reserves_nothing_else(state)
}

pub spec fn repeats_nothing_in_jobs(state: State) -> Bool {
  every id: Text {
    if state.jobs.row(id) is some(job) {
      are_distinct(job.serials) and every run in job.runs {
        every other in job.runs { other.tool != run.tool or other == run }
      }
    }
  }
}

pub spec fn runs_one_job_per_machine(state: State) -> Bool {
  every id: Text, other_id: Text {
    if state.jobs.row(id) is some(job)
        and state.jobs.row(other_id) is some(other)
        and job.status is :running
        and other.status is :running
        and job.machine == other.machine {
      id == other_id
    }
  }
}

pub spec fn awaits_loaded_tools(state: State) -> Bool {
  every serial: Text, id: Text, tool: Text {
    if awaits(state, serial, id, tool) {
      state.jobs.row(id) is some(job)
        and job.status is :running
        and job.serials.has(serial)
        and state.tools.row(tool)?.machine == job.machine
        and any run in job.runs { run.tool == tool }
    }
  }
}

pub spec fn plans_the_orders_minutes(state: State) -> Bool {
  every serial: Text {
    if state.parts.row(serial) is some(part) and part.stage is :machining(work) {
      state.jobs.row(work.job) is some(job)
        and job.order == part.order
        and job.operation_position == part.operation
        and every run in job.runs {
          is_needed(state, run.tool, run.minutes_per_part.units, needs_of(state, part))
        }
    }
  }
}

// Whether the operation takes this many hundredths of a minute from this tool's type.
pub spec fn is_needed(state: State, tool: Text, units: Int, needs: [Need]) -> Bool {
  any need in needs {
    has_type(state, tool, need.tool_type) and need.minutes.units == units
  }
}

// A tool that has done its share of one job may already be reserved for another.
pub spec fn reserves_what_is_left(state: State) -> Bool {
  every id: Text {
    if state.jobs.row(id) is some(job) {
      every run in job.runs {
        cuts_left(state, job.serials, id, run.tool) == 0
          or reserved(state, run.tool)
            == run.minutes_per_part.units * cuts_left(state, job.serials, id, run.tool)
      }
    }
  }
}

pub spec fn reserves_nothing_else(state: State) -> Bool {
  every tool: Text { reserved(state, tool) == 0 or is_awaited(state, tool) }
}

pub spec fn is_awaited(state: State, tool: Text) -> Bool {
  any serial: Text, job: Text { awaits(state, serial, job, tool) }
}

// In hundredths of a minute.
pub spec fn reserved(state: State, tool: Text) -> Int {
  state.tools.row(tool)?.reserved_minutes.units else 0
}

// How many of these parts the tool has yet to cut in this job.
pub spec fn cuts_left(state: State, serials: [Text], job: Text, tool: Text) -> Int {
  opaque

  claim result >= 0
  claim (result == 0) == every serial in serials { not awaits(state, serial, job, tool) }

  serials.count(serial => awaits(state, serial, job, tool))
}

pub proof fn awaited_tools_are_reserved(state: State) {
  require are_valid(state)
  claim every serial: Text, id: Text, tool: Text {
    if awaits(state, serial, id, tool) { reserved(state, tool) > 0 }
  }
}

// A job's count only depends on which of its parts await the tool.
pub proof fn counts_follow_parts(before: State, after: State) {
  claim every id: Text, tool: Text {
    if before.jobs.row(id) is some(job) and every serial in job.serials {
      awaits(after, serial, id, tool) == awaits(before, serial, id, tool)
    } {
      cuts_left(after, job.serials, id, tool) == cuts_left(before, job.serials, id, tool)
    }
  }
}
