// What a job's supplies and runs are, and why they meet its parts' needs.
part of dispatch

spec fn is_supply_for(state: State, machine: Text, need: Need, supply: Supply) -> Bool {
  supply.minutes == need.minutes and every loaded in supply.copies {
    state.tools.row(loaded.id) is some(tool)
      and tool.tool_type == need.tool_type
      and tool.machine == machine
  }
}

spec fn is_real(state: State, supply: Supply) -> Bool {
  every loaded in supply.copies { has_free(state, loaded.id, loaded.free_minutes.units) }
}

spec fn has_free(state: State, id: Text, units: Int) -> Bool {
  units == 0
    or (state.tools.row(id) is some(tool)
      and state.tool_types.row(tool.tool_type) is some(limit)
      and tool.broken is none
      and units + tool.used_minutes.units + tool.reserved_minutes.units
        <= limit.allowed_minutes.units)
}

spec fn are_shares_of(supplies: [Supply], runs: [Run], size: Int) -> Bool {
  every run in runs {
    any supply in supplies { is_share_of(supply, run, size) }
  }
    and every supply in supplies {
      every position in 0..size {
        any run in runs { run.includes(position) and is_share_of(supply, run, size) }
      }
    }
}

spec fn is_share_of(supply: Supply, run: Run, size: Int) -> Bool {
  run.count > 0
    and run.first + run.count <= size
    and run.minutes_per_part == supply.minutes
    and any tool in supply.copies {
      tool.id == run.tool and run.count * run.minutes_per_part.units <= tool.free_minutes.units
    }
}

proof fn runs_meet_needs(
  state: State,
  job: Job,
  progress: Progress,
  needs: [Need],
  supplies: [Supply],
) {
  require progress.leaves(job.needs(state), needs) and supplies.size == needs.size
  require every at, supply in supplies { is_supply_for(state, job.machine, needs[at], supply) }
  require are_shares_of(supplies, job.runs, job.serials.size)
  require state.orders.row(job.order) is not none and job.operation_position is not none
  claim job.follows_operation(state) and job.meets(state, job.needs(state), progress)

  prove every at in 0..needs.size { job.covers_type(state, needs[at].tool_type) } by {
    prove every position in 0..job.serials.size {
      any run in job.runs {
        run.includes(position) and is_share_of(supplies[at], run, job.serials.size)
      }
    }
  }
}
