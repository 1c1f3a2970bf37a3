// Who may do what. Anyone who is signed in may read the shop's records.
import error
import json { Json }
import server/saved_state { Tx }
import ./cuts
import ./jobs { Job }
import ./state { State }
import ./values { Stamp }

// The admin has none of these roles, and only manages accounts.
pub type Role = planner | setter | inspector | machine
pub Role is Json

// A name never changes and is never reused, so records can refer to an account by it.
pub data Account { name: Text, role: Role }

pub type Action = plan | keep_tools | run_machine | report_any_job | check_any_tool | inspect

table may(role: Role, action: Action) -> Bool {
  :planner              | :plan           => true
  :setter               | :keep_tools     => true
  :setter               | :report_any_job => true
  :setter or :inspector | :check_any_tool => true
  :inspector            | :inspect        => true
  :machine              | :run_machine    => true
  _                     | _               => false
}

// Fails with 403 unless the change's user may do this. Returns the stamp for what they do.
pub fn permit(state: State, tx: Tx, action: Action) -> Stamp {
  if state.accounts.get(tx.user_id) is some(account) and may(account.role, action) {
    return Stamp { by: account.name, at: tx.now }
  }

  fail error.forbidden("your role may not do this", code: "wrong_role")
}

// A machine reports on the jobs that it claimed. A setter can stand in for one that's down.
pub fn permit_report(state: State, tx: Tx, job: Job) -> Stamp {
  permit_own(state, tx, :report_any_job, machine => job.machine == machine)
}

// The same goes for saying that a tool is sound, which a machine may for those in it.
pub fn permit_check(state: State, tx: Tx, tool: Str) -> Stamp {
  permit_own(state, tx, :check_any_tool, machine => is_loaded_in(state, tool, machine))
}

// A spare may cut without being listed, and a tool may be found broken after it's taken out.
pub fn permit_breakage(state: State, tx: Tx, tool: Str) -> Stamp {
  // A machine is never forbidden the breakage of a tool that it has or has used, and gets no other.
  claim if state.accounts.row(tx.user_id) is some(account) and account.role is :machine {
    succeeds
      == (state.tools.row(tool)?.machine == account.name
        or cuts.has_cut_in_job_of(state, tool, account.name))
  }

  permit_own(state, tx, :check_any_tool, machine => {
    is_loaded_in(state, tool, machine) or cuts.was_used_by(state, tool, machine)
  })
}

// Permits a machine if `is_own` accepts its name. Anyone else needs the action `for_others`.
fn permit_own(state: State, tx: Tx, for_others: Action, is_own: fn(Str) -> Bool) -> Stamp {
  is_owner = state.accounts.get(tx.user_id) is some(account)
    and may(account.role, :run_machine)
    and is_own(account.name)
  permit(state, tx, if is_owner { :run_machine } else { for_others })
}

fn is_loaded_in(state: State, tool: Str, machine: Str) -> Bool {
  state.tools.get(tool)?.machine == machine
}
