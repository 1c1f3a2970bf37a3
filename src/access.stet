// Who may do what. Anyone who is signed in may read the shop's records.
import error
import json { Json }
import server/saved_state { Tx }
import ./cuts
import ./jobs { Job }
import ./state { State }
import ./values { Stamp }

// The admin has none of these roles, and only manages accounts.
pub type Role = planner | setter | inspector | machine
pub Role is Json

// A name never changes and is never reused, so records can refer to an account by it.
pub data Account { name: Text, role: Role }

pub type Action = plan | keep_tools | run_machine | report_any_job | check_any_tool | inspect

table may(role: Role, action: Action) -> Bool {
  :planner              | :plan           => true
  :setter               | :keep_tools     => true
  :setter               | :report_any_job => true
  :setter or :inspector | :check_any_tool => true
  :inspector            | :inspect        => true
  :machine              | :run_machine    => true
  _                     | _               => false
}

// Fails with 403 unless the change's user may do this. Returns the stamp for what they do.
pub fn permit(state: State, tx: Tx, action: Action) -> Stamp {
  if state.accounts.get(tx.user_id) is some(account) and may(account.role, action) {
    return Stamp { by: account.name, at: tx.now }
  }

  fail error.forbidden("your role may not do this", code: "wrong_role")
}

// A machine reports on the jobs that it claimed. A setter can stand in for one that's down.
pub fn permit_report(state: State, tx: Tx, job: Job) -> Stamp {
  permit_at(state, tx, job.machine, :report_any_job)
}

// The same goes for saying that a tool is sound, which a machine may for those in it.
pub fn permit_check(state: State, tx: Tx, tool: Str) -> Stamp {
  permit_at(state, tx, state.tools.get(tool)?.machine, :check_any_tool)
}

// A spare may cut without being listed, and a tool may be found broken after it's taken out.
pub fn permit_breakage(state: State, tx: Tx, tool: Str) -> Stamp {
  // A machine is never forbidden the breakage of a tool that it has or has used, and gets no other.
  claim if state.accounts.row(tx.user_id) is some(account) and account.role is :machine {
    succeeds
      == (state.tools.row(tool)?.machine == account.name
        or cuts.has_cut_in_job_of(state, tool, account.name))
  }

  is_own = state.accounts.get(tx.user_id) is some(account)
    and may(account.role, :run_machine)
    and (state.tools.get(tool)?.machine == account.name
      or cuts.was_used_by(state, tool, account.name))
  permit(state, tx, if is_own { :run_machine } else { :check_any_tool })
}

fn permit_at(state: State, tx: Tx, machine: Str?, for_others: Action) -> Stamp {
  is_own = machine is some(name) and state.accounts.get(tx.user_id)?.name == name
  permit(state, tx, if is_own { :run_machine } else { for_others })
}
