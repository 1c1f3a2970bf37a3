// Who may do what. Anyone who is signed in may read the shop's records.
import error
import json { Json }
import server/saved_state { Tx }
import ./jobs { Job }
import ./state { State }
import ./values { Stamp }

// The admin has none of these roles, and only manages accounts.
pub type Role = planner | setter | inspector | machine
pub Role is Json

// A name never changes and is never reused, so records can refer to an account by it.
pub data Account { name: Text, role: Role }

pub type Action = plan | keep_tools | claim_job | report_any_job

table may(role: Role, action: Action) -> Bool {
  :planner | :plan           => true
  :setter  | :keep_tools     => true
  :setter  | :report_any_job => true
  :machine | :claim_job      => true
  _        | _               => false
}

// Fails with 403 unless the change's user may do this. Returns the stamp for what they do.
pub fn permit(state: State, tx: Tx, action: Action) -> Stamp {
  if state.accounts.get(tx.user_id) is some(account) and may(account.role, action) {
    return Stamp { by: account.name, at: tx.now }
  }

  fail error.forbidden("your role may not do this", code: "wrong_role")
}

// A machine reports on the jobs that it claimed. A setter can stand in for one that's down.
pub fn permit_report(state: State, tx: Tx, job: Job) -> Stamp {
  is_own = state.accounts.get(tx.user_id)?.name == job.machine
  permit(state, tx, if is_own { :claim_job } else { :report_any_job })
}
