// The stored data, and the rules that every change to it has to follow.
import server/saved_state { Tx }
import server/store
import ./access { Account }

pub type State {
  pub accounts: store.Table<Text, Account> = store.Table(),  // by member id
}

pub State is store.Tables

pub const database = saved_state.Database<State>.new()

pub State is saved_state.Stored {
  keeps_members = true

  fn rules(before: State, after: State, edit tx: Tx) {
    // A new table won't compile until it's listed here.
    State { accounts } = after

    kept_accounts = tx.keeps_rule(
      "an account keeps its name and role",
      accounts.all_old_rows(before.accounts, _ => false),
    )
    proved require kept_accounts
  }
}
