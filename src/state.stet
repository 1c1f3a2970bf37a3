// The stored data, and the rules that every change to it has to follow. Each rule is proved for
// every route, and is also checked before a change is saved.
import server/saved_state { Tx }
import server/store
import ./access { Account }
import ./tools { Tool, ToolType }

pub type State {
  pub accounts: store.Table<Text, Account> = store.Table(),  // by member id
  pub tool_types: store.Table<Text, ToolType> = store.Table(),
  pub tools: store.Table<Text, Tool> = store.Table(),
}

pub State is store.Tables

pub const database = saved_state.Database<State>.new()

pub State is saved_state.Stored {
  keeps_members = true

  fn rules(before: State, after: State, edit tx: Tx) {
    kept_accounts =
      tx.keeps_rule("an account keeps its name and role", keeps_accounts(before, after))
    proved require kept_accounts

    kept_wear = tx.keeps_rule("a tool's wear is never forgotten", keeps_wear(before, after))
    proved require kept_wear
  }
}

fn keeps_accounts(before: State, after: State) -> Bool {
  after.accounts.all_old_rows(before.accounts, _ => false)
}

fn keeps_wear(before: State, after: State) -> Bool {
  after.tools.all_changes(before.tools, (_, old_tool, new_tool) => {
    was = old_tool else return true
    now = new_tool else return false
    now.tool_type == was.tool_type and now.used_minutes >= was.used_minutes
  })
}
