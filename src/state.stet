// The stored data, and the rules that every change to it has to follow. Each rule is proved for
// every route, and those that are given to `tx` are also checked before a change is saved.
import server/saved_state { Tx }
import server/store
import ./access { Account }
import ./breakages { Check }
import ./cuts { Cut }
import ./jobs { Job, JobIndexes, Run }
import ./orders { Order }
import ./parts { Entry, Hold, Part, PartIndexes }
import ./proofs/frames
import ./tool_changes { ToolChange, ToolChangeIndexes }
import ./tools { Tool, ToolIndexes, ToolType }
import ./valid/counted_cuts
import ./valid/holds
import ./valid/minutes
import ./valid/operations
import ./valid/records
import ./valid/reports
import ./values { Stamp }

pub type State {
  pub accounts: store.Table<Text, Account> = store.Table(),  // by member id
  pub tool_types: store.Table<Text, ToolType> = store.Table(),
  pub tools: store.Table<Text, Tool, store.InMemory, ToolIndexes> = store.Table(),
  pub orders: store.Table<Text, Order> = store.Table(),
  pub parts: store.Table<Text, Part, store.InMemory, PartIndexes> = store.Table(),  // by serial
  pub jobs: store.Table<Text, Job, store.InMemory, JobIndexes> = store.Table(),
  pub tool_changes: store.Table<Text, ToolChange, store.InMemory, ToolChangeIndexes> =
    store.Table(),

  // These grow fastest, so they're on disk. A key is a serial number or a tool, and a position.
  pub history: store.Table<(Text, Int), Entry, store.OnDisk> = store.Table(),
  pub cuts: store.Table<(Text, Int), Cut, store.OnDisk> = store.Table(),
  pub checks: store.Table<(Text, Int), Check, store.OnDisk> = store.Table(),

  // By serial number and tool. A breakage rewrites its parts' rows, so those mustn't list them.
  pub holds: store.Table<(Text, Text), Hold, store.OnDisk> = store.Table(),

  // The job, serial number and tool of each cut, for telling whether a report repeats one.
  pub cut_keys: store.Table<(Text, Text, Text), (), store.OnDisk> = store.Table(),
}

pub State is store.Tables

pub const database = saved_state.Database<State>.new()

pub State is saved_state.Stored {
  keeps_members = true

  fn rules(before: State, after: State, edit tx: Tx) {
    kept_accounts =
      tx.keeps_rule("an account keeps its name and role", keeps_accounts(before, after))
    proved require kept_accounts

    kept_wear = tx.keeps_rule("a tool keeps its type and its wear", keeps_wear(before, after))
    proved require kept_wear

    kept_serials = tx.keeps_rule("no serial number is lost", keeps_serials(before, after))
    proved require kept_serials

    kept_orders =
      tx.keeps_rule("an order is only ever paused or unpaused", only_pauses_orders(before, after))
    proved require kept_orders

    kept_moves = tx.keeps_rule(
      "only a waiting part with no hold changes order",
      moves_ready_parts(before, after),
    )
    proved require kept_moves

    kept_history = tx.keeps_rule("a part's history only grows", keeps_history(before, after))
    proved require kept_history

    kept_tool_records =
      tx.keeps_rule("a tool's cuts and checks only grow", keeps_cuts_and_checks(before, after))
    proved require kept_tool_records

    kept_explained =
      tx.keeps_rule("each change to a part is in its history", explains_changes(before, after))
    proved require kept_explained

    kept_life = tx.keeps_rule(
      "a job's plan is within its tools' life, and is final",
      respects_tool_life(before, after),
    )
    proved require kept_life

    kept_limit =
      tx.keeps_rule("no tool is taken past its allowed minutes", stays_within_limits(before, after))
    proved require kept_limit

    kept_assignments = tx.keeps_rule(
      "a part joins only a new job, from waiting with no hold, and for one operation",
      assigns_ready_parts(before, after),
    )
    proved require kept_assignments

    kept_pauses =
      tx.keeps_rule("a paused order's parts join no job", passes_over_paused(before, after))
    proved require kept_pauses

    kept_old_holds = tx.keeps_rule(
      "an old hold leaves its part's row only for the table",
      keeps_old_holds(before, after),
    )
    proved require kept_old_holds

    kept_releases =
      tx.keeps_rule("only an inspector lifts a hold", signs_releases(before, after, tx.user_id))
    proved require kept_releases

    kept_withdrawals = tx.keeps_rule(
      "only an inspector withdraws a check",
      signs_withdrawals(before, after, tx.user_id),
    )
    proved require kept_withdrawals

    kept_reworks =
      tx.keeps_rule("only an inspector sends a part back", signs_reworks(before, after, tx.user_id))
    proved require kept_reworks

    kept_marks = tx.keeps_rule("a part with a hold is marked as held", marks_holds(before, after))
    proved require kept_marks

    kept_final = tx.keeps_rule("scrapping and breaking are final", keeps_endings(before, after))
    proved require kept_final

    // This one's proof, below, needs a valid state, in which a new order has no parts yet.
    kept_sizes = limits_orders(before, after)
    tx.guard_rule("an order has at most 10,000 parts", kept_sizes)

    // These are about every row, so they're only proved, and never run. Tests that break a rule on
    // purpose skip the proof, and package.stet keeps any route from doing so.
    if not tx.skips_proof {
      proof frames.valid_after_quiet_change(before, after)
      proved require if before.is_valid() { after.is_valid() }
      proved require if before.is_valid() { operations.advance_by_cuts(before, after) }
      proved require if before.is_valid() { minutes.cuts_follow_orders(before, after) }
      proved require if before.is_valid() { minutes.wear_follows_cuts(before, after) }
      proved require if before.is_valid() { kept_sizes }
      proved require leaves_no_job_short(before, after)
    }
  }
}

// What's true of a new server's data, and after every change.
pub spec fn State.is_valid(self) -> Bool {
  opaque
  records.are_valid(self)
    and holds.are_valid(self)
    and reports.are_valid(self)
    and operations.are_valid(self)
    and minutes.are_valid(self)
    and counted_cuts.are_valid(self)
}

pub proof fn new_state_is_valid() { claim State {}.is_valid() }

fn keeps_accounts(before: State, after: State) -> Bool {
  after.accounts.all_old_rows(before.accounts, _ => false)
}

fn keeps_wear(before: State, after: State) -> Bool {
  after.tools.all_changes(before.tools, (_, old_tool, new_tool) => {
    was = old_tool else return true
    now = new_tool else return false
    now.tool_type == was.tool_type and now.used_minutes >= was.used_minutes
  })
}

// A serial number is the key of its part, which names one order, so it can't be in two.
fn keeps_serials(before: State, after: State) -> Bool {
  after.parts.all_changes(before.parts, (_, _, new_part) => new_part is not none)
    and after.parts.all_new_values(before.parts, part => part.order, id => after.orders.has(id))
}

fn only_pauses_orders(before: State, after: State) -> Bool {
  after.orders.all_changes(before.orders, (_, old_order, new_order) => {
    was = old_order else return true
    new_order is some(now) and now == Order { ..was, is_paused: now.is_paused }
  })
}

fn limits_orders(before: State, after: State) -> Bool {
  after.parts.all_new_values(
    before.parts,
    part => part.order,
    id => { after.parts.count_by(it => it.order, id) <= 10_000 },
  )
}

fn moves_ready_parts(before: State, after: State) -> Bool {
  after.parts.all_changes(before.parts, (_, old_part, new_part) => {
    (some(was), some(now)) = (old_part, new_part) else return true
    now.order == was.order
      or (was.stage is :waiting and not was.is_held and now.operation == was.operation)
  })
}

fn keeps_history(before: State, after: State) -> Bool {
  after.history.all_old_rows(before.history, _ => false)
}

fn keeps_cuts_and_checks(before: State, after: State) -> Bool {
  after.cuts.all_old_rows(before.cuts, _ => false)
    and after.checks.all_old_rows(before.checks, _ => false)
}

// A hold that's only moved out of its part's row is in the history already.
fn explains_changes(before: State, after: State) -> Bool {
  explains_parts = after.parts.all_changes(before.parts, (serial, old_part, new_part) => {
    now = new_part else return true
    (now.event_count > (old_part?.event_count else 0)
        and after.history.has((serial, now.event_count - 1)))
      or (old_part is some(was)
        and not was.old_holds.is_empty()
        and now == Part { ..was, is_held: true, old_holds: [] })
  })

  explains_parts and after.holds.all_changes(before.holds, ((serial, tool), _, _) => {
    was = before.parts.get(serial) else return false
    was.old_holds.has(tool)
      or (after.parts.get(serial) is some(now) and now.event_count > was.event_count)
  })
}

fn respects_tool_life(before: State, after: State) -> Bool {
  after.jobs.all_changes(before.jobs, (_, old_job, new_job) => {
    job = new_job else return false
    if old_job is some(was) {
      job.runs == was.runs
    } else {
      job.runs.all(run => before.has_life_for(run))
    }
  })
}

pub fn State.has_life_for(self, run: Run) -> Bool {
  tool = @tools.get(run.tool) else return false
  tool_type = @tool_types.get(tool.tool_type) else return false
  planned = i128(run.minutes_per_part.units) * run.count
  tool.broken is none
    and planned + tool.used_minutes.units + tool.reserved_minutes.units
      <= tool_type.allowed_minutes.units
}

// Whatever the jobs say, a tool's used and reserved minutes together never rise past its limit.
// Only a late or unplanned cut can take it there, and then no job may still count on it.
fn stays_within_limits(before: State, after: State) -> Bool {
  after.tools.all_changes(before.tools, (_, old_tool, new_tool) => {
    (some(was), some(now)) = (old_tool, new_tool) else return true
    total = now.used_minutes + now.reserved_minutes
    total <= was.used_minutes + was.reserved_minutes
      or (now.cut_count > was.cut_count and now.reserved_minutes == 0)
      or (after.tool_types.get(now.tool_type) is some(limit) and total <= limit.allowed_minutes)
  })
}

// Whether it edits a tool, a job or a limit, no change makes a job count on minutes that a tool
// doesn't have. Old data may have one that already does.
spec fn leaves_no_job_short(before: State, after: State) -> Bool {
  every id: Text {
    if jobs.is_short(after, id) { jobs.is_short(before, id) }
  }
}

// A part joins a job only as it starts, and for one operation, so a job's cuts can't count for two.
fn assigns_ready_parts(before: State, after: State) -> Bool {
  after.parts.all_changes(before.parts, (_, old_part, new_part) => {
    some(:machining(work)) = new_part?.stage else return true
    was = old_part else return false
    match was.stage {
      :waiting => not was.is_held and not before.jobs.has(work.job)
      :machining(earlier) => earlier.job == work.job and new_part?.operation == was.operation
      :finished | :scrapped => false
    }
  })
}

fn passes_over_paused(before: State, after: State) -> Bool {
  after.parts.all_changes(before.parts, (_, old_part, new_part) => {
    (some(was), some(now)) = (old_part, new_part) else return true
    was.stage is :machining(_)
      or now.stage is not :machining(_)
      or before.orders.read(was.order, order => order.is_paused) == false
  })
}

fn keeps_old_holds(before: State, after: State) -> Bool {
  after.parts.all_changes(before.parts, (serial, old_part, new_part) => {
    (some(was), some(now)) = (old_part, new_part) else return true
    now.old_holds == was.old_holds or was.old_holds.all(tool => after.holds.has((serial, tool)))
  })
}

// Whether the change's user is an inspector, and the stamp has their name. This doesn't ask
// src/access.stet, so that a slip there can't get past the rules.
fn is_signed_by_inspector(state: State, user_id: Str, stamp: Stamp) -> Bool {
  state.accounts.get(user_id) is some(user) and user.role is :inspector and stamp.by == user.name
}

// Each hold that's lifted has its own new entry in that part's history, which names the tool.
fn signs_releases(before: State, after: State, user_id: Str) -> Bool {
  after.holds.all_changes(before.holds, ((serial, tool), _, new_hold) => {
    if new_hold is not none { return true }
    (some(was), some(now)) = (before.parts.get(serial), after.parts.get(serial)) else return false
    any position in was.event_count..now.event_count {
      after.history.get((serial, position)) is some(entry)
        and entry.event is :released(release)
        and release.tool == tool
        and is_signed_by_inspector(before, user_id, entry.stamp)
    }
  })
}

fn signs_withdrawals(before: State, after: State, user_id: Str) -> Bool {
  after.checks.all_changes(before.checks, (_, _, new_check) => {
    check = new_check else return true
    not check.is_withdrawal or is_signed_by_inspector(before, user_id, check.stamp)
  })
}

fn signs_reworks(before: State, after: State, user_id: Str) -> Bool {
  after.parts.all_changes(before.parts, (serial, old_part, new_part) => {
    (some(was), some(now)) = (old_part, new_part) else return true
    now.operation >= was.operation
      or (after.history.get((serial, was.event_count)) is some(entry)
        and entry.event is :sent_back(rework)
        and rework.operation == now.operation + 1
        and is_signed_by_inspector(before, user_id, entry.stamp))
  })
}

fn marks_holds(before: State, after: State) -> Bool {
  marks_new = after.holds.all_changes(before.holds, ((serial, _), _, new_hold) => {
    new_hold is none or after.parts.get(serial)?.is_held == true
  })

  marks_new and after.parts.all_changes(before.parts, (serial, old_part, new_part) => {
    (some(was), some(now)) = (old_part, new_part) else return true
    now.is_held or not was.is_held or not parts.has_holds(after, serial)
  })
}

fn keeps_endings(before: State, after: State) -> Bool {
  stays_scrapped = after.parts.all_changes(before.parts, (_, old_part, new_part) => {
    old_part?.stage != :scrapped or new_part?.stage == :scrapped
  })

  stays_broken = after.tools.all_changes(before.tools, (_, old_tool, new_tool) => {
    old_tool?.broken is none or new_tool?.broken == old_tool?.broken
  })

  stays_scrapped and stays_broken
}
