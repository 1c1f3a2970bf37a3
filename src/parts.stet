// Where each serial number is, and all that has happened to it.
import json { Json }
import server/store
import ./old_data
import ./orders
import ./progress { Progress }
import ./serial_numbers { rank_of }
import ./state { State }
import ./valid/operations { still_needs }
import ./values { Span, Stamp }

pub data Part {
  order: Text,
  operation: Size = 0,               // the position of the first operation that it hasn't finished
  progress: Progress = Progress {},  // in that operation
  stage: Stage = :waiting,
  returned_by: Text? = none,  // its last stopped job, until it moves on or is sent back
  is_held: Bool = false,      // whether it has a row in `State.holds`
  event_count: Size = 0,
  old_holds: List<Text> = [],  // empty once the server has started: see src/old_data.stet
}

pub Part is store.Row { old_holds as "held_for" }

// A broken tool makes a part suspect. A part's later holds have higher positions.
pub data Hold { position: Size }

pub type Stage = waiting | machining(Work) | finished | scrapped

// `tools_left` has the tools that the job has planned for the part, until each or a copy has cut
// it.
pub data Work { job: Text, tools_left: List<Text> }

pub fn Part.is_ready(self) -> Bool { @stage is :waiting and not @is_held }

pub fn Part.work_in(self, job: Str) -> Work? {
  if @stage is :machining(work) and work.job == job { work } else { none }
}

pub fn Part.awaits(self, job: Str, tool: Str) -> Bool {
  @stage is :machining(work) and work.job == job and work.tools_left.has(tool)
}

// Whether this stopped job's late cuts still count for the part.
pub fn Part.is_returned_by(self, job: Str) -> Bool { @stage is :waiting and @returned_by == job }

// The one job whose cuts can move the part on.
pub spec fn Part.counting_job(self) -> Text? {
  match @stage {
    :machining(work) => work.job
    :waiting => @returned_by
    :finished | :scrapped => none
  }
}

// The last of an operation's cuts moves the part on, without waiting for the rest of its job.
pub fn Part.mark_cut(edit self, state: State, tool: Str, tool_type: Str) {
  claim @has_counted(state, old self, tool_type)
  claim state.orders.row(@order) is some(order)
    and @is_after_cut(old self, tool, order.operations.size)
  claim @is_held == old @is_held and @old_holds == old @old_holds
  claim @event_count == old @event_count

  :machining(work) = @stage else panic("only a part in a job is cut")
  @progress = orders.progress_after_cut(state, self, tool_type)
  tools_left = work.tools_left.filter(other => other != tool)
  if tools_left.is_empty() {
    @finish_operation(orders.operation_count(state, @order))
  } else {
    @stage = :machining(Work { job: work.job, tools_left })
  }
}

pub fn Part.mark_late_cut(edit self, state: State, tool_type: Str) {
  proved require @stage is :waiting
  claim @has_counted(state, old self, tool_type) and @is_after_late_cut(state, old self, tool_type)
  claim @is_held == old @is_held and @old_holds == old @old_holds
  claim @event_count == old @event_count

  @progress = orders.progress_after_cut(state, self, tool_type)
  if orders.needs_left(state, @order, @operation, @progress).is_empty() {
    @finish_operation(orders.operation_count(state, @order))
  }
}

fn Part.finish_operation(edit self, operation_count: Size) {
  @operation += 1
  @progress = Progress {}
  @returned_by = none
  @stage = if @operation == operation_count { :finished } else { :waiting }
}

// The part no longer awaits the tool, and has moved on if it awaited no other.
pub spec fn Part.is_after_cut(self, was: Part, tool: Text, operation_count: Int) -> Bool {
  :machining(earlier) = was.stage else return false
  @order == was.order
    and if @stage is :machining(work) {
      @operation == was.operation and work.job == earlier.job and every other: Text {
        work.tools_left.has(other) == (other != tool and earlier.tools_left.has(other))
      }
    } else {
      @operation == was.operation + 1
        and @stage == (if @operation == operation_count { Stage.finished } else { Stage.waiting })
        and every other in earlier.tools_left { other == tool }
    }
}

// The part has moved on exactly if it needed no other type.
pub spec fn Part.is_after_late_cut(self, state: State, was: Part, tool_type: Text) -> Bool {
  order = state.orders.row(was.order) else return false
  (@operation != was.operation) == was.needs_only(state, tool_type)
    and @stage == if @operation == order.operations.size { Stage.finished } else { Stage.waiting }
}

pub spec fn Part.needs_only(self, state: State, tool_type: Text) -> Bool {
  every other: Text { other == tool_type or not still_needs(state, self, other) }
}

// The part needs what it did but for this type, or has moved on and needs all its next operation.
pub spec fn Part.has_counted(self, state: State, was: Part, tool_type: Text) -> Bool {
  @order == was.order
    and if @operation == was.operation {
      @counting_job() == was.counting_job() and every other: Text {
        still_needs(state, self, other) == (still_needs(state, was, other) and other != tool_type)
      }
    } else {
      @operation == was.operation + 1 and @progress.bits == 0 and @counting_job() is none
    }
}

// What people are told about a part.
pub type Status = waiting | machining | held | finished | scrapped

pub fn Part.status(self) -> Status {
  match @stage {
    :scrapped => :scrapped
    _ if @is_held => :held
    :waiting => :waiting
    :machining(_) => :machining
    :finished => :finished
  }
}

pub data PartIndexes {
  order: store.Index<Text>,
  ready_for: store.Index<(Text, Int, u64, Int)>,  // by order, operation, progress and rank
  status: store.Index<(Text, Text)>,              // by status and order
  job: store.Index<Text>,
}

pub PartIndexes is store.Indexes<Text, Part> {
  fn add_keys(edit self, serial: Text, part: Part) {
    @order.add(part.order)

    // An order has one series, so each group's parts are in order of number.
    if part.is_ready() {
      @ready_for.add((part.order, part.operation, part.progress.bits, rank_of(serial)))
    }

    @status.add((part.status().name, part.order))
    if part.stage is :machining(work) { @job.add(work.job) }
  }
}

pub data Entry { stamp: Stamp, event: Event }

pub type Event =
  | entered(OfOrder)
  | moved(OfOrder)
  | assigned(Assignment)
  | cut(CutMade)
  | returned(OfJob)
  | held(OfTool)
  | released(Release)
  | scrapped(Scrap)
  | sent_back(Rework)

pub Event is Json { tag = :member("type") }

pub data OfOrder { order: Text }
pub data Assignment { job: Text, machine: Text, operation: Text }
pub data CutMade { tool: Text, job: Text, minutes: Span }
pub data OfJob { job: Text }
pub data OfTool { tool: Text }
pub data Release is Json { tool: Text, note: Note = "" }
pub data Scrap is Json { note: Note = "" }

// `operation` is counted from 1.
pub data Rework is Json { operation: Int, tool_types: List<Text>, note: Note = "" }

pub type Note = Text where it.size <= 2_000, "must have at most 2,000 bytes"

// Looks up a serial number that came from another row.
pub fn stored(state: State, serial: Str) -> Part {
  state.parts.get(serial) else panic("a part is never removed")
}

// The types of tool that the part's operation still needs, in the order that it lists them.
pub fn types_left(state: State, part: Part) -> List<Text> {
  claim if part.stage is :waiting or (part.stage is :machining(_) and state.is_valid()) {
    every tool_type: Text { result.has(tool_type) == still_needs(state, part, tool_type) }
  }

  if part.stage is :finished | :scrapped { return [] }
  progress = old_data.true_progress(state, part)
  needs = orders.needs_left(state, part.order, part.operation, progress)
  needs.map(need => copy need.tool_type)
}

// Saves a new or changed part, along with the event that explains the change.
pub fn save(edit state: State, serial: Str, take part: Part, stamp: Stamp, take event: Event) {
  state.history.insert((serial, part.event_count), Entry { stamp, event })
  part.event_count += 1
  state.parts.put(serial, part)
}

pub spec fn is_held_for(state: State, serial: Text, tool: Text) -> Bool {
  state.holds.row((serial, tool)) is not none
}

pub fn has_holds(state: State, serial: Str) -> Bool {
  claim result == any tool: Text { is_held_for(state, serial, tool) }

  state.holds.count_under(serial) > 0
}

// The tools that a part is held for, in the order that they held it.
pub fn held_for(state: State, serial: Str) -> List<Text> {
  holds = state.holds.all().under(serial).to_list()
  holds.sorted_by(((_, hold)) => hold.position).map((((_, tool), _)) => copy tool)
}

// A part has one hold for each broken tool, however often that tool cut it.
pub fn hold(edit state: State, stamp: Stamp, serial: Str, tool: Str) {
  claim identical(state, State {
    ..old state,
    parts: state.parts,
    history: state.history,
    holds: state.holds,
  })

  claim every other: Text, cause: Text {
    is_held_for(state, other, cause)
      == (is_held_for(old state, other, cause) or (other == serial and cause == tool))
  }

  var part = stored(state, serial)
  if state.holds.has((serial, tool)) { return }
  state.holds.insert((serial, tool), Hold { position: part.event_count })
  part.is_held = true
  save(edit state, serial, part, stamp, :held(OfTool { tool }))
}
