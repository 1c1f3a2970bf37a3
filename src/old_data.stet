// What the program does for data that an older version saved. The versions are the files in saved/.
//
// Up to | The data                                 | Is handled by   | Script in test/
// 0002  | lists holds in `Part.old_holds`          | `move_holds`    | upgrade_from_0002.stet
// 0002  | has jobs whose `has_cut_keys` is false   | `is_in_history` | upgrade_from_0002.stet
// 0003  | has jobs with no `operation_position`    | `true_progress` | upgrade_from_0003.stet
// 0004  | lacks `is_paused` and `is_withdrawal`    | their defaults  | upgrade_from_0004.stet
//
// A job is never upgraded, so its support is needed for as long as its data is. One with no
// `operation_position` planned every type, so `Job.minutes_for` finds its minutes in its runs.
// Versions from 0005 on differ only in an index, which each start builds afresh.
import server/rules
import ./cuts { SentCut }
import ./orders
import ./parts { Hold, Part, is_held_for }
import ./progress { Progress }
import ./state { State, database }
import ./tools
import ./valid/holds
import ./valid/records { event_count }
import ./valid/reports { is_recorded }

// Whether the cut was reported before, for a job that may have cuts that `State.cut_keys` lacks.
// This reads back to where the part joined the job, which is slow if much has happened since.
pub fn is_in_history(state: State, job: Str, cut: SentCut) -> Bool {
  claim if state.is_valid() { result == is_recorded(state, cut.serial, job, cut.tool) }

  for position in reverse 0..parts.stored(state, cut.serial).event_count {
    invariant every later in position..event_count(state, cut.serial) {
      not (state.history.row((cut.serial, later))?.event is some(:cut(made))
        and made.job == job
        and made.tool == cut.tool)
    }

    entry = state.history.get((cut.serial, position)) else panic("a history has no gaps")
    match entry.event {
      :cut(made) if made.job == job and made.tool == cut.tool => return true
      :assigned(assignment) if assignment.job == job => return false
      else => {}
    }
  }

  false
}

// A job with no `operation_position` began before parts had a `progress`, so only their
// `tools_left` says what has been cut.
pub fn true_progress(state: State, part: Part) -> Progress {
  claim if part.stage is not :machining(_) or all_track_progress(state) { result == part.progress }

  :machining(work) = part.stage else return part.progress
  if tracks_progress(state, work.job) { return part.progress }
  needs = orders.operation(state, part.order, part.operation).tools
  Progress.leaving(needs, work.tools_left.map(id => tools.type_of(state, id)))
}

pub spec fn all_track_progress(state: State) -> Bool {
  every id: Text {
    if state.jobs.row(id) is some(job) { job.operation_position is not none }
  }
}

fn tracks_progress(state: State, id: Str) -> Bool {
  state.jobs.read(id, job => job.operation_position is not none)
    else panic("a job is never removed")
}

const holds_per_change = 10_000

// Moves the holds to `State.holds`. This has to finish before any request is served. If it's cut
// short, the next start goes on.
pub fn move_holds() {
  batches = plan_batches(database.state(), holds_per_change)
  for serials in batches {
    database.change(rules.no_caller(), (state, tx) => {
      tx.allow_when_full()
      move_batch(edit state, serials)
    })
  }
}

// The parts that still list holds. A batch ends once it has `batch_size` holds.
fn plan_batches(state: State, batch_size: Size) -> List<List<Text>> {
  var batches = List<List<Text>>(), room = 0
  for row in state.parts.all() {
    count = row.value().old_holds.size
    if count == 0 { continue }
    if room <= 0 {
      batches.push([])
      room = batch_size
    }

    batches[batches.size - 1].push(row.key())
    room -= count
  }

  batches
}

fn move_batch(edit state: State, serials: [Text]) {
  claim only_moves_holds(old state, state)
  claim every serial in serials { holds.old_holds(state, serial).is_empty() }
  claim if (old state).is_valid() { identical(state, old state) }

  for serial in serials {
    part = parts.stored(state, serial)
    if part.old_holds.is_empty() { continue }
    add_holds(edit state, serial, part.old_holds)
    state.parts.put(serial, Part { ..part, is_held: true, old_holds: [] })
  }
}

// Each of these has an entry in the part's history, so any later hold gets a higher position.
fn add_holds(edit state: State, serial: Str, tools: [Text]) {
  claim identical(state, State { ..old state, holds: state.holds })
  claim has_added(old state, state, serial, tools)

  for position, tool in tools { state.holds.put((serial, tool), Hold { position }) }
}

spec fn has_added(before: State, after: State, serial: Text, tools: [Text]) -> Bool {
  every other: Text, tool: Text {
    if other == serial and tools.has(tool) {
      is_held_for(after, other, tool)
    } else {
      after.holds.row((other, tool)) == before.holds.row((other, tool))
    }
  }
}

// A part's list is emptied only once the table has all of it, and the table gains nothing else.
spec fn only_moves_holds(before: State, after: State) -> Bool {
  identical(after, State { ..before, parts: after.parts, holds: after.holds })
    and every serial: Text {
      after.parts.row(serial) == before.parts.row(serial)
        or (before.parts.row(serial) is some(was)
          and not was.old_holds.is_empty()
          and after.parts.row(serial) == Part { ..was, is_held: true, old_holds: [] })
    }
    and every serial: Text, tool: Text {
      if holds.old_holds(before, serial).has(tool) and holds.old_holds(after, serial).is_empty() {
        is_held_for(after, serial, tool)
      } else {
        after.holds.row((serial, tool)) == before.holds.row((serial, tool))
      }
    }
}
