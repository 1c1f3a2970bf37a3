// Earlier releases listed a part's holds in its own row. This moves them to `State.holds`.
import server/rules
import ./parts { Hold, Part, is_held_for }
import ./state { State, database }
import ./valid/holds

const holds_per_change = 10_000

// This has to finish before any request is served. If it's cut short, the next start goes on.
pub fn move_all() {
  batches = plan_batches(database.state(), holds_per_change)
  for serials in batches {
    database.change(rules.no_caller(), (state, tx) => {
      tx.allow_when_full()
      move(edit state, serials)
    })
  }
}

// The parts that still list holds. A batch ends once it has `batch_size` holds.
fn plan_batches(state: State, batch_size: Size) -> List<List<Text>> {
  var batches = List<List<Text>>(), room = 0
  for row in state.parts.all() {
    count = row.value().old_holds.size
    if count == 0 { continue }
    if room <= 0 {
      batches.push([])
      room = batch_size
    }

    batches[batches.size - 1].push(row.key())
    room -= count
  }

  batches
}

fn move(edit state: State, serials: [Text]) {
  claim only_moves_holds(old state, state)
  claim every serial in serials { holds.old_holds(state, serial).is_empty() }
  claim if (old state).is_valid() { identical(state, old state) }

  for serial in serials {
    part = parts.stored(state, serial)
    if part.old_holds.is_empty() { continue }
    add_holds(edit state, serial, part.old_holds)
    state.parts.put(serial, Part { ..part, is_held: true, old_holds: [] })
  }
}

// Each of these has an entry in the part's history, so any later hold gets a higher position.
fn add_holds(edit state: State, serial: Str, tools: [Text]) {
  claim identical(state, State { ..old state, holds: state.holds })
  claim has_added(old state, state, serial, tools)

  for position, tool in tools { state.holds.put((serial, tool), Hold { position }) }
}

spec fn has_added(before: State, after: State, serial: Text, tools: [Text]) -> Bool {
  every other: Text, tool: Text {
    if other == serial and tools.has(tool) {
      is_held_for(after, other, tool)
    } else {
      after.holds.row((other, tool)) == before.holds.row((other, tool))
    }
  }
}

// A part's list is emptied only once the table has all of it, and the table gains nothing else.
spec fn only_moves_holds(before: State, after: State) -> Bool {
  identical(after, State { ..before, parts: after.parts, holds: after.holds })
    and every serial: Text {
      after.parts.row(serial) == before.parts.row(serial)
        or (before.parts.row(serial) is some(was)
          and not was.old_holds.is_empty()
          and after.parts.row(serial) == Part { ..was, is_held: true, old_holds: [] })
    }
    and every serial: Text, tool: Text {
      if holds.old_holds(before, serial).has(tool) and holds.old_holds(after, serial).is_empty() {
        is_held_for(after, serial, tool)
      } else {
        after.holds.row((serial, tool)) == before.holds.row((serial, tool))
      }
    }
}
