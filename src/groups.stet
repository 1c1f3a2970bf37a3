// A job takes its parts from one group: the parts of an order that are ready for one of its
// operations, and need the same cuts in it.
import ./orders { Need }
import ./progress { Progress }
import ./serial_numbers
import ./state { State }

pub data Group { order: Text, operation: Size, progress: Progress, first_number: Int }

pub spec fn Group.has(self, state: State, serial: Text) -> Bool {
  state.parts.row(serial) is some(part)
    and part.is_ready()
    and part.order == @order
    and part.operation == @operation
    and part.progress == @progress
}

pub fn Group.needs_left(self, state: State) -> List<Need> {
  orders.needs_left(state, @order, @operation, @progress)
}

pub fn Group.size(self, state: State) -> Size {
  state.parts.all_by(it => it.ready_for).under((@order, @operation, @progress.bits)).count()
}

// Returns `most` of the group's parts, or all of them if it has fewer. The index has them in the
// order of their numbers.
pub fn Group.first_serials(self, state: State, most: Size) -> List<Text> {
  claim result.size <= most and every serial in result { @has(state, serial) }
  claim result.size == most or every serial: Text {
    if @has(state, serial) { result.has(serial) }
  }

  rows = state.parts.all_by(it => it.ready_for).under((@order, @operation, @progress.bits))
  rows.limit(most).keys()
}

// The earliest due date comes first. Within an order, the parts nearest to being finished do.
pub fn by_urgency(state: State) -> List<Group> {
  var groups = List<Group>(), last: (Text, Int, u64) = ("", -1, 0)

  // This jumps from each group to the next, so its cost doesn't grow with their sizes.
  while state.parts.all_by(it => it.ready_for).after(last).limit(1).to_list() is [(serial, part)] {
    groups.push(Group {
      order: part.order,
      operation: part.operation,
      progress: part.progress,
      first_number: serial_numbers.number_of(serial),
    })

    last = (part.order, part.operation, part.progress.bits)
  }

  groups.sorted_by(
    group => (
      orders.due(state, group.order),
      group.order[..],
      -group.operation,
      -group.progress.types_done(),
      group.first_number,
    )
  )
}
