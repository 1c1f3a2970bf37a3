// A job takes its parts from one group: the parts of an order that are ready for one of its
// operations, and need the same cuts in it.
import ./orders
import ./progress { Progress }
import ./serial_numbers
import ./state { State }

pub data Group { order: Text, operation: Size, progress: Progress, first_number: Int }

pub fn Group.size(self, state: State) -> Size {
  state.parts.all_by(it => it.ready_for).under((@order, @operation, @progress.bits)).count()
}

// The index has a group's parts in the order of their numbers.
pub fn Group.first_serials(self, state: State, count: Size) -> List<Text> {
  proved require count <= @size(state)
  claim result.size == count
  claim every serial in result {
    state.parts.row(serial) is some(part)
      and part.order == @order
      and part.operation == @operation
      and part.progress == @progress
  }

  rows = state.parts.all_by(it => it.ready_for).under((@order, @operation, @progress.bits))
  serials = rows.limit(count).keys()
  if serials.size < count { panic("a job is no larger than its group") }
  serials
}

// The earliest due date comes first. Within an order, the parts nearest to being finished do.
pub fn by_urgency(state: State) -> List<Group> {
  var groups = List<Group>(), last: (Text, Int, u64) = ("", -1, 0)

  // This jumps from each group to the next, so its cost doesn't grow with their sizes.
  while state.parts.all_by(it => it.ready_for).after(last).limit(1).to_list() is [(serial, part)] {
    groups.push(Group {
      order: part.order,
      operation: part.operation,
      progress: part.progress,
      first_number: serial_numbers.number_of(serial),
    })

    last = (part.order, part.operation, part.progress.bits)
  }

  groups.sorted_by(
    group => (
      orders.due(state, group.order),
      group.order[..],
      -group.operation,
      -group.progress.types_done(),
      group.first_number,
    )
  )
}
