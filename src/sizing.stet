// How many parts a machine's tools can finish, and how its copies of one type share them.
import ./values { Span, Wear }

pub data LoadedTool { id: Text, free_minutes: Wear }

// A machine's copies of one type of tool, and the minutes that a part takes from one of them. A
// tool can't be changed in the middle of a cut, so two copies' leftovers don't add up to a part.
pub data Supply { minutes: Span, copies: List<LoadedTool> }

pub fn parts_within(free_minutes: Wear, minutes: Span) -> Size {
  claim result * minutes.units <= free_minutes.units < (result + 1) * minutes.units

  free_minutes.units / minutes.units
}

pub fn Supply.capacity(self) -> Size {
  @copies.sum(tool => parts_within(tool.free_minutes, @minutes))
}

pub fn job_size(supplies: [Supply], wanted: Size) -> Size {
  claim result <= wanted and every supply in supplies { result <= supply.capacity() }

  // A job is only smaller than was wanted if some type of tool couldn't finish another part.
  claim result == wanted or any supply in supplies { result == supply.capacity() }

  var size = wanted
  for supply in supplies { size = min(size, supply.capacity()) }
  size
}

// Returns how many parts each copy cuts. One is used up before the next is begun.
pub fn Supply.share(self, part_count: Size) -> List<Size> {
  require part_count <= @capacity()
  claim result.size == @copies.size and result.sum() == part_count
  claim every i, share in result { share * @minutes.units <= @copies[i].free_minutes.units }

  var shares = List<Size>(), left = part_count
  for at, tool in @copies {
    invariant shares.sum() + left == part_count
    invariant left <= @copies[at..].sum(later => parts_within(later.free_minutes, @minutes))

    share = min(left, parts_within(tool.free_minutes, @minutes))
    shares.push(share)
    left -= share
  }

  shares
}

// No way of sharing parts among the copies finishes more than `capacity` says.
pub proof fn capacity_is_the_most(supply: Supply, shares: [Size]) {
  require shares.size == supply.copies.size
  require every i, share in shares {
    share * supply.minutes.units <= supply.copies[i].free_minutes.units
  }

  claim if supply.capacity() returns most { shares.sum() <= most }
}
