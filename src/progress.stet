// Which of an operation's types of tool have cut a part.
import ./orders { Need }

// This has a bit for each place in the operation's list. A breakage rewrites thousands of parts'
// rows in one change, which wouldn't have room for the types' names.
pub data Progress { bits: u64 = 0 }

// Whether the operation has this type, and it has yet to cut the part.
pub spec fn Progress.lacks(self, needs: [Need], tool_type: Text) -> Bool {
  opaque

  claim if result {
    any need in needs { need.tool_type == tool_type }
  }

  claim if @bits == 0 {
    result == any need in needs { need.tool_type == tool_type }
  }

  any at in 0..needs.size { needs[at].tool_type == tool_type and not @is_set(at) }
}

spec fn Progress.is_set(self, at: Int) -> Bool {
  opaque

  claim if result { @bits != 0 and 0 <= at < 64 }

  0 <= at < 64 and ((@bits >> at) & 1) == 1
}

fn Progress.has(self, at: Size) -> Bool {
  claim result == @is_set(at)

  ((@bits >> at) & 1) == 1
}

fn Progress.add(edit self, at: Size) {
  claim every other in 0..64 { @is_set(other) == (other == at or (old self).is_set(other)) }

  @bits |= u64(1) << at
}

pub fn Progress.types_done(self) -> Int { @bits.count_ones() }

pub fn Progress.needs_left(self, needs: [Need]) -> List<Need> {
  claim @leaves(needs, result)

  var left = List<Need>()
  for at, need in needs {
    if not @has(at) { left.push(need) }
  }

  left
}

// Whether `left` has just the needs that the part lacks.
pub spec fn Progress.leaves(self, needs: [Need], left: [Need]) -> Bool {
  every need in left { needs.has(need) and @lacks(needs, need.tool_type) }
    and every tool_type: Text {
      if @lacks(needs, tool_type) {
        any need in left { need.tool_type == tool_type }
      }
    }
}

pub fn Progress.after_cut(self, needs: [Need], tool_type: Str) -> Progress {
  claim every other: Text {
    result.lacks(needs, other) == (@lacks(needs, other) and other != tool_type)
  }

  var after = self
  for at, need in needs {
    invariant every i in 0..needs.size {
      after.is_set(i) == (@is_set(i) or (i < at and needs[i].tool_type == tool_type))
    }

    if need.tool_type == tool_type { after.add(at) }
  }

  after
}

// The progress of a part that needs just these types.
pub fn Progress.leaving(needs: [Need], tool_types: [Text]) -> Progress {
  claim every need in needs {
    result.lacks(needs, need.tool_type) == tool_types.has(need.tool_type)
  }

  var progress = Progress {}
  for at, need in needs {
    invariant every i in 0..needs.size {
      progress.is_set(i) == (i < at and not tool_types.has(needs[i].tool_type))
    }

    if not tool_types.has(need.tool_type) { progress.add(at) }
  }

  progress
}
