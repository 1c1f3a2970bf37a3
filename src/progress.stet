// Which of an operation's types of tool have cut a part.
import ./orders { Need }

// This has a bit for each place in the operation's list. A breakage rewrites thousands of parts'
// rows in one change, which wouldn't have room for the types' names.
pub data Progress { bits: u64 = 0 }

fn Progress.has(self, at: Size) -> Bool { ((@bits >> at) & 1) == 1 }

fn Progress.add(edit self, at: Size) { @bits |= u64(1) << at }

pub fn Progress.types_done(self) -> Int { @bits.count_ones() }

pub fn Progress.needs_left(self, needs: [Need]) -> List<Need> {
  var left = List<Need>()
  for at, need in needs {
    if not @has(at) { left.push(need) }
  }

  left
}

pub fn Progress.after_cut(self, needs: [Need], tool_type: Str) -> Progress {
  var after = self
  for at, need in needs {
    if need.tool_type == tool_type { after.add(at) }
  }

  after
}

// The progress of a part that needs just these types.
pub fn Progress.leaving(needs: [Need], tool_types: [Text]) -> Progress {
  var progress = Progress {}
  for at, need in needs {
    if not tool_types.has(need.tool_type) { progress.add(at) }
  }

  progress
}
