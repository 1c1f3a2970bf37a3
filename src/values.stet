// The small values that every part of the shop uses.
import json { Json }

const code_characters = ascii_set_where(c => c.is_letter() or c.is_digit() or c is '-' | '_' | '.')

// What the shop calls an account, a tool, a type of tool or an order. It's safe in a path.
pub type Code = Text
  where 1 <= it.size <= 64 and it.skip(0, code_characters) == it.size and not it.starts_with("."),
    "must be 1 to 64 letters, digits, hyphens, underscores or dots, and can't begin with a dot"

// Cutting time is exact, to a hundredth of a minute.
pub type Minutes = Decimal(2)

// A tool's allowed minutes, or the minutes that one part takes from it.
pub type Span = Minutes where 0 < it <= 1_000_000

// The minutes that a tool came with, has free or is planned to cut.
pub type Wear = Minutes where 0 <= it <= 1_000_000

// All that a tool has cut. Cuts that are late or unplanned can take this past any limit.
pub type TotalWear = Minutes where 0 <= it

// Who did something, and when.
pub data Stamp is Json { by: Text, at: Moment }

pub spec fn are_distinct(ids: [Text]) -> Bool {
  every j in 0..ids.size {
    every i in 0..j { ids[i] != ids[j] }
  }
}
