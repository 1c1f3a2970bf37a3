// The small values that every part of the shop uses.

const code_characters = ascii_set_where(c => c.is_letter() or c.is_digit() or c is '-' | '_' | '.')

// What the shop calls an account, a tool, a type of tool or an order. It's safe in a path.
pub type Code = Text
  where 1 <= it.size <= 64 and it.skip(0, code_characters) == it.size and not it.starts_with("."),
    "must be 1 to 64 letters, digits, hyphens, underscores or dots, and can't begin with a dot"
