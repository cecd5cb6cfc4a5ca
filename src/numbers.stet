// Telephone numbers.

pub const line_count = 10_000

// Identifies a connected machine's line, and is the last four digits of that line's own number.
pub type LineId = Int where 0 <= it < line_count

pub type Number = Text where 3 <= it.size <= 15 and it.bytes.all(byte => byte.is_digit())

pub fn of_line(id: LineId) -> Number { "555{id.zero_pad(4)}" }

expect of_line(42) == "5550042"
