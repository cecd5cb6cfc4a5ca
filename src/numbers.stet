// Telephone numbers.

pub const line_count = 10_000

// Identifies a connected machine's line, and is the last four digits of that line's own number.
pub type LineId = Int where 0 <= it < line_count

pub type Number = Text where 3 <= it.size <= 15 and it.bytes.all(byte => byte.is_digit())

pub fn of_line(id: LineId) -> Number { "555{id.zero_pad(4)}" }

// Whether a number belongs to a line, connected or not. Any other can be claimed.
pub fn is_for_lines(number: Number) -> Bool { number.size == 7 and number.starts_with("555") }

// What a number reaches: one line, or the group of lines that have signed in to a claimed number.
pub type Destination = line(LineId) | group(Number)

pub fn destination(number: Number) -> Destination {
  if not is_for_lines(number) { return :group(number) }
  :line(number[3..].parse_digits(10) else panic("a number has only digits"))
}

// How many rings one of a group's lines gets before its call moves on, or 0 if it never does.
pub type HuntRings = Int where 0 <= it <= 9

// Reads a number that may be punctuated, as in (212)555-1234.
pub fn parse(text: Str) -> Number? {
  Number.of(try text.bytes.filter(byte => byte is not '(' | ')' | '-' | '.').into_text())
}

expect of_line(42) == "5550042"
expect is_for_lines(of_line(each(0, 9_999))) and not is_for_lines(each("555123", "55512345"))
expect destination("5550042") == :line(42) and destination("411") == :group("411")
expect parse("(212)555-1234") == "2125551234"
expect parse(each("", "12", "12a4", "1234567890123456")) is none

test "each line's number reaches that line" {
  for id in 0..line_count { expect destination(of_line(id)) == :line(id) }
}
