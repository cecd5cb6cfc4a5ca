// What the machines in a scene send, and what they're told.

pub const ok = "\r\nOK\r\n"
pub const error = "\r\nERROR\r\n"
pub const connect = "\r\nCONNECT 33600\r\n"
pub const ring = "\r\nRING\r\n"
pub const busy = "\r\nBUSY\r\n"
pub const no_answer = "\r\nNO ANSWER\r\n"
pub const no_carrier = "\r\nNO CARRIER\r\n"

pub const dial_board = "ATD2001\r"
pub const list_lines = "AT+LINES\r"

// Text in which no stretch repeats, so that a lost or moved piece shows.
pub fn long_text(size: Size) -> Text { List.filled_by(size / 8, i => "{i.zero_pad(7)} ").join("") }

pub fn shows_hunt(rings: Int) -> Text { "\r\nHUNT {rings}\r\n{ok}" }

// The simulated network holds two replies to this, so a modem has to wait to write the third.
pub const long_question = "&V".repeat(120)

// A few of the speeds, each with the value of S37 that asks for it.
pub table Rate | setting: Int | bps: Int {
  slowest      | 3            | 300
  middling     | 6            | 2_400
  fastest      | 19           | 33_600
}
