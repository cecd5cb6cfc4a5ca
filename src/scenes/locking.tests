// The lock, which keeps a caller from changing a board's stored settings or its number.
import server/scenarios { set_disk_fault, wait }
import ../helpers/server { with_server }
import ../helpers/terminal { open_board, Terminal }
import ../helpers/texts { connect, dial_board, error, no_answer, no_carrier, ok, ring }

with scenarios

// What a register shows on a new connection that signs in.
fn stored_value(key: Str, register: Int) -> Text {
  reply = Terminal().ask("AT+KEY={key};S{register}?\r")
  expect reply.ends_with(ok)
  reply.trim_suffix(ok).trim()
}

// Ann calls the board, and hangs up.
fn have_a_call(ann: Terminal, board: Terminal) {
  ann.call(board)
  ann.escape()
  expect ann.ask("ATH\r") == ok and board.receive_after(200ms) == no_carrier
}

test "a caller who gets a board to escape and echo &W doesn't change its stored settings" {
  with_server(() => {
    var (ann, board) = (Terminal(), open_board("S0=1&W"))
    ann.call(board)
    board.escape()
    expect ann.ask("ATS0=0&W\r", 200ms) == ""
    ann.disconnect()
    expect board.receive_after(200ms) == "ATS0=0&W\r"
    expect board.ask_until("ATS0=0&W\r", no_carrier) == error + no_carrier
    expect stored_value(board.key, 0) == "001"
  })
}

test "what a board sends just after its caller has gone keeps its settings and its number" {
  with_server(() => {
    var (ann, board) = (Terminal(), open_board("S0=1&W"))
    anns_key = ann.claim_number("666")
    ann.call(board)
    ann.disconnect()
    expect board.receive_after(200ms) == no_carrier

    late = each("ATS0=0&W\r", "Have you tried AT&F&W\r\n", "AT+KEY={anns_key}\r")
    expect board.ask(late).ends_with(error)
    expect board.ask("ATI\r").contains("NUMBER 2001\r")
    expect stored_value(board.key, 0) == "001"
  })
}

test "after a call, &W gets OK only if there's nothing new to store, or with the key" {
  with_server(() => {
    (ann, board) = (Terminal(), open_board("S0=1&W"))
    have_a_call(ann, board)
    expect board.ask("ATZ\r") == ok and board.ask("ATS0=1&W\r") == ok
    expect board.ask("ATS37=6&WS7=9\r") == error
    expect board.ask("ATS37?S7?\r") == "\r\n006\r\n\r\n050\r\n{ok}"
    expect board.ask("ATZS37?\r") == "\r\n000\r\n{ok}"
    expect board.ask("AT+KEY={board.key};S37=6&W\r") == ok
    expect stored_value(board.key, 37) == "006"
  })
}

test "a locked line's &W goes by the settings' values, however they were set" {
  (setup, result) = each(
    ("&FE0S0=1", ok),
    ("V1X4&C1S7=50S255=0", ok),
    ("S1=3", ok),
    ("%C1", error),
    ("S255=1", error),
    ("&FE0", error),
  )
  with_server(() => {
    (ann, board) = (Terminal(), open_board("S0=1&W"))
    have_a_call(ann, board)
    set_disk_fault(:full, optional: true)  // Storing anything would get ERROR.
    expect board.ask("AT{setup}&W\r") == result
  })
}

test "a line that has dialed out can't claim a number or take another's, and uses up no claim" {
  with_server(() => {
    var (ann, board) = (Terminal(), open_board("S0=1&W"))
    anns_key = ann.claim_number("666")
    expect ann.ask("ATS0=1\r") == ok and board.ask("ATD666\r") == connect
    ann.disconnect()
    expect board.receive_after(200ms) == no_carrier

    for _ in 0..21 { expect board.ask("AT+CLAIM=2004\r") == error }
    expect board.ask("AT+KEY={anns_key}\r") == error
    expect board.ask("ATI\r").contains("NUMBER 2001\r")
    bob = Terminal()
    _ = bob.claim_number("2004")
  })
}

test "a key doesn't unlock a line if A/ repeats it, or if it's given during a call" {
  with_server(() => {
    (ann, board) = (Terminal(), open_board("S0=1&W"))
    expect board.ask("AT+KEY={board.key}\r") == ok
    have_a_call(ann, board)
    expect board.ask("A/") == ok and board.ask("ATS7=9&W\r") == error

    wait(1s)
    ann.call(board)
    board.escape()
    expect board.ask("AT+KEY={board.key}\r") == ok and board.ask("ATH\r") == ok
    expect board.ask("ATS7=9&W\r") == error
    expect board.ask("AT+KEY={board.key};S7=9&W\r") == ok
  })
}

test "a line with no claimed number isn't locked, and nor is one that claims after its call" {
  with_server(() => {
    (ann, board) = (Terminal(), open_board("S0=1"))
    ann.call(board)
    ann.escape()
    expect ann.ask("ATH\r") == ok and ann.ask("ATS37=5&W\r") == ok
    key = ann.claim_number("2005")
    expect ann.ask("ATS37=6&W\r") == ok
    expect stored_value(key, 37) == "006"
  })
}

test "a locked line can't be given a new return or backspace, which would garble what's stored" {
  with_server(() => {
    (ann, board) = (Terminal(), open_board("S0=1&W"))
    ann.call(board)
    board.escape()
    expect board.ask("ATS5=48\r") == error and board.ask("ATS7=9S3=38S8=5\r") == error
    expect board.ask("ATS7?S3?S8?\r") == "\r\n009\r\n\r\n013\r\n\r\n002\r\n{ok}"
    expect board.ask("ATS3=13S5=8\r") == ok and board.ask("ATH\r") == ok
    expect board.ask("AT+KEY={board.key};S30=30&W\r") == ok and board.ask("ATS5=127\r") == ok
    expect stored_value(board.key, 0) == "001" and stored_value(board.key, 30) == "030"
  })
}

test "a locked line may go back to its stored return and backspace, as after &F in a setup string" {
  with_server(() => {
    (ann, board) = (Terminal(), open_board("S0=1&W"))
    expect board.ask("ATS3=33S5=127&WS3=13\r") == ok
    have_a_call(ann, board)
    expect board.ask("AT&FE0S0=1S3=33S5=127&WS3?\r") == "!\n033!\n!\nOK!\n"
    expect board.ask("ATS3=13!") == "!\nERROR!\n"
    expect board.ask("AT+KEY={board.key};S3=13!") == ok
  })
}

test "&F gives a locked line the factory's backspace, which it can't store" {
  with_server(() => {
    (ann, board) = (Terminal(), open_board("S0=1S5=35&W"))
    ann.call(board)
    ann.escape()
    board.escape()
    expect board.ask("AT&FE0S5?\r") == "\r\n008\r\n{ok}" and board.ask("AT&W\r") == error
    expect stored_value(board.key, 5) == "035"
    expect ann.ask("ATS5=35\r") == ok  // She has no claimed number, so she isn't locked.
  })
}

// All that a caller might get a board to send, for which it doesn't need the board's key.
type Echoed =
  | pluses
  | repeat
  | set_register(u8, u8)
  | load_factory
  | store
  | set_hunt
  | reset
  | hang_up
  | callers_key
  | claim_number
  | dial_caller

type Mischief = echo(Echoed) | caller_leaves | caller_dials | pause

test "whatever a caller gets a board to send, and whenever, it keeps its settings and its number" (
  mischief: [Mischief; 16],
) {
  with_server(() => {
    var (ann, board) = (Terminal("S0=1&W"), open_board("S0=1&W"))
    anns_key = ann.claim_number("666")
    stored = board.ask("AT+KEY={board.key};+HUNT?;&V&W\r")
    expect ann.ask(dial_board) == connect

    for step in mischief {
      match step {
        :echo(:pluses) => {
          wait(1s)
          board.send("+++")
          wait(1s)
        }
        :echo(:repeat) => board.send("A/")
        :echo(:set_register(register, value)) => board.send("ATS{register % 13}={value}\r")
        :echo(:load_factory) => board.send("AT&F\r")
        :echo(:store) => board.send("AT&W\r")
        :echo(:set_hunt) => board.send("AT+HUNT=5\r")
        :echo(:reset) => board.send("ATZ\r")
        :echo(:hang_up) => board.send("ATH\r")
        :echo(:callers_key) => board.send("AT+KEY={anns_key}\r")
        :echo(:claim_number) => board.send("AT+CLAIM=2004\r")
        :echo(:dial_caller) => board.send("ATD666\r")
        :caller_leaves => ann = Terminal("+KEY={anns_key}")
        :caller_dials => ann.send(dial_board)
        :pause => wait(1s)
      }

      expect not board.ask("").contains("KEY ")
    }

    // A number with no line connected would give NO ANSWER at once.
    expect Terminal().ask(dial_board) != no_answer
    expect Terminal().ask("AT+KEY={board.key};+HUNT?;&V\r") == stored
  })
}

// It has a character for each part of a command, so that most values of S3 or S5 would change it.
const owners_commands = "S30=30S7=45M0&W"

type OwnersAt = Int where 0 <= it < owners_commands.size
type LowRegister = Int where 0 <= it <= 12

test "whatever a caller has got a board to set, its owner's next line stores just what it says" (
  echoed: [(LowRegister, OwnersAt); 3],
) {
  with_server(() => {
    var (ann, board) = (Terminal(), open_board("S0=1&W"))
    wanted = Terminal("S0=1{owners_commands}").ask("AT&V\r")
    expect ann.ask(dial_board) == connect
    ann.disconnect()
    expect board.ask("") == ring + connect + no_carrier

    // A line feed ends a line whatever S3 is.
    for (register, at) in echoed { _ = board.ask("ATS{register}={owners_commands[at]}\n") }
    expect board.ask("AT+KEY={board.key};{owners_commands}\r").ends_with(ok)
    expect Terminal().ask("AT+KEY={board.key};&V\r") == wanted
  })
}
