// Getting to command mode by +++, and the plus signs that stay data.
import server/scenarios { wait }
import ../helpers/server { pause_server, with_server, with_timed_server }
import ../helpers/terminal { open_board, Terminal }
import ../helpers/texts { connect, dial_board, error, long_text, no_carrier, ok, ring }

with scenarios

// ## Silences

test "+++ between silences reaches command mode, and ATO goes back to the call" {
  with_server(() => {
    (ann, board) = (Terminal(), open_board("S0=1"))
    ann.call(board)
    ann.escape()
    expect board.ask("Still there?", 200ms) == ""
    expect ann.ask("ATD411\rATA\rAT\r") == error + error + ok
    expect ann.ask("ATO\r\nYes.", 200ms) == "{connect}Still there?"
    expect board.receive_after(200ms) == "Yes."
  })
}

test "an escape works while the far end's bytes are pouring in" {
  with_server(() => {
    (ann, board) = (Terminal(), open_board("S0=1"))
    ann.call(board)
    text = long_text(20_000)
    _ = board.ask(text, 200ms)
    wait(1s)
    before = ann.ask_until("+++", ok)
    after = ann.ask_until("ATO\r", text.last_bytes(8))
    expect before.trim_suffix(ok) + after.trim_prefix(connect) == text
  })
}

test "the silence before +++ counts, though the call connected during it" {
  with_server(() => {
    (ann, board) = (Terminal(), open_board())
    _ = ann.ask(dial_board, 200ms)
    wait(2s)
    expect board.ask("ATA\r") == ring + connect
    expect ann.ask_until("+++", ok) == connect + ok
    expect board.receive_after(200ms) == ""
  })
}

test "what a machine sent in its last call ends a silence, so +++ just after it is data" {
  with_server(() => {
    var (ann, bob, board) = (Terminal(), Terminal(), open_board("S0=1S12=100"))
    ann.call(board)
    wait(3s)
    board.send("x")
    ann.finish_sending()
    expect board.ask("") == no_carrier
    bob.send(dial_board)
    expect bob.receive_until(connect) == connect
    board.send("+++")
    expect bob.receive_after(3s) == "+++"
  })
}

test "plus signs without silence on both sides are data" {
  (before, pluses, after) = each(
    (750ms, "+++", 2s),
    (2s, "+++", 750ms),
    (2s, "++++", 2s),
    (2s, "++", 2s),
    (2s, "+++ATH\r", 2s),
  )
  with_server(() => {
    (ann, board) = (Terminal(), open_board("S0=1"))
    ann.call(board)
    for (text, pause) in [("a", before), (pluses, after), ("b", 0s)] {
      expect ann.ask(text, 200ms) == ""
      wait(pause)
    }

    expect board.receive_after(200ms) == "a{pluses}b"
  })
}

test "+++ between sleeps of a second escapes, and is data if either is 0.97 seconds" {
  (before, after) = each((1s, 1s), (970ms, 1s), (1s, 970ms))
  with_timed_server(() => {
    (ann, board) = (Terminal(), open_board("S0=1"))
    ann.call(board)
    for (text, pause) in [("x", before), ("+++", after), ("ATH\r", 2s)] {
      ann.send(text)
      wait(pause)
    }

    expect (ann.receive(), board.receive())
      == if before == after { (ok + ok, "x{no_carrier}") } else { ("", "x+++ATH\r") }
  })
}

test "a board that has been silent can escape as soon as it reads CONNECT" {
  with_timed_server(() => {
    (ann, board) = (Terminal(), Terminal("S0=1"))
    dial = "ATD{board.number}\r"
    wait(2s)
    ann.send(dial)
    expect board.receive_until(connect) == ring + connect
    board.send("+++")
    expect board.receive_after(2s) == ok and ann.receive() == connect
    expect board.ask("ATO\r") == connect
  })
}

test "plus signs stay data if the server ran too late to tell whether a silence parted them" {
  with_server(() => {
    (ann, board) = (Terminal(), open_board("S0=1"))
    ann.call(board)
    wait(2s)
    expect ann.ask("+") == ""
    pause_server(2s)
    wait(1500ms)
    ann.send("++")
    expect ann.receive_after(3s) == "" and board.receive() == "+++"
  })
}

// How much longer a pause is than S12 says, in milliseconds. A silence begins at -10, and the
// simulated network can make a difference of a millisecond or two.
table Margin | ms: Int {
  far_short  | -80
  short      | -13
  enough     | -6
  exact      | 0
  long       | 500
}

type GuardTime = Int where 5 <= it <= 255
type StallMs = Int where 1 <= it <= 6_000

test "a silence is measured to the nearest fiftieth, and a late server never makes one up" (
  s12: GuardTime,
  margins: [Margin; 3],
  stalls: [StallMs?; 3],
  is_on_time: Bool,
) {
  with_timed_server(() => {
    (ann, board) = (Terminal("S12={s12}"), open_board("S0=1"))
    ann.call(board)
    for at, text in ["x", "+", "++"] {
      ann.send(text)
      wait(5ms)
      if not is_on_time and stalls[at] is some(ms) { pause_server(1ms * ms) }
      wait(20ms * s12 + 1ms * margins[at].ms - 5ms)
    }

    ann.send("y")
    is_escape = margins.map(margin => margin.ms >= -10) == [true, false, true]
    heard = (ann.receive_after(20s), board.receive())
    if heard == (ok, "x") {
      expect is_escape
    } else {
      expect heard == ("", "x+++y") and not (is_escape and is_on_time)
    }
  })
}

test "plus signs that were held arrive after a silence, or before the sender's NO CARRIER" {
  with_server(() => {
    var (ann, board) = (Terminal(), open_board("S0=1"))
    ann.call(board)
    wait(1s)
    _ = ann.ask("++", 200ms)
    wait(1s)
    expect board.receive_after(200ms) == "++"
    _ = ann.ask("+++", 200ms)
    ann.disconnect()
    expect board.ask_until("", no_carrier) == "+++{no_carrier}"
  })
}

test "S2 and S12 set the escape's key and its silence" {
  with_server(() => {
    (ann, board) = (Terminal(), open_board("S0=1"))
    ann.call(board, "S2=42S12=5")
    wait(200ms)
    expect ann.ask("+++", 200ms) == ""
    expect ann.ask("***", 200ms) == ok
    expect ann.ask("ATS2=128O\r") == connect
    wait(1s)
    expect ann.ask([128, 128, 128], 2s) == ""
    expect board.receive_bytes() == concat(["+++", [u8(128), 128, 128]])
  })
}

// ## Parity

fn with_mark_parity(text: Str) -> List<u8> { text.bytes.map(byte => byte | 0x80) }

fn with_odd_parity(text: Str) -> List<u8> {
  text.bytes.map(byte => if byte.count_ones() % 2 == 0 { byte | 0x80 } else { byte })
}

const marked_pluses: [u8; 3] = [0xab, 0xab, 0xab]

test "a terminal with mark or odd parity can escape, and its other plus signs arrive as sent" {
  (dial, go_online) = each(
    (with_mark_parity(dial_board), with_mark_parity("ATO\r")),
    (with_odd_parity(dial_board), with_odd_parity("ATO\r")),
  )
  with_server(() => {
    (ann, board) = (Terminal(), open_board("S0=1"))
    expect ann.ask(dial, 200ms) == connect
    wait(1s)
    expect ann.ask(marked_pluses, 2s) == ok
    expect board.receive_after(200ms) == ring + connect

    expect ann.ask(go_online, 200ms) == connect
    wait(1s)
    data: [u8; 4] = [0xab, 0x2b, 0xab, 0xf8]
    for byte in data { expect ann.ask([byte], 100ms) == "" }
    wait(1s)
    expect board.receive_bytes() == data
  })
}

test "plus signs with the top bit set are data from a terminal that dialed without it" {
  with_server(() => {
    (ann, board) = (Terminal(), open_board("S0=1"))
    ann.call(board)
    wait(1s)
    expect ann.ask(marked_pluses, 2s) == ""
    expect board.receive_bytes() == marked_pluses
  })
}

// What a board types before a call, and whether that's a command line. `middle` is from an A to a
// return, if there's one.
table Typing  | before: Str | middle: Str   | after: Str | is_line: Bool {
  command     | ""          | "ATM0\r"      | ""         | true
  among_noise | "xAa"       | "at\r"        | "\nx"      | true
  corrected   | ""          | "ATX\x08\0\r" | ""         | true
  mistaken    | ""          | "AT?\n"       | ""         | true
  repeat      | ""          | "A/"          | ""         | false
  not_a_line  | ""          | "AX\r"        | ""         | false
}

// The position, if there is one, of a byte that has its top bit set.
type MarkedAt = Int where 0 <= it <= 9

fn mark_one(text: Str, marked: MarkedAt) -> List<u8> {
  List.filled_by(text.size, at => if at == marked { text[at] | 0x80 } else { text[at] })
}

test "the last command line alone says whether the escape key may have its top bit set" (
  typings: [(Typing, MarkedAt); 3],
  half_typed_mark: MarkedAt,
  escape_key: u8,
  top_bits: [Bool; 3],
) {
  with_server(() => {
    (ann, board) = (Terminal(), open_board("S0=1S2={escape_key}"))
    var has_parity = false
    for (typing, marked) in typings {
      _ = board.ask(mark_one("{typing.before}{typing.middle}{typing.after}", marked))
      if typing.is_line {
        has_parity = 0 <= marked - typing.before.size < typing.middle.size
      }
    }

    board.send(mark_one("ATZ", half_typed_mark))
    wait(2s)
    ann.call(board)

    keys = top_bits.map(is_set => if is_set { escape_key | 0x80 } else { escape_key & 0x7f })
    escapes = escape_key <= 127 and (has_parity or not top_bits.has(true))
    for key in keys { expect board.ask([key]) == "" }
    expect board.receive_after(2s) == if escapes { ok } else { "" }
    expect ann.receive_bytes() == if escapes { [] } else { keys }
  })
}
