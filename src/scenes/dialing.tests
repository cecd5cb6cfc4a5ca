// Dialing a number, which of its lines rings, and when a caller hears busy.
import server/scenarios { wait }
import ../helpers/server { race, with_server, with_timed_server }
import ../helpers/terminal { open_board, Terminal }
import ../helpers/texts { busy, connect, dial_board, error, no_answer, no_carrier, ok, ring }

with scenarios

test "a line rings every six seconds, until the caller has waited for S7" {
  with_server(() => {
    (ann, bob) = (Terminal(), Terminal())
    expect ann.ask("ATS7=15DT{bob.number}\r\n", 200ms) == ""
    expect bob.ask("ATH\r") == ring + ok
    wait(13s)
    expect bob.ask("ATS1?\r") == "{ring}{ring}\r\n003\r\n{ok}"
    expect ann.receive_after(1s) == ""
    expect ann.receive_after(9s) == no_answer
    expect bob.ask("ATS1?\r") == "\r\n000\r\n{ok}"
  })
}

test "a call that comes just as the last one is given up has a first ring of its own" {
  with_timed_server(() => {
    (ann, bob, board) = (Terminal(), Terminal(), Terminal())
    dial = "ATD{board.number}\r"
    ann.send(dial)
    expect board.receive_after(1s) == ring
    ann.send(" ")
    bob.send(dial)
    expect bob.receive_after(1s) == "" and board.receive() == ring
  })
}

// A call that's given up before it's answered, and how soon it follows the last one.
data Attempt { is_anns: Bool, gap_ms: GapMs, seconds: RingSeconds }

type GapMs = Int where 0 <= it <= 5
type RingSeconds = Int where 0 <= it <= 15

test "every call rings at once and then every six seconds, whatever came before" (
  attempts: [Attempt; 6],
) {
  with_timed_server(() => {
    (callers, board) = ([Terminal(), Terminal()], Terminal("S0=4"))
    dial = "ATD{board.number}\r"
    for attempt in attempts {
      at = if attempt.is_anns { 0 } else { 1 }
      if attempt.gap_ms > 0 { wait(1ms * attempt.gap_ms) }

      // With no gap, the dial may overtake the other caller's key, and then the line is still
      // taken.
      if callers[at].ask(dial).ends_with(busy) {
        expect attempt.gap_ms == 0
        callers[at].send(dial)
      }

      rings = 1 + attempt.seconds / 6
      expect board.receive_after(1s * attempt.seconds + 500ms) == ring.repeat(rings)
      expect board.ask("ATS1?\r") == "\r\n00{rings}\r\n{ok}"
      callers[at].send(" ")
    }
  })
}

test "callers hunt through a board's lines, and hear busy once they're all taken" {
  with_server(() => {
    one = open_board()
    (two, three) = (one.add_line(), one.add_line())
    var (ann, bob, cy) = (Terminal(), Terminal(), Terminal())
    expect one.ask("ATH1\r") == ok
    expect ann.ask("ATDT20-01\r", 200ms) == "" and two.receive() == ring
    expect bob.ask(dial_board, 200ms) == "" and three.receive() == ring
    expect cy.ask(dial_board) == busy
    expect cy.ask("ATX2\r{dial_board}") == ok + no_carrier

    expect bob.ask(" ") == no_carrier  // Any key gives up.
    expect cy.ask(dial_board, 200ms) == "" and three.receive() == ring
    ann.disconnect()
    wait(50ms)
    expect bob.ask(dial_board, 200ms) == "" and two.receive() == ring
    expect one.receive_after(200ms) == ""
  })
}

test "a line that signs in again gets the second number's calls, and no longer the first's" {
  with_server(() => {
    var (ann, two, one) = (Terminal(), Terminal(), open_board())
    if each(true, false) {
      _ = one.claim_number("411")
    } else {
      expect one.ask("AT+KEY={two.claim_number("411")}\r") == ok
      two.disconnect()
      wait(50ms)
    }

    expect one.ask("ATI\r").contains("NUMBER 411\r")
    expect ann.ask(dial_board) == no_answer and one.receive_after(200ms) == ""
    expect ann.ask("ATD411\r", 200ms) == "" and one.receive() == ring
  })
}

test "a line whose key or claim is refused keeps the number that it had, and gets no other" {
  with_server(() => {
    var (ann, eve, one) = (Terminal(), Terminal(), open_board())
    _ = eve.claim_number("411")
    expect eve.ask(each("AT+KEY=WRONG\r", "AT+CLAIM=2001\r")) == error
    one.disconnect()
    wait(50ms)
    expect ann.ask(dial_board) == no_answer
    expect ann.ask("ATD411\r", 200ms) == "" and eve.receive() == ring
  })
}

test "when four callers dial three lines at once, just one hears busy" {
  with_server(() => {
    one = open_board()
    (two, three) = (one.add_line(), one.add_line())
    callers = List.filled_by(4, _ => Terminal())
    race(4, i => callers[i].send(dial_board))
    expect callers.map(caller => caller.receive()).sorted() == ["", "", "", busy]
    expect one.receive() == ring and two.receive() == ring and three.receive() == ring
  })
}

test "a key gives up dialing only after 125 ms" {
  with_timed_server(() => {
    (ann, bob) = (Terminal(), Terminal())
    ann.send("ATD{bob.number}\r")
    wait(115ms)
    expect ann.ask("\n") == ""
    expect ann.ask("\n") == no_carrier
  })
}

test "setting S0 to a ring that has passed answers on the next" {
  with_server(() => {
    (ann, board) = (Terminal(), open_board())
    _ = ann.ask("ATS7=255D2001\r", 200ms)
    wait(13s)
    expect board.ask("ATS0=1\r") == ring.repeat(3) + ok
    expect board.ask_until("", connect) == ring + connect
  })
}

test "a number with no line connected doesn't answer" {
  with_server(() => {
    var (ann, one) = (Terminal(), open_board())
    one.disconnect()
    wait(50ms)
    for number in ["2001", "5559999", "411", "1"] { expect ann.ask("ATD{number}\r") == no_answer }
  })
}

test "a leading zero makes a different number" {
  with_server(() => {
    (ann, bob, board) = (Terminal(), Terminal(), open_board("S0=1&W"))
    expect ann.ask("ATD02001\r") == no_answer
    _ = bob.claim_number("02001")
    expect ann.ask("ATD0-2001\r", 200ms) == "" and bob.receive() == ring and board.receive() == ""
  })
}

test "a line that was off the hook is free again, however its command ends" {
  (command, result) = each(
    ("H", ok),
    ("Z", ok),
    ("A", no_carrier),
    ("D2001", busy),
    ("D411", no_answer),
    ("D5559999", no_answer),
    ("D1", no_answer),
  )
  with_server(() => {
    (ann, one) = (Terminal(), open_board())
    expect one.ask("ATH1\r") == ok and ann.ask(dial_board) == busy
    expect one.ask("AT{command}\r") == result
    expect ann.ask(dial_board, 200ms) == "" and one.receive() == ring
  })
}

test "a ringing line can't dial, and its caller is told if it's picked up or unplugged" {
  with_server(() => {
    var (ann, one) = (Terminal(), open_board())
    _ = ann.ask(dial_board, 200ms)
    expect one.ask(each("ATD411\r", "ATD1\r")) == "{ring}\r\nNO DIALTONE\r\n"
    if each(true, false) { _ = one.ask("ATH1\r", 200ms) } else { one.disconnect() }
    expect ann.receive_after(200ms) == no_carrier
  })
}
