// Calls that move on from one of a board's lines to the next.
import server/scenarios { wait }
import ../helpers/server { race, with_timed_server }
import ../helpers/stopwatch { Stopwatch }
import ../helpers/terminal { open_board, rows, Terminal }
import ../helpers/texts {
  busy, connect, dial_board, list_lines, long_question, no_answer, no_carrier, ok, ring, shows_hunt,
}

with scenarios

test "a call moves on from a line that doesn't answer, which is left free" {
  with_timed_server(() => {
    a = open_board("+HUNT=1")
    (b, c, ann) = (a.add_line(), a.add_line(), Terminal())
    expect b.ask("ATS0=1\r") == ok
    watch = Stopwatch()
    ann.send(dial_board)
    expect watch.until(6, [ann, a, b, c])
      == ["6 CONNECT 33600", "0 RING", "6 RING, 6 CONNECT 33600", ""]
    expect a.ask("ATS1?\r") == "\r\n000\r\n{ok}" and a.ask("ATA\r") == no_carrier
    expect ann.ask("Hello?") == "" and b.ask("Welcome!") == "Hello?"
    expect ann.receive_after(100ms) == "Welcome!"
    expect a.ask(list_lines) == rows([a, b, c], ["FREE 1", "CALL 0", "FREE 0"])
  })
}

test "a call keeps the setting that it was dialed under, and stays on its last line until S7" {
  with_timed_server(() => {
    a = open_board("+HUNT=1")
    (b, c, ann) = (a.add_line(), a.add_line(), Terminal())
    expect b.ask("AT+HUNT=2\r") == ok and c.ask("AT+HUNT?\r") == shows_hunt(2)
    watch = Stopwatch()
    ann.send("ATS7=40D2001\r")
    expect watch.until(3, [a]) == ["0 RING"] and b.ask("AT+HUNT=0\r") == ok
    expect watch.until(50, [ann, a, b, c])
      == ["40 NO ANSWER", "6 RING", "12 RING, 18 RING", "24 RING, 30 RING, 36 RING"]
    expect a.ask(list_lines) == rows([a, b, c], ["FREE 1", "FREE 1", "FREE 1"])
  })
}

test "a call with no next line looks again at each ring, and finds one that has come free" {
  with_timed_server(() => {
    a = open_board("+HUNT=1")
    (b, c) = (a.add_line(), a.add_line())
    (ann, bob) = (Terminal(), Terminal())
    expect b.ask("ATH1\r") == ok and c.ask("ATH1\r") == ok
    watch = Stopwatch()
    ann.send(dial_board)
    expect watch.until(7, [a]) == ["0 RING, 6 RING"] and bob.ask(dial_board) == busy
    expect b.ask(list_lines) == rows([a, b, c], ["RINGING 0", "OFFHOOK 0", "OFFHOOK 0"])
    expect watch.until(8, [a]) == [""] and c.ask("ATH0S0=1\r") == ok
    expect watch.until(20, [ann, a, b, c])
      == ["12 CONNECT 33600", "", "", "12 RING, 12 CONNECT 33600"]
  })
}

test "a call looks again every six seconds whatever its setting, and finds a line that has joined" {
  with_timed_server(() => {
    a = open_board("+HUNT=1")
    (b, c, ann) = (a.add_line(), a.add_line(), Terminal())
    expect b.ask("ATH1+HUNT=2\r") == ok and c.ask("ATH1\r") == ok
    watch = Stopwatch()
    ann.send(dial_board)
    expect watch.until(13, [a]) == ["0 RING, 6 RING, 12 RING"]
    d = a.add_line()
    expect watch.until(24, [ann, a, d]) == ["", "", "18 RING, 24 RING"]
  })
}

test "a call to a line's own number doesn't move, and nor does one that's dialed under HUNT 0" {
  with_timed_server(() => {
    a = open_board("+HUNT=1")
    (b, ann) = (a.add_line(), Terminal())
    expect b.ask("ATS0=1\r") == ok
    number = each(a.number, "2001")
    if number == "2001" { expect a.ask("AT+HUNT=0\r") == ok }
    watch = Stopwatch()
    ann.send("ATS7=14D{number}\r")
    expect watch.until(20, [ann, a, b]) == ["14 NO ANSWER", "0 RING, 6 RING, 12 RING", ""]
  })
}

test "a ringing line that takes another number doesn't take the call there" {
  with_timed_server(() => {
    a = open_board("+HUNT=1")
    (b, c) = (a.add_line(), a.add_line())
    (d, ann) = (Terminal(), Terminal())
    key = d.claim_number("666")
    expect d.ask("ATS0=1\r") == ok and b.ask("ATS0=1\r") == ok
    watch = Stopwatch()
    ann.send(dial_board)
    expect watch.until(2, [a]) == ["0 RING"] and a.ask("AT+KEY={key}\r") == ok
    expect watch.until(6, [ann, a, b, d]) == ["6 CONNECT 33600", "", "6 RING, 6 CONNECT 33600", ""]
    expect c.ask(list_lines) == rows([b, c], ["CALL 0", "FREE 0"])
    expect d.ask(list_lines) == rows([a, d], ["FREE 1", "FREE 0"])
  })
}

test "a move takes the place of a ring, and S7 wins a tie with it, whichever task runs first" {
  with_timed_server(() => {
    a = open_board("+HUNT=1")
    (b, c, ann) = (a.add_line(), a.add_line(), Terminal())
    expect a.ask("ATS0=2\r") == ok and b.ask("ATS0=2\r") == ok
    simulate(only: [], () => {
      ann.send("ATS7=12D2001\r")
      expect ann.receive_after(20s) == no_answer
    })

    expect a.receive() == ring and b.receive() == ring and c.receive() == ""
    expect a.ask(list_lines) == rows([a, b, c], ["FREE 1", "FREE 1", "FREE 0"])
  })
}

test "a call moves at once from a line that's too slow or disconnects, and tries none twice" {
  with_timed_server(() => {
    a = open_board("+HUNT=1")
    var (b, c, ann) = (a.add_line(), a.add_line(), Terminal())
    is_last_line_free = each(true, false)
    expect a.ask("ATS0=1S37=6\r") == ok and c.ask("ATS0=1\r") == ok
    if not is_last_line_free { expect c.ask("ATH1\r") == ok }
    watch = Stopwatch()
    ann.send("ATS37=9N0D2001\r")
    expect watch.until(2, [ann, a, b, c]) == ["", "0 RING, 0 NO CARRIER", "0 RING", ""]
    b.disconnect()
    expect watch.until(10, [ann, a, c])
      == if is_last_line_free {
        ["2 CONNECT 9600", "", "2 RING, 2 CONNECT 9600"]
      } else {
        ["2 NO CARRIER", "", ""]
      }
  })
}

test "a line that's picked up passes its call on, with a full time for the next, until a key" {
  with_timed_server(() => {
    a = open_board("+HUNT=1")
    (b, c, ann) = (a.add_line(), a.add_line(), Terminal())
    watch = Stopwatch()
    ann.send(dial_board)
    expect watch.until(2, [a]) == ["0 RING"]
    a.send("ATH1\r")
    expect watch.until(9, [ann, a, b, c]) == ["", "2 OK", "2 RING", "8 RING"]
    expect c.ask("ATS1?\r") == "\r\n001\r\n{ok}" and ann.ask(" ") == no_carrier
    expect watch.until(20, [ann, a, b, c]) == ["", "", "", ""]
    expect a.ask(list_lines) == rows([a, b, c], ["OFFHOOK 1", "FREE 1", "FREE 1"])
  })
}

test "a ringing line that has taken another number can still answer" {
  with_timed_server(() => {
    a = open_board("+HUNT=1")
    (b, ann) = (a.add_line(), Terminal())
    expect ann.ask(dial_board) == "" and a.ask("AT+CLAIM=666\r").ends_with(ok)
    expect a.ask("ATA\r") == connect and ann.receive_after(20s) == connect
    expect b.receive() == ""
  })
}

test "when two calls leave their lines at once, just one gets the last free line" {
  with_timed_server(() => {
    a = open_board("+HUNT=1")
    (b, c) = (a.add_line(), a.add_line())
    (ann, bob) = (Terminal(), Terminal())
    expect c.ask("ATS0=1\r") == ok and ann.ask(dial_board) == "" and bob.ask(dial_board) == ""
    race(2, i => if i == 0 { a.send("ATH1\r") } else { b.send("ATH1\r") })
    expect [ann.receive(), bob.receive()].sorted() == [connect, no_carrier]
    expect c.receive() == ring + connect
    expect a.ask(list_lines) == ring + ok + rows([a, b, c], ["OFFHOOK 1", "OFFHOOK 1", "CALL 0"])
  })
}

test "a call moves on even if neither machine is reading" {
  with_timed_server(() => {
    a = open_board("+HUNT=1")
    (b, c, ann) = (a.add_line(), a.add_line(), Terminal())
    a.send("AT{long_question}\r".repeat(4))
    ann.send("AT{long_question}\r".repeat(2))
    wait(1s)
    watch = Stopwatch()
    ann.send("ATS7=15{long_question}D2001\r")
    expect watch.until(30, [b, c]) == ["6 RING", "12 RING"]
    expect b.ask(list_lines) == rows([a, b, c], ["FREE 1", "FREE 1", "FREE 1"])

    // A modem that hadn't been waiting would have said RING.
    expect not (a.receive() + a.receive_after(1s)).contains("RING")
    heard = ann.receive() + ann.receive_after(1s)
    expect heard.size > 70_000 and heard.ends_with(no_answer)
  })
}
