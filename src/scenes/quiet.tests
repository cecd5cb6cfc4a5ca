// S30, which hangs up a call that has gone quiet.
import tasks
import server/scenarios { kill, start, wait }
import ../helpers/server { pause_server, race, with_timed_server }
import ../helpers/stopwatch { Stopwatch }
import ../helpers/terminal { open_board, rows, Terminal }
import ../helpers/texts {
  busy, connect, dial_board, error, list_lines, long_question, long_text, no_carrier, ok,
}

with scenarios

// A silence is rounded to a fiftieth of a second, so what it brings is due this much early.
const rounding = 10ms

// ## When the time starts, and what it ends

test "a call that stays quiet for S30 is hung up, and its line is free for the next" {
  with_timed_server(() => {
    (ann, board) = (Terminal(), open_board("S0=1S30=1"))
    bob = Terminal()
    watch = Stopwatch()
    ann.call(board)
    expect watch.until(9, [board, ann]) == ["", ""] and bob.ask(dial_board) == busy
    expect watch.until(11, [board, ann]) == ["10 NO CARRIER", "10 NO CARRIER"]
    expect board.ask(list_lines) == rows([board], ["FREE 0"])
    watch.send_at(12, ann, dial_board)
    expect watch.until(30, [board, ann])
      == ["12 RING, 12 CONNECT 33600, 22 NO CARRIER", "12 CONNECT 33600, 22 NO CARRIER"]
  })
}

test "a byte from either end starts the quiet time again" {
  with_timed_server(() => {
    (ann, board) = (Terminal(), open_board("S0=1S30=1"))
    watch = Stopwatch()
    ann.call(board)
    watch.send_at(7, ann, "x")
    expect watch.until(13, [board, ann]) == ["7 x", ""]
    watch.send_at(14, board, "y")
    expect watch.until(30, [board, ann]) == ["24 NO CARRIER", "14 y, 24 NO CARRIER"]
  })
}

test "a long listing at a slow speed keeps the call up while it's arriving" {
  with_timed_server(() => {
    (ann, board) = (Terminal(), open_board("S0=1S30=1"))
    watch = Stopwatch()
    ann.call(board, "S37=3")
    text = long_text(600)
    board.send(text)
    heard = ann.receive_after(19_900ms)
    expect heard.size < 600 and heard + ann.receive_after(100ms) == text
    expect ann.receive_after(9_900ms) == "" and board.receive() == ""
    expect ann.receive_after(100ms) == no_carrier and board.receive() == no_carrier
    expect watch.until(45, [board, ann]) == ["", ""]
  })
}

test "the first S30 to run out ends the call, and each machine is told as its Q and V choose" {
  (form, reply, goodbye) = each(("V0", "0\r", "3\r"), ("Q1", "", ""))
  (boards, anns, due) = each((3, 2, 20s), (2, 3, 20s), (2, 2, 20s), (0, 255, 2_550s))
  with_timed_server(() => {
    (ann, board) = (Terminal(), open_board("S0=1S30=1"))
    expect board.ask("ATS30={boards}{form}\r") == reply
    expect ann.ask("ATS30={anns}D2001\r") == connect
    _ = board.receive()
    expect ann.receive_after(due - 50ms) == "" and board.receive() == ""
    expect ann.receive_after(100ms) == no_carrier and board.receive() == goodbye
  })
}

test "with S30 at 0, a quiet call stays up" {
  with_timed_server(() => {
    (ann, board) = (Terminal(), open_board("S0=1S30=1"))
    expect board.ask("ATS30=0\r") == ok
    ann.call(board)
    _ = tasks.sleep(each(60s, 1h))
    expect ann.ask("x") == "" and board.ask("y") == "x" and ann.receive() == "y"
  })
}

test "S30 is read again at the CONNECT after O, and a change makes no difference until then" {
  (command, board_is_told, ann_is_told) = each(
    ("ATS30=2O\r", "5 CONNECT 33600, 25 NO CARRIER", "25 NO CARRIER"),
    ("ATS30=0\r", "5 OK, 12 NO CARRIER", "12 NO CARRIER"),
    ("ATS30=0O\r", "5 CONNECT 33600", ""),
  )
  with_timed_server(() => {
    (ann, board) = (Terminal(), open_board("S0=1S30=1"))
    watch = Stopwatch()
    ann.call(board)
    watch.send_at(2, board, "+++")
    expect watch.until(4, [board, ann], early_by: rounding) == ["3 OK", ""]
    watch.send_at(5, board, command)
    expect watch.until(40, [board, ann]) == [board_is_told, ann_is_told]
  })
}

test "O starts only its own end's time" {
  with_timed_server(() => {
    (ann, board) = (Terminal(), open_board("S0=1S30=1"))
    watch = Stopwatch()
    ann.call(board, "S30=1")
    watch.send_at(2, ann, "+++")
    expect watch.until(4, [board, ann], early_by: rounding) == ["", "3 OK"]
    watch.send_at(9, ann, "ATO\r")
    expect watch.until(20, [board, ann]) == ["12 NO CARRIER", "9 CONNECT 33600, 12 NO CARRIER"]
  })
}

test "the quiet time runs in command mode, whatever commands are sent" {
  with_timed_server(() => {
    (ann, board) = (Terminal(), open_board("S0=1S30=1"))
    identity = ann.ask("ATI\r")
    watch = Stopwatch()
    ann.call(board)
    watch.send_at(2, ann, "+++")
    expect watch.until(4, [board, ann], early_by: rounding) == ["", "3 OK"]
    for second in [5, 7, 9] {
      watch.send_at(second, ann, "ATI\r")
      expect ann.ask("") == identity
    }

    expect watch.until(14, [board, ann]) == ["12 NO CARRIER", "12 NO CARRIER"]
    expect ann.ask("ATO\r") == no_carrier
  })
}

test "S30 does nothing to a line that's dialing, ringing, free or off the hook" {
  with_timed_server(() => {
    (ann, board) = (Terminal(), open_board("S0=1S30=1"))
    expect board.ask("ATS0=0\r") == ok
    watch = Stopwatch()
    ann.send("ATS30=1S7=20D2001\r")
    expect watch.until(20, [board, ann]) == ["0 RING, 6 RING, 12 RING, 18 RING", "20 NO ANSWER"]
    expect board.ask("ATH1\r") == ok and board.receive_after(15s) == "" and ann.receive() == ""
    expect board.ask(list_lines) == rows([board], ["OFFHOOK 1"])
  })
}

test "a stored S30 takes effect after a crash" {
  with_timed_server(() => {
    before = open_board("S0=1S30=1")
    expect before.ask("ATS30=256\r") == error and before.ask("ATS30=2&W\r") == ok
    kill()
    start([])

    board = Terminal()
    expect board.ask("AT+KEY={before.key};S30?\r") == "\r\n002\r\n{ok}"
    ann = Terminal()
    watch = Stopwatch()
    ann.call(board)
    expect watch.until(30, [board, ann]) == ["20 NO CARRIER", "20 NO CARRIER"]
  })
}

// ## Bytes that are on their way

test "bytes that are waiting when S30 runs out come before NO CARRIER, whichever end's it is" {
  with_timed_server(() => {
    (ann, board) = (Terminal(), open_board("S0=1S30=1"))
    watch = Stopwatch()
    ann.call(board)
    (sender, escaper) = each((0, 1), (1, 0))
    ends: [read Terminal; 2] = [board, ann]
    watch.send_at(2, ends[escaper], "+++")
    expect watch.until(4, [ends[escaper]], early_by: rounding) == ["3 OK"]
    watch.send_at(5, ends[sender], "Hello?")
    expect watch.until(20, [ends[sender], ends[escaper]])
      == ["15 NO CARRIER", "15 Hello?, 16 NO CARRIER"]
  })
}

test "a terminal that stops reading loses its call to S30, but none of its bytes" {
  with_timed_server(() => {
    var (ann, board) = (Terminal(), open_board("S0=1S30=1"))
    (boards, anns) = each((1, 0), (0, 1), (1, 1))
    expect board.ask("ATS30={boards}\r") == ok
    ann.call(board, "S30={anns}")
    text = long_text(80_000)
    board.send(text)

    // The simulated network holds 20 seconds of that.
    if each(true, false) {
      expect board.receive_after(29s) == "" and board.receive_after(2s) == no_carrier
    } else {
      board.finish_sending()
    }

    heard = ann.receive_after(1m) + ann.receive_after(10s)
    expect heard == text + no_carrier
  })
}

test "neither end's S30 cuts short an escape, or loses plus signs that are being held" {
  (keys, told, far_end_is_told, goodbye) =
    each(("+++", "14 OK", "", "19 NO CARRIER"), ("++", "", "14 ++", "24 NO CARRIER"))
  with_timed_server(() => {
    (ann, board) = (Terminal(), open_board("S0=1S30=1"))
    expect board.ask("ATS12=250\r") == ok
    watch = Stopwatch()
    ann.call(board, "S12=250")
    (typist, far_end) = each((0, 1), (1, 0))
    ends: [read Terminal; 2] = [board, ann]
    watch.send_at(9, ends[typist], keys)
    expect watch.until(14, [ends[typist], ends[far_end]], early_by: rounding)
      == [told, far_end_is_told]
    expect watch.until(30, [board, ann]) == [goodbye, goodbye]
  })
}

test "a board that's held back by a caller who has walked away is freed, and runs none of its data" {
  with_timed_server(() => {
    (ann, board) = (Terminal(), open_board("S0=1S30=1"))
    watch = Stopwatch()
    ann.call(board)
    watch.send_at(2, ann, "+++")
    expect watch.until(4, [ann], early_by: rounding) == ["3 OK"]
    watch.send_at(5, board, "ATI\r".repeat(25_000))
    expect watch.until(20, [board]) == ["16 NO CARRIER"]
    expect board.ask(list_lines) == rows([board], ["FREE 0"])
    expect ann.receive_after(20s) + ann.receive_after(2s) == "ATI\r".repeat(16_384) + no_carrier
  })
}

test "S30 hangs up even if its modem is waiting for its machine to read" {
  with_timed_server(() => {
    (ann, board) = (Terminal(), open_board("S0=1S30=1"))
    watch = Stopwatch()
    ann.call(board)
    watch.send_at(2, board, "+++")
    watch.send_at(4, board, "AT{long_question}\r".repeat(4))
    expect watch.until(20, [ann]) == ["12 NO CARRIER"]

    // A modem that hadn't been waiting would have freed its line.
    expect ann.ask(dial_board) == busy
    expect (board.receive() + board.receive_after(1s)).contains(no_carrier)
    expect board.ask(list_lines) == rows([board], ["FREE 0"])
  })
}

test "the last call's S30 doesn't end one that a waiting modem has yet to say CONNECT to" {
  with_timed_server(() => {
    (ann, board) = (Terminal(), open_board("S0=1S30=1"))
    watch = Stopwatch()
    ann.call(board, "S30=1")
    expect watch.until(10, [board, ann]) == ["10 NO CARRIER", "10 NO CARRIER"]
    expect board.ask("ATS30=0\r") == ok
    ann.send("AT{long_question}\r".repeat(2))
    wait(1s)
    next_watch = Stopwatch()
    ann.send("AT{long_question}D2001\r")
    expect next_watch.until(30, [board]) == ["0 RING, 0 CONNECT 33600"]
    expect (ann.receive() + ann.receive_after(10ms)).ends_with(connect)
    expect ann.receive_after(9_900ms) == "" and ann.receive_after(200ms) == no_carrier
  })
}

test "if both machines send just as S30 runs out, the two ends agree on what happened" {
  with_timed_server(() => {
    (ann, board) = (Terminal(), open_board("S0=1S30=1"))
    watch = Stopwatch()
    ann.call(board, "S30=1")
    ms = each(9_999, 10_000, 10_019, 10_020, 10_021, 10_022, 10_030)
    watch.sleep_until(1ms * ms)
    race(2, i => if i == 0 { ann.send("x") } else { board.send("y") })
    wait(1s)
    heard = (ann.receive(), board.receive())
    if heard == (no_carrier, no_carrier) {
      expect ms >= 10_000
    } else {
      expect heard == ("y", "x") and ms < 10_030
    }
  })
}

// ## A server that runs late

test "a byte that came in time keeps the call up, though the server was paused until after S30" {
  with_timed_server(() => {
    (ann, board) = (Terminal(), open_board("S0=1S30=1"))
    watch = Stopwatch()
    ann.call(board)
    watch.sleep_until(9s)
    pause_server(2s)
    watch.sleep_until(9200ms)
    ann.send("x")
    expect watch.until(30, [board, ann]) == ["11 x, 21 NO CARRIER", "21 NO CARRIER"]
  })
}

// What's at the server when it wakes, and would have kept the call from being quiet.
type Waiting = data | held_keys | data_behind_commands | listing | listing_that_now_has_room

type StallSeconds = Int where 10 <= it <= 30

test "whatever data is waiting after a stall, S30 leaves its call up" (seconds: StallSeconds) {
  (waiting, (sender, receiver)) = (each(Waiting.all), each((0, 1), (1, 0)))
  with_timed_server(() => {
    (ann, board) = (Terminal(), open_board("S0=1S30=1"))
    ann.call(board)
    ends: [read Terminal; 2] = [board, ann]
    (from, to) = (ends[sender], ends[receiver])
    if waiting is :data_behind_commands { from.escape() } else { wait(1s) }
    text = match waiting {
      :data | :data_behind_commands => "x"
      :held_keys => "++"
      :listing => long_text(8_000)
      :listing_that_now_has_room => long_text(70_000)
    }

    if waiting is :held_keys | :listing | :listing_that_now_has_room { from.send(text) }
    wait(if waiting is :listing_that_now_has_room { 22s } else { 100ms })
    pause_server(1s * seconds)
    if waiting is :data_behind_commands { from.send("{"AT\r".repeat(1_000)}ATO\r") }
    if waiting is :data | :data_behind_commands { from.send(text) }
    expect to.receive() + to.receive_after(1s * seconds + 9s) == text
    expect not from.receive().contains(no_carrier)
    expect to.receive_after(5s) == no_carrier
  })
}
