// What a machine sends as its call ends, which is neither run as a command nor sent to the next
// caller.
import sim
import server/scenarios { wait }
import ../helpers/server { pause_server, with_server, with_timed_server }
import ../helpers/stopwatch { Stopwatch }
import ../helpers/terminal { open_board, rows, Terminal }
import ../helpers/texts { busy, connect, dial_board, list_lines, no_carrier, ok, Rate, ring }

with scenarios

// ## Echoes of its last bytes

test "a caller's last line, which the board echoes, doesn't change the board's stored settings" {
  with_server(() => {
    var (ann, board) = (Terminal(), open_board("S0=1"))
    ann.call(board)
    expect ann.ask("ATS7=1&W\r", 200ms) == ""
    ann.disconnect()
    _ = board.ask(board.receive_after(200ms).trim_suffix(no_carrier), 200ms)
    wait(2s)
    _ = board.receive_after(200ms)
    expect board.ask("ATZS7?\r") == "\r\n050\r\n{ok}"
  })
}

test "a board's prompt echo of a call's last bytes isn't run, though the server reads it late" {
  with_timed_server(() => {
    var (ann, bob, board) = (Terminal(), Terminal(), open_board("S0=1"))
    ann.call(board)
    ann.send("ATH1\r")
    ann.finish_sending()
    expect board.receive_after(9ms) == "ATH1\r"
    pause_server(1200ms)
    wait(40ms)
    board.send("ATH1\r")
    expect board.receive_after(3s) == no_carrier and bob.ask(dial_board) == connect
  })
}

test "a machine that never stops sending still gets NO CARRIER" {
  with_server(() => {
    var (ann, board) = (Terminal(), open_board("S0=1"))
    ann.call(board)
    ann.send("ATH1\r")
    ann.finish_sending()
    expect List.filled_by(90, _ => board.ask("y")).join("") == "ATH1\r{no_carrier}"
  })
}

type EchoTicks = Int where 1 <= it <= 90  // of 10 ms

test "a board's replies to a call's bytes are never run as commands, whenever the caller goes" (
  rate: Rate,
  lines: u8,
  hang_up_tick: u8,
  delay: EchoTicks,
) {
  with_timed_server(() => {
    var (ann, board) = (Terminal(), open_board("S0=1"))
    ann.call(board, "S37={rate.setting}")
    text = "ATI\r".repeat(lines % 20)
    ann.send(text)

    // The server may stall between the call's last byte and its echo.
    (stall_after, stall_ticks) = (Sim.below(delay), each(0, 1, 2) * (100 + Sim.below(50)))
    var heard = List<Text>(), last_byte_tick = 0
    for tick in 0..500 + stall_ticks {
      if tick == hang_up_tick { ann.finish_sending() }
      heard.push(board.receive_after(9ms))
      if heard[tick].trim_suffix(no_carrier) != "" { last_byte_tick = tick }
      if stall_ticks > 0 and tick == last_byte_tick + stall_after and heard.join("") == text {
        pause_server(10ms * stall_ticks)
      }

      if tick >= delay { board.send(heard[tick - delay].trim_suffix(no_carrier)) }
    }

    expect heard.join("") == text + no_carrier
  })
}

// ## The second in which S0 doesn't answer

// Returns a stopwatch that starts as the board reads NO CARRIER.
fn lose_caller(edit caller: Terminal, board: Terminal) -> Stopwatch {
  caller.disconnect()
  expect board.receive_until(no_carrier) == no_carrier
  Stopwatch()
}

// The board escapes, and the stopwatch starts as it sends these commands.
fn hang_up(board: Terminal, commands: Str) -> Stopwatch {
  board.escape()
  board.send("AT{commands}\r")
  Stopwatch()
}

test "what a board is still sending as a call ends doesn't reach a stranger who's redialing" {
  with_timed_server(() => {
    var (ann, eve, board) = (Terminal(), Terminal(), open_board("S0=1&W"))
    ann.call(board, "S30=1")
    watch = lose_caller(edit ann, board)
    for step in 0..=90 {
      watch.sleep_until(10ms * step)
      if step % 2 == 0 { board.send("mail\r") }
      if step == 5 { eve.send(dial_board) }
      if step == 6 { expect board.receive() == ring }
    }

    expect eve.receive_after(90ms) == "" and board.receive() == ""
    expect eve.receive_after(15ms) == connect and board.receive() == connect
    watch.sleep_until(1500ms)
    board.send("hello")
    expect eve.receive_after(2s) == "hello"
  })
}

test "a call connects at once if it comes after that second, or if the board answers or dials" {
  with_timed_server(() => {
    var (ann, eve, board) = (Terminal(), Terminal(), open_board("S0=1&W"))
    ann.call(board, "S30=1")
    watch = lose_caller(edit ann, board)
    match each(0..3) {
      0 => {
        watch.sleep_until(1200ms)
        expect eve.ask(dial_board) == connect and board.receive() == ring + connect
      }
      1 => {
        watch.sleep_until(50ms)
        expect eve.ask(dial_board) == ""
        watch.sleep_until(200ms)
        expect board.ask("ATA\r") == ring + connect and eve.receive() == connect
      }
      else => {
        expect eve.ask("ATS0=1\r") == ok and board.ask("ATD{eve.number}\r") == connect
      }
    }
  })
}

test "a call that's given up in that second isn't answered, and the next one is" {
  is_dialed_again = each(true, false)
  with_timed_server(() => {
    var (ann, bob, cy, board) = (Terminal(), Terminal(), Terminal(), open_board("S0=1&W"))
    ann.call(board)
    watch = lose_caller(edit ann, board)
    watch.sleep_until(100ms)
    bob.send(dial_board)
    watch.sleep_until(400ms)
    expect bob.ask(" ") == no_carrier and board.receive() == ring
    if is_dialed_again {
      watch.sleep_until(700ms)
      expect cy.ask(dial_board) == "" and board.receive() == ring
      expect watch.until(2, [board, cy]) == ["1 CONNECT 33600", "1 CONNECT 33600"]
    } else {
      expect watch.until(2, [board]) == [""] and board.ask(list_lines) == rows([board], ["FREE 1"])
    }
  })
}

test "a line that sends ATH0H1 can take its time over its key, since no call can ring it" {
  with_timed_server(() => {
    (ann, eve, board) = (Terminal(), Terminal(), open_board("S0=1&W"))
    ann.call(board, "S30=1")
    _ = hang_up(board, "H0H1")
    expect board.receive_after(2s) == ok and eve.ask(dial_board) == busy
    expect board.ask("AT+KEY={board.key};S37=6&W\r") == ok
    expect eve.ask(dial_board) == busy and board.ask("ATH\r") == ok
    expect eve.ask(dial_board) == "\r\nCONNECT 2400\r\n"
  })
}

test "a key that's sent just after ATH doesn't reach a stranger, and S0 goes by the new settings" {
  with_timed_server(() => {
    (ann, eve, board) = (Terminal(), Terminal(), open_board("S0=1&W"))
    ann.call(board, "S30=1")
    (line, told, eve_is_told) = each(
      ("+KEY={board.key};S37=6&W", "1 CONNECT 2400", "1 CONNECT 2400"),
      ("S0=0", "6 RING", ""),
      ("S0=2", "6 RING, 6 CONNECT 33600", "6 CONNECT 33600"),
    )
    watch = hang_up(board, "H")
    watch.sleep_until(50ms)
    eve.send(dial_board)
    watch.sleep_until(100ms)
    expect board.ask("AT{line}\r") == ok + ring + ok
    expect watch.until(7, [board, eve]) == [told, eve_is_told]
  })
}

type Ending = caller_leaves | hangs_up | resets | times_out

test "nothing that's sent within a second of a call's end reaches the next caller, however late" {
  ending = each(Ending.all)
  with_timed_server(() => {
    var (ann, eve, board) = (Terminal(), Terminal(), open_board("S0=1&W"))
    ann.call(board, "S30=1")
    for _ in 0..12 {
      watch = match ending {
        :caller_leaves => lose_caller(edit ann, board)
        :hangs_up => hang_up(board, "H")
        :resets => hang_up(board, "Z")
        :times_out => {
          expect board.receive_until(no_carrier) == no_carrier
          Stopwatch()
        }
      }

      // Times are in ticks of 10 ms.
      (dials_at, stalls_at) = (1 + Sim.below(150), 1 + Sim.below(100))
      stall = sim.one_of([0, Sim.below(200)])
      for tick in 0..=max(max(100, dials_at), stalls_at + stall) {
        watch.sleep_until(10ms * tick)
        if tick == stalls_at and stall > 0 { pause_server(10ms * stall) }
        if tick == dials_at { eve.send("ATS30=1D2001\r") }
        if tick < 99 and Sim.below(4) == 0 { board.send(sim.one_of(["mail\r", "ATI\r"])) }
      }

      expect eve.receive_after(50ms) == connect
      expect board.receive().ends_with(connect)
      ann = replace(edit eve, Terminal())
    }
  })
}
