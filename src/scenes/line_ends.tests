// The LF or NUL that follows a command's return, which is kept out of the call.
import sim
import server/scenarios { wait }
import ../helpers/server { pause_server, with_server, with_timed_server }
import ../helpers/terminal { open_board, Terminal }
import ../helpers/texts { busy, connect, dial_board, ok, ring }

with scenarios

test "only an LF or a NUL that comes with a command's return is kept out of the call" (
  parity: [Bool; 5],
) {
  (ending, data) = each(("\r\n", "Hi"), ("\r\0", "Hi"), ("\r\n", "\nHi"), ("\n", "\nHi"))
  command = "ATA{ending}"
  typed = List.filled_by(command.size, at => command[at] | (if parity[at] { 0x80 } else { 0 }))
  with_server(() => {
    (ann, board) = (Terminal(), open_board())
    _ = ann.ask(dial_board, 200ms)
    expect board.ask(concat([typed, data]), 200ms) == ring + connect
    expect ann.receive_after(200ms) == connect + data
  })
}

test "an LF with a parity bit is kept out of the call too" {
  with_server(() => {
    (ann, board) = (Terminal(), open_board())
    _ = ann.ask(dial_board, 200ms)
    _ = board.ask("ATA\r\n".bytes.map(byte => byte | 0x80), 200ms)
    expect ann.receive_after(200ms) == connect
  })
}

test "a dial's or an ATO's line feed is kept out of the call if it comes within 125 ms" {
  (gap, trailing, heard) = each(
    (4ms, "\n", "hi"),
    (4ms, "\0", "hi"),
    (100ms, "\n", "hi"),
    (200ms, "\n", "\nhi"),
    (4ms, "\n\n", "\nhi"),
  )
  with_timed_server(() => {
    (ann, board) = (Terminal(), Terminal("S0=1"))
    for (command, told) in [("ATD{board.number}\r", ring + connect), ("ATO\r", "")] {
      ann.send(command)
      wait(gap)
      expect ann.ask(trailing) == connect and ann.ask("hi") == ""
      ann.escape()
      expect board.receive() == told + heard
    }
  })
}

test "a line feed that's kept out of the call still ends a silence" {
  with_timed_server(() => {
    (ann, board) = (Terminal("S12=3"), Terminal("S0=1"))
    ann.send("ATD{board.number}\r")
    expect ann.receive_after(100ms) == connect
    ann.send("\n+++")
    expect ann.receive_after(1s) == "" and board.receive() == "{ring}{connect}+++"
  })
}

test "the slash of A/ counts as a return, and a line feed that ends a line doesn't" {
  (dial, heard) = each(("A/", "hi"), ("ATD2001\n", "\nhi"))
  with_timed_server(() => {
    (ann, board) = (Terminal(), open_board("S0=1&W"))
    if dial == "A/" {
      expect board.ask("ATH1\r") == ok and ann.ask(dial_board) == busy and board.ask("ATH\r") == ok
    }

    ann.send(dial)
    expect ann.receive_until(connect) == connect
    wait(4ms)
    ann.send("\nhi")
    expect board.receive_after(1s) == ring + connect + heard
  })
}

test "in command mode, a line feed is only echoed if it's read apart from its return" {
  with_server(() => {
    ann = Terminal.connect()
    expect ann.ask("AT\r\nAT\r\n\n") == "AT\r{ok}AT\r{ok}\n"
    expect ann.ask("AT\r") == "AT\r{ok}" and ann.ask("\n") == "\n"
  })
}

type WayIn = dials | answers | returns | is_called

test "however a call begins, it loses just the line feed that promptly follows a return" {
  (way, byte) = (each(WayIn.all), each<u8>('\n', 0, 0x8a, 0x80, '\r', 'x'))
  with_timed_server(() => {
    for _ in 0..8 {
      (ann, bob) = (Terminal("S0={if way is :answers { 0 } else { 1 }}"), Terminal("S0=1"))
      (dial_ann, dial_bob) = ("ATD{ann.number}\r", "ATD{bob.number}\r")
      if way is :answers | :returns { bob.send(dial_ann) }
      if way is :answers { expect ann.receive_until(ring) == ring }
      if way is :returns {
        expect ann.receive_until(connect) == ring + connect
        ann.escape()
      }

      ann.send(match way {
        :dials => dial_bob
        :answers => "ATA\r"
        :returns => "ATO\r"
        :is_called => "AT\r"
      })

      if way is :is_called {
        expect ann.receive_until(ok) == ok  // Otherwise the call could overtake the command.
        bob.send(dial_ann)
      }

      expect ann.receive_until(connect).ends_with(connect)

      // A server that stalls can't tell that a line feed was late, but mustn't miss a prompt one.
      is_prompt = Sim.below(2) == 0
      if is_prompt and Sim.below(2) == 0 { pause_server(1ms * (1 + Sim.below(500))) }
      wait(1ms * if is_prompt { Sim.below(120) } else { 130 + Sim.below(200) })
      ann.send([byte, '\n'])
      wait(1s)
      is_kept_out = is_prompt and byte & 0x7f is '\n' | 0
      expect bob.receive_bytes().cut_bytes(connect).1
        == if is_kept_out { "\n".bytes } else { [byte, '\n'][..] }
    }
  })
}

test "a server that reads a dial's line feed late doesn't take it for a key that gives up" {
  with_server(() => {
    (ann, board) = (Terminal(), Terminal())
    expect ann.ask("ATD{board.number}\r") == ""
    pause_server(1s)
    ann.send("\n")
    expect ann.receive_after(2s) == "" and board.ask("ATA\r") == ring + connect
    expect ann.ask("hi") == connect and board.receive_after(100ms) == "hi"
  })
}
