// Answering a call, by A or S0, and agreeing on its speed.
import server/scenarios { wait }
import ../helpers/server { race, with_server }
import ../helpers/terminal { open_board, Terminal }
import ../helpers/texts { busy, connect, dial_board, no_carrier, ok, ring }

with scenarios

test "ATA answers, and a line is busy until its caller has gone" {
  with_server(() => {
    var (ann, bob, board) = (Terminal(), Terminal(), open_board())
    expect board.ask("ATA\r") == no_carrier
    _ = ann.ask(dial_board, 200ms)
    expect board.ask("ATA\r") == ring + connect
    expect ann.receive_after(200ms) == connect
    expect bob.ask(dial_board) == busy

    ann.disconnect()
    expect board.receive_after(200ms) == no_carrier
    expect bob.ask(dial_board, 200ms) == "" and board.receive() == ring
  })
}

test "S0 is the ring on which a modem answers by itself" {
  with_server(() => {
    (ann, board) = (Terminal(), open_board("S0=2"))
    _ = ann.ask(dial_board, 200ms)
    wait(5s)
    expect board.receive_after(200ms) == ring and ann.receive_after(200ms) == ""
    wait(1s)
    expect board.receive_after(200ms) == ring + connect and ann.receive_after(200ms) == connect
  })
}

test "a command that's half typed when a call is answered is forgotten" {
  (typed, rest) = each(("A", "TS7=9\r"), ("ATS7=", "9\r"), ("AT".pad_end(300, 'Z'), "\r"))
  with_server(() => {
    var (ann, board) = (Terminal(), open_board())
    expect board.ask("ATS0=1\r") == ok and board.ask(typed, 200ms) == ""
    expect ann.ask(dial_board) == connect and board.receive_after(200ms) == ring + connect
    if each(true, false) {
      board.escape()
    } else {
      ann.disconnect()
      expect board.receive_after(200ms) == no_carrier
    }

    expect board.ask(rest, 200ms) == ""
    expect board.ask("ATS7?\r") == "\r\n050\r\n{ok}"
  })
}

test "a call has the fastest speed that both ends allow" {
  (anns, boards, result) = each(
    ("S37=6", "S37=9", "CONNECT 2400"),
    ("S37=0", "S37=5", "CONNECT 1200"),
    ("S37=9N0", "S37=11", "CONNECT 9600"),
    ("S37=3", "N0", "CONNECT"),
    ("X0", "X0", "CONNECT"),
    ("S37=9N0", "S37=6", "NO CARRIER"),
  )
  with_server(() => {
    (ann, board) = (Terminal(), open_board("{boards}S0=1"))
    expect ann.ask("AT{anns}D2001\r") == "\r\n{result}\r\n"
    expect board.receive_after(200ms) == "{ring}\r\n{result}\r\n"
  })
}

test "if a caller gives up just as it's answered, the two ends agree on what happened" {
  with_server(() => {
    (ann, board) = (Terminal(), open_board())
    _ = ann.ask(dial_board, 200ms)
    expect board.receive_after(200ms) == ring
    race(2, i => if i == 0 { ann.send(" ") } else { board.send("ATA\r") })
    told = (ann.receive(), board.receive())
    if told.0 == connect {
      expect told.1 == "{connect} "  // The key came too late, so it was data.
    } else {
      expect told == (no_carrier, no_carrier)
      expect ann.ask(dial_board, 200ms) == "" and board.receive() == ring
    }
  })
}
