// A call's bytes, which arrive unchanged, at its speed, and before NO CARRIER.
import server/scenarios { checkpoint, wait }
import ../helpers/server { with_server }
import ../helpers/terminal { open_board, Terminal }
import ../helpers/texts { busy, connect, dial_board, long_text, no_carrier, ok, ring }

with scenarios

test "every byte passes unchanged in both directions, and none is taken for a command" {
  with_server(() => {
    (ann, board) = (Terminal(), open_board("S0=1"))
    expect ann.ask("ATD2001\r\n") == connect and board.receive() == ring + connect
    bytes = concat([List.filled_by(256, i => u8(i)), "ATH\r+++ATH\r"])
    expect ann.ask(bytes, 1s) == "" and board.receive_bytes() == bytes
    expect board.ask(bytes, 1s) == "" and ann.receive_bytes() == bytes
    expect board.receive_after(200ms) == "" and ann.receive() == ""
  })
}

test "bytes arrive at the call's speed" {
  (setting, per_second) = each(("S37=3", 30), ("S37=6", 240), ("S37=0", 3_360))
  with_server(() => {
    (ann, board) = (Terminal(), open_board("S0=1"))
    ann.call(board, setting)
    wait(200ms)  // An idle line saves up no time.
    text = "x".repeat(10 * per_second) + "."
    began = checkpoint().at
    _ = board.ask(text, 200ms)
    expect ann.receive_until(".") == text
    expect 10_000 <= checkpoint().at - began <= 10_050
    expect ann.receive_after(200ms) == ""
  })
}

test "all that was sent before a disconnection arrives before NO CARRIER" {
  text = long_text(each(0, 800, 100_000))
  with_server(() => {
    var (ann, board) = (Terminal(), open_board("S0=1"))
    ann.call(board)
    _ = board.ask(text, 200ms)
    board.disconnect()
    expect ann.ask_until("", no_carrier) == text + no_carrier
  })
}

test "a line stays busy until it has received the last call's bytes" {
  with_server(() => {
    var (ann, board) = (Terminal(), open_board("S0=1"))
    ann.call(board, "S37=3")
    bob = Terminal()
    _ = ann.ask(long_text(160), 200ms)
    ann.disconnect()
    wait(50ms)
    expect bob.ask(dial_board) == busy
    expect board.ask_until("", no_carrier) == long_text(160) + no_carrier
    expect bob.ask_until(dial_board, connect) == connect and bob.receive_after(200ms) == ""
  })
}

test "a call that ends as soon as it's answered still delivers its bytes" {
  with_server(() => {
    var (ann, board) = (Terminal(), open_board())
    ann.send(dial_board)

    // If this were left unread, the board would disconnect with a reset, which loses its bytes.
    expect board.receive_after(200ms) == ring
    simulate(only: [], () => {
      board.send("ATA\rClosed today.")
      board.disconnect()
    })

    expect ann.ask_until("", no_carrier) == "{connect}Closed today.{no_carrier}"
  })
}

test "a board's goodbye arrives before NO CARRIER, though it hung up long before" {
  with_server(() => {
    (ann, board) = (Terminal(), open_board("S0=1"))
    ann.call(board, "S37=3")
    _ = board.ask(long_text(800), 200ms)
    board.escape()
    expect board.ask(each("ATH\r", "ATZ\r")) == ok
    expect board.ask("ATO\r") == no_carrier
    expect ann.ask_until("", no_carrier) == long_text(800) + no_carrier
  })
}

test "in command mode, the far end's last bytes still come before NO CARRIER" {
  with_server(() => {
    var (ann, board) = (Terminal(), open_board("S0=1"))
    ann.call(board)
    ann.escape()
    _ = board.ask("Bye.", 200ms)
    board.disconnect()
    expect ann.ask_until("", no_carrier) == "Bye.{no_carrier}"
  })
}

test "bytes that a machine hung up on don't turn up in its next call" {
  with_server(() => {
    (ann, board) = (Terminal(), open_board("S0=1"))
    ann.call(board)
    bob = Terminal()
    board.escape()
    _ = ann.ask("secret", 200ms)
    expect board.ask("ATH\r") == ok and ann.receive_after(200ms) == no_carrier
    expect bob.ask_until(dial_board, connect) == connect
      and board.receive_after(200ms) == ring + connect
  })
}
