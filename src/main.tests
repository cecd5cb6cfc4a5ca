// Connecting to the server, and shutting it down. Each other subject has a file in scenes/.
import server/scenarios { checkpoint, send_sigterm, wait }
import ./helpers/server { with_server }
import ./helpers/terminal { open_board, Terminal }
import ./helpers/texts { long_text, ok }

with scenarios

test "5,000 machines can be connected, and the next gets NO DIALTONE until one leaves" {
  with_server(() => {
    var machines = List.filled_by(5_000, _ => Terminal.connect())
    wait(10s)
    expect Terminal.connect().ask("") == "\r\nNO DIALTONE\r\n"
    expect machines.all(machine => machine.receive() == "")
    machines[0].disconnect()
    wait(1s)
    expect Terminal.connect().ask("AT\r") == "AT\r{ok}"
  })
}

test "an idle modem stays connected, and a shutdown doesn't wait for it" {
  with_server(() => {
    ann = Terminal()
    wait(1h)
    expect ann.ask("ATI\r") == "\r\nLINE {ann.number}\r\n{ok}"

    since = checkpoint()
    send_sigterm()
    expect since.exit_codes() == [0]
    expect checkpoint().at - since.at < 1000
  })
}

test "a shutdown doesn't wait for a call's backlog, or say NO CARRIER ahead of it" {
  with_server(() => {
    (ann, board) = (Terminal(), open_board("S0=1"))
    ann.call(board, "S37=3")
    _ = board.ask(long_text(100_000), 200ms)
    heard = ann.ask(long_text(each(0, 100_000)), 100ms)
    since = checkpoint()
    send_sigterm()
    expect since.exit_codes() == [0]
    expect checkpoint().at - since.at < 1000
    expect long_text(100_000).starts_with(heard + ann.receive_after(200ms))
  })
}
