// Joins one connection to its modem.
import net
import tasks
import server/listener
import ./exchange { Exchange }
import ./modem { Modem }

pub const options: listener.Options = listener.Options {
  max_connections: 5_000,
  files_per_connection: 0,
  shutdown_timeout: 4s,
  limits: tasks.Limits { cpu: :per_slice(10s), memory: 2 << 20 },
}

pub fn handle_connection(edit connection: listener.Connection) {
  jack = Exchange.plug_in() else fail listener.EndReason.full
  var modem = Modem(jack, connection.source())

  // A board may wait days for a call. Keepalive drops a dead one.
  connection.idle_timeout = forever
  loop {
    connection.mark_idle()
    woken_by = connection.wait_for_input_or(
      exchange.signal_for(modem.line()),
      max(modem.deadline() - Clock.monotonic(), 1ms),
      () => modem.has_news(),
    )

    modem.advance()
    if woken_by is :input { pass_input(edit connection, edit modem) }
    send_output(edit connection, edit modem)
  }
}

fn pass_input(edit connection: listener.Connection, edit modem: Modem) {
  taken = modem.take_input(connection.buffered())
  connection.skip(taken)
  send_output(edit connection, edit modem)
  modem.finish_claim()
  modem.advance()
}

fn send_output(edit connection: listener.Connection, edit modem: Modem) {
  connection.send(modem.take_output())
  connection.flush()
}

pub fn send_goodbye(socket: net.Conn, reason: listener.EndReason) {
  match reason {
    :full => _ = Net.write(socket, "\r\nNO DIALTONE\r\n")
    :draining | :idle | :too_long | :stopped(_) | :closed | :aborted => {}
  }
}
