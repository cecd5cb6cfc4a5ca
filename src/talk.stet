// Joins one connection to its modem.
import net
import tasks
import server/listener
import ./exchange { Exchange }
import ./modem { Modem }
import ./speeds { burst_interval }

pub const options: listener.Options = listener.Options {
  max_connections: 5_000,
  files_per_connection: 0,
  memory_per_connection: 512 << 10,
  // A slow terminal's system can go many minutes between signs that it's reading.
  write_timeout: forever,
  shutdown_timeout: 4s,
  limits: tasks.Limits { cpu: :per_slice(10s), memory: 2 << 20 },
}

pub fn handle_connection(edit connection: listener.Connection) {
  // However the session ends, the modem gets the input that's left before its line is unplugged.
  claim after run failed _ { Modem.take_last_input(input: connection.buffered()) called }

  jack = Exchange.plug_in() else fail listener.EndReason.full
  var modem = Modem(jack, connection.source())

  // A board may wait days for a call. Keepalive drops a dead one.
  connection.idle_timeout = forever
  run(edit connection, edit modem) catch reason {
    modem.take_last_input(connection.buffered())
    fail reason
  }
}

fn run(edit connection: listener.Connection, edit modem: Modem) {
  // **Silence.** One is looked for after each wait.
  claim after wait returned _ { finish_turn called or pass_input failed _ }
  claim after wait returned true { pass_input called }

  // **Hanging up.** A machine that's online is read to its end, whatever becomes of its output.
  // +CLAIM ends its line and so never leaves a machine online, but the parser isn't proved.
  claim if fails and modem.is_online() and not modem.has_unsaved_claim() { wait failed _ }

  // Before it waits, all its output has been written, unless the machine has no room for it.
  proved require modem.output == []
  claim before wait(_, waiting) {
    waiting.output == []
      or (last Net.write_some(_, offered) returned :sent(size)
        and waiting.output == offered[size..])
  }

  // A machine that never reads can't pile up output.
  claim before wait(_, waiting) { waiting.output.size <= 4_096 }

  // A claim is saved as soon as it's made, so no call can connect and lock the line in between.
  proved require not modem.has_unsaved_claim()
  claim before Modem.advance(advancing) { not advancing.has_unsaved_claim() }

  loop {
    invariant modem.output.size <= 4_096 and not modem.has_unsaved_claim()
    invariant modem.output == []
      or (last Net.write_some(_, offered) returned :sent(size) and modem.output == offered[size..])

    connection.mark_idle()
    if wait(edit connection, modem) {
      modem.advance()
      pass_input(edit connection, edit modem)
    }

    finish_turn(connection, edit modem)
    send_output(edit connection, edit modem)
    modem.report_progress()

    // With more input buffered, the next wait returns at once, and a flood would keep the core.
    _ = tasks.yield_now()
  }
}

// Has the modem act on the line, the clock and any silence.
fn finish_turn(connection: listener.Connection, edit modem: Modem) {
  // It's told of the silence that's found, unless it's held back, and of no other.
  claim find_silence.calls.size == 1
  claim before Modem.catch_up(_, time) { last find_silence returned some(until) and time == until }
  claim before Modem.note_silence(_, time) {
    last find_silence returned some(until) and time == until
  }

  claim after find_silence returned some(until) {
    Modem.catch_up(time: until) called
      and (Modem.note_silence(time: until) called or last Modem.is_held_back returned true)
  }

  silence = find_silence(connection)
  if silence is some(until) { modem.catch_up(until) }
  modem.advance()

  // A call that has just connected learns of the silence before its machine can read CONNECT.
  if silence is some(until) and not modem.is_held_back() { modem.note_silence(until) }
}

// Returns a time by which the machine had sent nothing that's still to be taken. The clock alone
// can't show that, since a server that's running late sees a timeout before the input that beat it.
fn find_silence(connection: listener.Connection) -> MonotonicTime? {
  // No input was waiting, in the buffer or in the system, after that time had been read.
  claim (result is not none) == (connection.buffered() == [] and Net.peek returned :quiet)
  claim if result is some(until) { Clock.monotonic.calls.first()?.result == until }
  claim before Net.peek { Clock.monotonic returned _ }

  now = Clock.monotonic()
  if not connection.buffered().is_empty() { return none }
  if Net.peek(connection.socket) is :quiet { now } else { none }
}

// Returns true if there's input for the modem to take.
fn wait(edit connection: listener.Connection, modem: Modem) -> Bool {
  // Output that's left never waits for the machine to type. It's due again in a thirtieth of a
  // second.
  claim before listener.Connection.wait_for_input_or(_, _, limit, _) {
    modem.output == [] or limit <= 34ms
  }

  claim before listener.Connection.wait_for(_, _, limit, _) { modem.output == [] or limit <= 34ms }

  signal = exchange.signal_for(modem.line())
  var timeout = max(modem.deadline() - Clock.monotonic(), 1ms)

  // Nothing says when a machine has made room for the output that's left, so that's tried again.
  if not modem.output.is_empty() { timeout = min(timeout, burst_interval) }
  if modem.is_held_back() {
    // A shutdown doesn't end this kind of wait, so it's kept short.
    if listener.is_draining() { fail listener.EndReason.draining }

    // If the machine has closed its connection, its last bytes still have to wait their turn.
    _ = connection.wait_for(signal, min(timeout, 500ms), () => modem.has_news())
    return false
  }

  connection.wait_for_input_or(signal, timeout, () => modem.has_news()) is :input
}

fn pass_input(edit connection: listener.Connection, edit modem: Modem) {
  // The modem is offered all the input, and what it doesn't take stays for the next time.
  claim Modem.take_input.calls.size == 1
  claim any Modem.take_input(_, input) returned taken {
    input == (old connection).buffered()
      and connection.consumed == (old connection).consumed + input.first_items(taken)
  }

  // A claim's key has been written before its number is saved.
  claim before Modem.finish_claim(saving) { saving.output == [] and flush_output returned _ }

  taken = modem.take_input(connection.buffered())
  connection.skip(taken)
  if modem.has_unsaved_claim() {
    flush_output(edit connection, edit modem)
    modem.finish_claim()
  }

  send_output(edit connection, edit modem)
}

fn send_output(edit connection: listener.Connection, edit modem: Modem) {
  // Output is only dropped once it has been written, or can't be.
  claim offer_output called or flush_output called
  claim if last Net.write_some(_, _) returned :sent(size) {
    modem.output == (old modem).output[size..]
  }

  {
    if modem.can_keep_output() and not modem.output.is_empty() {
      offer_output(connection, edit modem)
    } else {
      flush_output(edit connection, edit modem)
    }
  } catch reason {
    // The machine has gone, but the system may still hold any amount that it sent for the call.
    if not modem.is_online() { fail reason }
    modem.drop_output(modem.output.size)
  }
}

// Writes what the machine has room for, without waiting.
fn offer_output(connection: listener.Connection, edit modem: Modem) {
  claim Net.write_some.calls.size == 1
  claim before Net.write_some(_, bytes) { bytes == (old modem).output }
  claim if succeeds {
    any Net.write_some(_, _) returned :sent(size) { modem.output == (old modem).output[size..] }
  }

  :sent(size) = Net.write_some(connection.socket, modem.output) else fail listener.EndReason.aborted
  modem.drop_output(size)
}

fn flush_output(edit connection: listener.Connection, edit modem: Modem) {
  claim listener.Connection.send.calls.size == 1
  claim before listener.Connection.send(_, bytes) { bytes == (old modem).output }
  claim if succeeds { modem.output == [] and listener.Connection.flush returned _ }

  if not modem.output.is_empty() { modem.report_waiting_to_write() }
  connection.send(modem.output)
  connection.flush()
  modem.drop_output(modem.output.size)
}

pub fn send_goodbye(socket: net.Conn, reason: listener.EndReason) {
  match reason {
    :full => _ = Net.write(socket, "\r\nNO DIALTONE\r\n")
    :draining | :idle | :too_long | :stopped(_) | :closed | :aborted => {}
  }
}
