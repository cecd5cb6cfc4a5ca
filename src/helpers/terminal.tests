// A machine that's connected to a scene's server, and the steps that most tests begin with.
import net
import tasks
import ./texts { connect, ok, ring }

pub unique type Terminal {
  connection: net.Conn?,
  has_finished: Bool = false,
  pub readonly number: Text = "",  // its line's own number, unless it was only connected
  pub readonly key: Text = "",     // the key to 2001, if `open_board` made it
}

// Connects, and sends nothing.
pub fn Terminal.connect() -> Terminal {
  connection = net.connect("127.0.0.1", 8090) catch e { panic("can't connect: {e}") }
  Terminal { connection }
}

// Connects, stores E0 so that nothing is echoed even after Z, and runs these commands. The scene's
// own checks that the server is up use some lines, so it has to ask for its number.
pub fn Terminal.new(setup: Str = "") -> Terminal {
  var terminal = Terminal.connect()
  line = "ATE0&WI{setup}\r"
  reply = terminal.ask(line)
  terminal.number = reply.words().get(2) else panic("no number")
  expect reply == "{line}\r\nLINE {terminal.number}\r\n{ok}"
  terminal
}

pub fn Terminal.send(self, bytes: [u8]) {
  if @connection is some(connection) { expect Net.write(connection, bytes) is :sent }
}

// Returns what has arrived so far. This takes a millisecond, even after a disconnection.
pub fn Terminal.receive_bytes(self, max_size: Size = 1 << 30) -> List<u8> {
  connection = @connection else {
    _ = tasks.sleep(1ms)
    return []
  }

  var bytes = List<u8>()
  tasks.limit_waits(1ms, () => {
    while bytes.size < max_size {
      if Net.read(connection, edit bytes, min(max_size - bytes.size, 64 << 10)) is not :ok(_) {
        break
      }
    }
  })

  if @has_finished { [] } else { bytes }
}

pub fn Terminal.receive(self, max_size: Size = 1 << 30) -> Text {
  @receive_bytes(max_size).utf8_lossy()
}

pub fn Terminal.receive_after(self, pause: Duration, max_size: Size = 1 << 30) -> Text {
  _ = tasks.sleep(pause)
  @receive(max_size)
}

// Returns the moment that what has arrived ends with `ending`, or else after a minute.
pub fn Terminal.receive_until(self, ending: Str) -> Text {
  connection = @connection else return ""
  var bytes = List<u8>()
  tasks.limit_waits(1m, () => {
    while not bytes.ends_with(ending) {
      if Net.read(connection, edit bytes, 64 << 10) is not :ok(_) { break }
    }
  })

  bytes.utf8_lossy()
}

// A modem replies at once. To see data arrive, or that nothing does, listen for longer.
pub fn Terminal.ask(self, bytes: [u8], listening: Duration = 20ms) -> Text {
  @send(bytes)
  @receive_after(listening)
}

// Waits up to a minute for the reply to end with `ending`, and a little longer for anything more.
pub fn Terminal.ask_until(self, bytes: [u8], ending: Str) -> Text {
  @send(bytes)
  @receive_until(ending) + @receive_after(100ms)
}

// Disconnects with no reset. Whatever arrives afterwards is read and thrown away.
pub fn Terminal.finish_sending(edit self) {
  if @connection is some(connection) { _ = Net.shutdown(connection) }
  @has_finished = true
}

pub fn Terminal.disconnect(edit self) { @connection = none }

// ## Boards and calls

pub fn key_in(reply: Str) -> Text? { try reply.words().first_where(word => word.size == 26) }

// Returns the number's key.
pub fn Terminal.claim_number(self, number: Str) -> Text {
  reply = @ask("AT+CLAIM={number}\r")
  key = key_in(reply) else panic("no key")
  expect reply == "\r\nKEY {key}\r\n{ok}"
  key
}

// Returns a machine that has claimed 2001, and has then run these commands.
pub fn open_board(setup: Str = "") -> Terminal {
  var board = Terminal()
  board.key = board.claim_number("2001")
  expect board.ask("AT{setup}\r") == ok
  board
}

// Returns a new machine that has signed in with this board's key.
pub fn Terminal.add_line(self) -> Terminal { Terminal("+KEY={@key}") }

// The reply to +LINES, given the rest of each line's row.
pub fn rows(lines: [read Terminal], states: [Str]) -> Text {
  "\r\n{List.filled_by(lines.size, at => "{lines[at].number} {states[at]}\r\n").join("")}{ok}"
}

// Runs these commands and dials 2001, which this board has to answer at once.
pub fn Terminal.call(self, board: Terminal, setup: Str = "") {
  connected = @ask("AT{setup}D2001\r")
  expect if setup.contains("S37=") { connected.contains("CONNECT") } else { connected == connect }
  expect board.receive() == ring + connected
}

// Stays silent for a second, and then escapes to command mode.
pub fn Terminal.escape(self) {
  _ = tasks.sleep(1s)
  @send("+++")
  expect @receive_until(ok) == ok
}
