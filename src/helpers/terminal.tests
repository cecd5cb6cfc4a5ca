// A machine's own connection to a scene's server. A scene's named connections take 50 ms or more
// for each step, which is too coarse to time a silence or to make two machines act at once.
import net
import tasks

pub const ok = "\r\nOK\r\n"
pub const error = "\r\nERROR\r\n"
pub const connect = "\r\nCONNECT 33600\r\n"
pub const ring = "\r\nRING\r\n"
pub const busy = "\r\nBUSY\r\n"
pub const no_answer = "\r\nNO ANSWER\r\n"
pub const no_carrier = "\r\nNO CARRIER\r\n"

pub unique type Terminal {
  connection: net.Conn?,
  has_finished: Bool = false,
  pub readonly number: Text = "",  // its line's own number, unless it was only connected
}

// Connects, and sends nothing.
pub fn Terminal.connect() -> Terminal {
  connection = net.connect("127.0.0.1", 8090) catch e { panic("can't connect: {e}") }
  Terminal { connection }
}

// Connects, stores E0 so that nothing is echoed even after Z, and runs these commands. The scene's
// own checks that the server is up use some lines, so it has to ask for its number.
pub fn Terminal.new(setup: Str = "") -> Terminal {
  var terminal = Terminal.connect()
  line = "ATE0&WI{setup}\r"
  reply = terminal.ask(line)
  terminal.number = reply.words().get(2) else panic("no number")
  expect reply == "{line}\r\nLINE {terminal.number}\r\n{ok}"
  terminal
}

pub fn Terminal.send(self, bytes: [u8]) {
  if @connection is some(connection) { expect Net.write(connection, bytes) is :sent }
}

// Returns what has arrived so far. This takes a millisecond, even after a disconnection.
pub fn Terminal.receive_bytes(self, max_size: Size = 1 << 30) -> List<u8> {
  connection = @connection else {
    _ = tasks.sleep(1ms)
    return []
  }

  var bytes = List<u8>()
  tasks.limit_waits(1ms, () => {
    while bytes.size < max_size {
      if Net.read(connection, edit bytes, min(max_size - bytes.size, 64 << 10)) is not :ok(_) {
        break
      }
    }
  })

  if @has_finished { [] } else { bytes }
}

pub fn Terminal.receive(self, max_size: Size = 1 << 30) -> Text {
  @receive_bytes(max_size).utf8_lossy()
}

pub fn Terminal.receive_after(self, pause: Duration, max_size: Size = 1 << 30) -> Text {
  _ = tasks.sleep(pause)
  @receive(max_size)
}

// Returns the moment that what has arrived ends with `ending`, or else after a minute.
pub fn Terminal.receive_until(self, ending: Str) -> Text {
  connection = @connection else return ""
  var bytes = List<u8>()
  tasks.limit_waits(1m, () => {
    while not bytes.ends_with(ending) {
      if Net.read(connection, edit bytes, 64 << 10) is not :ok(_) { break }
    }
  })

  bytes.utf8_lossy()
}

pub fn Terminal.ask(self, bytes: [u8]) -> Text {
  @send(bytes)
  @receive_after(20ms)
}

pub fn key_in(reply: Str) -> Text? { try reply.words().first_where(word => word.size == 26) }

// Returns the number's key.
pub fn Terminal.claim_number(self, number: Str) -> Text {
  reply = @ask("AT+CLAIM={number}\r")
  key = key_in(reply) else panic("no key")
  expect reply == "\r\nKEY {key}\r\n{ok}"
  key
}

// Disconnects with no reset. Whatever arrives afterwards is read and thrown away.
pub fn Terminal.finish_sending(edit self) {
  if @connection is some(connection) { _ = Net.shutdown(connection) }
  @has_finished = true
}

pub fn Terminal.disconnect(edit self) { @connection = none }
