// A machine's own connection to a scene's server. A scene's named connections take 50 ms or more
// for each step, which is too coarse to time a silence or to make two machines act at once.
import net
import tasks

pub unique type Terminal { connection: net.Conn?, has_finished: Bool = false }

pub fn Terminal.connect() -> Terminal {
  connection = net.connect("127.0.0.1", 8090) catch e { panic("can't connect: {e}") }
  Terminal { connection }
}

// Connects, and runs these commands with the echo turned off.
pub fn Terminal.new(setup: Str) -> Terminal {
  terminal = Terminal.connect()
  expect terminal.ask("ATE0{setup}\r") == "ATE0{setup}\r\r\nOK\r\n"
  terminal
}

pub fn Terminal.send(self, bytes: [u8]) {
  if @connection is some(connection) { expect Net.write(connection, bytes) is :sent }
}

// Returns what has arrived so far. This takes a millisecond, even after a disconnection.
pub fn Terminal.receive_bytes(self, max_size: Size = 1 << 30) -> List<u8> {
  connection = @connection else {
    _ = tasks.sleep(1ms)
    return []
  }

  var bytes = List<u8>()
  tasks.limit_waits(1ms, () => {
    while bytes.size < max_size {
      if Net.read(connection, edit bytes, min(max_size - bytes.size, 64 << 10)) is not :ok(_) {
        break
      }
    }
  })

  if @has_finished { [] } else { bytes }
}

pub fn Terminal.receive(self, max_size: Size = 1 << 30) -> Text {
  @receive_bytes(max_size).utf8_lossy()
}

pub fn Terminal.receive_after(self, pause: Duration, max_size: Size = 1 << 30) -> Text {
  _ = tasks.sleep(pause)
  @receive(max_size)
}

// Returns the moment that what has arrived ends with `ending`, or else after a minute.
pub fn Terminal.receive_until(self, ending: Str) -> Text {
  connection = @connection else return ""
  var bytes = List<u8>()
  tasks.limit_waits(1m, () => {
    while not bytes.ends_with(ending) {
      if Net.read(connection, edit bytes, 64 << 10) is not :ok(_) { break }
    }
  })

  bytes.utf8_lossy()
}

pub fn Terminal.ask(self, bytes: [u8]) -> Text {
  @send(bytes)
  @receive_after(20ms)
}

pub fn Terminal.number(self) -> Text { @ask("ATI\r").words().get(1) else panic("no number") }

// Disconnects with no reset. Whatever arrives afterwards is read and thrown away.
pub fn Terminal.finish_sending(edit self) {
  if @connection is some(connection) { _ = Net.shutdown(connection) }
  @has_finished = true
}

pub fn Terminal.disconnect(edit self) { @connection = none }
