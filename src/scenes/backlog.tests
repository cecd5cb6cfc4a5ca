// Machines that send faster than the far end takes it, or that don't read.
import server/scenarios { checkpoint, wait }
import ../helpers/server { with_server }
import ../helpers/terminal { open_board, Terminal }
import ../helpers/texts { busy, connect, dial_board, long_text, no_answer, no_carrier, ok, ring }

with scenarios

// ## A machine that's behind with its reading

test "a machine that stops reading keeps its call until it disconnects, and its caller is told" {
  with_server(() => {
    var (ann, board) = (Terminal(), open_board("S0=1"))
    ann.call(board)
    _ = ann.ask(long_text(80_000), 200ms)
    wait(5m)
    expect ann.receive_after(200ms) == ""
    board.disconnect()
    expect ann.receive_after(200ms) == no_carrier and ann.ask(dial_board) == no_answer
  })
}

// A real system takes bytes for a slow program in steps, with no sign of life between them.
test "a terminal that reads at 300 bps gets all of a faster call, and then NO CARRIER" {
  with_server(() => {
    var (ann, board) = (Terminal(), open_board("S0=1"))
    ann.call(board)
    text = long_text(80_000)
    board.send(text)
    board.finish_sending()

    var heard = ""
    for _ in 0..21 { heard.add(ann.receive_after(133s, 4_000)) }
    expect heard == text + no_carrier
  })
}

// A pause, and how much a terminal reads after it.
data Gulp { seconds: u8, size: u16 }

// These are more than the simulated network holds for a machine that isn't reading.
type DownloadSize = Int where 66_000 <= it <= 100_000

test "however a terminal paces its reading, it gets all that's due to it" (
  size: DownloadSize,
  gulps: [Gulp; 3],
  is_in_call: Bool,
) {
  with_server(() => {
    var (ann, board) = (Terminal(), open_board("S0=1"))
    ann.call(board)
    due = if is_in_call {
      board.send(long_text(size))
      board.finish_sending()
      long_text(size) + no_carrier
    } else {
      board.finish_sending()
      expect ann.ask("") == no_carrier
      reply = ann.ask("AT&V\r")
      ann.send("A/".repeat(size / reply.size))
      reply.repeat(size / reply.size)
    }

    var heard = ""
    for gulp in gulps {
      heard.add(ann.receive_after(1s * Int(gulp.seconds), gulp.size))
    }

    for _ in 0..40 { heard.add(ann.receive_after(1s)) }
    expect heard == due
  })
}

test "a terminal that's far behind with its reading can still type, escape and hang up" {
  with_server(() => {
    (ann, board) = (Terminal(), open_board("S0=1"))
    ann.call(board)
    board.send(long_text(80_000))
    wait(30s)

    ann.send("Stop")
    expect board.receive_after(2s) == "Stop"
    ann.send("+++")
    expect board.receive_after(2s) == ""
    ann.send("ATH\r")
    expect board.receive_after(2s) == no_carrier
  })
}

test "a terminal that escapes while it has no room gets OK once it reads, without typing again" {
  with_server(() => {
    (ann, board) = (Terminal(), open_board("S0=1"))
    ann.call(board)
    text = long_text(80_000)
    board.send(text)
    wait(30s)

    ann.send("+++")
    heard = ann.receive_after(2s) + ann.receive_after(100ms)
    expect heard.ends_with(ok)
    data = heard.trim_suffix(ok)
    expect text.starts_with(data) and 65_000 <= data.size < text.size
  })
}

type Interruption = types(u8) | escapes_and_returns | reads(u8) | waits(u8)

// The simulated network holds 64 KB for a machine, which takes 19.5 s at the top speed.
type SecondsBehind = Int where 15 <= it <= 25

test "whatever a terminal has left unread, it's heard at once, and its download is whole" (
  behind: SecondsBehind,
  interruptions: [Interruption; 8],
) {
  with_server(() => {
    (ann, board) = (Terminal(), open_board("S0=1"))
    ann.call(board)
    text = long_text(90_000)
    board.send(text)
    wait(1s * behind)

    var heard = "", escapes = 0
    for interruption in interruptions {
      match interruption {
        :types(key) => {
          ann.send("{key}")
          expect board.receive_after(100ms) == "{key}"
        }
        :escapes_and_returns => {
          for keys in ["", "+++", "ATO\r"] {
            ann.send(keys)
            expect board.receive_after(1100ms) == ""
          }

          escapes += 1
        }
        :reads(size) => heard.add(ann.receive(size))
        :waits(tenths) => wait(100ms * Int(tenths))
      }
    }

    for _ in 0..15 { heard.add(ann.receive_after(1s)) }
    pieces = heard.split_text(ok + connect).list()
    expect pieces.size == escapes + 1 and pieces.join("") == text
  })
}

// ## A machine that's 64 KB ahead of its call

test "a machine that's just under 64 KB ahead can still escape" {
  with_server(() => {
    (ann, board) = (Terminal(), open_board("S0=1"))
    ann.call(board)
    board.escape()
    text = "x".repeat(65_535)
    expect ann.ask(text, 200ms) == ""
    ann.escape()
    expect ann.ask("ATH\r") == ok
    expect board.ask_until("", no_carrier) == text + no_carrier
  })
}

test "being held back isn't silence, so plus signs in a long upload stay data" {
  with_server(() => {
    (ann, board) = (Terminal(), open_board("S0=1"))
    ann.call(board)
    board.escape()
    text = "{long_text(64 << 10)}+++"
    expect ann.ask(text, 200ms) == ""
    wait(5s)
    expect board.ask_until("ATO\r", "+++") == connect + text
    wait(2s)
    expect ann.receive_after(200ms) == ""
  })
}

test "a board that's too far ahead to escape gets a free line by reconnecting" {
  with_server(() => {
    var (ann, board) = (Terminal(), open_board("S0=1&W"))
    ann.call(board)
    ann.escape()
    expect board.ask(long_text(80_000), 200ms) == ""
    wait(2s)
    expect board.ask("+++", 2s) == ""
    board.disconnect()
    wait(50ms)

    (again, bob) = (Terminal(), Terminal())
    expect bob.ask(dial_board) == busy
    expect again.ask("AT+KEY={board.key}\r") == ok
    expect bob.ask(dial_board) == connect and again.receive_after(200ms) == ring + connect
  })
}

test "data that was held back when the far end hung up isn't run as commands" {
  with_server(() => {
    var (ann, board) = (Terminal(), open_board("S0=1"))
    ann.call(board, "S37=3")
    expect board.ask("ATI\r".repeat(25_000), 200ms) == ""
    ann.disconnect()
    wait(2s)
    expect board.receive_after(200ms) == no_carrier
    expect board.ask("AT\r") == ok
  })
}

test "what a held-back machine goes on sending is discarded for a second, and then it's told" {
  with_server(() => {
    var (ann, board) = (Terminal(), open_board("S0=1"))
    ann.call(board, "S37=3")
    expect board.ask("ATI\r".repeat(25_000), 200ms) == ""
    began = checkpoint().at
    ann.disconnect()
    for _ in 0..3 { expect board.ask("ATI\r", 200ms) == "" }
    expect board.receive_until(no_carrier) == no_carrier
    expect 1_000 <= checkpoint().at - began <= 1_050
    expect board.receive_after(200ms) == ""
  })
}

// Sizes on both sides of the 64 KB at which a machine is held back.
type UploadSize = Int where 60_000 <= it <= 70_000

test "when both ends upload and one goes, the other gets it all, and runs none of its own" (
  sizes: [UploadSize; 2],
  tenths: u8,
) {
  with_server(() => {
    var (stayer, leaver) = (Terminal(), open_board("S0=1"))
    stayer.call(leaver)
    text = long_text(sizes[0])
    leaver.send(text)
    stayer.send("ATI\r".repeat(sizes[1] / 4))

    var heard = ""
    for tenth in 0..300 {
      if tenth == tenths { leaver.finish_sending() }
      wait(100ms)
      _ = leaver.receive()
      heard.add(stayer.receive())
    }

    expect heard == text + no_carrier
  })
}
