// What a stranger can learn of a board.
import server/scenarios { wait }
import ../helpers/server { with_server }
import ../helpers/terminal { Terminal }
import ../helpers/texts { busy, connect, dial_board, ok }

with scenarios

// Returns all that eve is told, in a world where the board's key, its stored settings and the words
// of its call all depend on `secret`.
fn heard_by_eve(secret: Int) -> Text {
  var heard = ""
  with_server(() => {
    var (board, ann, eve) = (Terminal(), Terminal(), Terminal())
    for number in 0..secret { _ = ann.claim_number("10{number}") }  // This changes the next key.
    key = board.claim_number("2001")
    expect board.ask("ATS0=1S95={secret}M{secret}&W\r") == ok
    expect ann.ask(dial_board) == connect
    ann.escape()
    _ = board.ask("The password is {secret}.", 200ms)  // This waits for an ATO that never comes.

    probes: List<Text> = [
      "+CLAIM=2001",
      "+KEY=",
      "+KEY={key[..25]}",
      "+KEY={key}A",
      "I",
      "&V",
      "Z&V",
      "S95?",
      "+HUNT?",
      "+LINES",
      "A",
      "O",
      "D{ann.number}",
      "D2001",
    ]
    for probe in probes { heard.add(eve.ask("AT{probe}\r", 200ms)) }
    ann.disconnect()
    wait(50ms)
    for probe in probes { heard.add(eve.ask("AT{probe}\r", 200ms)) }
    heard.add(eve.receive_after(200ms))
  })

  heard
}

test "nothing that a stranger is told depends on a key, a stored profile or another's call" {
  heard = heard_by_eve(0)
  expect heard.contains(busy) and heard.ends_with(connect)
  expect heard_by_eve(1) == heard
}
