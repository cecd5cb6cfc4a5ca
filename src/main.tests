// These tests run the real main on a simulated network and clock. Each name is one machine.
import sim
import tasks
import server/scenarios {
  checkpoint, close, kill, power_loss, send_sigterm, set_disk_fault, start, wait, write_bytes,
}
import ./helpers/server { pause_server, with_server }
import ./helpers/terminal { key_in, Terminal }
import ./helpers/texts {
  busy, connect, error, long_question, long_text, no_answer, no_carrier, ok, Rate, ring, shows_hunt,
}

with scenarios

// Sends text, and returns the reply. If there's none, this takes a fifth of a second.
fn send(machine: Str, text: Str) -> Text { write_bytes(machine, text, 200ms).bytes().utf8_lossy() }

fn receive(machine: Str) -> Text { send(machine, "") }

// Sends text, and reads until the reply ends with `ending`, or for a minute.
fn send_until(machine: Str, text: Str, ending: Str) -> Text {
  reply = scenarios.write_bytes_until(machine, text, 1m, so_far => so_far.bytes().ends_with(ending))
  reply.bytes().utf8_lossy()
}

// The scene's own checks that the server is up use some lines, so a test has to ask for its number.
fn number_of(machine: Str) -> Text {
  send(machine, "ATI\r").words().first_where(word => word.starts_with("555"))
    else panic("no number")
}

// Connects machines, with their echo turned off.
fn switch_on(machines: [Str]) {
  for machine in machines { expect send(machine, "ATE0&W\r") == "ATE0&W\r{ok}" }
}

// Returns the number's key.
fn claim_number(machine: Str, number: Str) -> Text {
  reply = send(machine, "AT+CLAIM={number}\r")
  key = key_in(reply) else panic("no key")
  expect reply == "\r\nKEY {key}\r\n{ok}"
  key
}

// Makes these machines the lines of a board whose number is 867-5309.
fn open_board(lines: [Str]) {
  switch_on(lines)
  key = claim_number(lines[0], "8675309")
  for line in lines[1..] { expect send(line, "AT+KEY={key}\r") == ok }
}

const dial_board = "ATDT867-5309\r"

// Connects ann to a board, with these commands before she dials.
fn call_board(setup: Str = "") {
  open_board(["board"])
  switch_on(["ann"])
  expect send("board", "ATS0=1\r") == ok
  connected = send("ann", "AT{setup}D8675309\r\n")
  expect connected.contains("CONNECT") and receive("board") == ring + connected
}

// Waits for the guard time, and then escapes to command mode.
fn escape(machine: Str) {
  wait(1s)
  expect send_until(machine, "+++", ok) == ok
}

// ## Commands

test "5,000 machines can be connected, and the next gets NO DIALTONE until one leaves" {
  with_server(() => {
    var machines = List.filled_by(5_000, _ => Terminal.connect())
    wait(10s)
    expect Terminal.connect().ask("") == "\r\nNO DIALTONE\r\n"
    expect machines.all(machine => machine.receive() == "")
    machines[0].disconnect()
    wait(1s)
    expect Terminal.connect().ask("AT\r") == "AT\r{ok}"
  })
}

test "an idle modem stays connected, and a shutdown doesn't wait for it" {
  with_server(() => {
    number = number_of("ann")
    wait(1h)
    expect number_of("ann") == number

    since = checkpoint()
    send_sigterm()
    expect since.exit_codes() == [0]
    expect checkpoint().at - since.at < 1000
  })
}

// ## Carrying bytes

// Returns a caller and the board that it has called, at the top speed.
fn call_between_terminals() -> (Terminal, Terminal) {
  (ann, board) = (Terminal(), Terminal("S0=1"))
  expect ann.ask("ATD{board.number}\r") == connect and board.receive() == ring + connect
  (ann, board)
}

// Sends +++, which has to follow a silence, and waits for the reply.
fn escapes(machine: Terminal) -> Bool {
  machine.send("+++")
  machine.receive_until(ok) == ok
}

test "a shutdown doesn't wait for a call's backlog, or say NO CARRIER ahead of it" {
  with_server(() => {
    call_board("S37=3")
    _ = send("board", long_text(100_000))
    heard = write_bytes("ann", long_text(each(0, 100_000)), 0s).bytes()
    since = checkpoint()
    send_sigterm()
    expect since.exit_codes() == [0]
    expect checkpoint().at - since.at < 1000
    expect long_text(100_000).bytes.starts_with(concat([heard, receive("ann")]))
  })
}

// ## Secrets

// Returns all that eve is told, in a world where the board's key, its stored settings and the words
// of its call all depend on `secret`.
fn heard_by_eve(secret: Int) -> Text {
  var heard = ""
  with_server(() => {
    switch_on(["board", "ann", "eve"])
    for number in 0..secret { _ = claim_number("ann", "10{number}") }  // This changes the next key.
    key = claim_number("board", "8675309")
    expect send("board", "ATS0=1S95={secret}M{secret}&W\r") == ok
    expect send("ann", dial_board) == connect
    escape("ann")
    _ = send("board", "The password is {secret}.")  // This waits for an ATO that never comes.

    probes: List<Text> = [
      "+CLAIM=8675309",
      "+KEY=",
      "+KEY={key[..25]}",
      "+KEY={key}A",
      "I",
      "&V",
      "Z&V",
      "S95?",
      "+HUNT?",
      "+LINES",
      "A",
      "O",
      "D{number_of("ann")}",
      "D8675309",
    ]
    for probe in probes { heard.add(send("eve", "AT{probe}\r")) }
    close("ann")
    for probe in probes { heard.add(send("eve", "AT{probe}\r")) }
    heard.add(receive("eve"))
  })

  heard
}

test "nothing that a stranger is told depends on a key, a stored profile or another's call" {
  heard = heard_by_eve(0)
  expect heard.contains(busy) and heard.ends_with(connect)
  expect heard_by_eve(1) == heard
}

// ## Anything at all

table Machine | label: Str {
  first       | "one"
  second      | "two"
  caller      | "ann"
}

table Keys  | text: Str {
  dial      | "ATD8675309\r"
  answer    | "ATA\r"
  hang_up   | "ATH\r"
  pick_up   | "ATH1\r"
  go_online | "ATO\r"
  slow_down | "ATS37=3N0\r"
  pluses    | "+++"
  data      | "some data\r"
}

type Step = press(Machine, Keys) | pause

type Steps = List<Step> where it.size <= 30

test "whatever came before, every modem can hang up, and the next call is clean" (steps: Steps) {
  with_server(() => {
    open_board(["one", "two"])
    switch_on(["ann"])
    expect send("one", "ATS0=1\r") == ok
    for step in steps {
      match step {
        :press(machine, keys) => _ = send(machine.label, keys.text)
        :pause => wait(1s)
      }
    }

    // The second round is for a modem that connected, or gave up dialing, during the first.
    for text in ["+++", "\rATH\r", "+++", "\rATZ\r"] {
      wait(1s)
      for machine in Machine.all { _ = write_bytes(machine.label, text, 0s) }
      wait(1s)
    }

    for machine in Machine.all { _ = receive(machine.label) }
    expect send("one", "ATH1\r") == ok and send("two", "ATS0=1\r") == ok
    expect send("ann", dial_board) == connect and send("ann", "hello") == ""
    expect receive("two") == "{ring}{connect}hello"
  })
}
