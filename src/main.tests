// These tests run the real main on a simulated network and clock. Each name is one machine.
import sim
import tasks
import server/scenarios {
  checkpoint, close, kill, power_loss, send_sigterm, set_disk_fault, start, wait, write_bytes,
}
import ./dialing
import ./hunting
import ./locking
import ./quiet
import ./helpers/server { pause_server, with_server }
import ./helpers/stopwatch { Stopwatch }
import ./helpers/terminal { key_in, Terminal }
import ./helpers/texts {
  busy, connect, error, long_question, long_text, no_answer, no_carrier, ok, ring, shows_hunt,
}
import ./traffic

with scenarios

// Sends text, and returns the reply. If there's none, this takes a fifth of a second.
fn send(machine: Str, text: Str) -> Text { write_bytes(machine, text, 200ms).bytes().utf8_lossy() }

fn receive(machine: Str) -> Text { send(machine, "") }

// Sends text, and reads until the reply ends with `ending`, or for a minute.
fn send_until(machine: Str, text: Str, ending: Str) -> Text {
  reply = scenarios.write_bytes_until(machine, text, 1m, so_far => so_far.bytes().ends_with(ending))
  reply.bytes().utf8_lossy()
}

// The scene's own checks that the server is up use some lines, so a test has to ask for its number.
fn number_of(machine: Str) -> Text {
  send(machine, "ATI\r").words().first_where(word => word.starts_with("555"))
    else panic("no number")
}

// Connects machines, with their echo turned off.
fn switch_on(machines: [Str]) {
  for machine in machines { expect send(machine, "ATE0&W\r") == "ATE0&W\r{ok}" }
}

// Returns the number's key.
fn claim_number(machine: Str, number: Str) -> Text {
  reply = send(machine, "AT+CLAIM={number}\r")
  key = key_in(reply) else panic("no key")
  expect reply == "\r\nKEY {key}\r\n{ok}"
  key
}

// Makes these machines the lines of a board whose number is 867-5309.
fn open_board(lines: [Str]) {
  switch_on(lines)
  key = claim_number(lines[0], "8675309")
  for line in lines[1..] { expect send(line, "AT+KEY={key}\r") == ok }
}

const dial_board = "ATDT867-5309\r"

// Connects ann to a board, with these commands before she dials.
fn call_board(setup: Str = "") {
  open_board(["board"])
  switch_on(["ann"])
  expect send("board", "ATS0=1\r") == ok
  connected = send("ann", "AT{setup}D8675309\r\n")
  expect connected.contains("CONNECT") and receive("board") == ring + connected
}

// Waits for the guard time, and then escapes to command mode.
fn escape(machine: Str) {
  wait(1s)
  expect send_until(machine, "+++", ok) == ok
}

// ## Commands

test "5,000 machines can be connected, and the next gets NO DIALTONE until one leaves" {
  with_server(() => {
    var machines = List.filled_by(5_000, _ => Terminal.connect())
    wait(10s)
    expect Terminal.connect().ask("") == "\r\nNO DIALTONE\r\n"
    expect machines.all(machine => machine.receive() == "")
    machines[0].disconnect()
    wait(1s)
    expect Terminal.connect().ask("AT\r") == "AT\r{ok}"
  })
}

test "an idle modem stays connected, and a shutdown doesn't wait for it" {
  with_server(() => {
    number = number_of("ann")
    wait(1h)
    expect number_of("ann") == number

    since = checkpoint()
    send_sigterm()
    expect since.exit_codes() == [0]
    expect checkpoint().at - since.at < 1000
  })
}

// ## Carrying bytes

// Returns a caller and the board that it has called, at the top speed.
fn call_between_terminals() -> (Terminal, Terminal) {
  (ann, board) = (Terminal(), Terminal("S0=1"))
  expect ann.ask("ATD{board.number}\r") == connect and board.receive() == ring + connect
  (ann, board)
}

// Sends +++, which has to follow a silence, and waits for the reply.
fn escapes(machine: Terminal) -> Bool {
  machine.send("+++")
  machine.receive_until(ok) == ok
}

test "a caller's last line, which the board echoes, doesn't change the board's stored settings" {
  with_server(() => {
    call_board()
    expect send("ann", "ATS7=1&W\r") == ""
    close("ann")
    _ = send("board", receive("board").trim_suffix(no_carrier))
    wait(2s)
    _ = receive("board")
    expect send("board", "ATZS7?\r") == "\r\n050\r\n{ok}"
  })
}

test "a board's prompt echo of a call's last bytes isn't run, though the server reads it late" {
  sim.set_max_delay(0ms)
  with_server(() => {
    var (ann, bob, board) = (Terminal(), Terminal(), Terminal("S0=1"))
    dial = "ATD{board.number}\r"
    expect ann.ask(dial) == connect and board.receive() == ring + connect
    ann.send("ATH1\r")
    ann.finish_sending()
    expect board.receive_after(9ms) == "ATH1\r"
    pause_server(1200ms)
    _ = tasks.sleep(40ms)
    board.send("ATH1\r")
    expect board.receive_after(3s) == no_carrier and bob.ask(dial) == connect
  })
}

test "a machine that never stops sending still gets NO CARRIER" {
  with_server(() => {
    var (ann, board) = call_between_terminals()
    ann.send("ATH1\r")
    ann.finish_sending()
    expect List.filled_by(90, _ => board.ask("y")).join("") == "ATH1\r{no_carrier}"
  })
}

type EchoTicks = Int where 1 <= it <= 90  // of 10 ms

test "a board's replies to a call's bytes are never run as commands, whenever the caller goes" (
  rate: Rate,
  lines: u8,
  hang_up_tick: u8,
  delay: EchoTicks,
) {
  sim.set_max_delay(0ms)
  with_server(() => {
    var (ann, board) = (Terminal("S37={rate.setting}"), Terminal("S0=1"))
    expect ann.ask("ATD{board.number}\r").contains("CONNECT")
    _ = board.receive()
    text = "ATI\r".repeat(lines % 20)
    ann.send(text)

    // The server may stall between the call's last byte and its echo.
    (stall_after, stall_ticks) = (Sim.below(delay), each(0, 1, 2) * (100 + Sim.below(50)))
    var heard = List<Text>(), last_byte_tick = 0
    for tick in 0..500 + stall_ticks {
      if tick == hang_up_tick { ann.finish_sending() }
      heard.push(board.receive_after(9ms))
      if heard[tick].trim_suffix(no_carrier) != "" { last_byte_tick = tick }
      if stall_ticks > 0 and tick == last_byte_tick + stall_after and heard.join("") == text {
        pause_server(10ms * stall_ticks)
      }

      if tick >= delay { board.send(heard[tick - delay].trim_suffix(no_carrier)) }
    }

    expect heard.join("") == text + no_carrier
  })
}

test "a shutdown doesn't wait for a call's backlog, or say NO CARRIER ahead of it" {
  with_server(() => {
    call_board("S37=3")
    _ = send("board", long_text(100_000))
    heard = write_bytes("ann", long_text(each(0, 100_000)), 0s).bytes()
    since = checkpoint()
    send_sigterm()
    expect since.exit_codes() == [0]
    expect checkpoint().at - since.at < 1000
    expect long_text(100_000).bytes.starts_with(concat([heard, receive("ann")]))
  })
}

// ## Between calls

// A one-line board with S0=1 whose number is 2001, the caller that it's talking to, and a stranger.
unique type Party { board: Terminal, ann: Terminal, eve: Terminal, key: Text }

fn open_party() -> Party {
  sim.set_max_delay(0ms)  // These tests say when each thing happens.
  (board, ann, eve) = (Terminal(), Terminal(), Terminal())
  key = board.claim_number("2001")
  expect board.ask("ATS0=1&W\r") == ok
  ann.call(board, "S30=1")
  Party { board, ann, eve, key }
}

// The stopwatch starts as the board reads NO CARRIER.
fn Party.lose_caller(edit self) -> Stopwatch {
  @ann.disconnect()
  expect @board.receive_until(no_carrier) == no_carrier
  Stopwatch()
}

// The board escapes, and the stopwatch starts as it sends this line.
fn Party.hang_up(self, line: Str) -> Stopwatch {
  _ = tasks.sleep(1s)
  expect escapes(@board)
  @board.send("AT{line}\r")
  Stopwatch()
}

test "what a board is still sending as a call ends doesn't reach a stranger who's redialing" {
  with_server(() => {
    var party = open_party()
    watch = party.lose_caller()
    for step in 0..=90 {
      watch.sleep_until(10ms * step)
      if step % 2 == 0 { party.board.send("mail\r") }
      if step == 5 { party.eve.send("ATD2001\r") }
      if step == 6 { expect party.board.receive() == ring }
    }

    expect party.eve.receive_after(90ms) == "" and party.board.receive() == ""
    expect party.eve.receive_after(15ms) == connect and party.board.receive() == connect
    watch.sleep_until(1500ms)
    party.board.send("hello")
    expect party.eve.receive_after(2s) == "hello"
  })
}

test "a call connects at once if it comes after that second, or if the board answers or dials" {
  with_server(() => {
    var party = open_party()
    number = party.eve.number
    watch = party.lose_caller()
    match each(0..3) {
      0 => {
        watch.sleep_until(1200ms)
        expect party.eve.ask("ATD2001\r") == connect and party.board.receive() == ring + connect
      }
      1 => {
        watch.sleep_until(50ms)
        expect party.eve.ask("ATD2001\r") == ""
        watch.sleep_until(200ms)
        expect party.board.ask("ATA\r") == ring + connect and party.eve.receive() == connect
      }
      else => {
        expect party.eve.ask("ATS0=1\r") == ok and party.board.ask("ATD{number}\r") == connect
      }
    }
  })
}

test "a line that sends ATH0H1 can take its time over its key, since no call can ring it" {
  with_server(() => {
    party = open_party()
    _ = party.hang_up("H0H1")
    expect party.board.receive_after(2s) == ok and party.eve.ask("ATD2001\r") == busy
    expect party.board.ask("AT+KEY={party.key};S37=6&W\r") == ok
    expect party.eve.ask("ATD2001\r") == busy and party.board.ask("ATH\r") == ok
    expect party.eve.ask("ATD2001\r") == "\r\nCONNECT 2400\r\n"
  })
}

test "a key that's sent just after ATH doesn't reach a stranger, and S0 goes by the new settings" {
  with_server(() => {
    party = open_party()
    (line, told, eve_is_told) = each(
      ("+KEY={party.key};S37=6&W", "1 CONNECT 2400", "1 CONNECT 2400"),
      ("S0=0", "6 RING", ""),
      ("S0=2", "6 RING, 6 CONNECT 33600", "6 CONNECT 33600"),
    )
    watch = party.hang_up("H")
    watch.sleep_until(50ms)
    party.eve.send("ATD2001\r")
    watch.sleep_until(100ms)
    expect party.board.ask("AT{line}\r") == ok + ring + ok
    expect watch.until(7, [party.board, party.eve]) == [told, eve_is_told]
  })
}

type Ending = caller_leaves | hangs_up | resets | times_out

test "nothing that's sent within a second of a call's end reaches the next caller, however late" {
  ending = each(Ending.all)
  with_server(() => {
    var party = open_party()
    for _ in 0..12 {
      watch = match ending {
        :caller_leaves => party.lose_caller()
        :hangs_up => party.hang_up("H")
        :resets => party.hang_up("Z")
        :times_out => {
          expect party.board.receive_until(no_carrier) == no_carrier
          Stopwatch()
        }
      }

      // Times are in ticks of 10 ms.
      (dials_at, stalls_at) = (1 + Sim.below(150), 1 + Sim.below(100))
      stall = sim.one_of([0, Sim.below(200)])
      for tick in 0..=max(max(100, dials_at), stalls_at + stall) {
        watch.sleep_until(10ms * tick)
        if tick == stalls_at and stall > 0 { pause_server(10ms * stall) }
        if tick == dials_at { party.eve.send("ATS30=1D2001\r") }
        if tick < 99 and Sim.below(4) == 0 { party.board.send(sim.one_of(["mail\r", "ATI\r"])) }
      }

      expect party.eve.receive_after(50ms) == connect
      expect party.board.receive().ends_with(connect)
      party.ann = replace(edit party.eve, Terminal())
    }
  })
}

// ## Secrets

// Returns all that eve is told, in a world where the board's key, its stored settings and the words
// of its call all depend on `secret`.
fn heard_by_eve(secret: Int) -> Text {
  var heard = ""
  with_server(() => {
    switch_on(["board", "ann", "eve"])
    for number in 0..secret { _ = claim_number("ann", "10{number}") }  // This changes the next key.
    key = claim_number("board", "8675309")
    expect send("board", "ATS0=1S95={secret}M{secret}&W\r") == ok
    expect send("ann", dial_board) == connect
    escape("ann")
    _ = send("board", "The password is {secret}.")  // This waits for an ATO that never comes.

    probes: List<Text> = [
      "+CLAIM=8675309",
      "+KEY=",
      "+KEY={key[..25]}",
      "+KEY={key}A",
      "I",
      "&V",
      "Z&V",
      "S95?",
      "+HUNT?",
      "+LINES",
      "A",
      "O",
      "D{number_of("ann")}",
      "D8675309",
    ]
    for probe in probes { heard.add(send("eve", "AT{probe}\r")) }
    close("ann")
    for probe in probes { heard.add(send("eve", "AT{probe}\r")) }
    heard.add(receive("eve"))
  })

  heard
}

test "nothing that a stranger is told depends on a key, a stored profile or another's call" {
  heard = heard_by_eve(0)
  expect heard.contains(busy) and heard.ends_with(connect)
  expect heard_by_eve(1) == heard
}

// ## Anything at all

type StepCount = Int where 100 <= it <= 200

test "four machines dial, answer, hang up and sign in as a plain model says" (steps: StepCount) {
  with_server(() => dialing.play_evening(steps))
}

test "calls ring, move on and are missed as a plain model says" (steps: StepCount) {
  with_server(() => hunting.play_evening(steps))
}

test "a line is locked and unlocked as a plain model says" (steps: StepCount) {
  with_server(() => locking.play_day(steps / 2))
}

type CallCount = Int where 2 <= it <= 4

test "quiet calls are hung up when a plain model says, and no sooner" (calls: CallCount) {
  sim.set_max_delay(0ms)  // The model says in which tick a call ends.
  with_server(() => quiet.play_calls(calls))
}

table Rate | setting: Int | bps: Int {
  slowest  | 3            | 300
  middling | 6            | 2_400
  fastest  | 19           | 33_600
}

test "timed traffic and hang-ups from both ends arrive as a plain model says" (rates: [Rate; 4]) {
  sim.set_max_delay(0ms)  // The model says in which tick each thing arrives.
  with_server(() => {
    for rate in rates { traffic.play_call(rate.setting, rate.bps) }
  })
}

table Machine | label: Str {
  first       | "one"
  second      | "two"
  caller      | "ann"
}

table Keys  | text: Str {
  dial      | "ATD8675309\r"
  answer    | "ATA\r"
  hang_up   | "ATH\r"
  pick_up   | "ATH1\r"
  go_online | "ATO\r"
  slow_down | "ATS37=3N0\r"
  pluses    | "+++"
  data      | "some data\r"
}

type Step = press(Machine, Keys) | pause

type Steps = List<Step> where it.size <= 30

test "whatever came before, every modem can hang up, and the next call is clean" (steps: Steps) {
  with_server(() => {
    open_board(["one", "two"])
    switch_on(["ann"])
    expect send("one", "ATS0=1\r") == ok
    for step in steps {
      match step {
        :press(machine, keys) => _ = send(machine.label, keys.text)
        :pause => wait(1s)
      }
    }

    // The second round is for a modem that connected, or gave up dialing, during the first.
    for text in ["+++", "\rATH\r", "+++", "\rATZ\r"] {
      wait(1s)
      for machine in Machine.all { _ = write_bytes(machine.label, text, 0s) }
      wait(1s)
    }

    for machine in Machine.all { _ = receive(machine.label) }
    expect send("one", "ATH1\r") == ok and send("two", "ATS0=1\r") == ok
    expect send("ann", dial_board) == connect and send("ann", "hello") == ""
    expect receive("two") == "{ring}{connect}hello"
  })
}
