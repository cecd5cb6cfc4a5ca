// Claiming a number, and keeping it with its stored settings.
import fake_net { Network }
import server/scenarios { power_loss, set_disk_fault, start, wait }
import ../helpers/server { race, with_server }
import ../helpers/terminal { key_in, open_board, Terminal }
import ../helpers/texts { error, ok, shows_hunt }

with scenarios

// ## Claiming and storing

test "a claimed number and its stored settings survive a power failure" {
  with_server(() => {
    before = Terminal()
    key = before.claim_number("867-5309")
    expect before.ask("ATS7=9&WS7=8\r") == ok

    power_loss()
    start([])
    after = Terminal()
    expect after.ask("AT+KEY={key.lower_ascii()}\r") == ok
    expect after.ask("ATI\r").contains("NUMBER 8675309")
    expect after.ask("ATS7?S7=1ZS7?\r") == "\r\n009\r\n\r\n009\r\n{ok}"
    expect scenarios.count_files_containing(key) == 0
  })
}

test "only its key gets a number, or changes its stored settings" {
  with_server(() => {
    (ann, eve) = (Terminal(), Terminal())
    _ = ann.claim_number("8675309")
    expect eve.ask("AT+CLAIM=8675309\r") == error
    expect eve.ask("AT+CLAIM={ann.number}\r") == error
    expect eve.ask("AT+KEY={"A".repeat(26)}\rAT+KEY=\r") == error + error
    expect not eve.ask("ATI\r").contains("8675309")

    _ = eve.claim_number("8675310")
    expect eve.ask("ATS7=1&W\r") == ok
    expect ann.ask("ATZS7?\r") == "\r\n050\r\n{ok}"
  })
}

test "of several machines that claim a number at once, one gets it" {
  with_server(() => {
    machines = List.filled_by(3, _ => Terminal())
    race(3, i => machines[i].send("AT+CLAIM=411\r"))
    replies = machines.map(machine => machine.receive())
    expect replies.count(reply => reply.ends_with(ok)) == 1
    expect replies.count(reply => reply.ends_with(error)) == 2
  })
}

test "one address can claim only twenty numbers in a day" {
  with_server(() => {
    ann = Terminal()
    for number in 100..120 { _ = ann.claim_number("{number}") }
    expect ann.ask("AT+CLAIM=120\r") == error
  })
}

test "a claim that's refused doesn't count toward the twenty" {
  with_server(() => {
    (ann, _board) = (Terminal(), open_board("S0=1&W"))
    for _ in 0..25 {
      expect ann.ask("AT+CLAIM=2001\r") == error and ann.ask("AT+CLAIM=5550001\r") == error
    }

    for number in 3001..=3019 { _ = ann.claim_number("{number}") }
    expect ann.ask("AT+CLAIM=3020\r") == error
  })
}

test "the limit on claims is for each address, outlasts a connection, and takes a day to recover" {
  with_server(() => {
    fake_net.at("198.51.100.1")
    for number in 100..120 { expect Terminal().ask("AT+CLAIM={number}\r").ends_with(ok) }
    wait(1h)
    expect Terminal().ask("AT+CLAIM=120\r") == error

    fake_net.at("203.0.113.1")
    expect Terminal().ask("AT+CLAIM=120\r").ends_with(ok)

    wait(23h)
    fake_net.at("198.51.100.1")
    for number in 200..220 { expect Terminal().ask("AT+CLAIM={number}\r").ends_with(ok) }
  })
}

test "a new number starts with the settings that were last stored" {
  with_server(() => {
    (ann, later) = (Terminal(), Terminal())
    expect ann.ask("ATS7=1&WS7=2\r") == ok
    first = ann.claim_number("411")
    expect later.ask("AT+KEY={first};S7?\r") == "\r\n001\r\n{ok}"

    expect ann.ask("ATS7=3&WS7=4\r") == ok
    second = ann.claim_number("611")
    expect later.ask("AT+KEY={second};S7?\r") == "\r\n003\r\n{ok}"
  })
}

test "when a board's lines store their settings at once, one line's are kept whole" {
  with_server(() => {
    first = open_board()
    (second, third) = (first.add_line(), first.add_line())
    lines: [read Terminal; 3] = [first, second, third]
    race(3, i => lines[i].send("ATS8={i}S9={i}&W\r"))
    expect lines.all(line => line.receive() == ok)
    stored = lines.map(line => line.ask("ATZS8?S9?\r"))
    expect [0, 1, 2].any(i => stored.all(it => it == "\r\n00{i}\r\n".repeat(2) + ok))
  })
}

// ## Saving, whatever fails

// Sends a command line and waits for OK. This uses one of the scene's own connections, since a
// Terminal's reads and writes would get some of the faults that are meant for the server.
fn ask_despite_faults(line: Str) -> Text {
  reply = scenarios.write_bytes_until("ann", line, 1m, so_far => so_far.bytes().ends_with(ok))
  reply.bytes().utf8_lossy()
}

test "whatever fails, the stored settings are the old or the new, and the new after OK" {
  with_server(() => {
    board = open_board("S7=1S8=1&W")
    expect ask_despite_faults("AT+KEY={board.key}\r").ends_with(ok)
    reply = simulate(() => ask_despite_faults("ATS7=2S8=2&W\r"))
    power_loss()
    start([])

    stored = Terminal().ask("AT+KEY={board.key};S7?S8?\r")
    if stored != "\r\n002\r\n\r\n002\r\n{ok}" {
      expect reply != ok and stored == "\r\n001\r\n\r\n001\r\n{ok}"
    }
  })
}

test "whatever fails, the hunt setting is the old or the new, and the new after OK" {
  with_server(() => {
    board = open_board("+HUNT=1")
    expect ask_despite_faults("AT+KEY={board.key}\r").ends_with(ok)
    reply = simulate(() => ask_despite_faults("AT+HUNT=2\r"))
    power_loss()
    start([])

    shown = Terminal().ask("AT+KEY={board.key};+HUNT?\r")
    if shown != shows_hunt(2) { expect reply != ok and shown == shows_hunt(1) }
  })
}

test "settings that can't be saved get ERROR" {
  with_server(() => {
    ann = Terminal()
    _ = ann.claim_number("411")
    set_disk_fault(:full)
    expect ann.ask("ATS7=9&W\r") == error
    expect ann.ask("ATZS7?\r") == "\r\n050\r\n{ok}"
  })
}

// What the server has sent since recording began, including what a broken connection lost.
fn sent_by_server() -> Text {
  Network.recorded_events()
    .flat_map(event => if event.side is :server and event.kind is :sent(bytes) {
      copy bytes
    } else {
      []
    })
    .utf8_lossy()
}

fn claim_despite_faults(replay: Str = "") {
  with_server(() => {
    Network.set_recording(true)
    reply = simulate(replay: replay, () => ask_despite_faults("AT+CLAIM=411\r"))
    if not reply.ends_with(ok) { wait(10s) }  // A slow disk may still be saving the claim.

    sent_key = key_in(reply) else key_in(sent_by_server())
    later = Terminal()
    is_kept = sent_key is some(key) and later.ask("AT+KEY={key}\r") == ok
    if reply.ends_with(ok) { expect is_kept }
    if not is_kept { _ = later.claim_number("411") }
  })
}

test "whatever fails, a number is either still free, or opens with the key that was sent" {
  claim_despite_faults()
}

test "a power failure that loses a key on its way leaves the number with that key" {
  claim_despite_faults(
    "random_fault(step, 1), random_fault(step, 2), order(3229601472), dice(2094)"
  )
}

test "a claim whose connection is lost while it's being saved opens with its key afterwards" {
  with_server(() => {
    var (ann, later) = (Terminal(), Terminal())
    set_disk_fault(:slow(2s))
    shown = ann.ask("AT+CLAIM=411\r", 100ms)
    key = key_in(shown) else panic("no key")
    expect shown == "\r\nKEY {key}\r\n"
    ann.disconnect()
    wait(50ms)
    expect later.ask_until("AT+CLAIM=411\r", error).ends_with(error)
    expect later.ask("AT+KEY={key}\r") == ok
  })
}
