// These tests run the real main on a simulated network and clock. Each name is one machine.
import server/scenarios { checkpoint, send_sigterm, wait, write_bytes }

with scenarios

fn with_server(scenario: fn()) {
  scenarios.run(main, settings: ["--listen", "127.0.0.1:8090"], scenario)
}

// Sends text, and returns the reply. If there's none, this takes a fifth of a second.
fn send(machine: Str, text: Str) -> Text { write_bytes(machine, text, 200ms).bytes().utf8_lossy() }

// The scene's own checks that the server is up use some lines, so a test has to ask for its number.
fn number_of(machine: Str) -> Text {
  send(machine, "ATI\r").words().first_where(word => word.starts_with("555"))
    else panic("no number")
}

// ## Commands

test "each machine has a modem with its own number" {
  with_server(() => {
    expect send("ann", "AT\r") == "AT\r\r\nOK\r\n"
    number = number_of("ann")
    expect number.size == 7 and number != number_of("bob")
    expect send("ann", "ATI\r") == "ATI\r\r\n{number}\r\n\r\nOK\r\n"
    expect send("ann", "AT?!\r") == "AT?!\r\r\nERROR\r\n"
  })
}

test "settings change how a modem replies, and only that modem" {
  with_server(() => {
    expect send("ann", "ATE0\r") == "ATE0\r\r\nOK\r\n"
    expect send("ann", "ATS7=30S7?\r") == "\r\n030\r\n\r\nOK\r\n"
    expect send("ann", "ATV0\rATS7?\rATE9\r") == "0\r030\r\n0\r4\r"
    expect send("ann", "ATQ1\rATS7?\r") == "030\r\n"
    expect send("ann", "ATQ0V1S3=33S4=63\rAT!") == "!?OK!?!?OK!?"
    expect send("bob", "ATS7?\r") == "ATS7?\r\r\n050\r\n\r\nOK\r\n"
  })
}

test "a line with a mistake changes nothing" {
  with_server(() => {
    expect send("ann", "ATE0X9\r") == "ATE0X9\r\r\nERROR\r\n"
    expect send("ann", "AT\r") == "AT\r\r\nOK\r\n"
  })
}

test "ATZ brings back what AT&W stored, and AT&F the factory's settings" {
  with_server(() => {
    _ = send("ann", "ATE0M0S95=47&W\rATM2S95=1\r")
    stored = send("ann", "ATZ&V\r")
    expect stored.starts_with("\r\nE0 Q0 V1 X4 ") and stored.contains(" M0 ")
    expect stored.contains("S95:047") and stored.lines().all(line => line.size < 40)
    expect send("ann", "AT&F&V\r").starts_with("\r\nE1 Q0 V1 X4 ")
  })
}

test "an idle modem stays connected, and a shutdown doesn't wait for it" {
  with_server(() => {
    number = number_of("ann")
    wait(1h)
    expect number_of("ann") == number

    since = checkpoint()
    send_sigterm()
    expect since.exit_codes() == [0]
    expect checkpoint().at - since.at < 1000
  })
}
