// These tests run the real main on a simulated network and clock. Each name is one machine.
import server/scenarios { checkpoint, send_sigterm, wait, write_bytes }

with scenarios

fn with_server(scenario: fn()) {
  scenarios.run(main, settings: ["--listen", "127.0.0.1:8090"], scenario)
}

// Sends text, and returns the reply. If there's none, this takes a fifth of a second.
fn send(machine: Str, text: Str) -> Text { write_bytes(machine, text, 200ms).bytes().utf8_lossy() }

// The scene's own checks that the server is up use some lines, so a test has to ask for its number.
fn number_of(machine: Str) -> Text {
  send(machine, "ATI\r").words().first_where(word => word.starts_with("555"))
    else panic("no number")
}

// ## Commands

test "each machine has a modem with its own number" {
  with_server(() => {
    expect send("ann", "AT\r") == "AT\r\r\nOK\r\n"
    number = number_of("ann")
    expect number.size == 7 and number != number_of("bob")
    expect send("ann", "ATI\r") == "ATI\r\r\n{number}\r\n\r\nOK\r\n"
    expect send("ann", "AT?!\r") == "AT?!\r\r\nERROR\r\n"
  })
}

test "an idle modem stays connected, and a shutdown doesn't wait for it" {
  with_server(() => {
    number = number_of("ann")
    wait(1h)
    expect number_of("ann") == number

    since = checkpoint()
    send_sigterm()
    expect since.exit_codes() == [0]
    expect checkpoint().at - since.at < 1000
  })
}
