// Command lines, and the settings that they change and show.
import server/scenarios
import ../helpers/server { with_server }
import ../helpers/terminal { Terminal }
import ../helpers/texts { error, ok, ring }

with scenarios

test "each machine has a modem with its own number" {
  with_server(() => {
    ann = Terminal.connect()
    expect ann.ask("AT\r") == "AT\r\r\nOK\r\n"
    number = ann.ask("ATI\r").words().get(2) else panic("no number")
    expect number.size == 7 and number.starts_with("555") and number != Terminal().number
    expect ann.ask("ATI\r") == "ATI\r\r\nLINE {number}\r\n\r\nOK\r\n"
    expect ann.ask("AT?!\r") == "AT?!\r\r\nERROR\r\n"
  })
}

test "settings change how a modem replies, and only that modem" {
  with_server(() => {
    (ann, bob) = (Terminal.connect(), Terminal.connect())
    expect ann.ask("ATE0\r") == "ATE0\r\r\nOK\r\n"
    expect ann.ask("ATS7=30S7?\r") == "\r\n030\r\n\r\nOK\r\n"
    expect ann.ask("ATV0\rATS7?\rATE9\r") == "0\r030\r\n0\r4\r"
    expect ann.ask("ATQ1\rATS7?\r") == "030\r\n"
    expect ann.ask("ATQ0V1S3=33S4=63\rAT!") == "!?OK!?!?OK!?"
    expect bob.ask("ATS7?\r") == "ATS7?\r\r\n050\r\n\r\nOK\r\n"
  })
}

test "a line with a mistake changes nothing" {
  with_server(() => {
    ann = Terminal.connect()
    expect ann.ask("ATE0X9\r") == "ATE0X9\r\r\nERROR\r\n"
    expect ann.ask("AT\r") == "AT\r\r\nOK\r\n"
  })
}

test "a line that's too long gets ERROR, and S5 is the backspace" {
  with_server(() => {
    ann = Terminal()
    expect ann.ask("ATE1{"M".repeat(254)}\r") == error
    expect ann.ask("ATS5=35\rATS7=12#S7?\r") == "{ok}\r\n001\r\n{ok}"
  })
}

test "a new machine's A/ is echoed and gets OK, and AT&V shows the factory's settings" {
  with_server(() => {
    ann = Terminal.connect()
    expect ann.ask("A/") == "A/{ok}" and ann.ask("ATE0\r") == "ATE0\r{ok}"
    lines = [
      "E0 Q0 V1 N1 X4 B1 L2 M1 W0 Y0",
      "&A0 &B1 &C1 &D2 &G0 &H0 &I0 &K3 &M0 &Q0",
      "&R0 &S0 \\N0 %C0",
      "S00:000 S01:000 S02:043 S03:013",
      "S04:010 S05:008 S06:002 S07:050",
      "S08:002 S09:006 S10:014 S11:095",
      "S12:050 S37:000",
    ]
    expect ann.ask("AT&V\r") == "\r\n{lines.join("\r\n")}\r\n{ok}"
  })
}

test "after a line that's too long, A/ repeats the line before it" {
  with_server(() => {
    ann = Terminal()
    shown = ann.ask("ATS8?\r")
    expect ann.ask("AT{"E0".repeat(128)}\r") == error and ann.ask("A/") == shown
  })
}

test "ATZ brings back what AT&W stored, and AT&F the factory's settings" {
  with_server(() => {
    ann = Terminal.connect()
    _ = ann.ask("ATE0M0S95=47&W\rATM2S95=1\r")
    stored = ann.ask("ATZ&V\r")
    expect stored.starts_with("\r\nE0 Q0 V1 N1 X4 ") and stored.contains(" M0 ")
    expect stored.contains("S95:047") and stored.lines().all(line => line.size < 40)
    expect ann.ask("AT&F&V\r").starts_with("\r\nE1 Q0 V1 N1 X4 ")
  })
}

test "AT&V shows the rings so far in S1" {
  with_server(() => {
    (ann, bob) = (Terminal(), Terminal())
    _ = ann.ask("ATD{bob.number}\r", 200ms)
    expect bob.ask("AT&V\r").contains("S01:001")
  })
}

test "AT&V and S? agree on every register, whatever was set and whether or not it's ringing" (
  settings: [(u8, u8); 4],
  is_ringing: Bool,
) {
  with_server(() => {
    (ann, bob) = (Terminal(), Terminal())
    if is_ringing {
      expect ann.ask("ATD{bob.number}\r") == "" and bob.receive() == ring
    }

    for (register, value) in settings { _ = bob.ask("ATS{register}={value}S3=13S4=10S5=8\r") }

    shown = bob.ask("AT&V\r").words().filter(word => word.has(':'))
    expect shown.size >= 14
    for word in shown {
      (register, value) = word.cut(':')
      expect bob.ask("AT{register}?\r") == "\r\n{value else ""}\r\n{ok}"
    }
  })
}
