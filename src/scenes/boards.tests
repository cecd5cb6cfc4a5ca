// A board's own commands, +HUNT and +LINES.
import server/scenarios { kill, power_loss, set_disk_fault, start }
import ../helpers/server { race, with_server, with_timed_server }
import ../helpers/terminal { open_board, rows, Terminal }
import ../helpers/texts {
  connect, error, list_lines, long_text, no_answer, no_carrier, ok, ring, shows_hunt,
}

with scenarios

// ## The hunt setting

test "the hunt setting is its number's, and Z, &F and &W leave it alone" {
  with_server(() => {
    a = open_board("+HUNT=1")
    (b, c) = (a.add_line(), a.add_line())
    expect b.ask("AT+HUNT=9\r") == ok and c.ask("AT+HUNT?\r") == shows_hunt(9)
    expect a.ask("ATZ&FE0&W+HUNT?\r") == shows_hunt(9)
    expect a.ask("AT+CLAIM=2002\r").ends_with(ok) and a.ask("AT+HUNT?\r") == shows_hunt(0)
    expect a.ask("AT+HUNT=2;+KEY={a.key};+HUNT?\r") == shows_hunt(9)
  })
}

test "a locked line can't change the hunt setting, and one that's changed outlasts a crash" {
  with_server(() => {
    a = open_board("+HUNT=1")
    var ann = Terminal()
    expect ann.ask("ATD2001\r") == "" and a.ask("ATA\r") == ring + connect
    ann.disconnect()
    expect a.ask("") == no_carrier
    expect a.ask("AT+HUNT=1\r") == ok and a.ask("AT+HUNT=3\r") == error
    expect a.ask("AT+HUNT?\r") == shows_hunt(1)
    expect a.ask("AT+KEY={a.key};+HUNT=3\r") == ok and a.ask("AT&F&W\r") == ok

    if each(true, false) { kill() } else { power_loss() }
    start([])
    expect Terminal().ask("AT+KEY={a.key};+HUNT?\r") == shows_hunt(3)
  })
}

test "a board's commands get ERROR without a claimed number, after those before them have run" {
  with_server(() => {
    ann = Terminal()
    expect ann.ask("ATS7=9{each("+LINES", "+HUNT?", "+HUNT=1", "+HUNT=0;S7=8")}\r") == error
    expect ann.ask("ATS7?\r") == "\r\n009\r\n{ok}"
  })
}

test "a mistake in a board's command stops its whole line" {
  with_server(() => {
    a = open_board("+HUNT=1")
    expect a.ask("ATS7=9{each("+HUNT=10", "+HUNT=", "+LINES;I")}\r") == error
    expect a.ask("ATS7?+HUNT?\r") == "\r\n050\r\n{shows_hunt(1)}"
  })
}

test "a hunt setting that can't be saved gets ERROR" {
  with_server(() => {
    a = open_board("+HUNT=1")
    b = a.add_line()
    set_disk_fault(:full)
    expect a.ask("AT+HUNT=2\r") == error and b.ask("AT+HUNT?\r") == shows_hunt(1)
  })
}

test "if one line sets the hunt just as another stores its settings, both are kept" {
  with_server(() => {
    a = open_board()
    b = a.add_line()
    expect a.ask("AT+HUNT?\r") == shows_hunt(0)
    race(2, i => if i == 0 { a.send("AT+HUNT=4\r") } else { b.send("ATS7=9&W\r") })
    expect a.receive() == ok and b.receive() == ok
    expect a.ask("ATZS7?+HUNT?\r") == "\r\n009\r\n{shows_hunt(4)}"
  })
}

// ## Listing a board's lines

test "+LINES shows each state, to a locked line too, and a call's last bytes count as the call" {
  with_timed_server(() => {
    a = open_board("+HUNT=1")
    (b, c) = (a.add_line(), a.add_line())
    expect c.ask("ATH1\r") == ok and a.ask("ATS37=3D{b.number}\r") == ""
    expect c.ask(list_lines) == rows([a, b, c], ["DIALING 0", "RINGING 0", "OFFHOOK 0"])
    expect b.ask("ATA\r") == "{ring}\r\nCONNECT\r\n"
    b.send(long_text(800))
    _ = b.receive_after(1100ms)
    b.send("+++")
    expect b.receive_after(1100ms) == ok
    expect b.ask(list_lines) == rows([a, b, c], ["CALL 0", "CALL 0", "OFFHOOK 0"])
    expect b.ask("ATH+LINES\r") == rows([a, b, c], ["CALL 0", "FREE 0", "OFFHOOK 0"])
    expect c.ask("ATV0H+LINES\r")
      == "{a.number} CALL 0\r\n{b.number} FREE 0\r\n{c.number} FREE 0\r\n0\r"
  })
}

test "a call that stops ringing a line for any reason is a miss, until a call connects there" {
  with_timed_server(() => {
    a = open_board("+HUNT=1")
    (b, c) = (a.add_line(), a.add_line())
    dial = "D{a.number}\r"
    var ann = Terminal()
    expect ann.ask("ATS7=1{dial}") == "" and ann.receive_after(1s) == no_answer
    ann.send("ATS7=50{dial}")
    expect ann.receive_after(1s) == "" and ann.ask(" ") == no_carrier
    expect ann.ask("AT{dial}") == "" and a.ask("ATH1H0S37=6\r") == ring.repeat(3) + ok
    expect ann.ask("ATS37=9N0{dial}") == no_carrier and a.ask("ATA\r") == ring + no_carrier
    expect ann.ask("ATN1{dial}") == no_carrier
    ann.disconnect()
    expect b.ask("ATS0=1\r") == ok
    expect c.ask(list_lines) == rows([a, b, c], ["FREE 5", "FREE 0", "FREE 0"])

    if each(true, false) { _ = b.ask("AT{dial}") } else { _ = a.ask("ATD{b.number}\r") }
    _ = a.ask("ATA\r")
    expect c.ask(list_lines) == rows([a, b, c], ["CALL 0", "CALL 0", "FREE 0"])
  })
}
