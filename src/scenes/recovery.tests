// Any keys at all, from three machines.
import server/scenarios { wait }
import ../helpers/server { with_server }
import ../helpers/terminal { open_board, Terminal }
import ../helpers/texts { connect, dial_board, ok, ring }

with scenarios

type Machine = first | second | caller

table Keys  | text: Str {
  dial      | "ATD2001\r"
  answer    | "ATA\r"
  hang_up   | "ATH\r"
  pick_up   | "ATH1\r"
  go_online | "ATO\r"
  slow_down | "ATS37=3N0\r"
  pluses    | "+++"
  data      | "some data\r"
}

type Step = press(Machine, Keys) | pause

type Steps = List<Step> where it.size <= 30

test "whatever came before, every modem can hang up, and the next call is clean" (steps: Steps) {
  with_server(() => {
    one = open_board("S0=1")
    (two, ann) = (one.add_line(), Terminal())
    machines: [read Terminal; 3] = [one, two, ann]
    for step in steps {
      match step {
        :press(machine, keys) => _ = machines[Int(machine)].ask(keys.text, 200ms)
        :pause => wait(1s)
      }
    }

    // The second round is for a modem that connected, or gave up dialing, during the first.
    for text in ["+++", "\rATH\r", "+++", "\rATZ\r"] {
      wait(1s)
      for machine in machines { _ = machine.ask(text, 100ms) }
      wait(1s)
    }

    for machine in machines { _ = machine.receive_after(200ms) }
    expect one.ask("ATH1\r") == ok and two.ask("ATS0=1\r") == ok
    expect ann.ask(dial_board) == connect and ann.ask("hello", 200ms) == ""
    expect two.receive_after(200ms) == "{ring}{connect}hello"
  })
}
