// Draws calls with long pauses, and compares when they end with a plain model of rule 11 in
// NOTES.md. The model calls none of the server's code, and goes by what the machines see.
import sim
import tasks
import server/scenarios
import ../helpers/server { with_timed_server }
import ../helpers/terminal { Terminal }
import ../helpers/texts { no_carrier, ok, ring }

with scenarios

// The model learns that a byte has arrived up to a tick late.
const tick = 100ms

// The calls are at 300 bps, and their data is in lower case, which no result is.
const connect_at_300 = "\r\nCONNECT\r\n"

unique type End {
  terminal: Terminal,
  s30: Int = 0,
  is_online: Bool = false,
  limit: Duration = forever,  // what S30 said at its last CONNECT
  quiet_since: MonotonicTime = MonotonicTime.distant_past(),
  data_due: Text = "",     // what the far end has sent, and this one hasn't been given
  results_due: Text = "",  // what its own modem has to say by the end of this tick
}

fn End.set_s30(edit self) {
  @s30 = Sim.below(4)
  expect @terminal.ask("ATS30={@s30}\r") == ok
}

fn End.connect(edit self) {
  @is_online = true
  @limit = if @s30 == 0 { forever } else { 10s * @s30 }
  @quiet_since = Clock.monotonic()
  @results_due.add(connect_at_300)
}

// Checks what has arrived, and returns whether there was any data.
fn End.listen(edit self) -> Bool {
  arrived = @terminal.receive_bytes()
  data = arrived.filter(byte => byte is 'a'..='z').utf8_lossy()
  expect arrived.filter(byte => byte is not 'a'..='z').utf8_lossy() == @results_due
  expect @data_due.starts_with(data) and (@is_online or data == "")
  @results_due = ""
  @data_due = copy @data_due[data.size..]
  data != ""
}

unique type Call { ends: [End; 2] }

fn Call.note_data(edit self) {
  for edit end in @ends { end.quiet_since = Clock.monotonic() }
}

fn Call.time_left(self) -> Duration {
  left = @ends.map(end => end.limit - (Clock.monotonic() - end.quiet_since))
  min(left[0], left[1])
}

// Whether it's too near its end to tell if what a machine did would come in time.
fn Call.is_ending(self) -> Bool { @time_left() < tick * 3 }

fn Call.listen(edit self) {
  for at in 0..2 {
    if @ends[at].listen() { @note_data() }
  }
}

fn Call.wait(edit self, ticks: Int) {
  for _ in 0..ticks {
    if @is_ending() { return }
    _ = tasks.sleep(tick - 2ms)  // Listening takes the rest.
    @listen()
  }
}

fn Call.act(edit self, at: Int) {
  match (@ends[at].is_online, Sim.below(3)) {
    (true, 0) => {
      @ends[at].terminal.send("+++")
      @note_data()
      _ = tasks.sleep(tick + 10ms)
      @ends[at].results_due.add(ok)
      @listen()
      @ends[at].is_online = false
    }
    (true, _) => {
      text = List.filled_by(sim.one_of([1, 30, 400]), _ => u8(97 + Sim.below(26))).utf8_lossy()
      @ends[at].terminal.send(text)
      @ends[1 - at].data_due.add(text)
      @note_data()
    }
    (false, 0) => @ends[at].set_s30()
    (false, _) => {
      @ends[at].terminal.send("ATO\r")
      @ends[at].connect()
    }
  }
}

// An end that has no data waiting is told at once, and otherwise it gets that first.
fn Call.expect_hang_up(self) {
  _ = tasks.sleep(@time_left() + 50ms)
  first_heard = @ends.map(end => end.terminal.receive())
  for at, end in @ends {
    expect first_heard[at] != ""
    rest = if end.data_due == "" {
      ""
    } else {
      end.terminal.receive_after(1s * end.data_due.size / 30 + 1s + tick)
    }

    expect first_heard[at] + rest == end.data_due + no_carrier
  }
}

// Makes one call after another between the same two machines, until one outlasts its steps.
fn play_calls(count: Int) {
  var call = Call {
    ends: [End { terminal: Terminal("S0=1S12=5S37=3") }, End { terminal: Terminal("S0=1S12=5") }],
  }

  for _ in 0..count {
    for edit end in call.ends { end.set_s30() }
    caller = Sim.below(2)
    call.ends[caller].terminal.send("ATD{call.ends[1 - caller].terminal.number}\r")
    call.ends[1 - caller].results_due.add(ring)
    for edit end in call.ends {
      end.data_due = ""
      end.connect()
    }

    for _ in 0..20 {
      call.wait(2 + Sim.below(sim.one_of([10, 100, 200])))
      if not call.is_ending() { call.act(Sim.below(2)) }
    }

    call.wait(400)
    if not call.is_ending() { return }
    call.expect_hang_up()
    _ = tasks.sleep(1s)  // S0 waits for this long after a call.
  }
}

type CallCount = Int where 2 <= it <= 4

test "quiet calls are hung up when a plain model says, and no sooner" (calls: CallCount) {
  with_timed_server(() => play_calls(calls))
}
