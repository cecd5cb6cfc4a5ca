// Draws timed traffic and hang-ups for both ends of a call, and compares what arrives with a plain
// model of rules 1, 2 and 4 in NOTES.md. The model calls none of the server's code.
import sim
import tasks
import server/scenarios
import ../helpers/server { with_timed_server }
import ../helpers/terminal { Terminal }
import ../helpers/texts { no_carrier, ok, Rate, ring }

with scenarios

// The machines act between ticks. A tick is longer than the gap between two bursts, and each guard
// time is half a tick from a whole number of them, so that a pause is plainly a silence or not.
const tick = 40ms

// There are thirty bursts a second, and ten bits to a byte.
fn burst_size(bps: Int) -> Int { bps / 30 / 10 }

// A call is `over` for a machine that has hung up, or has been told NO CARRIER.
type Mode = online | commands | over

unique type End {
  terminal: Terminal,
  key: Text,
  guard: Duration,
  mode: Mode = :online,
  has_parity: Bool = false,         // whether a byte of its last command line had the top bit set
  sent: List<u8> = [],              // all that it has sent online, less its escapes
  since_silence: List<u8>? = none,  // the last of that, or none until there has been a silence
  quiet_for: Duration = 0s,
  heard: List<u8> = [],            // the far end's data that has arrived
  ahead: Duration = 0s,            // how much sooner that came than the call's speed could bring it
  since_data: Duration = forever,  // how long ago the last of that came, to the nearest tick
  results_due: List<Text> = [],    // what its own modem has to say by the end of this tick
}

// ## What a machine does

// Sets the top bit of no byte, of some or of all.
fn draw_parity(text: Str) -> List<u8> {
  chance = sim.one_of([0, 0, 1, 3])
  text.bytes.map(byte => if Sim.below(3) < chance { byte | 0x80 } else { byte })
}

// Returns a command line for it to send.
fn End.command(edit self, line: Str) -> List<u8> {
  typed = draw_parity("AT{line}\r")
  @has_parity = typed.any(byte => byte >= 128)
  typed
}

fn End.are_escape_keys(self, bytes: [u8]) -> Bool {
  bytes.all(byte => byte == @key[0] or (@has_parity and byte == @key[0] + 128))
}

// What the far end is owed so far, which leaves out the keys that may yet be an escape.
fn End.data(self) -> [u8] {
  if @mode is :online
      and @since_silence is some(keys)
      and keys.size <= 3
      and @are_escape_keys(keys) {
    @sent[..@sent.size - keys.size]
  } else {
    @sent
  }
}

fn End.send(edit self, bytes: [u8], bps: Int) {
  if @mode is :over { return }
  if @mode is :commands {
    go_online = @command("O")
    @terminal.send(concat([go_online, bytes]))
    @results_due.push(connect_result(bps))
    @mode = :online
    @since_silence = none
  } else {
    @terminal.send(bytes)
  }

  @sent.extend(bytes)
  @since_silence = @since_silence.map(earlier => concat([earlier, bytes]))
  @quiet_for = 0s
}

fn connect_result(bps: Int) -> Text {
  if bps == 300 { "CONNECT" } else { "CONNECT {bps}" }
}

fn End.hang_up(edit self) {
  match @mode {
    :commands if Sim.below(4) > 0 => {
      @terminal.send("ATH\r")
      @results_due.push("OK")
    }
    :commands | :online => {
      // Unlike Linux, the simulated network loses unread bytes to a reset. So a machine that has
      // only just sent some closes in the way that can't cause one, and calls.py tries the other.
      if @quiet_for == 0s { @terminal.finish_sending() } else { @terminal.disconnect() }
      @results_due.clear()
    }
    :over => {}
  }

  @mode = :over
}

fn End.stay_quiet(edit self) {
  @quiet_for += tick
  if @mode is not :online or @quiet_for < @guard { return }
  if @since_silence is some(keys) and keys.size == 3 and @are_escape_keys(keys) {
    @sent.truncate(@sent.size - 3)
    @results_due.push("OK")
    @mode = :commands
  }

  @since_silence = List<u8>()
}

// Mostly escape keys. The rest is numbered, so that a lost or moved piece shows.
fn End.draw_text(self, bps: Int) -> Text {
  match Sim.below(10) {
    0..=2 => @key.repeat(3)
    3..=5 => @key.repeat(sim.one_of([1, 1, 1, 2, 2, 4]))
    6 => sim.one_of(["+++", "***", "+++ATH\r"])
    7 => "x"
    else => List.filled_by(1 + Sim.below(2 * burst_size(bps)), i => "{@sent.size + i} ").join("")
  }
}

// ## What it hears

// Splits what arrived into data and results. No data here has a CR LF, and a result is between two.
fn sort_out(arrived: [u8]) -> (List<u8>, List<Text>) {
  (data, after_data) = arrived.cut_bytes("\r\n")
  (result, rest) = (after_data else return (copy data, [])).cut_bytes("\r\n")
  (later_data, later_results) = sort_out(rest else [])
  (concat([data, later_data]), [result.utf8_lossy()] + later_results)
}

// An end as a tick begins: its mode, and how much of the far end's data is waiting for it.
data Start { mode: Mode, waiting: Int, has_far_end_gone: Bool }

fn End.start(self, far: End) -> Start {
  Start { mode: @mode, waiting: far.data().size - @heard.size, has_far_end_gone: far.mode is :over }
}

// Checks all that arrived in a tick.
fn End.listen(edit self, start: Start, far_data: [u8], bps: Int) {
  arrived = @terminal.receive_bytes()
  (in_call, afterwards) = arrived.cut_bytes(no_carrier)
  (data, results) = sort_out(in_call)
  results_due = replace(edit @results_due, [])
  if start.mode is :over and results_due.is_empty() { expect arrived == "" }

  // Data arrives once, in order, and at the call's speed. In command mode it waits for ATO.
  @heard.extend(data)
  expect @heard == far_data.first_items(@heard.size)
  @ahead = max(@ahead + 10s * data.size / bps - tick, 0s)
  expect @ahead <= 2s / 30  // A burst comes all at once, and one that's late may catch up.
  if start.mode is :commands and not start.has_far_end_gone {
    expect data == ""
  } else if start.mode is not :over and (@mode is :online or start.has_far_end_gone) {
    expect data.size >= min(start.waiting, burst_size(bps))
  }

  // NO CARRIER comes a second after the last byte, or else as soon as the far end has gone.
  @since_data = if data.is_empty() { @since_data + tick } else { 0s }
  has_heard_all = start.has_far_end_gone and @heard == far_data
  if afterwards is some(rest) {
    expect has_heard_all and @since_data >= 1s and sort_out(rest).0 == ""
    expect results_due.starts_with(results)  // The call may have ended before the rest were due.
    @mode = :over
  } else {
    expect not has_heard_all or @since_data <= 1s or start.mode is :over
    expect results == results_due
  }
}

// ## The call

unique type Call { ends: [End; 2], bps: Int }

fn Call.wait(edit self, ticks: Int) {
  for _ in 0..ticks {
    starts = [@ends[0].start(@ends[1]), @ends[1].start(@ends[0])]
    _ = tasks.sleep(tick - 2ms)  // Listening takes the rest.
    for edit end in @ends { end.stay_quiet() }
    for at in 0..2 {
      @ends[at].listen(starts[at], copy @ends[1 - at].data(), @bps)
    }
  }
}

// One end may send something, and then there's a pause of up to a little over a guard time.
fn Call.take_step(edit self) {
  at = Sim.below(2)
  if Sim.below(5) > 0 { @ends[at].send(draw_parity(@ends[at].draw_text(@bps)), @bps) }
  @wait(Sim.below(7))
}

// One end has been quiet for some ticks when the call connects. That's the board if it answers by
// itself, and the caller if it has to wait for ATA.
fn connect_call(setting: Int, bps: Int) -> Call {
  answers_itself = Sim.below(2) == 0
  ticks = Sim.below(7)
  var caller = End { terminal: Terminal("S12=5S37={setting}"), key: "+", guard: 100ms }
  var board = End {
    terminal: Terminal("S12=9S2=42S0={if answers_itself { 1 } else { 0 }}"),
    key: "*",
    guard: 180ms,
  }

  dial = caller.command("D{board.terminal.number}")
  attention = board.command("")
  expect board.terminal.ask(attention) == ok

  // The last 5 ms of the last tick come below, and the board's last command took 21 ms.
  if answers_itself {
    _ = tasks.sleep(tick * ticks + 14ms)
    caller.terminal.send(dial)
  } else {
    caller.terminal.send(dial)
    _ = tasks.sleep(tick * ticks + 35ms)
    answer = board.command("A")
    board.terminal.send(answer)
  }

  connected = "\r\n{connect_result(bps)}\r\n"
  expect caller.terminal.receive_after(3ms) == connected
  expect board.terminal.receive() == ring + connected

  var call = Call { ends: [caller, board], bps }
  for _ in 0..=ticks {
    call.ends[if answers_itself { 1 } else { 0 }].stay_quiet()
  }

  call
}

// Makes a call at the speed that this value of S37 asks for, and plays it to its end.
fn play_call(setting: Int, bps: Int) {
  var call = connect_call(setting, bps)
  for _ in 0..Sim.below(60) { call.take_step() }
  while call.ends.any(end => end.mode is not :over) {
    if Sim.below(8) == 0 { call.ends[Sim.below(2)].hang_up() } else { call.take_step() }
  }

  call.wait(10)
}

test "timed traffic and hang-ups from both ends arrive as a plain model says" (rates: [Rate; 4]) {
  with_timed_server(() => {
    for rate in rates { play_call(rate.setting, rate.bps) }
  })
}
