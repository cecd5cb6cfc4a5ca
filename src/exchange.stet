// Shares one switchboard among all the connections, and wakes a line's task when the far end has
// changed something. It also runs two timers: one moves on the calls that hunt, and the other hangs
// up those that have been quiet for S30.
must not panic

import tasks
import ./numbers { Destination, LineId, Number }
import ./progress { ProgressReport }
import ./speeds { Offer, Speed }
import ./switchboard { quiet_unit, ring_interval, Dialed, Patience, Row, State, Switchboard }

pub shared port Exchange = Office {
  plug_in,
  unplug,
  join_group,
  list_lines,
  status,
  dial,
  answer,
  first_due,
  move_if_due,
  room,
  send,
  receive,
  start_quiet_time,
  first_quiet_deadline,
  request_reports,
  note_report,
  end_quiet_calls,
  lose_carrier,
  hang_up,
  pick_up,
}

const line_changed = tasks.Notify.new()

pub fn signal_for(line: LineId) -> tasks.Notify { line_changed.derive(line) }

pub type Office { board: Switchboard }

pub fn new() -> Office { Office { board: Switchboard() } }

// A woken task runs only after this one's operation, so this can come before or after the change.
fn Office.wake_far_end(self, line: LineId) {
  if @board.far_end(line) is some(other) { signal_for(other).wake_all() }
}

// Wakes this end of a call, and whichever line is at its other end now. So call this after a change
// that may have moved the call, and before one that ends it.
fn Office.wake_both_ends(self, end: LineId?) {
  line = end else return
  signal_for(line).wake_all()
  @wake_far_end(line)
}

// A machine's hold on its line. However its connection ends, dropping this frees the line.
pub unique type Jack { pub readonly line: LineId } cleanup Exchange.unplug(line)

fn Office.plug_in(edit self) -> Jack? { Jack { line: try @board.plug_in() } }

fn Office.unplug(edit self, line: LineId) {
  far_end = @board.far_end(line)
  @board.unplug(line, Clock.monotonic())
  @wake_both_ends(far_end)
}

fn Office.join_group(edit self, line: LineId, number: Number) { @board.join_group(line, number) }

fn Office.list_lines(self, number: Number) -> List<Row> { @board.list_lines(number) }

// All that a modem waits for a change in.
pub data Status {
  state: State = :on_hook,
  has_bytes: Bool = false,
  has_room: Bool = true,
  last_rung: MonotonicTime? = none,  // This tells a call from the one just before it.
  report_requests: u64 = 0,          // Each new one wakes the modem, whose turn ends with a report.
}

fn Office.status(self, line: LineId) -> Status {
  Status {
    state: @board.state(line),
    has_bytes: @board.has_bytes(line),
    has_room: @room(line) > 0,
    last_rung: @board.last_rung(line),
    report_requests: @board.report_requests(line),
  }
}

fn Office.dial(
  edit self,
  line: LineId,
  destination: Destination,
  offer: Offer,
  now: MonotonicTime,
  patience: Patience,
) -> Dialed {
  dialed = @board.dial(line, destination, offer, now, patience)
  @wake_far_end(line)
  dialed
}

fn Office.answer(edit self, line: LineId, offer: Offer) -> Speed? {
  far_end = @board.far_end(line)
  speed = @board.answer(line, offer, Clock.monotonic())
  @wake_both_ends(far_end)
  speed
}

fn Office.first_due(self) -> (LineId, MonotonicTime)? { @board.first_due() }

fn Office.move_if_due(edit self, caller: LineId, now: MonotonicTime) {
  was_calling = @board.far_end(caller) else return
  @board.move_if_due(caller, now)
  if @board.far_end(caller) != was_calling {
    signal_for(was_calling).wake_all()
    @wake_both_ends(caller)
  }
}

fn Office.room(self, line: LineId) -> Size { @board.room(line) }

fn Office.send(edit self, line: LineId, bytes: [u8]) {
  @wake_far_end(line)
  @board.send(line, bytes, Clock.monotonic())
}

fn Office.receive(edit self, line: LineId, max_size: Size) -> List<u8> {
  @wake_far_end(line)
  @board.receive(line, max_size, Clock.monotonic())
}

fn Office.start_quiet_time(edit self, line: LineId, limit: u8) {
  @board.start_quiet_time(line, limit, Clock.monotonic())
}

fn Office.first_quiet_deadline(self) -> MonotonicTime? { @board.first_quiet_deadline() }

// Has both modems of each call whose S30 has run out say how far they've got.
fn Office.request_reports(edit self, now: MonotonicTime) {
  for line in @board.quiet_lines(now) {
    @board.request_report(line)
    if @board.far_end(line) is some(other) { @board.request_report(other) }
    @wake_both_ends(line)
  }
}

fn Office.note_report(edit self, line: LineId, report: ProgressReport) {
  @board.note_report(line, report)
}

fn Office.end_quiet_calls(edit self, time: MonotonicTime) {
  spec before = old @board

  // **Quiet calls.** A line's call is hung up exactly when either end's S30 has run out, and both
  // modems have caught up to then.
  claim every id: LineId {
    if before.state(id) is :talking(to, speed)
        and (before.is_known_quiet(id, time) or before.is_known_quiet(to, time)) {
      @board.state(id) == :ending(speed)
    } else {
      @board.state(id) == before.state(id)
    }
  }

  quiet = @board.quiet_lines(time)
  for at, line in quiet {
    invariant every id: LineId {
      if before.state(id) is :talking(to, speed)
          and ((quiet[..at].has(id) and before.is_known_quiet(id, time))
            or (quiet[..at].has(to) and before.is_known_quiet(to, time))) {
        @board.state(id) == :ending(speed)
      } else {
        @board.state(id) == before.state(id)
          and @board.is_known_quiet(id, time) == before.is_known_quiet(id, time)
      }
    }

    @wake_both_ends(line)
    @board.end_if_quiet(line, time)
  }
}

fn Office.lose_carrier(edit self, line: LineId) -> Bool { @board.lose_carrier(line) }

fn Office.hang_up(edit self, line: LineId) {
  @wake_far_end(line)
  @board.hang_up(line)
}

fn Office.pick_up(edit self, line: LineId) {
  far_end = @board.far_end(line)
  @board.pick_up(line, Clock.monotonic())
  @wake_both_ends(far_end)
}

// Keeps the calls' time, until it's canceled. The modems can't be relied on for that, since both of
// a call's may be waiting for their machines to read.
pub fn run_timers() { _ = tasks.all(() => run_hunts(), () => run_quiet_timers()) }

// Moves each call on when it's due.
fn run_hunts() {
  loop {
    // A new hunt isn't due for a ring at least, so there's no need to be woken for one.
    now = Clock.monotonic()
    var pause = ring_interval
    if Exchange.first_due() is some((caller, due)) {
      if due <= now { Exchange.move_if_due(caller, now) }
      pause = min(max(due - now, 0s), pause)
    }

    if tasks.sleep(pause) is not :woke { return }
  }
}

// How often a quiet call's modems are asked for their reports, and so how long they have to reply.
const request_interval = 20ms

// Hangs up each call when its S30 runs out, once its modems have caught up (see progress.stet).
fn run_quiet_timers() {
  // No call is judged by a time that has yet to come.
  claim before Exchange.end_quiet_calls(time) {
    last Clock.monotonic() returned now and time == now
  }

  loop {
    // A time that starts later has a whole unit to run, so there's no need to be woken for one.
    now = Clock.monotonic()
    var pause = quiet_unit
    if Exchange.first_quiet_deadline() is some(deadline) {
      pause = min(max(deadline - now, 0s), pause)
    }

    if tasks.sleep(pause) is not :woke { return }
    woke_at = Clock.monotonic()
    Exchange.request_reports(woke_at)
    if tasks.sleep(request_interval) is not :woke { return }
    Exchange.end_quiet_calls(woke_at)
  }
}
