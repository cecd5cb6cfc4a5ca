// How far a modem has got through its machine's input.
//
// A server that's running late can see a time run out before it sees the input that came first. So
// before it takes it that something didn't come in time, it goes by a modem's `Progress`, and not
// by the clock. A modem looks at its own to end the wait for a line feed, the discarding of a
// call's echoes, and the second in which S0 doesn't answer.
//
// S30 is timed by the exchange, which has to ask both of a call's modems:
// 1. When S30 has run out by the clock, `exchange.run_quiet_timers` requests a report from each.
//    That changes its `Status`, which wakes it.
// 2. Each takes a turn in `talk.run`. Any data that it moves starts the quiet time again.
// 3. Every turn ends with `Modem.report_progress`, whether or not that was requested, and the
//    switchboard keeps each line's latest `ProgressReport`.
// 4. The timer has `Switchboard.end_if_quiet` hang up, if S30 has run out by both reports too.
//    Otherwise it asks again, for as long as S30 has run out by the clock.

pub type ProgressReport =
  | wait_for_me                      // It's about to deliver data, or has yet to report.
  | caught_up(until: MonotonicTime)  // It has no data left to move from before then.
  | dont_wait_for_me                 // It's stuck writing to a machine that may never read.

// This is more input than the systems at both ends of a connection can hold.
const max_waiting_input = 64 << 20

// S30 waits for this much of a machine's commands to be run, in case there's data behind them.
const max_waiting_commands = 64 << 10

// The two differ only while a machine sends faster than it's read.
pub type Progress {
  for_modem: Watermark = Watermark(max_waiting_input),
  for_s30: Watermark = Watermark(max_waiting_commands),
}

pub fn Progress.new() -> Progress { Progress {} }

// All the input that had come by this time has been taken.
pub fn Progress.until(self) -> MonotonicTime { @for_modem.until }

// This is the same, but a flood of commands doesn't hold it back for as long.
pub fn Progress.until_for_s30(self) -> MonotonicTime { @for_s30.until }

// Notes that no input was waiting at `time`.
pub fn Progress.catch_up(edit self, time: MonotonicTime) {
  @for_modem.catch_up(time)
  @for_s30.catch_up(time)
}

// Notes that input has been taken. That's the only way past a machine that never stops sending.
pub fn Progress.count(edit self, size: Size, now: MonotonicTime) {
  @for_modem.count(size, now)
  @for_s30.count(size, now)
}

// All the input that had come by `until` has been taken, if no more than `max_waiting` bytes were
// waiting then.
type Watermark {
  max_waiting: Size,
  until: MonotonicTime = MonotonicTime.distant_past(),
  marked: MonotonicTime = MonotonicTime.distant_past(),
  taken_since_marked: Size = 0,
}

fn Watermark.new(max_waiting: Size) -> Watermark { Watermark { max_waiting } }

fn Watermark.catch_up(edit self, time: MonotonicTime) { @advance_to(time, time) }

fn Watermark.count(edit self, size: Size, now: MonotonicTime) {
  taken = @taken_since_marked + size
  if taken >= @max_waiting { @advance_to(@marked, now) } else { @taken_since_marked = taken }
}

fn Watermark.advance_to(edit self, until: MonotonicTime, now: MonotonicTime) {
  @until = until
  @marked = now
  @taken_since_marked = 0
}
