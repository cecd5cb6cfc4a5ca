// How far a modem has got through its machine's input. A server that's running late has to go by
// this, and not by the clock, before it takes it that something didn't come in time.

// All the input that had come by `until` has been taken, if no more than `max_waiting` bytes were
// waiting then.
pub type Progress {
  max_waiting: Size,
  pub readonly until: MonotonicTime = MonotonicTime.distant_past(),
  marked: MonotonicTime = MonotonicTime.distant_past(),
  taken_since_marked: Int = 0,
}

pub fn Progress.new(max_waiting: Size) -> Progress { Progress { max_waiting } }

// Notes that no input was waiting at `time`.
pub fn Progress.catch_up(edit self, time: MonotonicTime) { @advance_to(time, time) }

// Notes that input has been taken. That's the only way past a machine that never stops sending.
pub fn Progress.count(edit self, size: Size, now: MonotonicTime) {
  @taken_since_marked += size
  if @taken_since_marked >= @max_waiting { @advance_to(@marked, now) }
}

fn Progress.advance_to(edit self, until: MonotonicTime, now: MonotonicTime) {
  @until = until
  @marked = now
  @taken_since_marked = 0
}
