// One end of a call that has connected. It passes its machine's bytes on, and delivers the far
// end's at the call's speed.
import ./exchange { Exchange, Status }
import ./numbers { LineId }
import ./speeds { burst_interval, Speed }

// If a call ends while a machine is being held back, more of its data is still on the way. That's
// discarded for this long before NO CARRIER, since afterwards it would be taken for commands.
const discard_time = 1s

pub type Link { line: LineId, speed: Speed, next_burst: MonotonicTime, earliest_end: MonotonicTime }

pub fn Link.new(line: LineId, speed: Speed, now: MonotonicTime) -> Link {
  Link { line, speed, next_burst: now, earliest_end: now }
}

// When there's next something to do, if the line's status stays as it is.
pub fn Link.deadline(self, status: Status) -> MonotonicTime {
  if status.has_bytes { return @next_burst }
  if status.state is :ending(_) { @earliest_end } else { MonotonicTime.distant_future() }
}

// ## From the machine

// Takes as much as the far end has room for, and returns how much that was.
pub fn Link.take_data(edit self, input: [u8]) -> Size {
  data = input.first_items(Exchange.room(@line))
  Exchange.send(@line, data)
  data.size
}

pub fn Link.take_last_data(edit self, input: [u8]) { Exchange.send(@line, input) }

// ## To the machine

// Returns the bytes that are due.
pub fn Link.deliver(edit self, now: MonotonicTime, was_held_back: Bool) -> List<u8> {
  if was_held_back { @earliest_end = now + discard_time }
  if now < @next_burst or not Exchange.status(@line).has_bytes { return [] }

  // A burst that's a little late doesn't delay the rest, but an idle line saves up no time.
  began = if now - @next_burst < burst_interval { @next_burst } else { now }
  @next_burst = began + burst_interval
  Exchange.receive(@line, @speed.burst_size())
}

// Returns true if the far end has hung up, and all its bytes have been delivered.
pub fn Link.lose_carrier(self, now: MonotonicTime) -> Bool {
  now >= @earliest_end and Exchange.lose_carrier(@line)
}
