// One end of a call that has connected. It passes its machine's bytes on, and delivers the far
// end's at the call's speed.
import ./escape { Escape }
import ./exchange { Exchange, Status }
import ./numbers { LineId }
import ./speeds { burst_interval, Speed }

// When a call ends, a machine's data may still be on the way, because it's being held back or is
// echoing the last bytes. That's discarded for this long before NO CARRIER, since afterwards it
// would be taken for commands.
const discard_time = 1s

type Mode = online(Escape) | commands

pub type Link {
  pub readonly line: LineId,
  pub readonly speed: Speed,
  mode: Mode,
  next_burst: MonotonicTime,
  earliest_end: MonotonicTime,
}
  claim every method { @line == old @line and @speed == old @speed }

pub fn Link.new(line: LineId, speed: Speed, take escape: Escape, now: MonotonicTime) -> Link {
  Link { line, speed, mode: :online(escape), next_burst: now, earliest_end: now }
}

// The detector of a link that's online.
pub spec fn Link.escape(self) -> Escape? {
  if @mode is :online(escape) { escape } else { none }
}

pub spec fn Link.held(self) -> [u8] {
  if @mode is :online(escape) { escape.held } else { [] }
}

// All that the claim's function has handed to the exchange, and all that it has had from it.
pub spec fn sent() -> [u8] { Exchange.send.calls.flat_map(call => call.args.bytes) }

pub spec fn received() -> [u8] { Exchange.receive.calls.flat_map(call => call.result else []) }

pub fn Link.is_online(self) -> Bool { @mode is :online(_) }

pub fn Link.go_online(edit self, take escape: Escape) { @mode = :online(escape) }

// When there's next something to do, if the line's status stays as it is.
pub fn Link.deadline(self, status: Status) -> MonotonicTime {
  var deadline = MonotonicTime.distant_future()
  if @can_deliver(status) {
    deadline = @next_burst
  } else if status.state is :ending(_) {
    deadline = @earliest_end
  }

  // Nobody is listening to a machine that's held back, so it can't be found silent.
  if @mode is :online(escape) and status.has_room {
    min(deadline, escape.deadline())
  } else {
    deadline
  }
}

// ## From the machine

// Takes as much as the far end has room for, and returns how much that was.
pub fn Link.take_data(edit self, input: [u8], now: MonotonicTime) -> Size {
  proved require @is_online()

  // It takes all that there's room for.
  claim any Exchange.room(line) returned room { line == @line and result == min(input.size, room) }

  // Every byte that's taken is heard by the detector, and is then sent or still held.
  claim sent() + @held() == (old self).held() + input[..result]
  claim if result > 0 {
    @escape() is some(escape)
      and (old self).escape() is some(before)
      and escape.has_heard(before, input[..result], now)
  } else {
    identical(self, old self)
  }

  // Any byte that's taken starts the quiet time again, even a key that's held. So S30 can't cut an
  // escape short.
  claim Exchange.send called == (result > 0)

  bytes = input.first_items(Exchange.room(@line))
  if edit @mode is :online(escape) and not bytes.is_empty() {
    Exchange.send(@line, escape.hear(bytes, now))
  }

  bytes.size
}

// Notes a byte that's neither data nor a key of an escape.
pub fn Link.end_silence(edit self, now: MonotonicTime) {
  proved require @held() == []

  if edit @mode is :online(escape) { escape.restart(now) }
}

// No silence follows a machine's last bytes, so they're all data.
pub fn Link.take_last_data(self, input: [u8]) {
  claim sent() == if @is_online() { @held() + input } else { [] }

  if @mode is :online(escape) { Exchange.send(@line, concat([escape.held, input])) }
}

// Notes that the machine had sent nothing more by `time`, and returns true if it has just escaped.
pub fn Link.pause(edit self, time: MonotonicTime) -> Bool {
  // The three keys of an escape go nowhere, and any others are sent or still held.
  claim result == ((old self).escape() is some(escape) and escape.is_complete_at(time))
  claim @is_online() == ((old self).is_online() and not result)
  claim if result { sent() == [] } else { sent() + @held() == (old self).held() }
  claim if @escape() is some(escape) {
    (old self).escape() is some(before) and escape.has_paused(before, time)
  }

  // A silence only starts the quiet time again if it shows that held keys were data.
  claim before Exchange.send(_, bytes) { bytes != [] }

  :online(escape) = edit @mode else return false
  match escape.pause(time) {
    :data(bytes) => if not bytes.is_empty() { Exchange.send(@line, bytes) }
    :escaped => @mode = :commands
  }

  not @is_online()
}

// ## To the machine

// In command mode the far end's bytes wait for ATO, unless it or S30 has hung up.
pub fn Link.can_deliver(self, status: Status) -> Bool {
  status.has_bytes and (@is_online() or status.state is :ending(_))
}

// Returns the bytes that are due. A machine that's behind with its reading misses its turn.
pub fn Link.deliver(
  edit self,
  now: MonotonicTime,
  was_held_back: Bool,
  is_behind: Bool,
) -> List<u8> {
  claim result == received() and identical(@mode, old @mode)

  // A burst that's due is delivered, if this end is listening or the far end has gone.
  claim Exchange.receive(@line, @speed.burst_size()) called
    == (now >= old @next_burst
      and not is_behind
      and any Exchange.status(_) returned status {
        status.has_bytes and (@is_online() or status.state is :ending(_))
      })

  claim if now >= old @next_burst { Exchange.status(@line) called }

  if was_held_back { @earliest_end = now + discard_time }
  if now < @next_burst or not @can_deliver(Exchange.status(@line)) { return [] }

  // A burst that's a little late doesn't delay the rest, but an idle line saves up no time.
  began = if now - @next_burst < burst_interval { @next_burst } else { now }
  @next_burst = began + burst_interval
  @earliest_end = now + discard_time
  if is_behind { [] } else { Exchange.receive(@line, @speed.burst_size()) }
}

// Returns true if the far end or S30 has hung up, and all the far end's bytes have been delivered.
// An online machine's input has to have been taken up to the end of the discard time.
pub fn Link.lose_carrier(self, now: MonotonicTime, taken_until: MonotonicTime) -> Bool {
  claim result == Exchange.lose_carrier(@line) returned true
  claim if now >= @earliest_end and (taken_until >= @earliest_end or not @is_online()) {
    Exchange.lose_carrier(@line) called
  }

  // **Echoes.** None is still waiting, to be taken for a command.
  claim if result and @is_online() { taken_until >= @earliest_end }

  time = if @is_online() { taken_until } else { now }
  time >= @earliest_end and Exchange.lose_carrier(@line)
}
