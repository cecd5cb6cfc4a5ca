// Finds the escape sequence in a machine's data: silence, three plus signs, and silence again. Plus
// signs that may be part of one are held back until that's known.
must not panic

import ./command_line { without_parity }

pub type Escape {
  pub readonly key: u8,  // This is a plus sign unless S2 says otherwise. Over 127, nothing escapes.
  pub readonly ignores_parity: Bool,  // whether the key also counts with its top bit set
  pub readonly guard: Duration,  // how long a silence has to be
  pub readonly last_heard: MonotonicTime,
  is_armed: Bool = false,            // whether nothing but the held keys has come since a silence
  pub readonly held: List<u8> = [],  // These are as they were sent, since they may be data.

  // For the claims: whether there has been a silence yet, with no doubt of a later one, and all
  // that has been heard since.
  was_silent: ProofOnly<Bool> = proof_only(false),
  since_silence: ProofOnly<List<u8>> = proof_only([]),
}
  claim @is_armed == (@was_silent and @since_silence.size <= 3 and @has_only_heard_keys())
  claim if @is_armed { @held == @since_silence } else { @held.size == 0 }

pub fn Escape.new(
  key: u8,
  ignores_parity: Bool,
  guard: Duration,
  last_heard: MonotonicTime,
) -> Escape {
  Escape { key, ignores_parity, guard, last_heard }
}

spec fn Escape.has_only_heard_keys(self) -> Bool {
  every byte in @since_silence {
    @key <= 127 and (byte == @key or (@ignores_parity and byte == @key + 128))
  }
}

// Whether it's `before`, once that has heard these bytes at this time.
pub spec fn Escape.has_heard(self, before: Escape, bytes: [u8], now: MonotonicTime) -> Bool {
  @since_silence == before.since_silence + bytes
    and @was_silent == (before.was_silent and not before.is_in_doubt(now))
    and @last_heard == now
    and @key == before.key
    and @ignores_parity == before.ignores_parity
    and @guard == before.guard
}

// Whether it's `before`, once that has heard nothing more by `time`.
pub spec fn Escape.has_paused(self, before: Escape, time: MonotonicTime) -> Bool {
  if time - before.last_heard >= before.guard {
    @held.size == 0
      and @was_silent
      and @since_silence.size == 0
      and @key == before.key
      and @ignores_parity == before.ignores_parity
      and @guard == before.guard
  } else {
    identical(self, before)
  }
}

// Whether it has `before`'s key and guard time, and has heard neither a silence nor a key since
// `now`.
pub spec fn Escape.has_restarted(self, before: Escape, now: MonotonicTime) -> Bool {
  not @was_silent
    and @since_silence.size == 0
    and @last_heard == now
    and @key == before.key
    and @ignores_parity == before.ignores_parity
    and @guard == before.guard
}

// Whether a silence and three keys have been heard, and staying silent until `time` is enough.
pub spec fn Escape.is_complete_at(self, time: MonotonicTime) -> Bool {
  @was_silent
    and @since_silence.size == 3
    and @has_only_heard_keys()
    and time - @last_heard >= @guard
}

fn Escape.is_key(self, byte: u8) -> Bool {
  @key <= 127 and @key == if @ignores_parity { without_parity(byte) } else { byte }
}

// Whether bytes that are only heard now may have come after a silence that ended the held keys.
fn Escape.is_in_doubt(self, now: MonotonicTime) -> Bool {
  not @held.is_empty() and now - @last_heard >= @guard
}

// When a silence will be long enough to matter.
pub fn Escape.deadline(self) -> MonotonicTime {
  if @is_armed and @held.is_empty() { MonotonicTime.distant_future() } else { @last_heard + @guard }
}

// Takes bytes from the machine, and returns the ones that are now known to be data.
pub fn Escape.hear(edit self, bytes: [u8], now: MonotonicTime) -> List<u8> {
  require not bytes.is_empty()

  // No byte is lost, added or moved.
  claim result + @held == old @held + bytes
  claim @has_heard(old self, bytes, now)

  if @is_in_doubt(now) {
    @is_armed = false
    @was_silent = proof_only(false)
  }

  may_escape = @is_armed and @held.size + bytes.size <= 3 and bytes.all(byte => @is_key(byte))
  @last_heard = now
  @since_silence = proof_only(@since_silence + bytes)
  if may_escape {
    @held.extend(bytes)
    return []
  }

  var data = replace(edit @held, [])
  data.extend(bytes)
  @is_armed = false
  data
}

// Starts again as a new detector would, whose machine's last byte came at this time.
pub fn Escape.restart(edit self, now: MonotonicTime) {
  proved require @held == []
  claim @has_restarted(old self, now)

  self = Escape(@key, @ignores_parity, @guard, now)
}

pub type Pause = escaped | data(List<u8>)

// Notes that the machine had sent nothing more by `time`.
pub fn Escape.pause(edit self, time: MonotonicTime) -> Pause {
  // **Escaping.** It takes exactly three keys between two silences, and that always escapes.
  claim (result is :escaped) == (old self).is_complete_at(time)

  // Otherwise the held keys are data, and a silence lets all of them go.
  claim if result is :data(bytes) { bytes + @held == old @held }
  claim @has_paused(old self, time)

  if time - @last_heard < @guard { return :data([]) }
  held = replace(edit @held, [])
  @is_armed = true
  @was_silent = proof_only(true)
  @since_silence = proof_only([])
  if held.size == 3 { :escaped } else { :data(held) }
}
