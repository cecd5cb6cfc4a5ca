// Finds the escape sequence in a machine's data: silence, three plus signs, and silence again. Plus
// signs that may be part of one are held back until that's known.
must not panic

pub type Escape {
  pub readonly key: u8,  // This is a plus sign unless S2 says otherwise. Over 127, nothing escapes.
  pub readonly guard: Duration,  // how long a silence has to be
  pub readonly last_heard: MonotonicTime,
  is_armed: Bool = false,  // whether nothing but the held keys has come since a silence
  held_count: Size = 0,

  // For the claims: whether there has been a silence yet, and all that has been heard since.
  was_silent: ProofOnly<Bool> = proof_only(false),
  since_silence: ProofOnly<List<u8>> = proof_only([]),
}
  claim @is_armed
    == (@was_silent
      and @since_silence.size <= 3
      and every byte in @since_silence { byte == @key and byte <= 127 })
  claim @held_count == if @is_armed { @since_silence.size } else { 0 }

pub fn Escape.new(key: u8, guard: Duration, last_heard: MonotonicTime) -> Escape {
  Escape { key, guard, last_heard }
}

// Whether it's `before`, once that has heard these bytes at this time.
pub spec fn Escape.has_heard(self, before: Escape, bytes: [u8], now: MonotonicTime) -> Bool {
  @since_silence == before.since_silence + bytes
    and @was_silent == before.was_silent
    and @last_heard == now
    and @key == before.key
    and @guard == before.guard
}

// Whether it's `before`, once that has heard nothing more by `time`.
pub spec fn Escape.has_paused(self, before: Escape, time: MonotonicTime) -> Bool {
  if time - before.last_heard >= before.guard {
    @held_count == 0
      and @was_silent
      and @since_silence.size == 0
      and @key == before.key
      and @guard == before.guard
  } else {
    identical(self, before)
  }
}

// Whether a silence and three keys have been heard, and staying silent until `time` is enough.
pub spec fn Escape.is_complete_at(self, time: MonotonicTime) -> Bool {
  @was_silent
    and @key <= 127
    and @since_silence == [@key, @key, @key]
    and time - @last_heard >= @guard
}

pub fn Escape.held(self) -> List<u8> { List.filled(@held_count, @key) }

// When a silence will be long enough to matter.
pub fn Escape.deadline(self) -> MonotonicTime {
  if @is_armed and @held_count == 0 { MonotonicTime.distant_future() } else { @last_heard + @guard }
}

// Takes bytes from the machine, and returns the ones that are now known to be data.
pub fn Escape.hear(edit self, bytes: [u8], now: MonotonicTime) -> List<u8> {
  require not bytes.is_empty()

  // No byte is lost, added or moved.
  claim result + @held() == (old self).held() + bytes
  claim @has_heard(old self, bytes, now)

  @last_heard = now
  @since_silence = proof_only(@since_silence + bytes)
  may_escape = @is_armed and @key <= 127 and @held_count + bytes.size <= 3
  if may_escape and bytes.all(byte => byte == @key) {
    @held_count += bytes.size
    return []
  }

  var data = List.filled(@held_count, @key)
  data.extend(bytes)
  @is_armed = false
  @held_count = 0
  data
}

pub type Pause = escaped | data(List<u8>)

// Notes that the machine had sent nothing more by `time`.
pub fn Escape.pause(edit self, time: MonotonicTime) -> Pause {
  // **Escaping.** It takes exactly three keys between two silences, and that always escapes.
  claim (result is :escaped) == (old self).is_complete_at(time)

  // Otherwise the held keys are data, and a silence lets all of them go.
  claim if result is :data(bytes) { bytes + @held() == (old self).held() }
  claim @has_paused(old self, time)

  if time - @last_heard < @guard { return :data([]) }
  held = @held()
  @is_armed = true
  @held_count = 0
  @was_silent = proof_only(true)
  @since_silence = proof_only([])
  if held.size == 3 { :escaped } else { :data(held) }
}
