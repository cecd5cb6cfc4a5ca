// What a modem does with its machine's bytes and silences.
part of modem

// Many programs end a command with CR LF or CR NUL. The second byte has this long to come.
const line_end_time = 125ms

// The escape detector of a modem that's online, and the keys that it's holding back.
spec fn Modem.escape(self) -> Escape? {
  if @call is :connected(link) { link.escape() } else { none }
}

spec fn Modem.held(self) -> [u8] {
  if @call is :connected(link) { link.held() } else { [] }
}

// Takes some of the machine's bytes, and returns how many.
pub fn Modem.take_input(edit self, input: [u8]) -> Size {
  spec ends_line = (old self).awaits_line_end() and input != [] and input[0] is 0 | 10 | 128 | 138

  // The end of a command's line is one byte, which does nothing but start the detector again.
  claim if ends_line {
    result == 1
      and not @awaits_line_end()
      and Modem.take_command never called
      and @output == old @output
      and @is_online() == old @is_online()
      and if @escape() is some(escape) {
        (old self).escape() is some(before) and escape.has_restarted(before, @last_heard)
      }
  }

  // Online, every other byte that's taken is heard by the detector, and is then sent or still held.
  // None is run as a command. At other times, nothing is sent.
  claim if (old self).escape() is some(before) and not ends_line {
    sent() + @held() == (old self).held() + input[..result]
      and Modem.take_command never called
      and @output == old @output
      and @escape() is some(escape)
      and if result > 0 {
        any Clock.monotonic() returned now { escape.has_heard(before, input[..result], now) }
      } else {
        identical(escape, before)
      }
  } else {
    Exchange.send never called
  }

  // It takes all that the call has room for.
  claim if (old self).escape() is not none and not ends_line {
    any Exchange.room(_) returned room { result == min(input.size, room) }
  }

  // Any input ends a silence, as far as the next call is concerned.
  claim any Clock.monotonic() returned now { @last_heard == now }

  if not @awaits_line_end() { @is_after_return = false }
  @last_heard = Clock.monotonic()
  taken = if @drop_line_end(input) {
    1
  } else if edit @call is :connected(link) and link.is_online() {
    link.take_data(input, @last_heard)
  } else if @call is :dialing(since) {
    @press_key_while_dialing(since)
    1
  } else {
    size = @take_command(input)
    if @drop_line_end(input[size..]) { size + 1 } else { size }
  }

  @progress.count(taken, @last_heard)
  taken
}

// Looks at the byte that follows a command's return, in the same read or a later one. Returns true
// if it's an LF or a NUL, which the caller then skips.
fn Modem.drop_line_end(edit self, input: [u8]) -> Bool {
  byte = input.first() else return false
  is_line_end = @is_after_return and without_parity(byte) is '\n' | 0
  @is_after_return = false

  // It isn't data, but it does end a silence.
  if is_line_end and edit @call is :connected(link) { link.end_silence(@last_heard) }
  is_line_end
}

// Whether an LF or a NUL in the next read is still the end of the last command. That only matters
// if it would otherwise be data, or a key that gives up dialing.
fn Modem.awaits_line_end(self) -> Bool {
  @is_after_return
    and @progress.until() - @last_heard < line_end_time
    and (@is_online() or @call is :dialing(_))
}

// Notes that none of the machine's input was waiting at `time`.
pub fn Modem.catch_up(edit self, time: MonotonicTime) { @progress.catch_up(time) }

// Notes that the machine had sent nothing more by `time`.
pub fn Modem.note_silence(edit self, time: MonotonicTime) {
  spec escapes = (old self).escape() is some(before) and before.is_complete_at(time)

  // **Escaping.** It says OK and goes to command mode exactly when the detector finds an escape.
  claim if escapes {
    @escape() is none and @output == old @output + results.format(:ok, @settings) and sent() == []
  } else {
    (@escape() is none) == ((old self).escape() is none)
      and @output == old @output
      and sent() + @held() == (old self).held()
  }

  claim if @escape() is some(escape) {
    (old self).escape() is some(before) and escape.has_paused(before, time)
  }

  // The call stays up.
  claim (@call is :connected(_)) == (old @call is :connected(_))
  claim never uses Exchange except [Exchange.send]

  if edit @call is :connected(link) and link.pause(time) { @report(:ok) }
}

// Whether the machine has to wait for the far end to catch up, before more of its input is taken.
pub fn Modem.is_held_back(self) -> Bool { @is_online() and not @seen.has_room }

// Takes the last bytes of a machine that has disconnected, which still count if they're data.
pub fn Modem.take_last_input(self, input: [u8]) {
  claim before Exchange.send(line, _) { line == @jack.line }
  claim sent() == if @escape() is none { [] } else { @held() + input }

  if @call is :connected(link) { link.take_last_data(input) }
}

// This stops after one command line, so that a flood of them can't pile up output.
fn Modem.take_command(edit self, input: [u8]) -> Size {
  proved require not @is_online()

  claim if (old self).locked_to() is some(number) {
    @locked_to() == number or has_typed_key(number)
  }

  keys = EditingKeys {
    enter: @settings.register(profile.enter_key),
    backspace: @settings.register(profile.backspace_key),
  }

  for at, byte in input {
    invariant identical(@call, old @call) and @answers_from == old @answers_from

    if @settings.is_on(:echo) { @output.push(byte) }
    match @editor.press(byte, keys) else continue {
      :line(line) => @run_line(line, is_repeated: false)
      :repeated(line) => @run_line(line, is_repeated: true)
      :too_long => @report(:error)
    }

    @is_after_return = without_parity(byte) != '\n'
    return at + 1
  }

  input.size
}
