// Collects typed bytes into AT command lines. Like a modem, it ignores whatever comes before an AT.

pub const max_size = 255  // This doesn't count the AT.

// The characters in registers S3 and S5.
pub data EditingKeys { enter: u8, backspace: u8 }

// `:repeated` is the last line again, for A/.
pub type Entry = line(List<u8>) | repeated(List<u8>) | too_long

type Stage = before_a | before_t | in_line | overflowed

// A line has parity if any of its bytes, from its A through its return, has the top bit set.
pub type CommandLine {
  stage: Stage = :before_a,
  typed: List<u8> = [],
  typed_has_parity: Bool = false,
  previous: List<u8> = [],
  pub readonly had_parity: Bool = false,  // This is of the last line, even one that was too long.
}

pub fn CommandLine.new() -> CommandLine { CommandLine {} }

pub fn without_parity(byte: u8) -> u8 { byte & 0x7f }

// Whether no part of a line has been typed, not even the A of its AT.
pub spec fn CommandLine.is_blank(self) -> Bool { @stage is :before_a }

// Returns the line, without its AT, if this byte completes one.
pub fn CommandLine.press(edit self, byte: u8, keys: EditingKeys) -> Entry? {
  // A line is returned once, and nothing of it is left half typed.
  claim if result is not none { @is_blank() }

  // A new line has been typed out in full, so A/ never passes for one.
  claim if result is some(:line(line)) { old @stage is :in_line and line == old @typed }

  key = without_parity(byte)
  is_enter = key == keys.enter or key == '\n'
  if byte != key { @typed_has_parity = true }
  match (@stage, key) {
    (:before_a | :before_t, 'A' | 'a') => {
      @typed_has_parity = byte != key
      @stage = :before_t
    }
    (:before_t, 'T' | 't') => {
      @typed.clear()
      @stage = :in_line
    }
    (:before_t, '/') => return @finish(:repeated(@previous))
    (:before_a | :before_t, _) => @stage = :before_a
    (:overflowed, _) => if is_enter { return @finish(:too_long) }
    (:in_line, _) if is_enter => {
      @previous = @typed
      return @finish(:line(@typed))
    }
    (:in_line, _) if key == keys.backspace or key == 0x7f => _ = @typed.pop()
    (:in_line, _) if key < ' ' => {}
    (:in_line, _) => if @typed.size < max_size { @typed.push(key) } else { @stage = :overflowed }
  }

  none
}

// Forgets a line that's half typed.
pub fn CommandLine.abandon(edit self) { @stage = :before_a }

fn CommandLine.finish(edit self, take entry: Entry) -> Entry {
  if entry is not :repeated(_) { @had_parity = @typed_has_parity }
  @stage = :before_a
  entry
}
