fn entries(typed: [u8]) -> List<Text> {
  var editor = CommandLine(), found = List<Text>()
  for byte in typed {
    match editor.press(byte, EditingKeys { enter: '\r', backspace: 8 }) else continue {
      :line(line) => found.push(line.utf8_lossy())
      :repeated(line) => found.push("{line.utf8_lossy()} again")
      :too_long => found.push("too long")
    }
  }

  found
}

expect entries("ATZ\r\natE0\nAT\r") == ["Z", "E0", ""]
expect entries("hello\r+++~~aATH\r") == ["H"]
expect entries("ATD12\rA/a/") == ["D12", "D12 again", "D12 again"]
expect entries(['A', 'T', 8, 'X', 'Y', 8, 0x7f, 0, 'Z', '\r']) == ["Z"]
expect entries("ATZ\r".bytes.map(byte => byte | 0x80)) == ["Z"]

test "a line that's too long is refused whole, and the next one is read" {
  longest = "Z".repeat(255)
  expect entries("AT{longest}\rAT{longest}ATH\rATI\r") == [longest, "too long", "I"]
}
