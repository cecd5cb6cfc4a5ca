// Old programs look for exactly these words and digits, so they're written out here.

fn said(result: Result, level: u8) -> (Text, Text) {
  var settings = profile.factory()
  settings.set(:result_level, level)
  words = format(result, settings).utf8_lossy()
  settings.set(:verbose, 0)
  (words, format(result, settings).utf8_lossy())
}

test "each result has its words and its digits, and is NO CARRIER at a level that lacks it" {
  (result, words, code, levels) = each(
    (Result.ok, "OK", 0, "01234"),
    (Result.ring, "RING", 2, "01234"),
    (Result.no_carrier, "NO CARRIER", 3, "01234"),
    (Result.error, "ERROR", 4, "01234"),
    (Result.no_dial_tone, "NO DIALTONE", 6, "24"),
    (Result.busy, "BUSY", 7, "34"),
    (Result.no_answer, "NO ANSWER", 8, "34"),
  )
  for level in u8(0)..=4 {
    expect said(result, level)
      == if levels.contains("{level}") {
        ("\r\n{words}\r\n", "{code}\r")
      } else {
        ("\r\nNO CARRIER\r\n", "3\r")
      }
  }
}

test "each value of S37 has its speed and its CONNECT result" {
  (setting, words, code) = each(
    (3, "CONNECT", 1),
    (5, "CONNECT 1200", 5),
    (6, "CONNECT 2400", 10),
    (8, "CONNECT 4800", 11),
    (9, "CONNECT 9600", 12),
    (11, "CONNECT 14400", 15),
    (13, "CONNECT 19200", 16),
    (17, "CONNECT 28800", 64),
    (19, "CONNECT 33600", 84),
  )
  speed = speeds.from_setting(u8(setting)) else panic("no such speed")
  expect said(:connect(speed), 0) == ("\r\nCONNECT\r\n", "1\r")
  for level in u8(1)..=4 {
    expect said(:connect(speed), level) == ("\r\n{words}\r\n", "{code}\r")
  }
}
