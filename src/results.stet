// What a modem says, worded as its settings ask.
import ./profile { Profile }
import ./speeds { Speed }

pub type Result = ok | connect(Speed) | ring | no_carrier | error | no_dial_tone | busy | no_answer

// `level` is the X switch. At a low one, a program is spared the results that it may not know.
fn code_and_words(result: Result, level: u8) -> (Int, Text) {
  match result {
    :ok => (0, "OK")
    :connect(speed) if level >= 1 and speed.bps > 300 => (speed.code, "CONNECT {speed.bps}")
    :connect(_) => (1, "CONNECT")
    :ring => (2, "RING")
    :error => (4, "ERROR")
    :no_dial_tone if level is 2 | 4 => (6, "NO DIALTONE")
    :busy if level >= 3 => (7, "BUSY")
    :no_answer if level >= 3 => (8, "NO ANSWER")
    :no_carrier | :no_dial_tone | :busy | :no_answer => (3, "NO CARRIER")
  }
}

pub fn format(result: Result, settings: Profile) -> List<u8> {
  if settings.is_on(:quiet) { return [] }
  (code, words) = code_and_words(result, settings.get(:result_level))
  if settings.is_on(:verbose) { return format_lines([words], settings) }
  concat(["{code}", [settings.register(profile.enter_key)]])
}

// Formats the answer to a question, which even a quiet modem gives.
pub fn format_lines(lines: [Text], settings: Profile) -> List<u8> {
  newline = [settings.register(profile.enter_key), settings.register(profile.line_feed)]
  var output = List<u8>()
  if settings.is_on(:verbose) { output.extend(newline) }
  for line in lines { output.extend(concat([line, newline])) }
  output
}
