// What a modem says, worded as its settings ask.
import ./profile { Profile }

pub type Result = ok | error

fn code_and_words(result: Result) -> (Int, Text) {
  match result {
    :ok => (0, "OK")
    :error => (4, "ERROR")
  }
}

pub fn format(result: Result, settings: Profile) -> List<u8> {
  if settings.is_on(:quiet) { return [] }
  (code, words) = code_and_words(result)
  if settings.is_on(:verbose) { return format_lines([words], settings) }
  concat(["{code}", [settings.register(profile.enter_key)]])
}

// Formats the answer to a question, which even a quiet modem gives.
pub fn format_lines(lines: [Text], settings: Profile) -> List<u8> {
  newline = [settings.register(profile.enter_key), settings.register(profile.line_feed)]
  var output = List<u8>()
  if settings.is_on(:verbose) { output.extend(newline) }
  for line in lines { output.extend(concat([line, newline])) }
  output
}
