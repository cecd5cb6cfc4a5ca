// One machine's modem. It's given what the machine sends, and collects what to send back.
import ./command_line { CommandLine, EditingKeys }
import ./exchange { Jack }
import ./numbers

pub unique type Modem { jack: Jack, editor: CommandLine = CommandLine(), output: List<u8> = [] }

pub fn Modem.new(take jack: Jack) -> Modem { Modem { jack } }

pub fn Modem.take_output(edit self) -> List<u8> { replace(edit @output, []) }

// Takes the machine's bytes up to the end of one command line, and returns how many it took.
pub fn Modem.take_input(edit self, input: [u8]) -> Size {
  for at, byte in input {
    @output.push(byte)
    entry = @editor.press(byte, EditingKeys { enter: '\r', backspace: 8 }) else continue
    @output.extend(match entry {
      :line(line) if line.is_empty() => "\r\nOK\r\n"
      :line(line) if line == "I" => "\r\n{numbers.of_line(@jack.line)}\r\n\r\nOK\r\n"
      :line(_) | :too_long => "\r\nERROR\r\n"
    })

    return at + 1
  }

  input.size
}
